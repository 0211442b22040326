// Gives each topic in use an id. A topic can be of any size, so only this module stores or hashes
// one, and the rest of the package goes by ids.

pub type TopicId = distinct Int

pub type Catalog<Topic: Key + Copy + Owned> {
  ids: Map<Topic, TopicId>,
  topics: Map<TopicId, Topic>,
  // The ids of topics that have gone out of use, which are given out again first.
  spare: Set<TopicId>,
}
  claim every topic, id in @ids { @topics.get(id) == topic }
  claim every id, topic in @topics { @ids.get(topic) == id }
  claim every id in @spare { not @topics.has(id) }
  claim every id: TopicId {
    if @topics.has(id) or @spare.has(id) { Int(id) < @topics.size + @spare.size }
  }

pub fn Catalog.new() -> Catalog<Topic> { Catalog { ids: Map(), topics: Map(), spare: Set() } }

pub fn Catalog.has(self, id: TopicId) -> Bool { @topics.has(id) }

pub fn Catalog.id_of(self, topic: Topic) -> TopicId? { try @ids.get(topic) }

internal fn Catalog.topic(self, id: TopicId) -> read Topic {
  proved require @has(id)

  @topics[id]
}

// Tests each topic once.
pub fn Catalog.ids_where(self, is_match: fn(Topic) -> Bool) -> Set<TopicId> {
  claim every id: TopicId { result.has(id) == (@has(id) and is_match(@topic(id))) }

  var found = Set<TopicId>()
  for id, topic in @topics {
    invariant every done: TopicId {
      found.has(done) == (@has(done) and not _rest.has(done) and is_match(@topic(done)))
    }

    if is_match(topic) { found.add(id) }
  }

  found
}

internal fn Catalog.add(edit self, topic: Topic) -> TopicId {
  proved require @id_of(topic) is none
  claim @id_of(topic) == result and not (old self).has(result) and (old self).is_part_of(self)
  claim every other: TopicId { @has(other) == (other == result or (old self).has(other)) }

  id = if @spare.is_empty() { TopicId(@topics.size) } else { @spare.key_at(0) }
  @spare.swap_remove(id)
  @ids[topic] = id
  @topics[id] = topic
  id
}

pub fn Catalog.remove(edit self, id: TopicId) {
  claim @is_part_of(old self)
  claim every other: TopicId { @has(other) == (other != id and (old self).has(other)) }

  topic = @topics.swap_remove(id) else return
  @ids.swap_remove(topic)
  @spare.add(id)
}

// Whether each of these topics has the same id in the other catalog.
pub spec fn Catalog.is_part_of(self, whole: Catalog<Topic>) -> Bool {
  every id: TopicId {
    if @has(id) { whole.has(id) and whole.topic(id) == @topic(id) }
  }
}
