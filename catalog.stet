// Gives each topic in use an id. A topic can be of any size, so only this module stores or hashes
// one, and the rest of the package goes by ids.

pub type TopicId = distinct Int

pub type Catalog<Topic: Key + Copy + Owned> {
  ids: Map<Topic, TopicId>,
  // Each topic is at the position that its id gives.
  topics: List<Topic?>,
  // The ids of topics that have gone out of use, which are given out again first.
  spare: Set<TopicId>,
}
  claim every topic, id in @ids { @has(id) and @topics[Int(id)] == topic }
  claim every id: TopicId {
    if @topics.get(Int(id)) is some(some(topic)) { @ids.get(topic) == id }
  }
  claim every id in @spare { 0 <= Int(id) < @topics.size and not @has(id) }

pub fn Catalog.new() -> Catalog<Topic> { Catalog { ids: Map(), topics: [], spare: Set() } }

pub fn Catalog.has(self, id: TopicId) -> Bool { @topics.get(Int(id)) is some(some(_)) }

pub fn Catalog.id_of(self, topic: Topic) -> TopicId? { try @ids.get(topic) }

internal fn Catalog.topic(self, id: TopicId) -> read Topic {
  proved require @has(id)

  @topics[Int(id)] else panic("an id that's in use has a topic")
}

// Tests each topic once.
pub fn Catalog.ids_where(self, is_match: fn(Topic) -> Bool) -> Set<TopicId> {
  claim every id: TopicId { result.has(id) == (@has(id) and is_match(@topic(id))) }

  var found = Set<TopicId>()
  for topic, id in @ids {
    invariant every done: TopicId {
      found.has(done) == (@has(done) and not _rest.has(@topic(done)) and is_match(@topic(done)))
    }

    if is_match(topic) { found.add(id) }
  }

  found
}

internal fn Catalog.add(edit self, topic: Topic) -> TopicId {
  proved require @id_of(topic) is none
  claim @id_of(topic) == result and not (old self).has(result) and (old self).is_part_of(self)
  claim every other: TopicId { @has(other) == (other == result or (old self).has(other)) }

  id = if @spare.is_empty() { TopicId(@topics.size) } else { @spare.key_at(0) }
  if @spare.swap_remove(id) { @topics[Int(id)] = topic } else { @topics.push(topic) }
  @ids[topic] = id
  id
}

pub fn Catalog.remove(edit self, id: TopicId) {
  claim @is_part_of(old self)
  claim every other: TopicId { @has(other) == (other != id and (old self).has(other)) }

  if not @has(id) { return }

  @ids.swap_remove(@topic(id))
  @topics[Int(id)] = none
  @spare.add(id)
}

// Whether each of these topics has the same id in the other catalog.
pub spec fn Catalog.is_part_of(self, whole: Catalog<Topic>) -> Bool {
  every id: TopicId {
    if @has(id) { whole.has(id) and whole.topic(id) == @topic(id) }
  }
}
