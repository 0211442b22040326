// Gives each topic in use an id. A topic can be of any size, so only this module stores or hashes
// one, and the rest of the package goes by ids.

pub type TopicId = distinct Int

pub type Catalog<Topic: Key + Copy + Owned> {
  ids: Map<Topic, TopicId>,
  // Each topic is at the position that its id gives.
  topics: List<Topic?>,
  // The ids of topics that have gone out of use, which are given out again first.
  spare: Set<TopicId>,
}
  claim every topic, id in @ids {
    @topics.get(Int(id)) is some(some(stored)) and stored == topic
  }
  claim every id: TopicId {
    if @topics.get(Int(id)) is some(some(topic)) { @ids.get(topic) == id }
  }
  claim every id in @spare { 0 <= Int(id) < @topics.size and not @has(id) }

pub fn Catalog.new() -> Catalog<Topic> { Catalog { ids: Map(), topics: [], spare: Set() } }

pub fn Catalog.has(self, id: TopicId) -> Bool { @topics.get(Int(id)) is some(some(_)) }

pub fn Catalog.id_of(self, topic: Topic) -> TopicId? { try @ids.get(topic) }

internal fn Catalog.topic(self, id: TopicId) -> read Topic {
  proved require @has(id)

  @topics[Int(id)] else panic("an id that's in use has a topic")
}

internal fn Catalog.topics_of(self, ids: [TopicId]) -> List<Topic> {
  proved require every id in ids { @has(id) }
  claim every topic: Topic {
    result.has(topic) == (@id_of(topic) is some(id) and ids.has(id))
  }

  ids.map(id => @topic(id))
}

// Tests each topic once.
pub fn Catalog.ids_where(self, is_match: fn(Topic) -> Bool) -> Set<TopicId> {
  claim every id: TopicId { result.has(id) == (@has(id) and is_match(@topic(id))) }

  var found = Set<TopicId>()
  for topic, id in @ids {
    invariant every done: TopicId {
      found.has(done) == (@has(done) and not _rest.has(@topic(done)) and is_match(@topic(done)))
    }

    if is_match(topic) { found.add(id) }
  }

  found
}

internal fn Catalog.add(edit self, topic: Topic) -> TopicId {
  proved require @id_of(topic) is none
  claim @id_of(topic) == result and not (old self).has(result) and (old self).is_part_of(self)
  claim every other: TopicId { @has(other) == (other == result or (old self).has(other)) }

  id = if @spare.is_empty() { TopicId(@topics.size) } else { @spare.key_at(0) }
  if @spare.swap_remove(id) { @topics[Int(id)] = topic } else { @topics.push(topic) }
  @ids[topic] = id
  id
}

pub fn Catalog.remove(edit self, id: TopicId) {
  claim @is_part_of(old self)
  claim every other: TopicId { @has(other) == (other != id and (old self).has(other)) }

  if not @has(id) { return }

  @ids.swap_remove(@topic(id))
  @topics[Int(id)] = none
  @spare.add(id)
}

// Whether each of these topics has the same id in the other catalog.
pub spec fn Catalog.is_part_of(self, whole: Catalog<Topic>) -> Bool {
  every id: TopicId {
    if @has(id) { whole.has(id) and whole.topic(id) == @topic(id) }
  }
}

// A topic's id. One that isn't in use gets an id that never is.
pub spec fn Catalog.key(self, topic: Topic) -> TopicId {
  opaque

  @id_of(topic) else TopicId(-1)
}

// The topic that has an id, if any has.
pub spec fn Catalog.name(self, id: TopicId) -> Topic? {
  opaque

  @topics.get(Int(id)) else none
}

// Ids and topics are the same in a part of a catalog as in the whole, and each gives the other.
pub proof fn parts_agree<Topic: Key + Copy + Owned>(subset: Catalog<Topic>, whole: Catalog<Topic>) {
  require subset.is_part_of(whole)
  claim every topic: Topic {
    id = whole.key(topic)
    subset.id_of(topic) == (if subset.has(id) { id } else { none })
      and if whole.has(id) { whole.name(id) == topic }
  }

  claim every id: TopicId {
    subset.name(id) == (if subset.has(id) { whole.name(id) } else { none })
      and if whole.name(id) is some(topic) {
        whole.has(id) and whole.key(topic) == id
      } else {
        not whole.has(id)
      }
  }
}
