// Gives each topic in use an id. A topic can be of any size, so only this module stores or hashes
// one, and the rest of the package goes by ids.

pub type TopicId = distinct Int

pub type Catalog<Topic: Key + Copy + Owned> {
  ids: Map<Topic, TopicId>,
  // Each topic is at the position that its id gives.
  topics: List<Topic?>,
  // The ids of topics that have gone out of use, which are given out again first.
  spare: Set<TopicId>,
}
  claim every topic, topic_id in @ids {
    @topics.get(Int(topic_id)) is some(some(stored)) and stored == topic
  }
  claim every topic_id: TopicId {
    if @topics.get(Int(topic_id)) is some(some(topic)) { @ids.get(topic) == topic_id }
  }
  claim every topic_id in @spare { 0 <= Int(topic_id) < @topics.size and not @has(topic_id) }

pub fn Catalog.new() -> Catalog<Topic> { Catalog { ids: Map(), topics: [], spare: Set() } }

pub fn Catalog.has(self, topic_id: TopicId) -> Bool { @topics.get(Int(topic_id)) is some(some(_)) }

// Returns none for a topic that isn't in use.
pub fn Catalog.id_of(self, topic: Topic) -> TopicId? { try @ids.get(topic) }

// Returns none for an id that isn't in use.
pub fn Catalog.topic_of(self, topic_id: TopicId) -> read Topic? { try @topics.get(Int(topic_id)) }

// The same, for a caller that has proved that the id is in use.
internal fn Catalog.topic_of_used(self, topic_id: TopicId) -> read Topic {
  proved require @has(topic_id)

  @topic_of(topic_id) else panic("an id that's in use has a topic")
}

internal fn Catalog.topics_of(self, topic_ids: [TopicId]) -> List<Topic> {
  proved require every topic_id in topic_ids { @has(topic_id) }
  claim every topic: Topic {
    result.has(topic) == (@id_of(topic) is some(topic_id) and topic_ids.has(topic_id))
  }

  topic_ids.map(topic_id => @topic_of_used(topic_id))
}

// Tests each topic once.
pub fn Catalog.ids_where(self, is_match: fn(Topic) -> Bool) -> Set<TopicId> {
  claim every topic_id: TopicId {
    result.has(topic_id) == (@has(topic_id) and is_match(@topic_of_used(topic_id)))
  }

  var found = Set<TopicId>()
  for topic, topic_id in @ids {
    invariant every done: TopicId {
      found.has(done)
        == (@has(done) and not _rest.has(@topic_of_used(done)) and is_match(@topic_of_used(done)))
    }

    if is_match(topic) { found.add(topic_id) }
  }

  found
}

internal fn Catalog.add(edit self, topic: Topic) -> TopicId {
  proved require @id_of(topic) is none
  claim @id_of(topic) == result and not (old self).has(result) and (old self).is_part_of(self)
  claim every other: TopicId { @has(other) == (other == result or (old self).has(other)) }

  topic_id = if @spare.is_empty() { TopicId(@topics.size) } else { @spare.key_at(0) }
  if @spare.swap_remove(topic_id) { @topics[Int(topic_id)] = topic } else { @topics.push(topic) }
  @ids[topic] = topic_id
  topic_id
}

pub fn Catalog.remove(edit self, topic_id: TopicId) {
  claim @is_part_of(old self)
  claim every other: TopicId { @has(other) == (other != topic_id and (old self).has(other)) }

  if not @has(topic_id) { return }

  @ids.swap_remove(@topic_of_used(topic_id))
  @topics[Int(topic_id)] = none
  @spare.add(topic_id)
}

// Whether each of these topics has the same id in the other catalog.
pub spec fn Catalog.is_part_of(self, whole: Catalog<Topic>) -> Bool {
  every topic_id: TopicId {
    if @has(topic_id) {
      whole.has(topic_id) and whole.topic_of_used(topic_id) == @topic_of_used(topic_id)
    }
  }
}

// Ids and topics are the same in a part of a catalog as in the whole, and each gives the other.
pub proof fn parts_agree<Topic: Key + Copy + Owned>(subset: Catalog<Topic>, whole: Catalog<Topic>) {
  require subset.is_part_of(whole)
  claim every topic: Topic {
    if whole.id_of(topic) is some(topic_id) {
      whole.topic_of(topic_id) == topic
        and subset.id_of(topic) == if subset.has(topic_id) { topic_id } else { none }
    } else {
      subset.id_of(topic) is none
    }
  }

  claim every topic_id: TopicId {
    subset.topic_of(topic_id)
        == (if subset.has(topic_id) { whole.topic_of(topic_id) } else { none })
      and if whole.topic_of(topic_id) is some(topic) {
        whole.has(topic_id) and whole.id_of(topic) == topic_id
      } else {
        not whole.has(topic_id)
      }
  }
}
