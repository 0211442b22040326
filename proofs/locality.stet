// Why the planner only has to look at the neighbors of the topics that changed.

part of planner

// A change to some topics can only make commands due for their neighbors.
pub proof fn effects_are_local<Listener: Key + Copy + Owned, Topic: Key + Copy + Owned>(
  before: Planner<Listener, Topic>,
  after: Planner<Listener, Topic>,
  earlier: Set<TopicId>,
  changed: Set<TopicId>,
) {
  require before.indexes_all() and after.indexes_all() and before.is_settled_except(earlier)
  require after.differs_only_in(before, changed)
  require every topic in earlier { changed.has(topic) }
  claim after.is_settled_except(changed)

  prove every topic: TopicId {
    if before.is_affected(topic, earlier) { after.is_affected(topic, changed) }
  }

  prove every topic: TopicId {
    if after.is_missing(topic) {
      before.is_missing(topic) or after.is_affected(topic, changed)
    }
  } by {
    newly_missing(before, after, changed, topic)
  }

  prove every topic: TopicId {
    if after.is_surplus(topic) {
      before.is_surplus(topic) or after.covers_affected(topic, changed)
    }
  } by {
    newly_surplus(before, after, changed, topic)
  }
}

proof fn newly_missing<Listener: Key + Copy + Owned, Topic: Key + Copy + Owned>(
  before: Planner<Listener, Topic>,
  after: Planner<Listener, Topic>,
  changed: Set<TopicId>,
  topic: TopicId,
) {
  require after.indexes_all() and after.differs_only_in(before, changed) and after.is_missing(topic)
  claim before.is_missing(topic) or after.is_affected(topic, changed)

  prove after.index.has(topic) and after.index.covers(topic, topic)
  prove every wide: TopicId {
    changed.has(wide) or after.can_rely_on(wide) == before.can_rely_on(wide)
  }
}

proof fn newly_surplus<Listener: Key + Copy + Owned, Topic: Key + Copy + Owned>(
  before: Planner<Listener, Topic>,
  after: Planner<Listener, Topic>,
  changed: Set<TopicId>,
  topic: TopicId,
) {
  require before.indexes_all() and after.indexes_all()
  require after.differs_only_in(before, changed) and after.is_surplus(topic)
  claim before.is_surplus(topic) or after.covers_affected(topic, changed)

  prove after.index.has(topic) and after.index.covers(topic, topic)
  prove if changed.has(topic) { after.is_affected(topic, changed) }
  prove every narrow: TopicId {
    if before.audience.needs(narrow) and not after.is_affected(narrow, changed) {
      after.index.covers(narrow, narrow)
        and not changed.has(narrow)
        and after.audience.needs(narrow)
    }
  }

  prove every other: TopicId {
    changed.has(topic)
      or changed.has(other)
      or after.can_replace(other, topic) == before.can_replace(other, topic)
  }
}
