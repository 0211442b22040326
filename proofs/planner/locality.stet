// Why the planner only has to look at the neighbors of the topics that changed.

part of planner

// A change to some topics can only make commands due for their neighbors.
pub proof fn effects_are_local<Listener: Key + Copy + Owned, Topic: Key + Copy + Owned>(
  before: Planner<Listener, Topic>,
  after: Planner<Listener, Topic>,
  earlier: Set<TopicId>,
  changed: Set<TopicId>,
) {
  require before.indexes_all() and after.indexes_all() and before.is_settled_except(earlier)
  require after.differs_only_in(before, changed)
  require every topic in earlier { changed.has(topic) }
  claim after.is_settled_except(changed)

  prove every topic: TopicId {
    if before.is_affected(topic, earlier) { after.is_affected(topic, changed) }
  }

  prove every topic: TopicId {
    if after.is_missing(topic) {
      before.is_missing(topic) or after.is_affected(topic, changed)
    }
  } by {
    newly_missing(before, after, changed, topic)
  }

  prove every topic: TopicId {
    if after.is_surplus(topic) {
      before.is_surplus(topic) or after.covers_affected(topic, changed)
    }
  } by {
    newly_surplus(before, after, changed, topic)
  }
}

proof fn newly_missing<Listener: Key + Copy + Owned, Topic: Key + Copy + Owned>(
  before: Planner<Listener, Topic>,
  after: Planner<Listener, Topic>,
  changed: Set<TopicId>,
  topic: TopicId,
) {
  require after.indexes_all() and after.differs_only_in(before, changed) and after.is_missing(topic)
  claim before.is_missing(topic) or after.is_affected(topic, changed)

  prove after.index.has(topic) and after.index.covers(topic, topic)
  prove every wide: TopicId {
    changed.has(wide) or after.can_rely_on(wide) == before.can_rely_on(wide)
  }
}

proof fn newly_surplus<Listener: Key + Copy + Owned, Topic: Key + Copy + Owned>(
  before: Planner<Listener, Topic>,
  after: Planner<Listener, Topic>,
  changed: Set<TopicId>,
  topic: TopicId,
) {
  require before.indexes_all() and after.indexes_all()
  require after.differs_only_in(before, changed) and after.is_surplus(topic)
  claim before.is_surplus(topic) or after.covers_affected(topic, changed)

  prove after.index.has(topic) and after.index.covers(topic, topic)
  prove if changed.has(topic) { after.is_affected(topic, changed) }
  prove every narrow: TopicId {
    if before.audience.needs(narrow) and not after.is_affected(narrow, changed) {
      after.index.covers(narrow, narrow)
        and not changed.has(narrow)
        and after.audience.needs(narrow)
    }
  }

  prove every other: TopicId {
    changed.has(topic)
      or changed.has(other)
      or after.can_replace(other, topic) == before.can_replace(other, topic)
  }
}

// No other topic can tell that one has been added, until somebody needs it.
pub proof fn adding_changes_nothing<Listener: Key + Copy + Owned, Topic: Key + Copy + Owned>(
  before: Planner<Listener, Topic>,
  after: Planner<Listener, Topic>,
) {
  require before.indexes_all() and before.index.is_part_of(after.index)
  require identical(after, Planner { ..before, index: after.index, coverage: after.coverage })
  require before.is_settled() and before.has_right_carriers()
  require every listener: Listener { before.is_up_to_date(listener) }
  claim after.indexes_all() and after.is_settled() and after.has_right_carriers()
  claim every listener: Listener { after.is_up_to_date(listener) }

  prove every topic: TopicId {
    if before.audience.needs(topic) { after.is_covered(topic) == before.is_covered(topic) }
  }

  prove every topic: TopicId { not after.is_surplus(topic) } by {
    prove every narrow: TopicId {
      if before.depends_on(narrow, topic) { after.depends_on(narrow, topic) }
    }
  }
}

// Opening subscriptions makes none surplus, so those to close are still over the affected topics.
proof fn surplus_covers_affected<Listener: Key + Copy + Owned, Topic: Key + Copy + Owned>(
  before: Planner<Listener, Topic>,
  after: Planner<Listener, Topic>,
  changed: Set<TopicId>,
  affected: Set<TopicId>,
) {
  require before.is_settled_except(changed) and identical(after.index, before.index)
  require every topic: TopicId {
    if after.is_surplus(topic) { before.is_surplus(topic) }
  }

  require every topic: TopicId {
    if before.is_affected(topic, changed) { affected.has(topic) }
  }

  claim every topic: TopicId {
    if after.is_surplus(topic) {
      any narrow in affected { after.index.covers(topic, narrow) }
    }
  }
}
