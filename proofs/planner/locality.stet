// Why the planner only has to look at the neighbors of the topics that changed.

part of planner

// A change in where some topics stand only puts those under them out of date.
pub proof fn ready_to_follow_up<Listener: Key + Copy + Owned, Topic: Key + Copy + Owned>(
  before: Planner<Listener, Topic>,
  after: Planner<Listener, Topic>,
  changed: Set<TopicId>,
) {
  require before.is_in_step() and after.has_only_new_phases(before, changed)
  claim after.is_ready_to_follow_up(changed)

  prove after.indexes_all()

  if after.session.is_connected == before.session.is_connected {
    effects_are_local(before, after, changed, changed)
    coverage_is_local(before, after, changed)
  } else {
    prove every topic_id: TopicId {
      if after.index.has(topic_id) { after.is_affected(topic_id, changed) }
    }
  }

  prove every topic_id: TopicId {
    if not after.is_affected(topic_id, changed) {
      after.is_covered(topic_id) == before.is_covered(topic_id)
        and after.due_status(topic_id) == before.due_status(topic_id)
    }
  }
}

// A change to some topics can only make commands due for their neighbors.
proof fn effects_are_local<Listener: Key + Copy + Owned, Topic: Key + Copy + Owned>(
  before: Planner<Listener, Topic>,
  after: Planner<Listener, Topic>,
  earlier: Set<TopicId>,
  changed: Set<TopicId>,
) {
  require before.indexes_all() and after.indexes_all() and before.is_settled_except(earlier)
  require after.differs_only_in(before, changed)
  require every topic_id in earlier { changed.has(topic_id) }
  claim after.is_settled_except(changed)

  prove every topic_id: TopicId {
    if before.is_affected(topic_id, earlier) { after.is_affected(topic_id, changed) }
  }

  prove every topic_id: TopicId {
    if after.is_missing(topic_id) {
      before.is_missing(topic_id) or after.is_affected(topic_id, changed)
    }
  } by {
    newly_missing(before, after, changed, topic_id)
  }

  prove every topic_id: TopicId {
    if after.is_surplus(topic_id) {
      before.is_surplus(topic_id) or after.covers_affected(topic_id, changed)
    }
  } by {
    newly_surplus(before, after, changed, topic_id)
  }
}

proof fn newly_missing<Listener: Key + Copy + Owned, Topic: Key + Copy + Owned>(
  before: Planner<Listener, Topic>,
  after: Planner<Listener, Topic>,
  changed: Set<TopicId>,
  topic_id: TopicId,
) {
  require after.indexes_all()
    and after.differs_only_in(before, changed)
    and after.is_missing(topic_id)
  claim before.is_missing(topic_id) or after.is_affected(topic_id, changed)

  prove after.index.has(topic_id) and after.index.covers(topic_id, topic_id)
  prove every wide: TopicId {
    changed.has(wide) or after.can_rely_on(wide) == before.can_rely_on(wide)
  }
}

proof fn newly_surplus<Listener: Key + Copy + Owned, Topic: Key + Copy + Owned>(
  before: Planner<Listener, Topic>,
  after: Planner<Listener, Topic>,
  changed: Set<TopicId>,
  topic_id: TopicId,
) {
  require before.indexes_all() and after.indexes_all()
  require after.differs_only_in(before, changed) and after.is_surplus(topic_id)
  claim before.is_surplus(topic_id) or after.covers_affected(topic_id, changed)

  prove after.index.has(topic_id) and after.index.covers(topic_id, topic_id)
  prove if changed.has(topic_id) { after.is_affected(topic_id, changed) }
  prove every narrow: TopicId {
    if before.audience.is_needed(narrow) and not after.is_affected(narrow, changed) {
      after.index.covers(narrow, narrow)
        and not changed.has(narrow)
        and after.audience.is_needed(narrow)
    }
  }

  prove every other: TopicId {
    changed.has(topic_id)
      or changed.has(other)
      or after.can_replace(other, topic_id) == before.can_replace(other, topic_id)
  }
}

// No other topic can tell that one has been added, until somebody needs it.
proof fn adding_changes_nothing<Listener: Key + Copy + Owned, Topic: Key + Copy + Owned>(
  before: Planner<Listener, Topic>,
  after: Planner<Listener, Topic>,
) {
  require before.indexes_all() and before.index.is_part_of(after.index)
  require identical(after, Planner { ..before, index: after.index, coverage: after.coverage })
  require before.is_settled() and before.has_right_carriers()
  require every listener: Listener { before.is_up_to_date(listener) }
  claim after.indexes_all() and after.is_settled() and after.has_right_carriers()
  claim every listener: Listener { after.is_up_to_date(listener) }

  prove every topic_id: TopicId {
    if before.audience.is_needed(topic_id) {
      after.is_covered(topic_id) == before.is_covered(topic_id)
    }
  }

  prove every topic_id: TopicId { not after.is_surplus(topic_id) } by {
    prove every narrow: TopicId {
      if before.depends_on(narrow, topic_id) { after.depends_on(narrow, topic_id) }
    }
  }
}

// Opening subscriptions makes none surplus, so those to close are still over the affected topics.
proof fn surplus_covers_affected<Listener: Key + Copy + Owned, Topic: Key + Copy + Owned>(
  before: Planner<Listener, Topic>,
  after: Planner<Listener, Topic>,
  changed: Set<TopicId>,
  affected: Set<TopicId>,
) {
  require before.is_settled_except(changed) and identical(after.index, before.index)
  require every topic_id: TopicId {
    if after.is_surplus(topic_id) { before.is_surplus(topic_id) }
  }

  require every topic_id: TopicId {
    if before.is_affected(topic_id, changed) { affected.has(topic_id) }
  }

  claim every topic_id: TopicId {
    if after.is_surplus(topic_id) {
      any narrow in affected { after.index.covers(topic_id, narrow) }
    }
  }
}
