// Why the coverage's answers are those that a search of the index would give.

part of planner

proof fn coverage_knows_confirmed<Listener: Key + Copy + Owned, Topic: Key + Copy + Owned>(
  planner: Planner<Listener, Topic>,
) {
  require planner.has_right_coverage()
  claim planner.knows_confirmed()
}

proof fn coverage_knows_roles<Listener: Key + Copy + Owned, Topic: Key + Copy + Owned>(
  planner: Planner<Listener, Topic>,
  topic_id: TopicId,
) {
  require planner.has_right_coverage()
  claim every wide: TopicId {
    planner.coverage.is_over(wide, topic_id, :serving)
      == (planner.index.covers(wide, topic_id)
        and planner.audience.is_wanted(wide)
        and planner.session.is_confirmed(wide))
  }

  claim every wide: TopicId {
    planner.coverage.is_over(wide, topic_id, :opening)
      == (planner.index.covers(wide, topic_id)
        and planner.audience.is_wanted(wide)
        and planner.session.is_opening(wide))
  }
}

proof fn coverage_knows_surplus<Listener: Key + Copy + Owned, Topic: Key + Copy + Owned>(
  planner: Planner<Listener, Topic>,
) {
  require planner.has_right_coverage()
  claim every topic_id: TopicId {
    planner.coverage.surplus().has(topic_id) == planner.is_surplus(topic_id)
  } by {
    coverage.surplus_is_not_held(planner.coverage, planner.index, topic_id)
    if planner.session.can_unsubscribe(topic_id) {
      prove every narrow: TopicId {
        planner.coverage.holds_open(narrow, topic_id) == planner.depends_on(narrow, topic_id)
      } by {
        coverage_knows_holds(planner, narrow, topic_id)
      }
    }
  }
}

proof fn coverage_knows_holds<Listener: Key + Copy + Owned, Topic: Key + Copy + Owned>(
  planner: Planner<Listener, Topic>,
  narrow: TopicId,
  topic_id: TopicId,
) {
  require planner.has_right_coverage() and planner.session.is_confirmed(topic_id)
  claim planner.coverage.holds_open(narrow, topic_id) == planner.depends_on(narrow, topic_id)

  coverage_knows_confirmed(planner)
  coverage_knows_roles(planner, narrow)
  prove planner.has_right_facts(narrow)
}

// A change to some topics leaves the others' facts as they were.
proof fn coverage_is_local<Listener: Key + Copy + Owned, Topic: Key + Copy + Owned>(
  before: Planner<Listener, Topic>,
  after: Planner<Listener, Topic>,
  changed: Set<TopicId>,
) {
  require before.has_right_coverage() and after.differs_only_in(before, changed)
  require identical(after.coverage, before.coverage)
  claim after.has_right_coverage_except(changed)
}

// So does a command for one topic, once that has been refreshed.
proof fn refreshing_mends_coverage<Listener: Key + Copy + Owned, Topic: Key + Copy + Owned>(
  before: Planner<Listener, Topic>,
  after: Planner<Listener, Topic>,
  topic_id: TopicId,
) {
  require before.has_right_coverage() and identical(after.audience, before.audience)
  require after.session.matches_except(before.session, topic_id)
  require after.coverage.matches(after.index) and after.has_right_facts(topic_id)
  require every other: TopicId {
    other == topic_id or after.coverage.facts_of(other) == before.coverage.facts_of(other)
  }

  claim after.has_right_coverage()
}
