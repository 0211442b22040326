// Why the coverage's answers are those that a search of the index would give.

part of planner

pub proof fn coverage_knows_confirmed<Listener: Key + Copy + Owned, Topic: Key + Copy + Owned>(
  planner: Planner<Listener, Topic>,
) {
  require planner.has_right_coverage()
  claim planner.knows_confirmed()
}

proof fn coverage_knows_roles<Listener: Key + Copy + Owned, Topic: Key + Copy + Owned>(
  planner: Planner<Listener, Topic>,
  topic: TopicId,
) {
  require planner.has_right_coverage()
  claim every wide: TopicId {
    planner.coverage.is_over(wide, topic, :serving)
      == (planner.index.covers(wide, topic)
        and planner.audience.wants(wide)
        and planner.session.is_confirmed(wide))
  }

  claim every wide: TopicId {
    planner.coverage.is_over(wide, topic, :opening)
      == (planner.index.covers(wide, topic)
        and planner.audience.wants(wide)
        and planner.session.is_opening(wide))
  }
}

proof fn coverage_knows_surplus<Listener: Key + Copy + Owned, Topic: Key + Copy + Owned>(
  planner: Planner<Listener, Topic>,
) {
  require planner.has_right_coverage()
  claim every topic: TopicId {
    planner.coverage.surplus().has(topic) == planner.is_surplus(topic)
  } by {
    coverage.surplus_is_not_held(planner.coverage, planner.index, topic)
    if planner.session.can_unsubscribe(topic) {
      prove every narrow: TopicId {
        planner.coverage.holds_open(narrow, topic) == planner.depends_on(narrow, topic)
      } by {
        coverage_knows_holds(planner, narrow, topic)
      }
    }
  }
}

proof fn coverage_knows_holds<Listener: Key + Copy + Owned, Topic: Key + Copy + Owned>(
  planner: Planner<Listener, Topic>,
  narrow: TopicId,
  topic: TopicId,
) {
  require planner.has_right_coverage() and planner.session.is_confirmed(topic)
  claim planner.coverage.holds_open(narrow, topic) == planner.depends_on(narrow, topic)

  coverage_knows_confirmed(planner)
  coverage_knows_roles(planner, narrow)
  prove planner.has_right_facts(narrow)
}

// A change to some topics leaves the others' facts as they were.
pub proof fn coverage_is_local<Listener: Key + Copy + Owned, Topic: Key + Copy + Owned>(
  before: Planner<Listener, Topic>,
  after: Planner<Listener, Topic>,
  changed: Set<TopicId>,
) {
  require before.has_right_coverage() and after.differs_only_in(before, changed)
  require identical(after.coverage, before.coverage)
  claim after.has_right_coverage_except(changed)
}

// So does a command for one topic, once that has been refreshed.
proof fn refreshing_mends_coverage<Listener: Key + Copy + Owned, Topic: Key + Copy + Owned>(
  before: Planner<Listener, Topic>,
  after: Planner<Listener, Topic>,
  topic: TopicId,
) {
  require before.has_right_coverage() and identical(after.audience, before.audience)
  require after.session.matches_except(before.session, topic)
  require after.coverage.matches(after.index) and after.has_right_facts(topic)
  require every other: TopicId {
    other == topic or after.coverage.facts_of(other) == before.coverage.facts_of(other)
  }

  claim after.has_right_coverage()
}
