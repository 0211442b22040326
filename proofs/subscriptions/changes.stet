// What each part of a call does, in terms of topics. `start` is the planner once it has been told
// what happened, and before it has made any command.

part of subscriptions

// What the server's word about one topic changes.
proof fn one_phase_changes<Listener: Key + Copy + Owned, Topic: Key + Copy + Owned>(
  before: Subscriptions<Listener, Topic>,
  start: Planner<Listener, Topic>,
  topic_id: TopicId,
  topic: Topic,
) {
  require identical(start, Planner { ..before.planner, session: start.session })
    and start.indexes_all()
  require start.session.matches_except(before.planner.session, topic_id)
    and before.id_of(topic) == topic_id
  claim start.topic_phase(topic) == start.session.phase(topic_id)
  claim before.planner.topic_phase(topic) == before.planner.session.phase(topic_id)
  claim every other: Topic {
    start.is_topic_wanted(other) == before.is_wanted(other)
      and if other != topic {
        start.topic_phase(other) == before.planner.topic_phase(other)
          and if before.unanswered(other) is some(command) {
            before.unanswered(topic)?.id != command.id
          }
      }
  }

  planner.ids_stand_for_topics(before.planner, start.index)
  planner.ids_stand_for_topics(start, start.index)
  prove every other: Topic { other == topic or start.index.catalog.key(other) != topic_id }
  prove every other: TopicId {
    if other != topic_id and before.planner.session.unanswered(other) is some(command) {
      before.planner.session.unanswered(topic_id)?.id != command.id
    }
  }
}

// What that means for the topics under it, which are all that follow_up has to look at.
proof fn ready_to_follow_up<Listener: Key + Copy + Owned, Topic: Key + Copy + Owned>(
  before: Subscriptions<Listener, Topic>,
  start: Planner<Listener, Topic>,
  topic_id: TopicId,
  changed: Set<TopicId>,
) {
  require identical(start, Planner { ..before.planner, session: start.session })
  require start.session.matches_except(before.planner.session, topic_id)
    and start.index.has(topic_id)
  require every other: TopicId { changed.has(other) == (other == topic_id) }
  claim start.indexes_all() and start.audience.is_unanimous()
  claim start.is_settled_except(changed) and start.has_right_coverage_except(changed)
  claim start.has_right_carriers_except(changed)
  claim every listener: Listener {
    if start.audience.topic_id_of(listener) is some(narrow) and not start.is_up_to_date(listener) {
      start.index.covers(topic_id, narrow)
    }
  }

  planner.effects_are_local(before.planner, start, changed, changed)
  planner.coverage_is_local(before.planner, start, changed)
  prove every narrow: TopicId {
    if not start.index.covers(topic_id, narrow) {
      start.due_status(narrow) == before.planner.due_status(narrow)
    }
  }
}

// Only the loss of a confirmed subscription leaves a topic with less than it had.
proof fn cover_is_kept<Listener: Key + Copy + Owned, Topic: Key + Copy + Owned>(
  before: Subscriptions<Listener, Topic>,
  start: Planner<Listener, Topic>,
  topic: Topic,
) {
  require identical(start.index.test, before.planner.index.test)
  require if before.is_confirmed(topic) { start.is_topic_confirmed(topic) }
  require every other: Topic {
    start.is_topic_wanted(other) == before.is_wanted(other)
      and (other == topic or start.topic_phase(other) == before.planner.topic_phase(other))
  }

  claim every other: Topic {
    (if before.is_covered(other) { start.is_topic_covered(other) })
      and if before.is_served(other) { start.is_topic_served(other) }
  }
}

// A subscription that has just been confirmed is of use to all that it covers.
proof fn confirming_makes_live<Listener: Key + Copy + Owned, Topic: Key + Copy + Owned>(
  start: Planner<Listener, Topic>,
  after: Subscriptions<Listener, Topic>,
  topic: Topic,
) {
  require after.moves_on_from(start) and after.keeps_service(start)
  require if after.is_wanted(topic) { start.is_topic_wanted(topic) }
  claim if start.is_topic_confirmed(topic) {
    (if after.is_wanted(topic) { after.is_served(topic) }) and every listener: Listener {
      if after.topic_of(listener) is some(narrow) and after.covers(topic, narrow) {
        after.status(listener) == :live
      }
    }
  }

  prove if start.is_topic_confirmed(topic) and after.is_wanted(topic) {
    start.topic_covers(topic, topic) and start.is_topic_served(topic)
  }

  prove every other: Topic {
    if start.is_topic_confirmed(topic) and after.covers(topic, other) {
      start.is_topic_covered(other)
    }
  }
}

// A listener's coming or going changes no phase.
proof fn no_phase_changes<Listener: Key + Copy + Owned, Topic: Key + Copy + Owned>(
  before: Subscriptions<Listener, Topic>,
  start: Planner<Listener, Topic>,
) {
  require identical(start.session, before.planner.session) and start.indexes_all()
  require before.planner.index.is_part_of(start.index)
  claim every topic: Topic {
    start.topic_phase(topic) == before.planner.topic_phase(topic)
      and start.is_topic_covered(topic) == before.is_covered(topic)
  }

  prove every topic: Topic {
    start.topic_phase(topic) == before.planner.topic_phase(topic)
  } by {
    planner.ids_stand_for_topics(before.planner, start.index)
  }
}

// What the commands change.
spec fn Subscriptions.moves_on_from(self, start: Planner<Listener, Topic>) -> Bool {
  identical(@planner.index.test, start.index.test)
    and (every topic: Topic {
      @has_moved_on(topic, from: standing_in(start.topic_phase(topic)))
    })
    and (every topic: Topic {
      if start.topic_phase(topic) is some(:awaiting(_)) {
        @planner.topic_phase(topic) == start.topic_phase(topic)
      } else if @unanswered(topic) is some(command) {
        command.id >= start.session.next_id
      }
    })
    and every topic: Topic {
      if @is_needed(topic) { @is_covered(topic) == start.is_topic_covered(topic) }
    }
}

spec fn Subscriptions.keeps_service(self, start: Planner<Listener, Topic>) -> Bool {
  every topic: Topic {
    if @is_wanted(topic) and start.is_topic_served(topic) { @is_served(topic) }
  }
}

proof fn topics_move_on<Listener: Key + Copy + Owned, Topic: Key + Copy + Owned>(
  start: Planner<Listener, Topic>,
  after: Subscriptions<Listener, Topic>,
  commands: [Command<TopicId>],
) {
  require start.indexes_all() and after.planner.session.follows(start.session, commands)
  require after.planner.keeps_statuses(start) and after.planner.keeps_service(start)
  claim after.moves_on_from(start) and after.keeps_service(start)

  planner.ids_stand_for_topics(start, start.index)
  planner.ids_stand_for_topics(after.planner, start.index)
}

// A listener's topic or feed has changed just if its id has.
proof fn listeners_compare_alike<Listener: Key + Copy + Owned, Topic: Key + Copy + Owned>(
  before: Subscriptions<Listener, Topic>,
  after: Subscriptions<Listener, Topic>,
  whole: CoverIndex<Topic>,
) {
  spec was = before.planner.audience
  spec now = after.planner.audience

  require before.planner.index.is_part_of(whole) and after.planner.index.is_part_of(whole)

  claim every listener: Listener {
    after.keeps_topic(before, listener) == (now.topic_id_of(listener) == was.topic_id_of(listener))
      and (after.topic_of(listener) is none) == (now.topic_id_of(listener) is none)
      and (after.feed(listener) == before.feed(listener))
        == (now.feed(listener) == was.feed(listener))
      and (after.feed(listener) is none) == (now.feed(listener) is none)
  }

  planner.ids_stand_for_topics(before.planner, whole)
  planner.ids_stand_for_topics(after.planner, whole)
}

proof fn carriers_compare_alike<Listener: Key + Copy + Owned, Topic: Key + Copy + Owned>(
  before: Subscriptions<Listener, Topic>,
  after: Subscriptions<Listener, Topic>,
  whole: CoverIndex<Topic>,
) {
  require before.planner.index.is_part_of(whole) and after.planner.index.is_part_of(whole)
  require after.planner.keeps_carriers(before.planner)
  claim after.keeps_carriers(before)

  planner.ids_stand_for_topics(before.planner, whole)
  planner.ids_stand_for_topics(after.planner, whole)
  planner.carriers_stand_for_topics(before.planner, whole)
  planner.carriers_stand_for_topics(after.planner, whole)
}

// What the planner ends each call with, as the claims on Subscriptions put it.
proof fn statuses_hold_by_topic<Listener: Key + Copy + Owned, Topic: Key + Copy + Owned>(
  plan: Planner<Listener, Topic>,
) {
  require plan.indexes_all() and every listener: Listener { plan.is_up_to_date(listener) }
  require every topic_id: TopicId { not plan.is_left_over(topic_id) }
  require plan.has_right_carriers()
  claim every topic: Topic {
    if plan.topic_phase(topic) == :refused { plan.is_topic_wanted(topic) }
  }

  claim every listener: Listener {
    status = plan.audience.status(listener)
    feed = plan.listener_feed(listener)
    if plan.listener_topic(listener) is some(topic) {
      is_refused =
        standing_in(plan.topic_phase(topic)) is :refused | :timed_out | :revoked_and_timed_out
      plan.is_topic_wanted(topic)
        and plan.is_topic_needed(topic)
        and (if feed is some(kept) { plan.is_topic_needed(kept) })
        and if plan.is_topic_covered(topic) {
          status == :live and feed == topic
        } else {
          if is_refused { status == :refused and feed is none } else { status == :waiting }
        }
    } else {
      status is none and feed is none
    }
  }

  claim every topic: Topic {
    if plan.topic_phase(topic) is some(:awaiting(request)) {
      plan.session.is_connected and request.id < plan.session.next_id
    }
  }

  claim every topic: Topic {
    (if plan.topic_carrier(topic) is some(wide) {
      standing_in(plan.topic_phase(wide)) is :open | :stuck | :closing
        and plan.topic_covers(wide, topic)
    })
      and if plan.is_topic_needed(topic) {
        (plan.topic_carrier(topic) is not none) == plan.is_topic_covered(topic)
      }
  } by {
    planner.carriers_stand_for_topics(plan, plan.index)
    prove plan.has_right_carrier(plan.index.catalog.key(topic))
    if plan.topic_carrier(topic) is not none {
      planner.links_stand_for_covering(plan, plan.index, topic)
    }
  }

  planner.ids_stand_for_topics(plan, plan.index)
}
