// What follow_up and settle do, in terms of topics. `before` is the state in which the call began,
// and `start` is the planner once it has been told what happened, before it has made any command.

part of subscriptions

// All that the calls which end in follow_up have to know. `changed` has the topics that stand
// differently in `session` than they did before.
spec fn Subscriptions.has_followed_up(
  self,
  before: Subscriptions<Listener, Topic>,
  session: Session,
  changed: Set<TopicId>,
  update: Update<Listener, Topic>,
) -> Bool {
  @has_ended_call(before, session, update)
    and @keeps_topics(before, apart_from: none)
    and @keeps_feeds(before, session)
    and (if session.has_same_senders(before.planner.session) { @keeps_carriers(before) })
    and every topic: Topic {
      if before.id_of(topic) is some(topic_id)
          and changed.has(topic_id)
          and session.seems_refused(topic_id) {
        @has_narrowed_waits(topic)
      }
    }
}

// The same for those that end in settle.
spec fn Subscriptions.has_settled(
  self,
  before: Subscriptions<Listener, Topic>,
  start: Planner<Listener, Topic>,
  update: Update<Listener, Topic>,
) -> Bool {
  @has_ended_call(before, before.planner.session, update)
    and @interrupts_nobody(before)
    and @keeps_carriers(before)
    and every listener: Listener {
      topic_id = start.audience.topic_id_of(listener)
      @keeps_topic(before, listener) == (topic_id == before.planner.audience.topic_id_of(listener))
        and if @topic_of(listener) is some(topic) {
          topic_id is not none and start.index.catalog.id_of(topic) == topic_id
        } else {
          topic_id is none
        }
    }
}

spec fn Subscriptions.has_ended_call(
  self,
  before: Subscriptions<Listener, Topic>,
  session: Session,
  update: Update<Listener, Topic>,
) -> Bool {
  @planner.is_at_rest()
    and @is_sound()
    and @is_reported_by(update, before)
    and @tracks_old_feeds(before)
    and @moves_on_from(before, session)
}

// Where a topic would stand with another session.
spec fn Subscriptions.phase_in(self, session: Session, topic: Topic) -> Phase? {
  session.phase(try @id_of(topic))
}

// Whether the session has only changed by the package's own commands since it was this one.
spec fn Subscriptions.moves_on_from(
  self,
  before: Subscriptions<Listener, Topic>,
  session: Session,
) -> Bool {
  identical(@planner.index.test, before.planner.index.test)
    and @is_connected() == session.is_connected
    and every topic: Topic {
      phase = before.phase_in(session, topic)
      before.phase(topic) == before.phase_in(before.planner.session, topic)
        and @has_moved_on(topic, from: standing_in(phase))
        and if phase is some(:awaiting(_)) {
          @phase(topic) == phase
        } else {
          if @unanswered(topic) is some(command) { command.id >= session.next_id }
        }
    }
}

// Whether each subscription that's confirmed in this session has been of use to all that it covers.
spec fn Subscriptions.keeps_feeds(
  self,
  before: Subscriptions<Listener, Topic>,
  session: Session,
) -> Bool {
  (if session.confirms_all(before.planner.session, apart_from: none) {
    @interrupts_nobody(before) and every topic: Topic {
      if @is_wanted(topic) and before.is_served(topic) { @is_served(topic) }
    }
  })
    and (every revoked: Topic {
      if session.confirms_all(before.planner.session, apart_from: before.id_of(revoked)) {
        @spares_others(before, revoked)
      }
    })
    and every wide: Topic {
      if before.phase_in(session, wide) is some(:open | :stuck) {
        (if @is_wanted(wide) { @is_served(wide) }) and every listener: Listener {
          if @topic_of(listener) is some(narrow) and @covers(wide, narrow) {
            @status(listener) == :live
          }
        }
      }
    }
}

proof fn follow_up_by_topic<Listener: Key + Copy + Owned, Topic: Key + Copy + Owned>(
  before: Subscriptions<Listener, Topic>,
  start: Planner<Listener, Topic>,
  after: Subscriptions<Listener, Topic>,
  changed: Set<TopicId>,
  by_id: Update<Listener, TopicId>,
  update: Update<Listener, Topic>,
) {
  spec catalog = after.planner.index.catalog

  require start.has_only_new_phases(before.planner, changed) and start.indexes_all()
  require after.planner.keeps_statuses(start) and after.planner.keeps_service(start)
  require after.planner.session.follows(start.session, by_id.commands)
  require after.planner.shares_subscriptions(by_id.commands)
  require after.planner.audience.follows(start.audience, by_id.notices)
  require audience.names_each_once(by_id.notices)
  require if start.has_right_carriers() { after.planner.keeps_carriers(start) }
  require every topic_id in changed {
    if start.session.seems_refused(topic_id) { after.planner.strands_none(topic_id, start.index) }
  }

  require are_same_commands(catalog, update.commands, by_id.commands)
  require are_same_notices(catalog, update.notices, by_id.notices)
  require after.is_sound()

  claim after.has_followed_up(before, start.session, changed, update)

  commands_are_reported(before, start, after, by_id.commands, update.commands)
  notices_are_reported(before, after, by_id.notices, update.notices)
  topics_move_on(before, start, after, by_id.commands)
  listeners_compare_alike(before, after, start.index)
  prove after.keeps_topics(before, apart_from: none) and after.tracks_old_feeds(before)
  feeds_are_kept(before, start, after)
  if start.session.has_same_senders(before.planner.session) {
    planner.same_senders_keep_carriers(before.planner, start)
    carriers_compare_alike(before, after, start.index)
  }

  prove every topic: Topic {
    if before.id_of(topic) is some(topic_id)
        and changed.has(topic_id)
        and start.session.seems_refused(topic_id) {
      after.has_narrowed_waits(topic)
    }
  } by {
    if before.id_of(topic) is some(topic_id) {
      waits_have_narrowed(after, start.index, topic_id, topic)
    }
  }
}

proof fn settle_by_topic<Listener: Key + Copy + Owned, Topic: Key + Copy + Owned>(
  before: Subscriptions<Listener, Topic>,
  start: Planner<Listener, Topic>,
  after: Subscriptions<Listener, Topic>,
  by_id: Update<Listener, TopicId>,
  update: Update<Listener, Topic>,
) {
  spec catalog = after.planner.index.catalog

  require identical(start.session, before.planner.session) and start.indexes_all()
  require before.planner.index.is_part_of(start.index)
  require identical(after.planner.audience, start.audience)
  require start.audience.follows_moves(before.planner.audience, by_id.notices)
  require after.planner.keeps_statuses(start) and after.planner.keeps_service(start)
  require after.planner.session.follows(start.session, by_id.commands)
  require after.planner.shares_subscriptions(by_id.commands)
  require after.planner.keeps_carriers(before.planner)
  require are_same_commands(catalog, update.commands, by_id.commands)
  require are_same_notices(catalog, update.notices, by_id.notices)
  require after.is_sound()

  claim after.has_settled(before, start, update)

  commands_are_reported(before, start, after, by_id.commands, update.commands)
  first_notices_are_reported(before, after, start.index, by_id.notices, update.notices)
  topics_move_on(before, start, after, by_id.commands)
  carriers_compare_alike(before, after, start.index)
  listeners_compare_alike(before, after, start.index)
  prove after.tracks_old_feeds(before)

  // No phase has changed, so each feed starts with the cover that it had, and no command takes
  // that.
  prove after.interrupts_nobody(before) by { cover_is_kept(before, start, after) }
  prove every listener: Listener {
    if after.topic_of(listener) is some(topic) {
      start.index.catalog.id_of(topic) == start.audience.topic_id_of(listener)
    }
  } by {
    ids_stand_for_topics(after, start.index)
  }
}

proof fn topics_move_on<Listener: Key + Copy + Owned, Topic: Key + Copy + Owned>(
  before: Subscriptions<Listener, Topic>,
  start: Planner<Listener, Topic>,
  after: Subscriptions<Listener, Topic>,
  commands: [Command<TopicId>],
) {
  require before.planner.index.is_part_of(start.index) and after.planner.keeps_statuses(start)
  require before.knows_topics_of(start.session)
  require after.planner.session.follows(start.session, commands)
  claim after.moves_on_from(before, start.session)

  ids_stand_for_topics(before, start.index)
  ids_stand_for_topics(after, start.index)
  prove every topic: Topic {
    before.phase_in(start.session, topic)
      == if start.index.catalog.id_of(topic) is some(topic_id) {
        start.session.phase(topic_id)
      } else {
        none
      }
  }
}

spec fn Subscriptions.knows_topics_of(self, session: Session) -> Bool {
  every topic_id: TopicId { session.is_closed(topic_id) or @planner.index.has(topic_id) }
}

// No command takes from a topic what a confirmed subscription over it gave it.
proof fn cover_is_kept<Listener: Key + Copy + Owned, Topic: Key + Copy + Owned>(
  before: Subscriptions<Listener, Topic>,
  start: Planner<Listener, Topic>,
  after: Subscriptions<Listener, Topic>,
) {
  spec whole = start.index

  require before.planner.index.is_part_of(whole)
  require after.planner.keeps_statuses(start) and after.planner.keeps_service(start)
  require every topic_id: TopicId {
    if after.planner.audience.is_needed(topic_id) { start.audience.is_needed(topic_id) }
  }

  claim every narrow: Topic {
    every wide: Topic {
      if before.id_of(wide) is some(wide_id)
          and start.session.is_confirmed(wide_id)
          and before.covers(wide, narrow) {
        (if after.is_needed(narrow) { after.is_covered(narrow) })
          and if start.audience.is_wanted(wide_id) and after.is_wanted(narrow) {
            after.is_served(narrow)
          }
      }
    }
  } by {
    if whole.catalog.id_of(narrow) is some(narrow_id) {
      links_stand_for_covering(whole, narrow, narrow_id)
    }
  }

  claim every topic: Topic {
    before.phase(topic) == before.phase_in(before.planner.session, topic)
  }

  ids_stand_for_topics(before, whole)
  ids_stand_for_topics(after, whole)
}

proof fn feeds_are_kept<Listener: Key + Copy + Owned, Topic: Key + Copy + Owned>(
  before: Subscriptions<Listener, Topic>,
  start: Planner<Listener, Topic>,
  after: Subscriptions<Listener, Topic>,
) {
  require identical(start, Planner { ..before.planner, session: start.session })
  require after.planner.keeps_statuses(start) and after.planner.keeps_service(start)
  require after.keeps_topics(before, apart_from: none) and after.tracks_old_feeds(before)
  require every topic_id: TopicId {
    (if after.planner.audience.is_needed(topic_id) { start.audience.is_needed(topic_id) })
      and after.planner.audience.is_wanted(topic_id) == start.audience.is_wanted(topic_id)
  }

  claim after.keeps_feeds(before, start.session)

  cover_is_kept(before, start, after)
  prove identical(after.planner.index.test, before.planner.index.test) and every topic: Topic {
    is_wanted = before.id_of(topic) is some(topic_id) and start.audience.is_wanted(topic_id)
    before.is_wanted(topic) == is_wanted and after.is_wanted(topic) == is_wanted
  } by {
    ids_stand_for_topics(before, start.index)
    ids_stand_for_topics(after, start.index)
  }

  prove every narrow: Topic {
    every wide: Topic {
      if before.is_confirmed(wide) and before.covers(wide, narrow) {
        before.id_of(wide) is some(wide_id) and before.planner.session.is_confirmed(wide_id)
      }
    }
  }

  if start.session.confirms_all(before.planner.session, apart_from: none) {
    prove every topic: Topic {
      if after.is_needed(topic) and before.is_covered(topic) { after.is_covered(topic) }
    }

    prove after.interrupts_nobody(before)
    prove every topic: Topic {
      if after.is_wanted(topic) and before.is_served(topic) { after.is_served(topic) }
    }
  }

  prove every revoked: Topic {
    if start.session.confirms_all(before.planner.session, apart_from: before.id_of(revoked)) {
      after.spares_others(before, revoked)
    }
  } by {
    prove every topic: Topic {
      if after.is_needed(topic) and before.is_covered_without(topic, revoked) {
        after.is_covered(topic)
      }
    }
  }

  prove every wide: Topic {
    if before.phase_in(start.session, wide) is some(:open | :stuck) {
      (if after.is_wanted(wide) { after.is_served(wide) }) and every narrow: Topic {
        if after.is_needed(narrow) and after.covers(wide, narrow) { after.is_covered(narrow) }
      }
    }
  } by {
    prove before.covers(wide, wide)
  }
}

// A listener's topic or feed has changed just if its id has.
proof fn listeners_compare_alike<Listener: Key + Copy + Owned, Topic: Key + Copy + Owned>(
  before: Subscriptions<Listener, Topic>,
  after: Subscriptions<Listener, Topic>,
  whole: CoverIndex<Topic>,
) {
  spec was = before.planner.audience
  spec now = after.planner.audience

  require before.planner.index.is_part_of(whole) and after.planner.index.is_part_of(whole)

  claim every listener: Listener {
    after.keeps_topic(before, listener) == (now.topic_id_of(listener) == was.topic_id_of(listener))
      and (after.topic_of(listener) is none) == (now.topic_id_of(listener) is none)
      and (after.feed(listener) == before.feed(listener))
        == (now.feed(listener) == was.feed(listener))
      and (after.feed(listener) is none) == (now.feed(listener) is none)
  }

  ids_stand_for_topics(before, whole)
  ids_stand_for_topics(after, whole)
}

proof fn carriers_compare_alike<Listener: Key + Copy + Owned, Topic: Key + Copy + Owned>(
  before: Subscriptions<Listener, Topic>,
  after: Subscriptions<Listener, Topic>,
  whole: CoverIndex<Topic>,
) {
  require before.planner.index.is_part_of(whole) and after.planner.index.is_part_of(whole)
  require after.planner.keeps_carriers(before.planner)
  claim after.keeps_carriers(before)

  ids_stand_for_topics(before, whole)
  ids_stand_for_topics(after, whole)
  carriers_stand_for_topics(before, whole)
  carriers_stand_for_topics(after, whole)
}
