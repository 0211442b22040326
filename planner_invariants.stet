// The bookkeeping of the planner's proofs: what its steps need, and what they keep true. None of
// this runs, and none of it decides anything. The rules are in planner_rules.stet.

part of planner

// What holds between calls.

pub spec fn Planner.is_at_rest(self) -> Bool {
  @is_in_step() and every topic_id: TopicId { not @is_left_over(topic_id) }
}

// Whether nothing is out of date: no notice or command is due, and what follows from the index, the
// session and the audience agrees with them.
pub spec fn Planner.is_in_step(self) -> Bool {
  @indexes_all()
    and @has_right_coverage()
    and @has_right_carriers()
    and @is_settled()
    and every listener: Listener { @is_up_to_date(listener) }
}

// Whether the index has every topic that a listener needs or that the server knows of.
pub spec fn Planner.indexes_all(self) -> Bool {
  every topic_id: TopicId {
    if @audience.is_needed(topic_id) or not @session.is_closed(topic_id) { @index.has(topic_id) }
  }
}

// Whether the coverage says just what follows from the index, the session and the audience.
pub spec fn Planner.has_right_coverage(self) -> Bool {
  opaque

  @coverage.matches(@index) and every topic_id: TopicId { @has_right_facts(topic_id) }
}

spec fn Planner.has_right_facts(self, topic_id: TopicId) -> Bool {
  @coverage.facts_of(topic_id) == @facts_of(topic_id)
}

// Whether the coverage is right about the confirmed subscriptions, which no notice can change.
pub spec fn Planner.knows_confirmed(self) -> Bool {
  every wide: TopicId {
    every narrow: TopicId {
      @coverage.is_confirmed_over(wide, narrow)
        == (@session.is_confirmed(wide) and @index.covers(wide, narrow))
    }
  }
}

// What holds after a change, until the planner has dealt with it.

// Whether nothing has changed since `before` but where these topics stand, and no command has been
// made. If the connection has changed, they have to be all the topics in use.
pub spec fn Planner.has_only_new_phases(
  self,
  before: Planner<Listener, Topic>,
  changed: Set<TopicId>,
) -> Bool {
  identical(self, Planner { ..before, session: @session })
    and @session.only_answers(before.session)
    and @index.has_all(changed)
    and every topic_id: TopicId {
      changed.has(topic_id)
        or (@session.phase(topic_id) == before.session.phase(topic_id)
          and (@session.is_connected == before.session.is_connected or not @index.has(topic_id)))
    }
}

// Whether all that's out of date is what a change in where these topics stand would explain. A
// topic's listeners still share one status, even if it's the wrong one.
pub spec fn Planner.is_ready_to_follow_up(self, changed: Set<TopicId>) -> Bool {
  @indexes_all()
    and @index.has_all(changed)
    and @has_right_coverage_except(changed)
    and @has_right_carriers_except(changed)
    and @is_settled_except(changed)
    and @audience.is_unanimous()
    and every listener: Listener {
      if @audience.topic_id_of(listener) is some(topic_id) and not @is_up_to_date(listener) {
        any wide in changed { @index.covers(wide, topic_id) }
      }
    }
}

// The same, once the listeners and the carriers have been brought up to date.
pub spec fn Planner.is_ready_to_settle(self, changed: Set<TopicId>) -> Bool {
  @indexes_all()
    and @index.has_all(changed)
    and @has_right_coverage_except(changed)
    and @has_right_carriers()
    and @is_settled_except(changed)
    and every listener: Listener { @is_up_to_date(listener) }
}

// Whether this move is all that has happened since `before`, and only its settling remains.
pub spec fn Planner.has_made(self, move: Move<Listener>, before: Planner<Listener, Topic>) -> Bool {
  @is_ready_to_settle(move.changed)
    and @audience.follows_moves(before.audience, move.notices)
    and identical(@session, before.session)
    and before.index.is_part_of(@index)
    and @keeps_carriers(before)
    and every topic_id: TopicId {
      if @is_left_over(topic_id) { move.changed.has(topic_id) }
    }
}

// Whether only these topics have changed since `before`.
pub spec fn Planner.differs_only_in(
  self,
  before: Planner<Listener, Topic>,
  changed: Set<TopicId>,
) -> Bool {
  opaque

  identical(@index, before.index)
    and @session.is_connected == before.session.is_connected
    and every topic_id: TopicId {
      changed.has(topic_id)
        or (@session.phase(topic_id) == before.session.phase(topic_id)
          and @audience.is_wanted(topic_id) == before.audience.is_wanted(topic_id)
          and @audience.is_needed(topic_id) == before.audience.is_needed(topic_id))
    }
}

// Whether the coverage is right, apart from these topics' facts.
pub spec fn Planner.has_right_coverage_except(self, changed: Set<TopicId>) -> Bool {
  opaque

  @coverage.matches(@index)
    and every topic_id: TopicId { changed.has(topic_id) or @has_right_facts(topic_id) }
}

// Whether each command that's due is one that settling these topics will find.
pub spec fn Planner.is_settled_except(self, changed: Set<TopicId>) -> Bool {
  opaque

  (every topic_id: TopicId {
    if @is_missing(topic_id) { @is_affected(topic_id, changed) }
  })
    and every topic_id: TopicId {
      if @is_surplus(topic_id) { @covers_affected(topic_id, changed) }
    }
}

// Whether a topic is under one that has changed.
spec fn Planner.is_affected(self, topic_id: TopicId, changed: Set<TopicId>) -> Bool {
  @index.has(topic_id) and any wide in changed { @index.covers(wide, topic_id) }
}

spec fn Planner.covers_affected(self, topic_id: TopicId, changed: Set<TopicId>) -> Bool {
  any narrow: TopicId {
    @index.covers(topic_id, narrow) and @is_affected(narrow, changed)
  }
}

// What dealing with it does, and leaves alone.

// Whether the planner is still sound, and nothing since `before` has changed whether a needed
// topic is covered, a wanted one is refused or an unwanted one is being opened.
pub spec fn Planner.keeps_statuses(self, before: Planner<Listener, Topic>) -> Bool {
  @indexes_all() and @index.is_part_of(before.index) and every topic_id: TopicId {
    (if @audience.is_needed(topic_id) { @is_covered(topic_id) == before.is_covered(topic_id) })
      and if @audience.is_wanted(topic_id) {
        @session.is_refused(topic_id) == before.session.is_refused(topic_id)
      } else {
        @session.is_opening(topic_id) == before.session.is_opening(topic_id)
      }
  }
}

// Whether each wanted topic that was served `before` still is, and hasn't been asked for since.
pub spec fn Planner.keeps_service(self, before: Planner<Listener, Topic>) -> Bool {
  every topic_id: TopicId {
    if @audience.is_wanted(topic_id) and before.is_served(topic_id) {
      @is_served(topic_id) and @session.is_opening(topic_id) == before.session.is_opening(topic_id)
    }
  }
}

// Whether none of these commands asks for a topic that's served.
pub spec fn Planner.shares_subscriptions(self, commands: [Command<TopicId>]) -> Bool {
  every command in commands {
    command.action == :unsubscribe or not @is_served(command.topic)
  }
}

// The refused topic may have been forgotten, so this takes an earlier index that still has it.
pub spec fn Planner.strands_none(self, refused_id: TopicId, index: CoverIndex<Topic>) -> Bool {
  opaque

  every topic_id: TopicId {
    not (Planner { ..self, index }).is_stranded(topic_id, refused_id)
  }
}

// Whether none of these topics is left over, and no other has become so since `before`.
spec fn Planner.has_cleared(
  self,
  topic_ids: Set<TopicId>,
  before: Planner<Listener, Topic>,
) -> Bool {
  every topic_id: TopicId {
    if @is_left_over(topic_id) {
      before.is_left_over(topic_id) and not topic_ids.has(topic_id)
    }
  }
}

// Whether the statuses were kept, and no command has become due or topic left over since `before`.
spec fn Planner.only_settles(self, before: Planner<Listener, Topic>) -> Bool {
  @keeps_statuses(before)
    and @keeps_service(before)
    and (every topic_id: TopicId {
      if @is_missing(topic_id) { before.is_missing(topic_id) }
    })
    and (every topic_id: TopicId {
      every refused_id: TopicId {
        if @is_stranded(topic_id, refused_id) { before.is_stranded(topic_id, refused_id) }
      }
    })
    and (every topic_id: TopicId {
      if @is_surplus(topic_id) { before.is_surplus(topic_id) }
    })
    and every topic_id: TopicId {
      if @is_left_over(topic_id) { before.is_left_over(topic_id) }
    }
}

// Whether all that has gone since `before` is refusals and topics that concern nobody.
spec fn Planner.only_forgets(self, before: Planner<Listener, Topic>) -> Bool {
  @indexes_all()
    and @index.is_part_of(before.index)
    and @session.is_connected == before.session.is_connected
    and @session.next_id == before.session.next_id
    and every topic_id: TopicId {
      @session.phase(topic_id) == before.session.phase(topic_id)
        or (@session.is_closed(topic_id)
          and before.session.is_refused(topic_id)
          and not @audience.is_wanted(topic_id))
    }
}
