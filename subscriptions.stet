// Keeps a remote server's subscriptions in step with what many local listeners want.
//
// It does no input or output. Tell it what happened, and it returns the commands to send to the
// server and the notices to give to the listeners.

pub module

part rules, standings, updates
part proofs/subscriptions/changes, proofs/subscriptions/for_laws, proofs/subscriptions/ids
part proofs/subscriptions/narrowed_waits, proofs/subscriptions/right_updates
part proofs/subscriptions/soundness

import ./audience { Audience }
import ./catalog { Catalog, TopicId, parts_agree }
import ./cover_index { CoverIndex }
import ./planner { Move, Planner, ready_to_follow_up }
import ./session { Phase, Session, out_of_ids }

pub type Action = session.Action
pub type Answer = session.Answer
pub type Command<Topic> = session.Command<Topic>
pub type News = audience.News
pub type Notice<Listener, Topic> = audience.Notice<Listener, Topic>
pub type Recipient<Listener, Topic> = audience.Recipient<Listener, Topic>
pub type Status = audience.Status
pub type Update<Listener, Topic> = planner.Update<Listener, Topic>

// A Listener is any key that the app chooses for one interest in one topic.
pub type Subscriptions<Listener: Key + Copy + Owned, Topic: Key + Copy + Owned> {
  planner: Planner<Listener, Topic>,
}
  claim @planner.indexes_all() and @planner.is_settled() and @planner.has_right_coverage()
  claim every listener: Listener { @planner.is_up_to_date(listener) }
  // A listener's topic is wanted, and its feed is needed. The feed is its topic while it's live,
  // and otherwise it only has one while it waits.
  claim every listener: Listener {
    (if @topic_of(listener) is some(topic) { @is_wanted(topic) and @is_needed(topic) })
      and (if @feed(listener) is some(topic) { @is_needed(topic) })
      and match @status(listener) {
        some(:live) => @feed(listener) == @topic_of(listener)
        some(:waiting) => @topic_of(listener) is not none
        some(:refused) => @topic_of(listener) is not none and @feed(listener) is none
        none => @topic_of(listener) is none and @feed(listener) is none
      }
  }
  // A refusal is forgotten with its topic's last listener, and a closed topic once nobody needs it.
  claim every topic_id: TopicId { not @planner.is_left_over(topic_id) }
  claim every topic: Topic {
    if @standing(topic) == :refused { @is_wanted(topic) }
  }
  // A listener is live exactly while a confirmed subscription covers its topic.
  claim every listener: Listener {
    (@status(listener) == :live) == (@topic_of(listener) is some(topic) and @is_covered(topic))
  }
  // Any other is refused if its own topic is refused or timed out, and otherwise waiting.
  claim every listener: Listener {
    if @topic_of(listener) is some(topic) and not @is_covered(topic) {
      is_refused = @standing(topic) == :refused or @is_timed_out(topic)
      @status(listener) == if is_refused { :refused } else { :waiting }
    }
  }
  // A subscription that's being opened or closed isn't confirmed, and nothing is asked offline.
  // This can't call `unanswered`, or an importer couldn't prove it (slow/importer_claims.sh).
  claim every topic: Topic {
    if @phase(topic) is some(:awaiting(request)) {
      not @is_confirmed(topic) and @is_connected() and request.id < @next_id()
    }
  }
  // A listener's feed has a carrier exactly while a confirmed subscription covers it. That's a
  // subscription that covers the feed, and is sending.
  claim @planner.has_right_carriers() and every topic: Topic {
    (if @carrier(topic) is some(wide) { @is_sending(wide) and @covers(wide, topic) })
      and if @is_needed(topic) { (@carrier(topic) is not none) == @is_covered(topic) }
  }
  // Nothing that can happen between two copies of a message changes which of them a listener gets.
  claim every method except [answered, connected, disconnected, restart, revoked] {
    @keeps_carriers(old self)
  }
  // Only the server or the network can take away a feed that a listener is using.
  claim every method except [connected, disconnected, restart, revoked] {
    @interrupts_nobody(old self)
  }
  claim every method { @tracks_old_feeds(old self) }
  // Only an answer or a connection's end makes room for a topic's next command.
  claim every method except [answered, connected, disconnected, restart] {
    @keeps_unanswered(old self, answered: none)
  }
  // Nothing else changes where a topic stands with the server. Those calls each say what they do.
  claim every method except [
    answered,
    timed_out,
    revoked,
    retry,
    connected,
    disconnected,
    restart,
  ] { @only_moves_on(old self) }
  claim every method except [answered] { @confirms_nothing(old self) }
  claim every method except [listen, leave] { @keeps_topics(old self, apart_from: none) }
  claim every method except [connected, disconnected, restart] {
    @is_connected() == (old self).is_connected()
  }
  claim every method { identical(@planner.index.test, old @planner.index.test) }

// Starts with no listeners and no connection. covers(wide, narrow) says whether a subscription to
// wide delivers everything that one to narrow would.
pub fn Subscriptions.new(take covers: fn(Topic, Topic) -> Bool) -> Subscriptions<Listener, Topic> {
  claim not result.is_connected() and every listener: Listener { result.topic_of(listener) is none }
  claim every topic: Topic {
    not result.is_confirmed(topic) and result.standing(topic) == :closed
  }

  Subscriptions {
    planner: Planner {
      index: CoverIndex.new(covers),
      session: Session.new(),
      audience: Audience.new(),
    },
  }
}

// Returns none for a listener that has no topic.
pub fn Subscriptions.status(self, listener: Listener) -> Status? {
  claim never panics

  @planner.audience.status(listener)
}

// Finds the command that a reply is for, if the server's replies name a topic and not an id. It
// can't tell which connection a reply came from, or that it's a repeat, so only look up those from
// the current one, and each just once.
pub fn Subscriptions.unanswered(self, topic: Topic) -> Command<Topic>? {
  claim never panics
  claim result == match @phase(topic) {
    some(:awaiting(request)) => Command { id: request.id, action: request.action, topic }
    else => none
  }

  command = try @planner.session.unanswered(try @id_of(topic))
  Command { id: command.id, action: command.action, topic }
}

// The topics that the server refused to open or to close, and that are left alone until a retry or
// a new connection. It also has each topic that a listener has, and whose subscribe has timed out.
pub fn Subscriptions.refusals(self) -> List<Topic> {
  claim never panics
  claim every topic: Topic {
    result.has(topic)
      == (@standing(topic) is :refused | :stuck or (@is_timed_out(topic) and @is_wanted(topic)))
  }

  proof ids_stand_for_topics(self, @planner.index)
  refused = @planner.index.topic_ids().filter(topic_id => {
    @planner.session.has_refusal(topic_id)
      or (@planner.session.is_timed_out(topic_id) and @planner.audience.is_wanted(topic_id))
  })

  @planner.index.catalog.topics_of(refused)
}

// The listeners to hand one copy of a message to. `through` is the subscription that the copy came
// through. Only leave it out if the server sends a single copy, however many subscriptions match.
pub fn Subscriptions.recipients(
  self,
  about: Topic,
  through: Topic? = none,
) -> List<Recipient<Listener, Topic>> {
  claim never panics
  claim if @is_needed(about) { cover_index.covers never called }
  claim result.all_distinct(recipient => recipient.listener)
  claim every recipient in result {
    @is_for(recipient.listener, recipient.topic, about)
      and (through is none or through == @carrier(recipient.topic))
  }

  claim every listener: Listener {
    if @feed(listener) is some(topic)
        and @is_for(listener, topic, about)
        and (through is none or through == @carrier(topic)) {
      result.has(Recipient { listener, topic })
    }
  }

  proof feeds_are_carried(self, about)
  var carrier_id: TopicId? = none
  if through is some(subscription) { carrier_id = @id_of(subscription) else return [] }
  recipients_with_topics(@planner.index.catalog, @planner.recipients(about, carrier_id))
}

// Reports that a subscription has dropped messages. Each live listener whose topic it covers is
// told `missed`, whatever has become of the subscription. Nothing else changes.
pub fn Subscriptions.lost_messages(self, subscription: Topic) -> Update<Listener, Topic> {
  claim never panics
  claim result.commands.is_empty() and audience.names_each_once(result.notices)
  claim every notice in result.notices {
    notice.news == :missed and @is_live_under(notice.listener, notice.topic, subscription)
  }

  claim every listener: Listener {
    if @topic_of(listener) is some(topic) and @is_live_under(listener, topic, subscription) {
      result.notices.has(Notice { listener, topic, news: :missed })
    }
  }

  by_id = Update { notices: @planner.tell_of_loss(subscription) }
  update = with_topics(@planner.index.catalog, by_id)
  proof loss_is_reported(self, subscription, by_id.notices, update.notices)
  update
}

// Gives a listener a topic, in place of any that it had. It gets a notice at once, unless it
// already had this topic. If it was live and has to wait, its old feed stays open until the wait
// ends.
pub fn Subscriptions.listen(
  edit self,
  listener: Listener,
  topic: Topic,
) -> Update<Listener, Topic> {
  claim never panics except [out_of_ids]
  claim @is_reported_by(result, old self)
  claim @topic_of(listener) == topic and @keeps_topics(old self, apart_from: listener)

  move = @planner.join(listener, topic) else return Update {}
  settle(edit @planner, move, proof_only(old self))
}

// Forgets a listener, which gets no more notices.
pub fn Subscriptions.leave(edit self, listener: Listener) -> Update<Listener, Topic> {
  claim never panics except [out_of_ids]
  claim @is_reported_by(result, old self)
  claim @topic_of(listener) is none and @keeps_topics(old self, apart_from: listener)

  move = @planner.leave(listener)
  settle(edit @planner, move, proof_only(old self))
}

// Reports a new connection, which has no subscriptions. It replaces any that's still up.
pub fn Subscriptions.connected(edit self) -> Update<Listener, Topic> {
  claim never panics except [out_of_ids]
  claim @is_reported_by(result, old self)
  claim @is_connected() and @starts_afresh(old self)

  @restart(true)
}

// Reports that the connection is gone. Throw away any commands that haven't been sent.
pub fn Subscriptions.disconnected(edit self) -> Update<Listener, Topic> {
  claim never panics except [out_of_ids]
  claim @is_reported_by(result, old self)
  claim not @is_connected() and @starts_afresh(old self)

  @restart(false)
}

// Reports the server's answer to a command. An answer to one that isn't unanswered, such as a late
// one from an earlier connection, changes nothing.
pub fn Subscriptions.answered(edit self, id: Int, answer: Answer) -> Update<Listener, Topic> {
  claim never panics except [out_of_ids]
  claim @is_reported_by(result, old self)
  claim @keeps_unanswered(old self, answered: id)
  claim every topic: Topic {
    was = (old self).standing(topic)
    is_answered = (old self).unanswered(topic)?.id == id
    @has_moved_on(topic, from: if is_answered { after_answer(was, answer) } else { was })
  }

  // An answer never undoes the work that's been done for a topic, so commands can't go in circles.
  claim every topic: Topic {
    if @is_wanted(topic) and (old self).is_served(topic) { @is_served(topic) }
  }

  claim every topic: Topic {
    if @is_wanted(topic)
        and (old self).standing(topic) is :opening | :timed_out
        and @standing(topic) == :closing {
      @is_served(topic)
    }
  }

  // It only confirms a subscribe that was accepted, or a subscription that the server wouldn't
  // close.
  claim every topic: Topic {
    if @is_confirmed(topic) and not (old self).is_confirmed(topic) {
      (old self).unanswered(topic) is some(command)
        and command.id == id
        and (command.action == :subscribe) == (answer == :accepted)
    }
  }

  // Accepting a subscribe makes every listener under it live, unless it was revoked meanwhile.
  claim every wide: Topic {
    if (old self).standing(wide) is :opening | :timed_out
        and (old self).unanswered(wide)?.id == id
        and answer == :accepted {
      every listener: Listener {
        if @topic_of(listener) is some(narrow) and @covers(wide, narrow) {
          @status(listener) == :live
        }
      }
    }
  }

  // Any other answer to a subscribe brings them closer, so they can't be passed back and forth.
  claim every wide: Topic {
    if (old self).unanswered(wide)?.id == id
        and after_answer((old self).standing(wide), answer) == :refused {
      @has_narrowed_waits(wide)
    }
  }

  topic_id = @planner.session.answer(id, answer) else return Update {}
  proof command_has_one_topic(old self, topic_id)
  follow_up(edit @planner, Set.of([topic_id]), proof_only(old self))
}

// Reports that a subscribe has taken too long. Listeners stop waiting for it, as if it had been
// refused, but it's still unanswered, and its answer still has to be reported. This does nothing
// for any other id, or for a subscribe that has timed out already.
pub fn Subscriptions.timed_out(edit self, id: Int) -> Update<Listener, Topic> {
  claim never panics except [out_of_ids]
  claim @is_reported_by(result, old self)
  claim every topic: Topic {
    was = (old self).standing(topic)
    is_reported = (old self).unanswered(topic)?.id == id
    @has_moved_on(topic, from: if is_reported { after_timeout(was) } else { was })
  }

  claim every wide: Topic {
    if (old self).can_time_out(wide, id) { @has_narrowed_waits(wide) }
  }

  claim (any topic: Topic { (old self).can_time_out(topic, id) })
    or (result.commands.is_empty() and result.notices.is_empty() and identical(self, old self))

  topic_id = @planner.session.time_out(id) else return Update {}
  proof command_has_one_topic(old self, topic_id)
  follow_up(edit @planner, Set.of([topic_id]), proof_only(old self))
}

// Reports that the server has ended a subscription unasked, which counts as refusing it. If a
// command for the topic is unanswered, its answer still has to be reported.
pub fn Subscriptions.revoked(edit self, topic: Topic) -> Update<Listener, Topic> {
  claim never panics except [out_of_ids]
  claim @is_reported_by(result, old self)
  claim not @is_confirmed(topic) and @spares_others(old self, revoked: topic)
  claim if (old self).is_confirmed(topic) { @has_narrowed_waits(topic) }
  claim every other: Topic {
    was = (old self).standing(other)
    @has_moved_on(other, from: if other == topic { after_revocation(was) } else { was })
  }

  topic_id = @id_of(topic) else return Update {}
  if @planner.session.is_closed(topic_id) { return Update {} }
  @planner.session.revoke(topic_id)
  follow_up(edit @planner, Set.of([topic_id]), proof_only(old self))
}

// Forgets that the server refused to open or to close a topic, and asks again if that's still
// needed. It does nothing for a topic that isn't among the refusals. Nor can it ask again while a
// subscribe that has timed out is unanswered, so that topic stays among them.
pub fn Subscriptions.retry(edit self, topic: Topic) -> Update<Listener, Topic> {
  claim never panics except [out_of_ids]
  claim @is_reported_by(result, old self)
  claim every listener: Listener {
    if @topic_of(listener) == topic and not (old self).is_timed_out(topic) {
      @status(listener) != :refused
    }
  }

  claim every other: Topic {
    was = (old self).standing(other)
    @has_moved_on(other, from: if other == topic { after_retry(was) } else { was })
  }

  topic_id = @id_of(topic) else return Update {}
  if not @planner.session.has_refusal(topic_id) { return Update {} }
  @planner.session.forget_refusal(topic_id)
  follow_up(edit @planner, Set.of([topic_id]), proof_only(old self))
}

fn Subscriptions.restart(edit self, is_connected: Bool) -> Update<Listener, Topic> {
  claim @is_reported_by(result, old self)
  claim @is_connected() == is_connected and @starts_afresh(old self)

  @planner.session.reset(is_connected)
  follow_up(edit @planner, Set.of(@planner.index.topic_ids()), proof_only(old self))
}
