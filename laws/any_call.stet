// What no call does, whichever it is and whatever came before it.

part of proved

pub type Event =
  | listen(Int, Int)
  | leave(Int)
  | connected
  | disconnected
  | answered(Int, Answer)
  | timed_out(Int)
  | revoked(Int)
  | retry(Int)

pub fn handle(edit feeds: Subscriptions<Int, Int>, event: Event) -> Update<Int, Int> {
  // No subscription is forgotten while the server may still have it.
  claim every topic: Int {
    if (old feeds).is_confirmed(topic) and not feeds.is_confirmed(topic) {
      event is :connected | :disconnected
        or event == :revoked(topic)
        or asks(result, :unsubscribe, topic)
    }
  }

  // Only a new subscribe brings back a subscription that has ended.
  claim every topic: Int {
    if is_ended(old feeds, topic) { is_ended(feeds, topic) or asks(result, :subscribe, topic) }
  }

  // No refusal is made up, and none outlasts its connection.
  claim every topic: Int {
    if feeds.has_refusal(topic) {
      event is not :connected | :disconnected
        and ((old feeds).has_refusal(topic) or is_refusal(event, topic, old feeds))
    }
  }

  // Nor is a timeout, and it lasts just until its answer or its connection's end.
  claim every topic: Int {
    id = (old feeds).unanswered(topic)?.id
    feeds.is_timed_out(topic) == match event {
      :connected | :disconnected => false
      :answered(answered, _) if id == answered => false
      :timed_out(late) if id == late => (old feeds).unanswered(topic)?.action == :subscribe
      else => (old feeds).is_timed_out(topic)
    }
  }

  // A subscription is only called stuck if the server refused its unsubscribe.
  claim every topic: Int {
    if feeds.standing(topic) == :stuck and (old feeds).standing(topic) != :stuck {
      (old feeds).unanswered(topic) is some(command)
        and command.action == :unsubscribe
        and event == :answered(command.id, :refused)
    }
  }

  // A listener isn't turned away because of a refusal that only earlier listeners had.
  claim if event is :listen(listener, topic) and not (old feeds).is_wanted(topic) {
    feeds.status(listener) != :refused or (old feeds).is_timed_out(topic)
  }

  // A refused command isn't repeated unasked.
  claim every command in result.commands {
    if (old feeds).has_refusal(command.topic) {
      event == :connected or event == :retry(command.topic)
    }
  }

  match event {
    :listen(listener, topic) => feeds.listen(listener, topic)
    :leave(listener) => feeds.leave(listener)
    :connected => feeds.connected()
    :disconnected => feeds.disconnected()
    :answered(id, answer) => feeds.answered(id, answer)
    :timed_out(id) => feeds.timed_out(id)
    :revoked(topic) => feeds.revoked(topic)
    :retry(topic) => feeds.retry(topic)
  }
}

spec fn asks(update: Update<Int, Int>, action: Action, topic: Int) -> Bool {
  any command in update.commands { command.action == action and command.topic == topic }
}

spec fn is_ended(feeds: Subscriptions<Int, Int>, topic: Int) -> Bool {
  feeds.standing(topic) is :closed | :refused | :revoked_while_closing
    or is_revoked_while_opening(feeds, topic)
}

spec fn is_revoked_while_opening(feeds: Subscriptions<Int, Int>, topic: Int) -> Bool {
  feeds.standing(topic) is :revoked_while_opening | :revoked_and_timed_out
}

// Whether an event revokes this topic, refuses its command, or answers its revoked subscribe.
spec fn is_refusal(event: Event, topic: Int, feeds: Subscriptions<Int, Int>) -> Bool {
  match event {
    :revoked(ended) => ended == topic
    :answered(id, answer) => feeds.unanswered(topic)?.id == id
      and (answer == :refused or is_revoked_while_opening(feeds, topic))
    else => false
  }
}

// Whatever follows a revocation, such as a late confirmation, the topic isn't confirmed until it
// has been asked for again. Returns whether it was.
pub fn revocation_lasts(edit feeds: Subscriptions<Int, Int>, topic: Int, later: [Event]) -> Bool {
  claim result or not feeds.is_confirmed(topic)

  _ = feeds.revoked(topic)
  for event in later {
    invariant is_ended(feeds, topic)

    commands = handle(edit feeds, event).commands
    if commands.any(command => command.action == :subscribe and command.topic == topic) {
      return true
    }
  }

  false
}
