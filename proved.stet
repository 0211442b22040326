// The rules that every call keeps. Generic code is only proved for the types and functions that the
// package gives it, so this file makes each call, with a test of covering that can be any finite
// relation. The package's users can't import it.

import ./subscriptions { Answer, Subscriptions, Update }

pub type Event =
  | listen(Int, Int)
  | leave(Int)
  | connected
  | disconnected
  | answered(Int, Answer)
  | revoked(Int)
  | retry(Int)

fn is_listed(pairs: [(Int, Int)], wide: Int, narrow: Int) -> Bool { pairs.has((wide, narrow)) }

pub fn start(covering_pairs: [(Int, Int)]) -> Subscriptions<Int, Int> {
  claim every topic: Int {
    not result.is_confirmed(topic) and result.unanswered(topic) is none
  }

  claim every listener: Int { result.topic_of(listener) is none }

  Subscriptions<Int, Int>.new(is_listed(covering_pairs, _, _))
}

pub fn handle(edit feeds: Subscriptions<Int, Int>, event: Event) -> Update<Int, Int> {
  spec before = old feeds
  spec is_reset = event is :connected | :disconnected

  // A command is only made for a topic whose last one was answered or lost with its connection.
  claim every i, command in result.commands {
    (every j in 0..i { result.commands[j].topic != command.topic })
      and if before.unanswered(command.topic) is some(last) { ends(event, last.id) }
  }

  // The unanswered commands are exactly those that were returned and haven't ended.
  claim every command in result.commands { feeds.unanswered(command.topic) == command }
  claim every topic: Int {
    if before.unanswered(topic) is some(command) and not ends(event, command.id) {
      feeds.unanswered(topic) == command
    } else if feeds.unanswered(topic) is some(command) {
      result.commands.has(command)
    }
  }

  // No id is used again by a later call, and nothing is sent with no connection.
  claim before.next_id() <= feeds.next_id()
  claim every command in result.commands { before.next_id() <= command.id < feeds.next_id() }
  claim feeds.is_connected() == if is_reset { event is :connected } else { before.is_connected() }
  claim every _ in result.commands { feeds.is_connected() }

  // A subscription is only confirmed by accepting its subscribe, or refusing its unsubscribe.
  claim every topic: Int {
    if feeds.is_confirmed(topic) and not before.is_confirmed(topic) {
      event is :answered(id, answer)
        and before.unanswered(topic) is some(command)
        and command.id == id
        and (command.action == :subscribe) == (answer == :accepted)
    }
  }

  // It stops being confirmed with its connection, when it's revoked, and once it's being closed.
  claim every topic: Int {
    if is_reset or event == :revoked(topic) or feeds.unanswered(topic) is not none {
      not feeds.is_confirmed(topic)
    }
  }

  // A listener has the topic that it last asked for, and the test of covering never changes.
  claim every listener: Int {
    feeds.topic_of(listener) == match event {
      :listen(who, topic) if who == listener => some(topic)
      :leave(who) if who == listener => none
      else => before.topic_of(listener)
    }
  }

  claim every wide: Int {
    every narrow: Int { feeds.covers(wide, narrow) == before.covers(wide, narrow) }
  }

  // A listener is live exactly while a confirmed subscription covers its topic.
  claim every listener: Int {
    (feeds.status(listener) == :live)
      == (feeds.topic_of(listener) is some(topic)
        and any wide: Int { feeds.is_confirmed(wide) and feeds.covers(wide, topic) })
  }

  // Only the server or the network can interrupt a listener that keeps its topic.
  claim every listener: Int {
    if before.status(listener) == :live and keeps_topic(before, feeds, listener) {
      feeds.status(listener) == :live or is_reset or event is :revoked(_)
    }
  }

  // Nor does a listener that changes its topic lose its old feed while it waits for the new one.
  claim every listener: Int {
    if before.feed(listener) is some(topic)
        and before.is_covered(topic)
        and feeds.status(listener) == :waiting {
      (feeds.feed(listener) == topic and feeds.is_covered(topic))
        or is_reset
        or event is :revoked(_)
    }
  }

  // Every notice is true, and every change of status has one.
  claim every notice in result.notices {
    feeds.topic_of(notice.listener) == notice.topic
      and feeds.status(notice.listener) == notice.news.status
  }

  claim every listener: Int {
    if feeds.topic_of(listener) is not none {
      (keeps_topic(before, feeds, listener) and feeds.status(listener) == before.status(listener))
        or any notice in result.notices { notice.listener == listener }
    }
  }

  // No gap is hidden. A listener that's been live is next told `interrupted` or `refused`, and
  // later `resumed`.
  claim every listener: Int {
    feeds.has_been_live(listener)
      == (feeds.status(listener) == :live
        or (keeps_topic(before, feeds, listener) and before.has_been_live(listener)))
  }

  claim every notice in result.notices {
    if keeps_topic(before, feeds, notice.listener) {
      (if before.has_been_live(notice.listener) { notice.news != :live })
        and if before.status(notice.listener) == :live { notice.news is :interrupted | :refused }
    }
  }

  match event {
    :listen(listener, topic) => feeds.listen(listener, topic)
    :leave(listener) => feeds.leave(listener)
    :connected => feeds.connected()
    :disconnected => feeds.disconnected()
    :answered(id, answer) => feeds.answered(id, answer)
    :revoked(topic) => feeds.revoked(topic)
    :retry(topic) => feeds.retry(topic)
  }
}

// Whether an event ends the wait for an answer to this command.
spec fn ends(event: Event, id: Int) -> Bool {
  event is :connected | :disconnected or (event is :answered(answered, _) and answered == id)
}

spec fn keeps_topic(
  before: Subscriptions<Int, Int>,
  after: Subscriptions<Int, Int>,
  listener: Int,
) -> Bool {
  after.topic_of(listener) == before.topic_of(listener)
}
