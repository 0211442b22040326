// Generic code is only proved for the types that the package gives it, so this file makes each
// call. It ends with two laws that follow from the claims on Subscriptions. The package's users
// can't import it.

import ./subscriptions { Answer, Subscriptions, Update }

pub type Event =
  | listen(Int, Int)
  | leave(Int)
  | connected
  | disconnected
  | answered(Int, Answer)
  | revoked(Int)
  | retry(Int)

pub fn handle(edit feeds: Subscriptions<Int, Int>, event: Event) -> Update<Int, Int> {
  match event {
    :listen(listener, topic) => feeds.listen(listener, topic)
    :leave(listener) => feeds.leave(listener)
    :connected => feeds.connected()
    :disconnected => feeds.disconnected()
    :answered(id, answer) => feeds.answered(id, answer)
    :revoked(topic) => feeds.revoked(topic)
    :retry(topic) => feeds.retry(topic)
  }
}

// While there's a connection, a listener only waits if a command that bears on it is unanswered.
pub proof fn nobody_is_forgotten(feeds: Subscriptions<Int, Int>, listener: Int, topic: Int) {
  require feeds.is_connected()
    and feeds.topic_of(listener) == topic
    and feeds.status(listener) == :waiting
  claim any wide: Int {
    feeds.covers(wide, topic) and feeds.unanswered(wide) is not none
  }

  prove feeds.covers(topic, topic) and not feeds.is_covered(topic)
}

// A subscription is only left open if a listener asked for it, if it's the only one that covers
// some listener's feed, or if the server refused to close it.
pub proof fn nothing_is_left_open(feeds: Subscriptions<Int, Int>, topic: Int) {
  require feeds.is_confirmed(topic) and not feeds.has_refusal(topic)
  claim any listener: Int {
    feeds.topic_of(listener) == topic
      or (feeds.feed(listener) is some(narrow) and every wide: Int {
        (feeds.is_confirmed(wide) and feeds.covers(wide, narrow)) == (wide == topic)
      })
  }
}
