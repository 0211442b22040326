// Generic code is only proved for the types and functions that the package gives it, so this file
// makes each call, with a test of covering that can be any finite relation. The package's users
// can't import it.

import ./subscriptions { Answer, Subscriptions, Update }

pub type Event =
  | listen(Int, Int)
  | leave(Int)
  | connected
  | disconnected
  | answered(Int, Answer)
  | revoked(Int)
  | retry(Int)

fn is_listed(pairs: [(Int, Int)], wide: Int, narrow: Int) -> Bool { pairs.has((wide, narrow)) }

pub fn start(covering_pairs: [(Int, Int)]) -> Subscriptions<Int, Int> {
  Subscriptions<Int, Int>.new(is_listed(covering_pairs, _, _))
}

pub fn handle(edit feeds: Subscriptions<Int, Int>, event: Event) -> Update<Int, Int> {
  match event {
    :listen(listener, topic) => feeds.listen(listener, topic)
    :leave(listener) => feeds.leave(listener)
    :connected => feeds.connected()
    :disconnected => feeds.disconnected()
    :answered(id, answer) => feeds.answered(id, answer)
    :revoked(topic) => feeds.revoked(topic)
    :retry(topic) => feeds.retry(topic)
  }
}
