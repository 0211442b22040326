// Replaces one wide subscription with very many, and checks that the work doesn't grow with the
// square of their number.

import subscriptions { Subscriptions }

const topic_count = 40_000
const everything = -1

// Linear work takes about a fiftieth of this, and quadratic work over ten times as much.
const time_limit = 5s

type Feeds = Subscriptions<Int, Int>

fn covers(wide: Int, _narrow: Int) -> Bool { wide == everything }

// Each topic has one listener, of the same number, and they're all live on the wide subscription.
fn all_on_one_subscription() -> Feeds {
  var feeds = Feeds.new(covers)
  for topic in everything..topic_count { _ = feeds.listen(topic, topic) }
  for command in feeds.connected().commands { _ = feeds.answered(command.id, :accepted) }
  feeds
}

fn main() {
  var feeds = all_on_one_subscription()
  start = Clock.monotonic()
  for done, command in feeds.leave(everything).commands {
    _ = feeds.answered(command.id, :accepted)
    if Clock.monotonic() - start > time_limit { panic("out of time after {done} answers") }
  }

  if feeds.unanswered(everything) is none { panic("the wide subscription wasn't closed") }
}
