// Replaces one wide subscription with very many, and checks that the work doesn't grow with the
// square of their number, in whatever order the server answers and the listeners leave.

import random
import subscriptions { Answer, Subscriptions, Update }
import ./helpers/orders { Order }
import ./helpers/timing

const topic_count = 40_000
const everything = -1

// Linear work takes about a tenth of this, and quadratic work over ten times as much.
const time_limit = 1s

type Feeds = Subscriptions<Int, Int>

fn covers(wide: Int, _narrow: Int) -> Bool { wide == everything }

// Each topic has one listener, of the same number, and they're all live on the wide subscription.
fn all_on_one_subscription() -> Feeds {
  var feeds = Feeds.new(covers)
  for topic in everything..topic_count { _ = feeds.listen(topic, topic) }
  for command in feeds.connected().commands { _ = feeds.answered(command.id, :accepted) }
  feeds
}

fn topics_in(order: Order) -> List<Int> {
  var rng = random.new(1)
  order.arrange(topic_count, edit rng)
}

fn reply(edit feeds: Feeds, topic: Int, answer: Answer) {
  command = feeds.unanswered(topic) else panic("no command for {topic} is unanswered")
  _ = feeds.answered(command.id, answer)
}

fn each_in_time(title: Str, order: Order, work: fn(Int)) {
  timing.each_in_time("{title}, {order.name}", time_limit, topics_in(order), work)
}

// The listener's leaving has to close just this subscription, and tell nobody anything.
fn leave(edit feeds: Feeds, listener: Int, closes: Int) {
  update = feeds.leave(listener)
  [command] = update.commands else panic("expected one command")
  if command.action != :unsubscribe or command.topic != closes or update.notices != [] {
    panic("expected just the unsubscribe of {closes}")
  }

  if feeds.answered(command.id, :accepted) != Update<Int, Int> {} { panic("expected no more") }
}

fn narrow(take feeds: Feeds, order: Order) {
  _ = feeds.leave(everything)
  each_in_time("accept", order, topic => reply(edit feeds, topic, :accepted))
  reply(edit feeds, everything, :accepted)
}

// The wide subscription has to stay open for the refused topic, while all the others come and go.
fn narrow_with_refusal(take feeds: Feeds, order: Order, refused: Int) {
  _ = feeds.leave(everything)
  each_in_time("accept all but {refused}", order, topic => {
    reply(edit feeds, topic, if topic == refused { :refused } else { :accepted })
  })

  each_in_time("leave all but {refused}", order, topic => {
    if topic == refused { return }
    leave(edit feeds, topic, closes: topic)
    if feeds.status(refused) != :live { panic("the wide subscription was closed too soon") }
  })

  leave(edit feeds, refused, closes: everything)
}

// Finding out whether the wide subscription is still needed costs the same, wherever the topic that
// needs it is. That's a different one each time, and the rest are accepted or have left.
fn keep_open_for_any_topic(take feeds: Feeds, seed: u64) {
  var rng = random.new(seed), topics = topics_in(:first_to_last)
  rng.shuffle(edit topics)
  _ = feeds.leave(everything)
  var holder = topics[0]
  for topic in topics {
    reply(edit feeds, topic, if topic == holder { :refused } else { :accepted })
  }

  timing.each_in_time("keep open for any, seed {seed}", time_limit, topics[1..], topic => {
    _ = feeds.revoked(topic)
    if rng.below(2) == 0 {
      _ = feeds.leave(holder)
    } else {
      _ = feeds.retry(holder)
      reply(edit feeds, holder, :accepted)
    }

    holder = topic
    if feeds.status(holder) != :live { panic("the wide subscription was closed too soon") }
  })

  leave(edit feeds, holder, closes: everything)
}

fn time_out(edit feeds: Feeds, topic: Int) {
  command = feeds.unanswered(topic) else panic("no command for {topic} is unanswered")
  _ = feeds.timed_out(command.id)
}

// The wide subscribe times out on a new connection. So does each of the narrow ones that replace
// it, and then they're all accepted late.
fn narrow_by_timeouts(take feeds: Feeds, order: Order) {
  _ = feeds.connected()
  time_out(edit feeds, everything)
  each_in_time("time out", order, topic => time_out(edit feeds, topic))
  if feeds.refusals().size != topic_count + 1 { panic("a timeout isn't listed") }
  each_in_time("accept late", order, topic => reply(edit feeds, topic, :accepted))
  if feeds.refusals() != [everything] { panic("a timeout outlasted its answer") }
}

// The wide subscription has to stay open, while every one of its replacements times out.
fn fail_to_narrow(take feeds: Feeds, order: Order) {
  _ = feeds.leave(everything)
  each_in_time("time out while live", order, topic => time_out(edit feeds, topic))
  if feeds.unanswered(everything) is not none { panic("the wide subscription was closed too soon") }
}

fn main() {
  feeds = all_on_one_subscription()
  for seed in 1..=3 { keep_open_for_any_topic(copy feeds, u64(seed)) }
  for order in Order.all {
    narrow(copy feeds, order)
    narrow_by_timeouts(copy feeds, order)
    fail_to_narrow(copy feeds, order)
    for refused in [0, topic_count / 2, topic_count - 1] {
      narrow_with_refusal(copy feeds, order, refused)
    }
  }
}
