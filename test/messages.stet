// Hands over very many messages, and checks that they aren't slowed by the listeners and topics
// that they aren't for.

import subscriptions { Subscriptions }

const topic_count = 10_000
const message_count = 1_000_000

// Each run takes about a tenth of this. Going over every topic for each message takes minutes.
const time_limit = 10s

type Feeds = Subscriptions<Int, Text>

fn covers(wide: Text, narrow: Text) -> Bool { wide.ends_with("/") and narrow.starts_with(wide) }

fn connect(edit feeds: Feeds) {
  for command in feeds.connected().commands { _ = feeds.answered(command.id, :accepted) }
}

// Each message has to go to this many listeners.
fn send_in_time(title: Str, feeds: Feeds, topics: [Text], through: Text?, expected: Int) {
  start = Clock.monotonic()
  for done in 0..message_count {
    if feeds.recipients(topics[done % topics.size], through).size != expected {
      panic("a message went to the wrong number of listeners")
    }

    if Clock.monotonic() - start > time_limit {
      Console.print("{title}: only {done} messages in {time_limit}")
      panic("out of time")
    }
  }

  Console.print("{title}: {(Clock.monotonic() - start).ms()} ms")
}

// One listener is on "fx/", and ten are on each of the topics under it.
fn under_one_subscription() {
  topics = List.filled_by(topic_count, number => "fx/{number}")
  var feeds = Feeds.new(covers)
  _ = feeds.listen(-1, "fx/")
  for listener in 0..10 * topic_count { _ = feeds.listen(listener, topics[listener % topic_count]) }
  connect(edit feeds)
  send_in_time("through fx/", feeds, topics, "fx/", expected: 11)
  send_in_time("with no subscription named", feeds, topics, none, expected: 11)
  if feeds.lost_messages("fx/").notices.size != 10 * topic_count + 1 { panic("some weren't told") }
}

// Every "wide" topic covers "middle", which alone covers "narrow".
fn covers_one_step(wide: Text, narrow: Text) -> Bool {
  (narrow == "middle" and wide.starts_with("wide")) or (wide == "middle" and narrow == "narrow")
}

// Very many subscriptions could carry the listener on "middle", and none covers the message.
fn under_many_subscriptions() {
  var feeds = Feeds.new(covers_one_step)
  _ = feeds.listen(-1, "middle")
  _ = feeds.listen(-2, "narrow")
  for number in 0..topic_count { _ = feeds.listen(number, "wide {number}") }
  connect(edit feeds)
  send_in_time("under many subscriptions", feeds, ["narrow"], none, expected: 2)
}

fn main() {
  under_one_subscription()
  under_many_subscriptions()
}
