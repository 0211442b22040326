// Hands over very many messages, and checks that they aren't slowed by the listeners and topics
// that they aren't for.

import subscriptions { Subscriptions }
import ./helpers/timing { each_in_time }

const topic_count = 10_000
const message_count = 1_000_000
const everything = -1

// Each run takes under a tenth of this. Going over every topic for each message takes far longer.
const time_limit = 10s

type Feeds = Subscriptions<Int, Int>

fn covers(wide: Int, _narrow: Int) -> Bool { wide == everything }

fn connect(edit feeds: Feeds) {
  for command in feeds.connected().commands { _ = feeds.answered(command.id, :accepted) }
}

// Each message has to go to this many listeners.
fn send_in_time(title: Str, feeds: Feeds, topics: [Int], through: Int?, expected: Int) {
  messages = List.filled_by(message_count, at => topics[at % topics.size])
  each_in_time(title, time_limit, messages, about => {
    if feeds.recipients(about, through).size != expected {
      panic("a message went to the wrong number of listeners")
    }
  })
}

// One listener is on the wide topic, and ten are on each of the topics under it.
fn under_one_subscription() {
  topics = List.filled_by(topic_count, topic => topic)
  var feeds = Feeds.new(covers)
  _ = feeds.listen(-1, everything)
  for listener in 0..10 * topic_count { _ = feeds.listen(listener, topics[listener % topic_count]) }
  connect(edit feeds)
  send_in_time("through one subscription", feeds, topics, everything, expected: 11)
  send_in_time("with no subscription named", feeds, topics, none, expected: 11)
  if feeds.lost_messages(everything).notices.size != 10 * topic_count + 1 {
    panic("some weren't told")
  }
}

const middle = -2
const bottom = -3

// Each topic from 0 up covers the middle one, which alone covers the bottom one.
fn covers_one_step(wide: Int, narrow: Int) -> Bool {
  (wide >= 0 and narrow == middle) or (wide == middle and narrow == bottom)
}

// Very many subscriptions could carry the middle topic, and none covers the message.
fn under_many_subscriptions() {
  var feeds = Feeds.new(covers_one_step)
  for topic in [middle, bottom] { _ = feeds.listen(topic, topic) }
  for topic in 0..topic_count { _ = feeds.listen(topic, topic) }
  connect(edit feeds)
  send_in_time("under many subscriptions", feeds, [bottom], none, expected: 2)
}

fn main() {
  under_one_subscription()
  under_many_subscriptions()
}
