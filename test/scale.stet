// Takes many listeners through each of the package's calls, and prints how long each takes.

import subscriptions { Subscriptions, Update }

const listener_count = 100_000

// A topic is a range of numbers.
data Span { low: Int, high: Int }

type Feeds = Subscriptions<Int, Span>

fn contains(wide: Span, narrow: Span) -> Bool {
  wide.low <= narrow.low and narrow.high <= wide.high
}

// Accepts every command in order, and returns how many there were.
fn serve(edit feeds: Feeds, update: Update<Int, Span>) -> Int {
  var commands = copy update.commands, count = 0
  while count < commands.size {
    commands.append(feeds.answered(commands[count].id, :accepted).commands)
    count += 1
  }

  count
}

fn measure(title: Str, expected_commands: Int, work: fn() -> Int) {
  start = Clock.monotonic()
  commands = work()
  Console.print("  {title}: {commands} commands in {(Clock.monotonic() - start).ms()} ms")
  if commands != expected_commands { panic("expected {expected_commands} commands") }
}

// The first topics are the widest, and `covering` of them cover the rest.
fn exercise(title: Str, topics: [Span], covering: Int) {
  Console.print("{listener_count} listeners on {topics.size} {title} topics")
  var feeds = Feeds.new(contains)
  _ = feeds.connected()
  measure("listen", covering, () => {
    var count = 0
    for listener in 0..listener_count {
      count += serve(edit feeds, feeds.listen(listener, topics[listener % topics.size]))
    }

    count
  })

  everything = Span { low: Int.min_value(), high: Int.max_value() }
  measure("widen", covering + 1, () => serve(edit feeds, feeds.listen(-1, everything)))
  measure("narrow", covering + 1, () => serve(edit feeds, feeds.leave(-1)))
  measure("disconnect", 0, () => serve(edit feeds, feeds.disconnected()))
  measure("reconnect", covering, () => serve(edit feeds, feeds.connected()))
  measure("revoke and retry", if covering == 1 { 3 } else { covering }, () => {
    var count = 0
    for topic in topics[..covering] { count += serve(edit feeds, feeds.revoked(topic)) }
    for topic in feeds.refusals() { count += serve(edit feeds, feeds.retry(topic)) }
    count
  })

  for listener in 0..listener_count {
    if feeds.status(listener) != :live { panic("listener {listener} isn't live") }
  }

  measure("leave", 2 * topics.size - covering, () => {
    var count = 0
    for listener in 0..listener_count { count += serve(edit feeds, feeds.leave(listener)) }
    count
  })
}

fn main() {
  exercise("separate", List.filled_by(10_000, i => Span { low: i, high: i }), covering: 10_000)
  exercise("nested", List.filled_by(500, i => Span { low: 0, high: 500 - i }), covering: 1)
}
