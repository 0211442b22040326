// Checks that one long topic doesn't cost its length again for each topic that it's linked to.

import io
import random
import subscriptions { Subscriptions, Update }
import unix { Process }
import ./helpers/timing { each_in_time, in_time }

const symbol_count = 10_000
const board = -1

// The work takes under a tenth of this, unless it goes over the long topic for each short one.
const time_limit = 1s
const memory_limit = 100_000_000

type Feeds = Subscriptions<Int, List<Text>>

fn includes(wide: List<Text>, narrow: List<Text>) -> Bool {
  narrow.size <= wide.size and narrow.all(symbol => wide.has(symbol))
}

// `stet run` turns into this program, and Linux then counts the compiler's peak in resource_usage
// too. The figure in the process's status starts afresh, so that's used where there is one.
fn peak_memory() -> Int {
  status = io.read_text("/proc/self/status") catch io.Error { reason: :missing, .. } {
    :ok(_, _, peak) = Process.resource_usage() else panic("the memory in use can't be read")
    return peak
  }

  line = status.lines().first_where(found => found.starts_with("VmHWM:"))
  kilobytes = line?.words().get(1)?.to_int() else panic("the status has no peak memory")
  kilobytes * 1024
}

fn check_memory() {
  peak = peak_memory()
  Console.print("peak memory: {peak / 1_000_000} MB")
  if peak > memory_limit { panic("out of memory") }
}

// Each symbol has a listener of its own, and a board listens to the list of them all.
fn board_over_every_symbol() {
  symbols = List.filled_by(symbol_count, i => "SYM{i}")
  var feeds = Feeds.new(includes)
  for i, symbol in symbols { _ = feeds.listen(i, [symbol]) }
  _ = feeds.listen(board, symbols)
  check_memory()

  for _ in 0..2 {
    in_time("connect", time_limit, () => {
      [command] = feeds.connected().commands else panic("expected one command")
      if command.action != :subscribe or command.topic != symbols { panic("expected the list") }
      notices = feeds.answered(command.id, :accepted).notices
      if notices.count(notice => notice.news.status == :live) != symbol_count + 1 {
        panic("some aren't live")
      }
    })
  }

  in_time("narrow", time_limit, () => {
    commands = feeds.leave(board).commands
    if commands.count(command => command.action == :subscribe) != symbol_count {
      panic("expected a subscribe for each symbol")
    }

    for command in commands[..commands.size - 1] {
      if feeds.answered(command.id, :accepted) != Update<Int, List<Text>> {} {
        panic("only the last acceptance should return anything")
      }
    }

    update = feeds.answered(commands[commands.size - 1].id, :accepted)
    [command] = update.commands else panic("expected one command")
    if command.action != :unsubscribe or command.topic != symbols or update.notices != [] {
      panic("expected just the list's unsubscribe")
    }
  })
}

const short_count = 2_000

type Place = over | under

// The long topic covers every short one, or they all cover it. This doesn't look inside either.
fn covers(place: Place, wide: List<Text>, narrow: List<Text>) -> Bool {
  if place == :over { wide.size > narrow.size } else { wide.size < narrow.size }
}

fn call_at_random(edit feeds: Feeds, listener: Int, edit rng: random.Rng) {
  topic: List<Text> = ["{listener}"]
  id = feeds.unanswered(topic)?.id else 0
  match rng.below(10) {
    0 | 1 => _ = feeds.listen(listener, topic)
    2 => _ = feeds.leave(listener)
    3 | 4 => _ = feeds.answered(id, :accepted)
    5 => _ = feeds.answered(id, :refused)
    6 => _ = feeds.timed_out(id)
    7 => _ = feeds.revoked(topic)
    8 => _ = feeds.retry(topic)
    else => _ = feeds.recipients(topic, through: topic)
  }
}

// No call about a short topic pays for the long one's length, wherever that stands.
fn calls_beside_a_long_topic(place: Place) {
  long = List.filled_by(20_000, i => "SYM{i}")
  var start = Feeds.new(covers(place, _, _)), rng = random.new(1)
  for listener in 0..short_count { _ = start.listen(listener, ["{listener}"]) }
  _ = start.listen(board, long)
  check_memory()

  for standing in ["unanswered", "accepted", "refused", "left"] {
    var feeds = copy start
    for command in feeds.connected().commands {
      if standing == "unanswered" { break }
      _ = feeds.answered(command.id, if standing == "refused" { :refused } else { :accepted })
    }

    if standing == "left" { _ = feeds.leave(board) }
    listeners = List.filled_by(50_000, _ => rng.below(short_count))
    each_in_time("long topic {place.name}, {standing}", time_limit, listeners, listener => {
      call_at_random(edit feeds, listener, edit rng)
    })
  }
}

fn main() {
  for place in Place.all { calls_beside_a_long_topic(place) }
  board_over_every_symbol()
  check_memory()
}
