// Checks that one long topic doesn't cost its length again for each topic that it's linked to.

import subscriptions { Subscriptions, Update }
import unix { Process }
import ./helpers/timing { in_time }

const symbol_count = 10_000
const board = -1

// The work takes under a tenth of this, unless it goes over the long topic for each short one.
const time_limit = 1s
const memory_limit = 100_000_000

type Feeds = Subscriptions<Int, List<Text>>

fn includes(wide: List<Text>, narrow: List<Text>) -> Bool {
  narrow.size <= wide.size and narrow.all(symbol => wide.has(symbol))
}

fn check_memory() {
  :ok(_, _, peak) = Process.resource_usage() else panic("the memory in use can't be read")
  Console.print("peak memory: {peak / 1_000_000} MB")
  if peak > memory_limit { panic("out of memory") }
}

// Each symbol has a listener of its own, and a board listens to the list of them all.
fn board_over_every_symbol() {
  symbols = List.filled_by(symbol_count, i => "SYM{i}")
  var feeds = Feeds.new(includes)
  for i, symbol in symbols { _ = feeds.listen(i, [symbol]) }
  _ = feeds.listen(board, symbols)
  check_memory()

  for _ in 0..2 {
    in_time("connect", time_limit, () => {
      [command] = feeds.connected().commands else panic("expected one command")
      if command.action != :subscribe or command.topic != symbols { panic("expected the list") }
      notices = feeds.answered(command.id, :accepted).notices
      if notices.count(notice => notice.news.status == :live) != symbol_count + 1 {
        panic("some aren't live")
      }
    })
  }

  in_time("narrow", time_limit, () => {
    commands = feeds.leave(board).commands
    if commands.count(command => command.action == :subscribe) != symbol_count {
      panic("expected a subscribe for each symbol")
    }

    for command in commands[..commands.size - 1] {
      if feeds.answered(command.id, :accepted) != Update<Int, List<Text>> {} {
        panic("only the last acceptance should return anything")
      }
    }

    update = feeds.answered(commands[commands.size - 1].id, :accepted)
    [command] = update.commands else panic("expected one command")
    if command.action != :unsubscribe or command.topic != symbols or update.notices != [] {
      panic("expected just the list's unsubscribe")
    }
  })
}

fn main() {
  board_over_every_symbol()
  check_memory()
}
