// Very many watchlists share one symbol. Checks that the work for one list doesn't grow with the
// number of the others, or with the symbol's own listeners.

import random
import subscriptions { Action, Subscriptions, Update }
import ./helpers/orders { Order }
import ./helpers/timing { each_in_time, in_time }

// A list of one or two symbols.
type Watchlist = (Int, Int)
type Feeds = Subscriptions<Int, Watchlist>
type Outcome = Update<Int, Watchlist>

const shared_symbol: Watchlist = (0, 0)

// The work takes under a fifth of this, unless it goes over all the lists for each one.
const time_limit = 1s

fn includes(wide: Watchlist, narrow: Watchlist) -> Bool {
  (narrow.0 == wide.0 or narrow.0 == wide.1) and (narrow.1 == wide.0 or narrow.1 == wide.1)
}

fn check(is_true: Bool, rule: Str) {
  if not is_true { panic("expected that {rule}") }
}

// Listener n has the list of the shared symbol and symbol n, starting at 1.
fn with_lists(count: Int) -> Feeds {
  var feeds = Feeds.new(includes)
  for list in 1..=count { _ = feeds.listen(list, (0, list)) }
  feeds
}

// Each message about the shared symbol comes through every list.
fn copies_through_every_list(symbol_has_listener: Bool) {
  list_count = 10_000
  var feeds = with_lists(list_count)
  for command in feeds.connected().commands { _ = feeds.answered(command.id, :accepted) }
  if symbol_has_listener { _ = feeds.listen(-1, shared_symbol) }

  each_in_time("a million copies", time_limit, List.filled(100, shared_symbol), about => {
    var extra = 0
    for list in 1..=list_count {
      recipients = feeds.recipients(about, through: (0, list))
      check(recipients.count(got => got.listener == list) == 1, "the list's listener gets its copy")
      check(
        recipients.all(got => got.listener == list or got.listener == -1),
        "no other list's does",
      )
      extra += recipients.size - 1
    }

    check(extra == if symbol_has_listener { 1 } else { 0 }, "the symbol's listener gets one copy")
  })
}

// No copy is slowed by the lists that it didn't come through, whatever it's about, and wherever its
// own list stands with the server.
fn any_copy_through_any_list(symbol_has_listener: Bool) {
  list_count = 10_000
  var feeds = with_lists(list_count), rng = random.new(1)
  for command in feeds.connected().commands {
    match rng.below(5) {
      0 => {}
      1 => _ = feeds.answered(command.id, :refused)
      else => _ = feeds.answered(command.id, :accepted)
    }

    if rng.below(5) == 0 { _ = feeds.leave(command.topic.1) }
  }

  if symbol_has_listener { _ = feeds.listen(-1, shared_symbol) }

  // A few of these lists are unknown.
  lists = List.filled_by(500_000, _ => 1 + rng.below(list_count + 100))
  each_in_time("any copies", time_limit, lists, list => {
    about = [shared_symbol, (0, list), (list, list), (list, 0), (-1, -1)][rng.below(5)]
    check(feeds.recipients(about, through: (0, list)).size <= 2, "no other list's listener gets it")
  })
}

const many_lists = 40_000
const crowd_size = 100_000

// Listeners from -1 down have the shared symbol alone.
fn with_lists_and_crowd() -> Feeds {
  var feeds = with_lists(many_lists)
  for listener in -crowd_size..0 { _ = feeds.listen(listener, shared_symbol) }
  feeds
}

const list_orders: List<Order> = [:first_to_last, :last_to_first, :shuffled]

fn lists_in(order: Order, edit rng: random.Rng) -> List<Int> {
  order.arrange(many_lists, edit rng).map(number => number + 1)
}

// The update has to be just this command. It's accepted at once.
fn accept(edit feeds: Feeds, update: Outcome, action: Action, topic: Watchlist) -> Outcome {
  [command] = update.commands else panic("expected one command")
  check(command.action == action and command.topic == topic, "it's the right command")
  check(update.notices == [], "nobody is told anything")
  feeds.answered(command.id, :accepted)
}

fn connect_and_leave(take feeds: Feeds, order: Order) {
  var rng = random.new(1)
  lists = lists_in(order, edit rng)
  in_time("connect, {order.name}", time_limit, () => {
    commands = feeds.connected().commands
    check(commands.size == many_lists, "only the lists are asked for")
    for done, list in lists {
      command = feeds.unanswered((0, list)) else panic("list {list} wasn't asked for")
      update = feeds.answered(command.id, :accepted)
      check(update.commands == [], "nothing more is asked for")
      check(update.notices.all(notice => notice.news == :live), "listeners are told they're live")
      check(update.notices.size == if done == 0 { crowd_size + 1 } else { 1 }, "each is told once")
    }
  })

  leavers = lists_in(order, edit rng)
  each_in_time("leave, {order.name}", time_limit, leavers, list => {
    var update = feeds.leave(list)
    if list == leavers.last() {
      update = accept(edit feeds, update, :subscribe, shared_symbol)
    }

    check(accept(edit feeds, update, :unsubscribe, (0, list)) == Outcome {}, "nothing follows")
  })
}

type Call = accept | refuse | time_out | revoke | retry | leave | leave_and_accept | visit | lose

fn make(edit feeds: Feeds, call: Call, list: Int) {
  topic = (0, list)
  id = feeds.unanswered(topic)?.id else 0
  match call {
    :accept => _ = feeds.answered(id, :accepted)
    :refuse => _ = feeds.answered(id, :refused)
    :time_out => _ = feeds.timed_out(id)
    :revoke => _ = feeds.revoked(topic)
    :retry => _ = feeds.retry(topic)
    :leave => _ = feeds.leave(list)
    :leave_and_accept => {
      _ = feeds.leave(list)
      if feeds.unanswered(topic) is some(command) { _ = feeds.answered(command.id, :accepted) }
    }
    :visit => {
      _ = feeds.listen(many_lists + 1, shared_symbol)
      _ = feeds.leave(many_lists + 1)
    }
    // A live crowd would all have to be told, and a list that's out of use may test every topic.
    :lose => if feeds.status(-1) != :live and feeds.status(list) is not none {
      _ = feeds.lost_messages(topic)
    }
  }
}

// No call about one list is slowed by the others or by the crowd, whatever has happened to them.
// Each round makes one kind of call for half of the lists or all, and then any for the symbol.
fn any_calls_in_any_order(take feeds: Feeds, seed: u64) {
  var rng = random.new(seed)
  _ = feeds.connected()
  for _ in 0..8 {
    call = Call.all[rng.below(Call.all.size)]
    order = list_orders[rng.below(list_orders.size)]
    lists = lists_in(order, edit rng)
    count = if rng.below(2) == 0 { many_lists / 2 } else { many_lists }
    each_in_time("seed {seed}, {call.name}, {order.name}", time_limit, lists[..count], list => {
      make(edit feeds, call, list)
    })

    make(edit feeds, Call.all[rng.below(Call.all.size)], list: 0)
  }
}

fn main() {
  feeds = with_lists_and_crowd()
  for seed in 1..=40 { any_calls_in_any_order(copy feeds, u64(seed)) }
  for order in list_orders { connect_and_leave(copy feeds, order) }
  for symbol_has_listener in [false, true] {
    any_copy_through_any_list(symbol_has_listener)
    copies_through_every_list(symbol_has_listener)
  }
}
