// The other claims are about the package's own records. These tie those records to what a server
// really has open, however late it acts and in whatever order it answers.

part of proved

// A command on its way to the server, or once it has an answer, that answer on its way back.
data Exchange { command: Command<Int>, answer: Answer? = none }

pub type World {
  feeds: Subscriptions<Int, Int>,
  open: Set<Int>,                 // What the server is really sending.
  exchanges: Map<Int, Exchange>,  // By topic.
}
  claim every topic: Int { @agrees_on(topic) }

// A listener that's called live is really being sent its topic.
pub proof fn live_listeners_are_fed(world: World, listener: Int, topic: Int) {
  require world.feeds.topic_of(listener) == topic and world.feeds.status(listener) == :live
  claim any wide in world.open { world.feeds.covers(wide, topic) }
}

// Once every answer has arrived, the server has just the subscriptions that the package knows of.
pub proof fn nothing_leaks(world: World, topic: Int) {
  require world.exchanges.is_empty()
  claim world.feeds.unanswered(topic) is none
  claim world.open.has(topic) == world.feeds.is_confirmed(topic)
}

pub fn World.new(take covers: fn(Int, Int) -> Bool) -> World {
  World { feeds: Subscriptions<Int, Int>.new(covers), open: Set(), exchanges: Map() }
}

// The methods below are all that can happen, in any order.

pub fn World.listen(edit self, listener: Int, topic: Int) {
  send(edit @exchanges, @feeds.listen(listener, topic).commands)
}

pub fn World.leave(edit self, listener: Int) {
  send(edit @exchanges, @feeds.leave(listener).commands)
}

pub fn World.retry(edit self, topic: Int) { send(edit @exchanges, @feeds.retry(topic).commands) }

// The app may report a timeout for any id at any time, and the server knows nothing of it.
pub fn World.time_out(edit self, id: Int) { send(edit @exchanges, @feeds.timed_out(id).commands) }

pub fn World.connect(edit self) {
  @open.clear()
  @exchanges.clear()
  send(edit @exchanges, @feeds.connected().commands)
}

pub fn World.disconnect(edit self) {
  @open.clear()
  @exchanges.clear()
  send(edit @exchanges, @feeds.disconnected().commands)
}

// The server acts on a topic's command, or refuses to.
pub fn World.carry_out(edit self, topic: Int, answer: Answer) {
  edit exchange = @exchanges.get(topic) else return
  if exchange.answer is not none { return }
  exchange.answer = answer
  match (exchange.command.action, answer) {
    (:subscribe, :accepted) => @open.add(topic)
    (:unsubscribe, :accepted) => @open.swap_remove(topic)
    (_, :refused) => {}
  }
}

// Its answer reaches the app.
pub fn World.deliver(edit self, topic: Int) {
  exchange = @exchanges.get(topic) else return
  answer = exchange.answer else return
  @exchanges.swap_remove(topic)
  commands = @feeds.answered(exchange.command.id, answer).commands
  prove every other: Int {
    if other != topic and (old @feeds).unanswered(other) is some(sent) {
      sent.id != exchange.command.id and @feeds.unanswered(other) == sent
    }
  }

  send(edit @exchanges, commands)
}

// So does an answer that's repeated, or from an earlier connection.
pub fn World.deliver_stray(edit self, id: Int, answer: Answer) {
  if @exchanges.any((_, exchange) => exchange.command.id == id) { return }
  send(edit @exchanges, @feeds.answered(id, answer).commands)
}

// The server ends a subscription unasked, and the app hears of it at once.
pub fn World.revoke(edit self, topic: Int) {
  if @open.swap_remove(topic) { send(edit @exchanges, @feeds.revoked(topic).commands) }
}

fn send(edit exchanges: Map<Int, Exchange>, commands: [Command<Int>]) {
  // The server is never sent a command for a topic that it still owes an answer for.
  proved require every i, command in commands {
    not exchanges.has(command.topic) and every j in 0..i { commands[j].topic != command.topic }
  }

  claim has_sent(exchanges, old exchanges, commands)

  for command in commands { exchanges[command.topic] = Exchange { command } }
}

spec fn has_sent(
  exchanges: Map<Int, Exchange>,
  before: Map<Int, Exchange>,
  commands: [Command<Int>],
) -> Bool {
  (every command in commands { exchanges.get(command.topic) == Exchange { command } })
    and every topic: Int {
      exchanges.get(topic) == before.get(topic)
        or any command in commands { command.topic == topic }
    }
}

spec fn World.agrees_on(self, topic: Int) -> Bool {
  exchange = @exchanges.get(topic)
  is_open = @open.has(topic)
  is_carried_out = exchange is some(sent) and sent.answer == :accepted
  @feeds.unanswered(topic) == exchange?.command and match @feeds.standing(topic) {
    :closed | :refused | :revoked_while_closing => not is_open
    :open | :stuck => is_open
    :opening | :timed_out => is_open == is_carried_out
    :closing => is_open != is_carried_out
    :revoked_while_opening | :revoked_and_timed_out => is_carried_out and not is_open
  }
}
