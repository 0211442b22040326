// Runs the package against a slow server that answers in any order, refuses commands and drops its
// connections. The rules are checked after every step, from what the server and the listeners saw.

import random
import subscriptions { Answer, Command, Notice, Status, Subscriptions, Update }

type Listener = Int where 0 <= it < 5
type Topic = Int where 0 <= it < 8

// A topic is a set of three feeds, by its bits. `subsets` is the true test of covering, and
// `any_pairs` is a bit for each pair of topics, which needn't be reflexive or transitive.
type Relation = subsets | any_pairs(u64)

fn is_related(relation: Relation, wide: Int, narrow: Int) -> Bool {
  match relation {
    :subsets => (wide & narrow) == narrow
    :any_pairs(bits) => ((bits >> (wide * 8 + narrow)) & 1) == 1
  }
}

// A u8 picks one of the commands or replies that are on their way.
type Step =
  | listen(Listener, Topic)
  | leave(Listener)
  | carry_out(u8, Answer)
  | deliver(u8)
  | repeat_reply(u8, Answer)
  | time_out(u8)
  | repeat_timeout(u8)
  | retry(Topic)
  | revoke(Topic)
  | connect
  | disconnect

// What a listener knows. If it's waiting, old_feed is an earlier topic that it's still receiving.
// kept_topic is that topic too, but outlasts a gap in the feed.
data View {
  topic: Int,
  status: Status = :waiting,
  has_been_live: Bool = false,
  old_feed: Int? = none,
  kept_topic: Int? = none,
}

data Reply { command: Command<Int>, answer: Answer }

type World {
  relation: Relation,
  feeds: Subscriptions<Int, Int>,
  views: Map<Int, View> = Map(),
  ids: List<Int> = [],
  link: Link? = none,
}

// One connection.
data Link {
  requests: List<Command<Int>> = [],
  replies: List<Reply> = [],
  // What the server is really sending.
  open: Set<Int> = Set(),
  // What the replies that have been delivered say.
  confirmed: Set<Int> = Set(),
  refused: Set<Int> = Set(),
  stuck: Set<Int> = Set(),
  // The topics that were revoked while their command was unanswered.
  overtaken: Set<Int> = Set(),
  // The topics whose unanswered subscribe has been reported to have timed out.
  overdue: Set<Int> = Set(),
}

fn Link.unanswered(self) -> List<Command<Int>> { @requests + @replies.map(reply => reply.command) }

// The commands that somebody may still be waiting for.
fn Link.on_its_way(self) -> List<Command<Int>> {
  @unanswered().filter(sent => not @overdue.has(sent.topic))
}

fn World.new(relation: Relation) -> World {
  World { relation, feeds: Subscriptions<Int, Int>.new(is_related(relation, _, _)) }
}

fn World.covers(self, wide: Int, narrow: Int) -> Bool {
  wide == narrow or is_related(@relation, wide, narrow)
}

fn World.wants(self, topic: Int) -> Bool { @views.any((_, view) => view.topic == topic) }

fn World.run(edit self, step: Step) {
  before = copy @views
  update = @act(step)

  // What the server and the network have left, before the package closes anything.
  remaining = copy (@link else Link {}).confirmed
  @apply(update)
  @check_statuses()
  @check_nobody_is_forgotten()
  if step is :connect | :disconnect | :revoke(_) {
    @check_only_the_uncovered_are_interrupted(before, remaining)
  } else {
    @check_nobody_is_interrupted(before)
  }
}

fn World.act(edit self, step: Step) -> Update<Int, Int> {
  match step {
    :listen(listener, topic) => {
      edit view = @views.get_or_insert(listener, View { topic })
      if view.topic != topic {
        view = View {
          topic,
          old_feed: if view.status == :live { view.topic } else { view.old_feed },
          kept_topic: if view.status == :live { view.topic } else { view.kept_topic },
        }
      }

      @feeds.listen(listener, topic)
    }
    :leave(listener) => {
      @views.swap_remove(listener)
      @feeds.leave(listener)
    }
    :carry_out(pick, answer) => {
      if edit @link is some(link) { link.carry_out(pick, answer) }
      Update {}
    }
    :deliver(pick) => {
      edit link = @link else return Update {}
      reply = link.deliver(pick) else return Update {}
      @feeds.answered(reply.command.id, reply.answer)
    }
    :repeat_reply(pick, answer) => {
      id = @ids.get(@ids.size - 1 - Int(pick) % 8) else return Update {}
      if @link is some(link) and link.unanswered().any(sent => sent.id == id) { return Update {} }
      update = @feeds.answered(id, answer)
      expect update == Update<Int, Int> {}
      update
    }
    :time_out(pick) => {
      sent = (@link else Link {}).unanswered()
      if sent.is_empty() { Update {} } else { @time_out(sent[Int(pick) % sent.size].id) }
    }
    :repeat_timeout(pick) => {
      id = @ids.get(@ids.size - 1 - Int(pick) % 8) else return Update {}
      @time_out(id)
    }
    :retry(topic) => {
      if edit @link is some(link) {
        link.refused.swap_remove(topic)
        link.stuck.swap_remove(topic)
      }

      @feeds.retry(topic)
    }
    :revoke(topic) => {
      edit link = @link else return Update {}
      if link.revoke(topic) { @feeds.revoked(topic) } else { Update {} }
    }
    :connect => {
      @link = Link {}
      @feeds.connected()
    }
    :disconnect => {
      @link = none
      @feeds.disconnected()
    }
  }
}

fn World.time_out(edit self, id: Int) -> Update<Int, Int> {
  update = @feeds.timed_out(id)
  if edit @link is some(link)
      and link.on_its_way().first_where(sent => sent.id == id) is some(command)
      and command.action == :subscribe {
    link.overdue.add(command.topic)
    expect update.notices.all(notice => notice.news == :refused and notice.topic == command.topic)
  } else {
    expect update == Update<Int, Int> {}
  }

  update
}

fn Link.carry_out(edit self, pick: u8, answer: Answer) {
  if @requests.is_empty() { return }
  command = @requests.remove(Int(pick) % @requests.size)
  @replies.push(Reply { command, answer })
  if answer == :refused { return }
  match command.action {
    :subscribe => expect @open.add(command.topic)
    :unsubscribe => expect @open.swap_remove(command.topic) or @overtaken.has(command.topic)
  }
}

fn Link.deliver(edit self, pick: u8) -> Reply? {
  if @replies.is_empty() { return none }
  reply = @replies.remove(Int(pick) % @replies.size)
  topic = reply.command.topic
  @overdue.swap_remove(topic)
  if @overtaken.swap_remove(topic) {
    if reply.command.action == :subscribe { @refused.add(topic) }
    return reply
  }

  match (reply.command.action, reply.answer) {
    (:subscribe, :accepted) => @confirmed.add(topic)
    (:subscribe, :refused) => @refused.add(topic)
    (:unsubscribe, :accepted) => {}
    (:unsubscribe, :refused) => {
      @confirmed.add(topic)
      @stuck.add(topic)
    }
  }

  reply
}

// Returns false if the server has no such subscription.
fn Link.revoke(edit self, topic: Int) -> Bool {
  if not @open.swap_remove(topic) { return false }
  @stuck.swap_remove(topic)
  if @confirmed.swap_remove(topic) { @refused.add(topic) } else { @overtaken.add(topic) }
  true
}

fn World.apply(edit self, update: Update<Int, Int>) {
  for command in update.commands { @send(command) }
  expect Set.of(update.notices.map(notice => notice.listener)).size == update.notices.size
  for notice in update.notices { @hear(notice) }
  if edit @link is some(link) {
    link.refused.retain(topic => @views.any((_, view) => view.topic == topic))
  }
}

fn World.send(edit self, command: Command<Int>) {
  expect not @ids.has(command.id)
  @ids.push(command.id)
  if command.action == :subscribe { expect @wants(command.topic) }

  edit link = @link else panic("a command was made with no connection")
  expect link.unanswered().all(sent => sent.topic != command.topic)
  expect not link.refused.has(command.topic) and not link.stuck.has(command.topic)
  link.requests.push(command)
  if command.action == :unsubscribe { expect link.confirmed.swap_remove(command.topic) }
}

fn World.hear(edit self, notice: Notice<Int, Int>) {
  edit view = @views[notice.listener]
  expect notice.topic == view.topic
  match notice.news {
    :live => expect not view.has_been_live
    :resumed => expect view.has_been_live and view.status != :live
    :interrupted => expect view.status == :live
    :waiting => expect view.status != :live
    :refused => expect view.status != :refused
    :missed => panic("no loss was reported")
  }

  view.status = notice.news.status
  if view.status == :live { view.has_been_live = true }
  if view.status != :waiting { view = View { ..view, old_feed: none, kept_topic: none } }
}

fn World.check_statuses(self) {
  link = @link else Link {}
  for listener, view in @views {
    expect @feeds.status(listener) == view.status
    expect (view.status == :live) == link.confirmed.any(wide => @covers(wide, view.topic))
    if view.status == :live {
      expect link.open.any(wide => @covers(wide, view.topic))
    } else {
      expect (view.status == :refused)
        == (link.refused.has(view.topic) or link.overdue.has(view.topic))
    }
  }

  overdue = link.overdue.filter(topic => @wants(topic))
  expect Set.of(@feeds.refusals()) == link.refused.union(link.stuck).union(overdue)
  for topic in 0..8 {
    expect @feeds.unanswered(topic) == link.unanswered().filter(sent => sent.topic == topic).first()
  }
}

fn World.check_nobody_is_forgotten(self) {
  link = @link else return
  for _, view in @views {
    if view.status == :waiting {
      expect link.on_its_way().any(sent => @covers(sent.topic, view.topic))
    }
  }
}

fn World.check_nobody_is_interrupted(self, before: Map<Int, View>) {
  for listener, was in before {
    if was.status == :live and @views.get(listener) is some(view) and view.topic == was.topic {
      expect view.status == :live
    }
  }

  for _, view in @views {
    if view.old_feed is some(topic) {
      expect @link is some(link) and link.confirmed.any(wide => @covers(wide, topic))
    }
  }
}

fn World.check_only_the_uncovered_are_interrupted(
  edit self,
  before: Map<Int, View>,
  remaining: Set<Int>,
) {
  kept =
    List.filled_by(8, topic => topic).filter(topic => remaining.any(wide => @covers(wide, topic)))
  for _, edit view in @views {
    if view.old_feed is some(topic) and not kept.has(topic) { view.old_feed = none }
  }

  @check_nobody_is_interrupted(before.filter((_, was) => kept.has(was.topic)))
}

// Has the server accept all that it's asked, until it's asked nothing more.
fn World.finish(edit self) {
  for _ in 0..40 {
    if @link is some(link) and link.unanswered().is_empty() { break }
    if @link is none { @run(:connect) }
    @run(:carry_out(0, :accepted))
    @run(:deliver(0))
  }

  link = @link else panic("it has connected")
  expect link.unanswered().is_empty() and link.open == link.confirmed
  expect @views.all((_, view) => view.status == :live or link.refused.has(view.topic))
  for topic in link.open.difference(link.stuck) { expect @is_needed(topic, link.open) }

  if @relation == :subsets and link.refused.is_empty() and link.stuck.is_empty() {
    wanted = Set.of(@views.map((_, view) => view.topic))
    expect link.open
      == wanted.filter(topic => not wanted.any(wide => wide != topic and @covers(wide, topic)))
  }
}

// Whether somebody asked for this subscription, or would stop being live without it.
fn World.is_needed(self, topic: Int, open: Set<Int>) -> Bool {
  @wants(topic)
    or @views.any(
      (_, view) => open.all(other => other == topic or not @covers(other, view.topic))
        and @covers(topic, view.topic)
    )
}

test "the rules hold through any steps" (relation: Relation, steps: List<Step>) {
  var world = World.new(relation)
  world.run(:connect)
  for step in steps { world.run(step) }
  world.finish()
}

// Most steps here are the server's, so that connections last long enough to reach deep states.
fn random_step(edit rng: random.Rng) -> Step {
  pick = u8(rng.below(256))
  answer: Answer = if rng.below(5) == 0 { :refused } else { :accepted }
  match rng.below(110) {
    0..=19 => :listen(rng.below(5), rng.below(8))
    20..=27 => :leave(rng.below(5))
    28..=29 => :connect
    30 => :disconnect
    31..=33 => :repeat_reply(pick, answer)
    34..=39 => :retry(rng.below(8))
    40..=43 => :revoke(rng.below(8))
    44..=51 => :time_out(pick)
    52..=53 => :repeat_timeout(pick)
    54..=81 => :carry_out(pick, answer)
    else => :deliver(pick)
  }
}

test "the rules hold through long runs" (seed: u64) {
  var rng = random.new(seed)
  for relation in [Relation.subsets, :any_pairs(rng.next() & rng.next())] {
    var world = World.new(relation)
    for _ in 0..5 {
      for _ in 0..60 { world.run(random_step(edit rng)) }
      world.finish()
    }
  }
}

// Whether a subscription is sending, at the point that the app has reached in what the server sent.
fn Link.is_sending(self, topic: Int) -> Bool {
  is_closing = @unanswered().any(sent => sent.topic == topic and sent.action == :unsubscribe)
  @confirmed.has(topic) or (is_closing and not @overtaken.has(topic))
}

// The topic that a listener should be getting messages under.
fn World.feed_of(self, listener: Int) -> Int? {
  view = try @views.get(listener)
  if view.status == :live { return view.topic }
  kept = try view.kept_topic
  if (try @link).confirmed.any(wide => @covers(wide, kept)) { kept } else { none }
}

// Each listener that a message is for, in order, with the topic that it's listening under.
fn World.addressees(self, about: Int) -> List<(Int, Int)> {
  @views.keys().sorted().filter_map(listener => {
    topic = try @feed_of(listener)
    if @covers(topic, about) { (listener, topic) } else { none }
  })
}

fn World.recipients(self, about: Int, through: Int?) -> List<(Int, Int)> {
  @feeds.recipients(about, through).map(recipient => (recipient.listener, recipient.topic)).sorted()
}

// Sends a message's copies in any order, while listeners come and go, the app retries and
// subscribes time out. Each subscription that isn't sending has a stray copy.
fn World.publish(edit self, about: Int, edit rng: random.Rng) {
  expect @recipients(about, none) == @addressees(about)

  link = copy (@link else Link {})
  topics = List.filled_by(8, topic => topic)
  var copies = topics.filter(wide => {
    not link.is_sending(wide)
      or topics.any(middle => @covers(wide, middle) and @covers(middle, about))
  })

  rng.shuffle(edit copies)
  var owed = Set.of(@addressees(about).map(((listener, _)) => listener)), served = Set<Int>()
  for through in copies {
    for (listener, topic) in @recipients(about, through) {
      expect @addressees(about).has((listener, topic))
      expect link.is_sending(through) and @covers(through, topic)
      expect served.add(listener)
    }

    listener = rng.below(5)
    feed = @feed_of(listener)
    match rng.below(12) {
      0 | 1 => @run(:listen(listener, rng.below(8)))
      2 => @run(:leave(listener))
      3 | 4 => @run(:retry(rng.below(8)))
      5 => {
        @run(:time_out(u8(rng.below(256))))

        // One that's refused gives up its old feed.
        owed.retain(other => @views[other].status != :refused)
        continue
      }
      else => {}
    }

    // It starts afresh, unless it has kept its feed.
    if @feed_of(listener) != feed {
      owed.swap_remove(listener)
      served.swap_remove(listener)
    }
  }

  expect served.has_all(owed)
}

fn World.check_loss(self, subscription: Int) {
  expected = @views
    .filter((_, view) => view.status == :live and @covers(subscription, view.topic))
    .map((listener, view) => Notice { listener, topic: view.topic, news: :missed })

  update = @feeds.lost_messages(subscription)
  expect update.commands == []
  expect update.notices.sorted_by(notice => notice.listener)
    == expected.sorted_by(notice => notice.listener)
}

test "each message is handed over once, and each loss is told, whatever else happens" (seed: u64) {
  var rng = random.new(seed)
  for relation in [Relation.subsets, :any_pairs(rng.next() & rng.next())] {
    var world = World.new(relation)
    world.run(:connect)
    for _ in 0..60 {
      for _ in 0..=rng.below(8) { world.run(random_step(edit rng)) }
      world.publish(rng.below(8), edit rng)
      world.check_loss(rng.below(8))
    }
  }
}

// The app retries what's refused, and a listener other than 0 may change its mind.
fn World.keep_others_busy(edit self, edit rng: random.Rng) {
  for topic in @feeds.refusals() { @run(:retry(topic)) }
  match rng.below(4) {
    0 | 1 => @run(:listen(1 + rng.below(4), rng.below(8)))
    2 => @run(:leave(1 + rng.below(4)))
    else => {}
  }
}

// The server answers all that it's been sent so far, and only lets these topics be opened.
fn World.run_busy_round_trip(edit self, allowed: [Int], edit rng: random.Rng) {
  sent = copy (@link else panic("it has connected")).requests
  for command in sent {
    is_allowed = command.action == :unsubscribe or allowed.has(command.topic)
    @run(:carry_out(0, if is_allowed { :accepted } else { :refused }))
    @run(:deliver(0))
    @keep_others_busy(edit rng)
  }
}

test "a listener whose topic is allowed gets its feed, however busy the others are" (seed: u64) {
  var rng = random.new(seed)
  all_cover_each_other = Relation.any_pairs(u64.max_value())
  for relation in [Relation.subsets, all_cover_each_other] {
    var world = World.new(relation)
    for listener in reverse 0..5 { world.run(:listen(listener, rng.below(8))) }
    world.run(:connect)

    // That's long enough to try every topic, one after another.
    allowed = [world.views[0].topic, rng.below(8)]
    for _ in 0..8 { world.run_busy_round_trip(allowed, edit rng) }
    expect world.views[0].status == :live
  }
}

// The server accepts the commands for one topic, and every unsubscribe. It never answers the rest,
// which time out.
fn World.run_slow_round_trip(edit self, allowed: Int, edit rng: random.Rng) {
  sent = (@link else panic("it has connected")).on_its_way()
  for command in sent {
    requests = (@link else panic("it has connected")).requests
    pick = u8(requests.find(command) else panic("the server has it"))
    if command.action == :unsubscribe or command.topic == allowed {
      @run(:carry_out(pick, :accepted))
      @run(:deliver(0))
    } else {
      @run(:time_out(pick))
    }

    @keep_others_busy(edit rng)
  }
}

test "a listener gets its feed, even if no other subscribe is ever answered" (seed: u64) {
  var rng = random.new(seed)
  for relation in [Relation.subsets, :any_pairs(rng.next())] {
    var world = World.new(relation)
    for listener in reverse 0..5 { world.run(:listen(listener, rng.below(8))) }
    world.run(:connect)
    for _ in 0..8 { world.run_slow_round_trip(world.views[0].topic, edit rng) }
    expect world.views[0].status == :live
    world.finish()
  }
}
