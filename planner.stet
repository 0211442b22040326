// Decides what to tell the listeners, and which subscriptions to open and to close. Each rule looks
// only at a topic's neighbors in the index, so a change costs nothing for unrelated topics.

import ./audience { Audience, Notice, Status }
import ./cover_index { CoverIndex }
import ./session { Command, Session }

// What the app has to do after a call: send the commands, and then deliver the notices.
pub data Update<Listener, Topic> {
  commands: List<Command<Topic>> = [],
  notices: List<Notice<Listener, Topic>> = [],
}

// After a change to the session, call follow_up. After one to the audience, call settle.
pub data Planner<Listener: Key + Copy + Owned, Topic: Key + Copy + Owned> {
  index: CoverIndex<Topic>,
  session: Session<Topic>,
  audience: Audience<Listener, Topic>,
}

// The status that a topic's listeners should have.
pub fn Planner.status_of(self, topic: Topic) -> Status {
  if @index.covering(topic).any(wide => @session.is_confirmed(wide)) { return :live }
  if @session.is_refused(topic) { :refused } else { :waiting }
}

// Makes the notices and commands that are due, after a change in where these topics stand with the
// server.
pub fn Planner.follow_up(edit self, topics: Set<Topic>) -> Update<Listener, Topic> {
  claim @session.follows(old @session, result.commands)

  var changed = copy topics
  notices = @announce(@index.covered_by_any(topics), edit changed)
  Update { commands: @settle(changed), notices }
}

fn Planner.announce(
  edit self,
  topics: Set<Topic>,
  edit changed: Set<Topic>,
) -> List<Notice<Listener, Topic>> {
  var notices = List<Notice<Listener, Topic>>()
  for topic in topics {
    @audience.tell(topic, @status_of(topic), edit notices, edit changed)
  }

  notices
}

// Makes the commands that are due, after a change in whether these topics are needed or in where
// they stand with the server. Only the topics that they cover can have lost a subscription to rely
// on, and only the subscriptions that cover one of those can have become surplus.
pub fn Planner.settle(edit self, changed: Set<Topic>) -> List<Command<Topic>> {
  claim @session.follows(old @session, result)

  affected = @index.covered_by_any(changed)
  subscribes = @open_missing(affected)
  unsubscribes = @close_surplus(@index.covering_any(affected))
  @forget_unused(changed)
  subscribes + unsubscribes
}

// The widest go first, so that the topics which they cover need no subscription of their own.
fn Planner.open_missing(edit self, topics: Set<Topic>) -> List<Command<Topic>> {
  claim @session.follows(old @session, result)

  var commands = List<Command<Topic>>()
  for topic in @index.widest_first(topics) {
    invariant @session.follows(old @session, commands)

    if @should_open(topic) { commands.push(@session.subscribe(topic)) }
  }

  commands
}

// The widest go first, so that of two that would do, the one with less traffic is kept.
fn Planner.close_surplus(edit self, topics: Set<Topic>) -> List<Command<Topic>> {
  claim @session.follows(old @session, result)

  var commands = List<Command<Topic>>()
  for topic in @index.widest_first(topics) {
    invariant @session.follows(old @session, commands)

    if @should_close(topic) { commands.push(@session.unsubscribe(topic)) }
  }

  commands
}

fn Planner.forget_unused(edit self, topics: Set<Topic>) {
  claim @session.follows(old @session, [])

  for topic in topics {
    invariant @session.follows(old @session, [])

    if @audience.wants(topic) { continue }
    if @session.is_refused(topic) { @session.forget_refusal(topic) }
    if @session.is_closed(topic) and not @audience.needs(topic) { @index.remove(topic) }
  }
}

fn Planner.should_open(self, topic: Topic) -> Bool {
  @audience.wants(topic)
    and @session.can_subscribe(topic)
    and not @index.covering(topic).any(wide => @can_rely_on(wide))
}

// A subscription that isn't wanted for its own sake is on its way out, and needs replacements.
fn Planner.can_rely_on(self, topic: Topic) -> Bool {
  @audience.wants(topic) and (@session.is_confirmed(topic) or @session.is_opening(topic))
}

// A subscription is closed once each needed topic that it covers has a confirmed replacement.
fn Planner.should_close(self, topic: Topic) -> Bool {
  @session.can_unsubscribe(topic) and @index.covered_by(topic).all(narrow => {
    not @audience.needs(narrow) or @index.covering(narrow).any(other => @can_replace(other, topic))
  })
}

// A subscription that's wanted isn't given up for one that isn't, or it would be opened again.
fn Planner.can_replace(self, other: Topic, topic: Topic) -> Bool {
  other != topic
    and @session.is_confirmed(other)
    and (@audience.wants(other) or not @audience.wants(topic))
}
