// Keeps a remote server's subscriptions in step with what many local listeners want.
//
// It does no input or output. Tell it what happened, and it returns the commands to send to the
// server and the notices to give to the listeners.

pub module

import ./audience { Audience }
import ./cover_index { CoverIndex }
import ./planner
import ./session { Session }

pub type Action = session.Action
pub type Answer = session.Answer
pub type Command<Topic> = session.Command<Topic>
pub type News = audience.News
pub type Notice<Listener, Topic> = audience.Notice<Listener, Topic>
pub type Status = audience.Status

// What the app has to do after a call: send the commands, and then deliver the notices.
pub data Update<Listener, Topic> {
  commands: List<Command<Topic>> = [],
  notices: List<Notice<Listener, Topic>> = [],
}

// A Listener is any key that the app chooses for one interest in one topic.
pub type Subscriptions<Listener: Key + Copy + Owned, Topic: Key + Copy + Owned> {
  index: CoverIndex<Topic>,
  session: Session<Topic>,
  audience: Audience<Listener, Topic>,
}

// Starts with no listeners and no connection. covers(wide, narrow) says whether a subscription to
// wide delivers everything that one to narrow would.
pub fn Subscriptions.new(take covers: fn(Topic, Topic) -> Bool) -> Subscriptions<Listener, Topic> {
  Subscriptions { index: CoverIndex.new(covers), session: Session.new(), audience: Audience.new() }
}

// Returns none for a listener that has no topic.
pub fn Subscriptions.status(self, listener: Listener) -> Status? { @audience.status(listener) }

// Finds the command that a reply is for, if the server's replies name a topic and not an id.
pub fn Subscriptions.unanswered(self, topic: Topic) -> Command<Topic>? {
  @session.unanswered(topic)
}

// The topics that the server refused to open or to close, and that are left alone until a retry or
// a new connection.
pub fn Subscriptions.refusals(self) -> List<Topic> {
  @index.topics().filter(topic => @session.has_refusal(topic))
}

// Gives a listener a topic, in place of any that it had. It gets a notice at once, unless it
// already had this topic. If it was live and has to wait, its old feed stays open until the wait
// ends.
pub fn Subscriptions.listen(
  edit self,
  listener: Listener,
  topic: Topic,
) -> Update<Listener, Topic> {
  if @audience.topic_of(listener) == topic { return Update {} }

  @index.add(topic)
  var changed = Set<Topic>()
  notice = @audience.join(listener, topic, planner.status_of(topic, @index, @session), edit changed)
  Update { commands: @settle(changed), notices: [notice] }
}

// Forgets a listener, which gets no more notices.
pub fn Subscriptions.leave(edit self, listener: Listener) -> Update<Listener, Topic> {
  var changed = Set<Topic>()
  @audience.leave(listener, edit changed)
  Update { commands: @settle(changed) }
}

// Reports a new connection, which has no subscriptions. It replaces any that's still up.
pub fn Subscriptions.connected(edit self) -> Update<Listener, Topic> { @restart(true) }

// Reports that the connection is gone. Throw away any commands that haven't been sent.
pub fn Subscriptions.disconnected(edit self) -> Update<Listener, Topic> { @restart(false) }

// Reports the server's answer to a command. An answer to one that isn't unanswered, such as a late
// one from an earlier connection, changes nothing.
pub fn Subscriptions.answered(edit self, id: Int, answer: Answer) -> Update<Listener, Topic> {
  topic = @session.answer(id, answer) else return Update {}
  @follow_up(Set.of([topic]))
}

// Reports that the server has ended a subscription unasked, which counts as refusing it. If a
// command for the topic is unanswered, its answer still has to be reported.
pub fn Subscriptions.revoked(edit self, topic: Topic) -> Update<Listener, Topic> {
  if @session.is_closed(topic) { return Update {} }
  @session.revoke(topic)
  @follow_up(Set.of([topic]))
}

// Forgets that the server refused to open or to close a topic, and asks again if that's still
// needed. It does nothing for a topic that isn't among the refusals.
pub fn Subscriptions.retry(edit self, topic: Topic) -> Update<Listener, Topic> {
  if not @session.has_refusal(topic) { return Update {} }
  @session.forget_refusal(topic)
  @follow_up(Set.of([topic]))
}

fn Subscriptions.restart(edit self, is_connected: Bool) -> Update<Listener, Topic> {
  @session.reset(is_connected)
  @follow_up(Set.of(@index.topics()))
}

// Makes the notices and commands that are due, after a change in where these topics stand with the
// server.
fn Subscriptions.follow_up(edit self, topics: Set<Topic>) -> Update<Listener, Topic> {
  var notices = List<Notice<Listener, Topic>>(), changed = copy topics
  for topic in @index.covered_by_any(topics) {
    @audience.tell(topic, planner.status_of(topic, @index, @session), edit notices, edit changed)
  }

  Update { commands: @settle(changed), notices }
}

// Makes the commands that are due, after a change in whether these topics are needed or in where
// they stand with the server. Only the topics that they cover can have lost a subscription to rely
// on, and only the subscriptions that cover one of those can have become surplus.
fn Subscriptions.settle(edit self, changed: Set<Topic>) -> List<Command<Topic>> {
  var commands = List<Command<Topic>>()
  affected = @index.covered_by_any(changed)
  planner.open_missing(affected, @index, @audience, edit @session, edit commands)
  planner.close_surplus(
    @index.covering_any(affected),
    @index,
    @audience,
    edit @session,
    edit commands,
  )
  for topic in changed { @forget_if_unused(topic) }
  commands
}

fn Subscriptions.forget_if_unused(edit self, topic: Topic) {
  if @audience.wants(topic) { return }
  if @session.is_refused(topic) { @session.forget_refusal(topic) }
  if @session.is_closed(topic) and not @audience.needs(topic) { @index.remove(topic) }
}
