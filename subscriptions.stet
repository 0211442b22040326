// Keeps a remote server's subscriptions in step with what many local listeners want.
//
// It does no input or output. Tell it what happened, and it returns the commands to send to the
// server and the notices to give to the listeners.

pub module

import ./audience { Audience }
import ./cover_index { CoverIndex }
import ./planner { Planner }
import ./session { Session }

pub type Action = session.Action
pub type Answer = session.Answer
pub type Command<Topic> = session.Command<Topic>
pub type News = audience.News
pub type Notice<Listener, Topic> = audience.Notice<Listener, Topic>
pub type Status = audience.Status
pub type Update<Listener, Topic> = planner.Update<Listener, Topic>

// A Listener is any key that the app chooses for one interest in one topic.
pub type Subscriptions<Listener: Key + Copy + Owned, Topic: Key + Copy + Owned> {
  planner: Planner<Listener, Topic>,
}
  claim @planner.indexes_all()
  // A listener is live exactly while a confirmed subscription covers its topic.
  claim every listener: Listener { @planner.is_up_to_date(listener) }

// Starts with no listeners and no connection. covers(wide, narrow) says whether a subscription to
// wide delivers everything that one to narrow would.
pub fn Subscriptions.new(take covers: fn(Topic, Topic) -> Bool) -> Subscriptions<Listener, Topic> {
  Subscriptions {
    planner: Planner {
      index: CoverIndex.new(covers),
      session: Session.new(),
      audience: Audience.new(),
    },
  }
}

// Returns none for a listener that has no topic.
pub fn Subscriptions.status(self, listener: Listener) -> Status? {
  @planner.audience.status(listener)
}

// Finds the command that a reply is for, if the server's replies name a topic and not an id.
pub fn Subscriptions.unanswered(self, topic: Topic) -> Command<Topic>? {
  @planner.session.unanswered(topic)
}

// The topics that the server refused to open or to close, and that are left alone until a retry or
// a new connection.
pub fn Subscriptions.refusals(self) -> List<Topic> {
  @planner.index.topics().filter(topic => @planner.session.has_refusal(topic))
}

// Gives a listener a topic, in place of any that it had. It gets a notice at once, unless it
// already had this topic. If it was live and has to wait, its old feed stays open until the wait
// ends.
pub fn Subscriptions.listen(
  edit self,
  listener: Listener,
  topic: Topic,
) -> Update<Listener, Topic> {
  if @planner.audience.topic_of(listener) == topic { return Update {} }

  @planner.index.add(topic)
  var changed = Set<Topic>()
  notice = @planner.audience.join(listener, topic, @planner.status_of(topic), edit changed)
  Update { commands: @planner.settle(changed), notices: [notice] }
}

// Forgets a listener, which gets no more notices.
pub fn Subscriptions.leave(edit self, listener: Listener) -> Update<Listener, Topic> {
  var changed = Set<Topic>()
  @planner.audience.leave(listener, edit changed)
  Update { commands: @planner.settle(changed) }
}

// Reports a new connection, which has no subscriptions. It replaces any that's still up.
pub fn Subscriptions.connected(edit self) -> Update<Listener, Topic> { @restart(true) }

// Reports that the connection is gone. Throw away any commands that haven't been sent.
pub fn Subscriptions.disconnected(edit self) -> Update<Listener, Topic> { @restart(false) }

// Reports the server's answer to a command. An answer to one that isn't unanswered, such as a late
// one from an earlier connection, changes nothing.
pub fn Subscriptions.answered(edit self, id: Int, answer: Answer) -> Update<Listener, Topic> {
  topic = @planner.session.answer(id, answer) else return Update {}
  @planner.follow_up(Set.of([topic]))
}

// Reports that the server has ended a subscription unasked, which counts as refusing it. If a
// command for the topic is unanswered, its answer still has to be reported.
pub fn Subscriptions.revoked(edit self, topic: Topic) -> Update<Listener, Topic> {
  if @planner.session.is_closed(topic) { return Update {} }
  @planner.session.revoke(topic)
  @planner.follow_up(Set.of([topic]))
}

// Forgets that the server refused to open or to close a topic, and asks again if that's still
// needed. It does nothing for a topic that isn't among the refusals.
pub fn Subscriptions.retry(edit self, topic: Topic) -> Update<Listener, Topic> {
  if not @planner.session.has_refusal(topic) { return Update {} }
  @planner.session.forget_refusal(topic)
  @planner.follow_up(Set.of([topic]))
}

fn Subscriptions.restart(edit self, is_connected: Bool) -> Update<Listener, Topic> {
  @planner.session.reset(is_connected)
  @planner.follow_up(Set.of(@planner.index.topics()))
}

// Claims are written in these terms. The rules about each call are in proved.stet.

pub spec fn Subscriptions.is_connected(self) -> Bool { @planner.session.is_connected }

pub spec fn Subscriptions.is_confirmed(self, topic: Topic) -> Bool {
  @planner.session.is_confirmed(topic)
}

pub spec fn Subscriptions.next_id(self) -> Int { @planner.session.next_id }

pub spec fn Subscriptions.covers(self, wide: Topic, narrow: Topic) -> Bool {
  wide == narrow or @planner.index.test(wide, narrow)
}

pub spec fn Subscriptions.topic_of(self, listener: Listener) -> Topic? {
  @planner.audience.topic_of(listener)
}

// Whether a listener has been live since it was given its topic.
pub spec fn Subscriptions.has_been_live(self, listener: Listener) -> Bool {
  @planner.audience.has_been_live(listener)
}

// The topic that a listener is live on, or else the one that's kept open while it waits.
pub spec fn Subscriptions.feed(self, listener: Listener) -> Topic? {
  @planner.audience.feed(listener)
}

pub spec fn Subscriptions.is_covered(self, topic: Topic) -> Bool {
  any wide: Topic { @is_confirmed(wide) and @covers(wide, topic) }
}
