// Tracks what the server has been asked and what it has answered, on the current connection. Every
// command is made here.

import ./catalog { TopicId }

pub type Action = subscribe | unsubscribe

// Something to send to the server. No id is used twice, even on a later connection.
pub data Command<Topic> { id: Int, action: Action, topic: Topic }

// The server either carried out a command, or refused it and changed nothing.
pub type Answer = accepted | refused

// is_revoked says that the server ended the subscription while this was unanswered. is_timed_out
// says that the app has stopped waiting for this subscribe, which the server may yet carry out.
pub data Request { id: Int, action: Action, is_revoked: Bool = false, is_timed_out: Bool = false }

// Where a topic stands with the server. A topic that has no phase is closed.
pub type Phase =
  | awaiting(Request)
  | open
  | refused  // The server wouldn't open it, or has revoked it.
  | stuck    // The server wouldn't close it.

pub type Session {
  pub readonly is_connected: Bool,
  phases: Map<TopicId, Phase>,
  // The topic of each unanswered command, by the command's id.
  awaited: Map<Int, TopicId>,
  pub readonly next_id: Int,
}
  claim every id, topic_id in @awaited {
    @phases.get(topic_id) is some(:awaiting(request)) and request.id == id
  }
  claim every topic_id, phase in @phases {
    if phase is :awaiting(request) {
      @awaited.get(request.id) == topic_id and request.id < @next_id
    }
  }
  claim every _, phase in @phases {
    if phase is :awaiting(request) { request.action == :subscribe or not request.is_timed_out }
  }
  claim @is_connected or @phases.is_empty()

pub fn Session.new() -> Session {
  Session { is_connected: false, phases: Map(), awaited: Map(), next_id: 1 }
}

// Forgets the last connection, with its subscriptions, refusals and unanswered commands.
pub fn Session.reset(edit self, is_connected: Bool) {
  claim @is_connected == is_connected and @next_id == old @next_id
  claim every topic_id: TopicId { @is_closed(topic_id) }

  @is_connected = is_connected
  @phases.clear()
  @awaited.clear()
}

pub spec fn Session.phase(self, topic_id: TopicId) -> Phase? { @phases.get(topic_id) }

// Whether nothing differs but this topic's phase.
pub spec fn Session.matches_except(self, before: Session, topic_id: TopicId) -> Bool {
  @is_connected == before.is_connected
    and every other: TopicId { other == topic_id or @phase(other) == before.phase(other) }
}

// Whether no command has been made since `before`.
pub spec fn Session.only_answers(self, before: Session) -> Bool {
  @next_id == before.next_id and every topic_id: TopicId {
    @unanswered(topic_id) is none or @unanswered(topic_id) == before.unanswered(topic_id)
  }
}

// Whether each subscription that was confirmed `before` still is.
pub spec fn Session.confirms_all(self, before: Session, apart_from: TopicId?) -> Bool {
  every topic_id: TopicId {
    if before.is_confirmed(topic_id) { @is_confirmed(topic_id) or apart_from == topic_id }
  }
}

// Whether the same subscriptions are sending as `before`, and the same are confirmed.
pub spec fn Session.has_same_senders(self, before: Session) -> Bool {
  every topic_id: TopicId {
    @is_sending(topic_id) == before.is_sending(topic_id)
      and @is_confirmed(topic_id) == before.is_confirmed(topic_id)
  }
}

// Whether these commands were made since `before`, each for a topic that had none unanswered, and
// nothing was answered or confirmed.
pub spec fn Session.follows(self, before: Session, commands: [Command<TopicId>]) -> Bool {
  @is_connected == before.is_connected
    and @next_id >= before.next_id
    and (every i, command in commands {
      before.next_id <= command.id < @next_id
        and before.unanswered(command.topic) is none
        and @unanswered(command.topic) == command
        and every j in 0..i {
          commands[j].topic != command.topic and commands[j].id < command.id
        }
    })
    and (every topic_id: TopicId {
      if before.unanswered(topic_id) is not none {
        @phase(topic_id) == before.phase(topic_id)
      } else if @unanswered(topic_id) is some(command) {
        commands.has(command)
      }
    })
    and every topic_id: TopicId { may_become(before.phase(topic_id), @phase(topic_id)) }
}

// What can happen to a topic with no word from the server: a closed one is asked for, an open one
// is asked to close, or a refusal is forgotten.
spec fn may_become(before: Phase?, after: Phase?) -> Bool {
  after == before or match after {
    some(:awaiting(request)) => not request.is_revoked
      and not request.is_timed_out
      and match request.action {
        :subscribe => before is none or before == :refused
        :unsubscribe => before == :open
      }
    some(:open | :refused | :stuck) => false
    none => before == :refused
  }
}

pub fn Session.is_closed(self, topic_id: TopicId) -> Bool { not @phases.has(topic_id) }

// A subscription stops counting as soon as an unsubscribe is made for it, since the server may act
// on that long before it answers.
pub fn Session.is_confirmed(self, topic_id: TopicId) -> Bool {
  @phases.get(topic_id) is some(:open | :stuck)
}

// A subscription goes on sending until its unsubscribe is accepted. So only the server or the
// network can change this, and never a listener.
pub fn Session.is_sending(self, topic_id: TopicId) -> Bool {
  match @phases.get(topic_id) {
    some(:open | :stuck) => true
    some(:awaiting(request)) => request.action == :unsubscribe and not request.is_revoked
    some(:refused) | none => false
  }
}

// Whether a subscribe is unanswered, and still worth waiting for.
pub fn Session.is_opening(self, topic_id: TopicId) -> Bool {
  @phases.get(topic_id) is some(:awaiting(request))
    and request.action == :subscribe
    and not request.is_revoked
    and not request.is_timed_out
}

pub fn Session.is_timed_out(self, topic_id: TopicId) -> Bool {
  @phases.get(topic_id) is some(:awaiting(request)) and request.is_timed_out
}

pub fn Session.is_refused(self, topic_id: TopicId) -> Bool {
  @phases.get(topic_id) is some(:refused)
}

// Listeners can't tell a timeout from a refusal.
pub fn Session.seems_refused(self, topic_id: TopicId) -> Bool {
  @is_refused(topic_id) or @is_timed_out(topic_id)
}

// Whether the server refused to open this topic or to close it.
pub fn Session.has_refusal(self, topic_id: TopicId) -> Bool {
  @phases.get(topic_id) is some(:refused | :stuck)
}

pub fn Session.can_subscribe(self, topic_id: TopicId) -> Bool {
  @is_connected and @is_closed(topic_id)
}

pub fn Session.can_unsubscribe(self, topic_id: TopicId) -> Bool {
  @phases.get(topic_id) is some(:open)
}

pub fn Session.unanswered(self, topic_id: TopicId) -> Command<TopicId>? {
  :awaiting(request) = try @phases.get(topic_id) else return none
  Command { id: request.id, action: request.action, topic: topic_id }
}

pub fn Session.subscribe(edit self, topic_id: TopicId) -> Command<TopicId> {
  require @can_subscribe(topic_id)

  @ask(:subscribe, topic_id)
}

pub fn Session.unsubscribe(edit self, topic_id: TopicId) -> Command<TopicId> {
  require @can_unsubscribe(topic_id)

  @ask(:unsubscribe, topic_id)
}

fn Session.ask(edit self, action: Action, topic_id: TopicId) -> Command<TopicId> {
  proved require @is_connected and @unanswered(topic_id) is none
  claim result == Command { id: old @next_id, action, topic: topic_id }
    and @next_id == old @next_id + 1
  claim @phase(topic_id) == :awaiting(Request { id: result.id, action })
  claim @matches_except(old self, topic_id)

  id = @next_id
  @next_id = id.checked_add(1) else out_of_ids()
  @phases[topic_id] = :awaiting(Request { id, action })
  @awaited[id] = topic_id
  Command { id, action, topic: topic_id }
}

pub fn out_of_ids() -> never { panic("every command id has been used") }

// Records an answer and returns its topic, or returns none if no command with this id is
// unanswered.
pub fn Session.answer(edit self, id: Int, answer: Answer) -> TopicId? {
  claim @next_id == old @next_id
  claim if result is some(topic_id) {
    (old self).phase(topic_id) is some(:awaiting(request))
      and request.id == id
      and @phase(topic_id) == phase_after(request.action, answer, request.is_revoked)
      and @matches_except(old self, topic_id)
  } else {
    identical(self, old self) and every topic_id: TopicId { @unanswered(topic_id)?.id != id }
  }

  topic_id = try @awaited.swap_remove(id)
  :awaiting(request) = @phases[topic_id] else panic("an unanswered command's topic awaits it")
  if phase_after(request.action, answer, request.is_revoked) is some(phase) {
    @phases[topic_id] = phase
  } else {
    @phases.swap_remove(topic_id)
  }

  topic_id
}

// No answer brings back a subscription that was revoked meanwhile.
table phase_after(action: Action, answer: Answer, is_revoked: Bool) -> Phase? {
  :subscribe   | :accepted | false => :open
  :subscribe   | _         | _     => :refused
  :unsubscribe | :refused  | false => :stuck
  :unsubscribe | _         | _     => none
}

// Records that a subscribe has timed out and returns its topic, or returns none if that's no news
// or no subscribe with this id is unanswered. It stays unanswered, so it can't be made again yet.
pub fn Session.time_out(edit self, id: Int) -> TopicId? {
  claim @next_id == old @next_id
  claim if result is some(topic_id) {
    (old self).phase(topic_id) is some(:awaiting(request))
      and request.id == id
      and request.action == :subscribe
      and not request.is_timed_out
      and @phase(topic_id) == :awaiting(Request { ..request, is_timed_out: true })
      and @matches_except(old self, topic_id)
  } else {
    identical(self, old self) and every topic_id: TopicId {
      if @unanswered(topic_id) is some(command) and command.id == id {
        command.action == :unsubscribe or @is_timed_out(topic_id)
      }
    }
  }

  topic_id = try @awaited.get(id)
  :awaiting(request) = @phases[topic_id] else panic("an unanswered command's topic awaits it")
  if request.action == :unsubscribe or request.is_timed_out { return none }
  @phases[topic_id] = :awaiting(Request { ..request, is_timed_out: true })
  topic_id
}

// Records that the server has ended a subscription. A command that's unanswered stays so.
pub fn Session.revoke(edit self, topic_id: TopicId) {
  edit phase = @phases.get(topic_id) else return
  phase = match phase {
    :awaiting(request) => :awaiting(Request { ..request, is_revoked: true })
    :open | :stuck | :refused => :refused
  }
}

// Lets the command that the server refused for this topic be made again.
pub fn Session.forget_refusal(edit self, topic_id: TopicId) {
  match @phases.get(topic_id) {
    some(:refused) => @phases.swap_remove(topic_id)
    some(:stuck) => @phases[topic_id] = :open
    some(:awaiting(_) | :open) | none => {}
  }
}
