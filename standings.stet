// Says how each call changes where a topic stands with the server. None of this runs. It's written
// apart from the session's own rules, so that a slip in those can't change it too.

part of subscriptions

internal type Standing =
  | closed
  | opening  // Its subscribe is unanswered.
  | open
  | closing  // Its unsubscribe is unanswered.
  | refused  // The server wouldn't open it, or has revoked it.
  | stuck    // The server wouldn't close it.
  | revoked_while_opening
  | revoked_while_closing

internal spec fn Subscriptions.standing(self, topic: Topic) -> Standing {
  match @planner.session.phase(topic) {
    none => :closed
    some(:open) => :open
    some(:refused) => :refused
    some(:stuck) => :stuck
    some(:awaiting(request)) => match (request.action, request.is_revoked) {
      (:subscribe, false) => :opening
      (:subscribe, true) => :revoked_while_opening
      (:unsubscribe, false) => :closing
      (:unsubscribe, true) => :revoked_while_closing
    }
  }
}

table after_answer(was: Standing, answer: Answer) -> Standing {
  :opening               | :accepted => :open
  :opening               | :refused  => :refused
  :closing               | :accepted => :closed
  :closing               | :refused  => :stuck
  :revoked_while_opening | _         => :refused
  :revoked_while_closing | _         => :closed
  _                      | _         => was
}

table after_revocation(was: Standing) -> Standing {
  :open or :stuck => :refused
  :opening        => :revoked_while_opening
  :closing        => :revoked_while_closing
  _               => was
}

table after_retry(was: Standing) -> Standing {
  :refused => :closed
  :stuck   => :open
  _        => was
}

// Whether a topic stands as it did, apart from what the package may do by itself. It may ask for a
// closed topic that's wanted, ask to close an open one, and forget a refusal that concerns nobody.
spec fn Subscriptions.has_moved_on(self, topic: Topic, from: Standing) -> Bool {
  now = @standing(topic)
  now == from or match (from, now) {
    (:closed, :opening) => @is_wanted(topic)
    (:open, :closing) => true
    (:refused, :closed) => not @is_wanted(topic)
    else => false
  }
}

spec fn Subscriptions.only_moves_on(self, before: Subscriptions<Listener, Topic>) -> Bool {
  every topic: Topic { @has_moved_on(topic, from: before.standing(topic)) }
}
