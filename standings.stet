// Says how each call changes where a topic stands with the server. None of this runs. It's written
// apart from the session's own rules, so that a slip in those can't change it too.

part of subscriptions

internal type Standing =
  | closed
  | opening  // Its subscribe is unanswered.
  | open
  | closing  // Its unsubscribe is unanswered.
  | refused  // The server wouldn't open it, or has revoked it.
  | stuck    // The server wouldn't close it.
  | revoked_while_opening
  | revoked_while_closing
  | timed_out  // Its subscribe is unanswered, and nobody waits for that any more.
  | revoked_and_timed_out

internal spec fn Subscriptions.standing(self, topic: Topic) -> Standing {
  standing_in(@phase(topic))
}

spec fn standing_in(phase: Phase?) -> Standing {
  match phase {
    none => :closed
    some(:open) => :open
    some(:refused) => :refused
    some(:stuck) => :stuck
    some(:awaiting(request)) => match (request.action, request.is_revoked, request.is_timed_out) {
      (:subscribe, false, false) => :opening
      (:subscribe, true, false) => :revoked_while_opening
      (:subscribe, false, true) => :timed_out
      (:subscribe, true, true) => :revoked_and_timed_out
      (:unsubscribe, false, _) => :closing
      (:unsubscribe, true, _) => :revoked_while_closing
    }
  }
}

table after_answer(was: Standing, answer: Answer) -> Standing {
  :opening or :timed_out | :accepted => :open
  :opening or :timed_out | :refused  => :refused
  :closing               | :accepted => :closed
  :closing               | :refused  => :stuck
  :revoked_while_opening | _         => :refused
  :revoked_and_timed_out | _         => :refused
  :revoked_while_closing | _         => :closed
  _                      | _         => was
}

table after_revocation(was: Standing) -> Standing {
  :open or :stuck => :refused
  :opening        => :revoked_while_opening
  :closing        => :revoked_while_closing
  :timed_out      => :revoked_and_timed_out
  _               => was
}

table after_timeout(was: Standing) -> Standing {
  :opening               => :timed_out
  :revoked_while_opening => :revoked_and_timed_out
  _                      => was
}

table after_retry(was: Standing) -> Standing {
  :refused => :closed
  :stuck   => :open
  _        => was
}

// Whether a topic stands as it did, apart from what the package may do by itself. It may ask for a
// closed topic that's wanted, ask to close an open one, and forget a refusal that concerns nobody.
spec fn Subscriptions.has_moved_on(self, topic: Topic, from: Standing) -> Bool {
  now = @standing(topic)
  now == from or match (from, now) {
    (:closed, :opening) => @is_wanted(topic)
    (:open, :closing) => true
    (:refused, :closed) => not @is_wanted(topic)
    else => false
  }
}

spec fn Subscriptions.only_moves_on(self, before: Subscriptions<Listener, Topic>) -> Bool {
  every topic: Topic { @has_moved_on(topic, from: before.standing(topic)) }
}
