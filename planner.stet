// Decides which subscriptions to open and to close. Each rule looks only at a topic's neighbors in
// the index, so a change costs nothing for the topics that it has no bearing on.

import ./audience { Audience, Status }
import ./cover_index { CoverIndex }
import ./session { Command, Session }

// The status that a topic's listeners should have.
pub fn status_of<Topic: Key + Copy + Owned>(
  topic: Topic,
  index: CoverIndex<Topic>,
  session: Session<Topic>,
) -> Status {
  if index.covering(topic).any(wide => session.is_confirmed(wide)) { return :live }
  if session.is_refused(topic) { :refused } else { :waiting }
}

// Subscribes to each of these topics that now needs a subscription of its own. The widest go first,
// so that the topics which they cover need none.
pub fn open_missing<Listener: Key + Copy + Owned, Topic: Key + Copy + Owned>(
  topics: Set<Topic>,
  index: CoverIndex<Topic>,
  audience: Audience<Listener, Topic>,
  edit session: Session<Topic>,
  edit commands: List<Command<Topic>>,
) {
  for topic in index.widest_first(topics) {
    if should_open(topic, index, audience, session) { commands.push(session.subscribe(topic)) }
  }
}

// Unsubscribes from each of these topics that's no longer needed. The widest go first, so that of
// two that would do, the one with less traffic is kept.
pub fn close_surplus<Listener: Key + Copy + Owned, Topic: Key + Copy + Owned>(
  topics: Set<Topic>,
  index: CoverIndex<Topic>,
  audience: Audience<Listener, Topic>,
  edit session: Session<Topic>,
  edit commands: List<Command<Topic>>,
) {
  for topic in index.widest_first(topics) {
    if should_close(topic, index, audience, session) { commands.push(session.unsubscribe(topic)) }
  }
}

// A topic only relies on a wider subscription that's wanted for its own sake. One that isn't is on
// its way out, and needs replacements.
fn should_open<Listener: Key + Copy + Owned, Topic: Key + Copy + Owned>(
  topic: Topic,
  index: CoverIndex<Topic>,
  audience: Audience<Listener, Topic>,
  session: Session<Topic>,
) -> Bool {
  audience.wants(topic) and session.can_subscribe(topic) and not index.covering(topic).any(wide => {
    audience.wants(wide) and (session.is_confirmed(wide) or session.is_opening(wide))
  })
}

// A subscription is closed once each needed topic that it covers has a confirmed replacement.
fn should_close<Listener: Key + Copy + Owned, Topic: Key + Copy + Owned>(
  topic: Topic,
  index: CoverIndex<Topic>,
  audience: Audience<Listener, Topic>,
  session: Session<Topic>,
) -> Bool {
  session.can_unsubscribe(topic) and index.covered_by(topic).all(narrow => {
    not audience.needs(narrow)
      or index.covering(narrow).any(other => can_replace(other, topic, audience, session))
  })
}

// A subscription that's wanted isn't given up for one that isn't, or it would be opened again.
fn can_replace<Listener: Key + Copy + Owned, Topic: Key + Copy + Owned>(
  other: Topic,
  topic: Topic,
  audience: Audience<Listener, Topic>,
  session: Session<Topic>,
) -> Bool {
  other != topic
    and session.is_confirmed(other)
    and (audience.wants(other) or not audience.wants(topic))
}
