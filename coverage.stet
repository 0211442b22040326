// Keeps each topic's subscriptions sorted by what they can do for it, so that no question about a
// topic has to go over everything that covers it, or everything that it covers.

import ./catalog { TopicId }
import ./cover_index { CoverIndex }
import ./holds { Holds }

// What a subscription is to the topics under it.
pub type Role =
  | opening    // Its subscribe is worth waiting for, and a listener has its topic.
  | serving    // It's confirmed, and a listener has its topic.
  | lingering  // It's confirmed, but no listener has its topic.

// All that has to be known of a topic here.
pub data Facts { role: Role? = none, is_needed: Bool = false, can_close: Bool = false }

pub type Coverage {
  facts: Map<TopicId, Facts>,
  // The subscriptions in each role that cover each topic, if there are any.
  over: Map<(TopicId, Role), Set<TopicId>>,
  holds: Holds,
}
  claim every _, subscriptions in @over { not subscriptions.is_empty() }

pub fn Coverage.new() -> Coverage { Coverage { facts: Map(), over: Map(), holds: Holds.new() } }

// The subscriptions in this role that cover a topic, if there are any.
pub fn Coverage.find(self, topic: TopicId, role: Role) -> read Set<TopicId>? {
  @over.get((topic, role))
}

pub fn Coverage.has(self, topic: TopicId, role: Role) -> Bool { @over.has((topic, role)) }

// Any confirmed subscription that covers a topic.
pub fn Coverage.find_confirmed(self, topic: TopicId) -> TopicId? {
  (try @best_confirmed(topic)).key_at(0)
}

// Those that are serving the topic, or else those that are lingering over it.
fn Coverage.best_confirmed(self, topic: TopicId) -> read Set<TopicId>? {
  @find(topic, :serving) else @find(topic, :lingering)
}

// The subscriptions that can be closed, and that no topic holds open.
pub fn Coverage.surplus(self) -> read Set<TopicId> { @holds.surplus }

// Call this when the index is given a topic.
internal fn Coverage.add<Topic: Key + Copy + Owned>(
  edit self,
  index: CoverIndex<Topic>,
  topic: TopicId,
) {
  if @facts.has(topic) { return }

  @facts[topic] = Facts {}
  for wide in index.covering(topic) {
    if @facts[wide].role is some(role) { @link(wide, topic, role) }
  }
}

// Call this when the index loses a topic, which has no role and isn't needed.
pub fn Coverage.remove(edit self, topic: TopicId) {
  @facts.swap_remove(topic)
  for role in Role.all { @over.swap_remove((topic, role)) }
}

// This only goes over the topics under this one if its role has changed.
internal fn Coverage.update<Topic: Key + Copy + Owned>(
  edit self,
  index: CoverIndex<Topic>,
  topic: TopicId,
  facts: Facts,
) {
  before = replace(edit @facts[topic], facts)
  if facts == before { return }

  @holds.set_closable(topic, facts.can_close)
  @update_hold(topic)
  if facts.role == before.role { return }

  for narrow in index.covered_by(topic) {
    if before.role is some(role) { @unlink(topic, narrow, role) }
    if facts.role is some(role) { @link(topic, narrow, role) }
    @update_hold(narrow)
  }
}

fn Coverage.link(edit self, wide: TopicId, narrow: TopicId, role: Role) {
  @over.get_or_insert((narrow, role), Set()).add(wide)
}

fn Coverage.unlink(edit self, wide: TopicId, narrow: TopicId, role: Role) {
  @over[(narrow, role)].swap_remove(wide)
  if @over[(narrow, role)].is_empty() { @over.swap_remove((narrow, role)) }
}

fn Coverage.update_hold(edit self, topic: TopicId) { @holds.put(topic, @find_hold(topic)) }

// A needed topic holds a subscription open if no other could replace it. One that's serving isn't
// given up for one that's lingering, or it would be opened again.
fn Coverage.find_hold(self, topic: TopicId) -> TopicId? {
  if not @facts[topic].is_needed { return none }
  best = try @best_confirmed(topic)
  if best.size == 1 { best.key_at(0) } else { none }
}
