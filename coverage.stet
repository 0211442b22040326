// Keeps each topic's subscriptions sorted by what they can do for it, so that no question about a
// topic has to go over everything that covers it, or everything that it covers.

part proofs/coverage/right_holds

import ./catalog { TopicId }
import ./cover_index { CoverIndex }
import ./holds { Holds }

// What a subscription is to the topics under it.
pub type Role =
  | opening    // Its subscribe is worth waiting for, and a listener has its topic_id.
  | serving    // It's confirmed, and a listener has its topic_id.
  | lingering  // It's confirmed, but no listener has its topic_id.

// All that has to be known of a topic here.
pub data Facts { role: Role? = none, is_needed: Bool = false, can_close: Bool = false }

pub type Coverage {
  facts: Map<TopicId, Facts>,
  // The subscriptions in each role that cover each topic, if there are any.
  over: Map<(TopicId, Role), Set<TopicId>>,
  holds: Holds,
}
  claim every _, subscriptions in @over { not subscriptions.is_empty() }

pub fn Coverage.new() -> Coverage { Coverage { facts: Map(), over: Map(), holds: Holds.new() } }

// The subscriptions in this role that cover a topic, if there are any.
pub fn Coverage.find(self, topic_id: TopicId, role: Role) -> read Set<TopicId>? {
  @over.get((topic_id, role))
}

pub fn Coverage.has(self, topic_id: TopicId, role: Role) -> Bool {
  claim result == any wide: TopicId { @is_over(wide, topic_id, role) }

  @over.has((topic_id, role))
}

// Any confirmed subscription that covers a topic.
pub fn Coverage.find_confirmed(self, topic_id: TopicId) -> TopicId? {
  claim if result is some(wide) {
    @is_confirmed_over(wide, topic_id)
  } else {
    every wide: TopicId { not @is_confirmed_over(wide, topic_id) }
  }

  (try @best_confirmed(topic_id)).key_at(0)
}

// Those that are serving the topic, or else those that are lingering over it.
fn Coverage.best_confirmed(self, topic_id: TopicId) -> read Set<TopicId>? {
  @find(topic_id, :serving) else @find(topic_id, :lingering)
}

// The subscriptions that can be closed, and that no topic holds open.
pub fn Coverage.surplus(self) -> read Set<TopicId> { @holds.surplus }

// Call this when the index is given a topic.
internal fn Coverage.add<Topic: Key + Copy + Owned>(
  edit self,
  index: CoverIndex<Topic>,
  topic_id: TopicId,
) {
  proved require index.has(topic_id)
    and if @facts.has(topic_id) { @matches(index) } else { @matches_without(index, topic_id) }

  claim @matches(index) and every other: TopicId { @facts_of(other) == (old self).facts_of(other) }
  claim if (old self).knows(topic_id) { identical(self, old self) }

  if @facts.has(topic_id) { return }

  @facts[topic_id] = Facts {}
  wider = index.covering(topic_id)
  for wide in wider {
    invariant every other: TopicId {
      every narrow: TopicId {
        every role: Role {
          @is_over(other, narrow, role)
            == if narrow == topic_id {
              index.covers(other, topic_id)
                and not _rest.has(other)
                and @facts_of(other).role == role
            } else {
              (old self).is_over(other, narrow, role)
            }
        }
      }
    }

    if @facts[wide].role is some(role) { @link(wide, topic_id, role) }
  }

  proof other_holds_stay_right(old self, self, topic_id)
  prove @has_right_hold(topic_id) by { prove (old self).has_right_hold(topic_id) }
}

// Call this when the index loses a topic, which has no role and isn't needed.
pub fn Coverage.remove(edit self, topic_id: TopicId) {
  claim @is_without(old self, topic_id)

  @facts.swap_remove(topic_id)
  @over.swap_remove((topic_id, :opening))
  @over.swap_remove((topic_id, :serving))
  @over.swap_remove((topic_id, :lingering))
}

// This only goes over the topics under this one if its role has changed.
internal fn Coverage.update<Topic: Key + Copy + Owned>(
  edit self,
  index: CoverIndex<Topic>,
  topic_id: TopicId,
  facts: Facts,
) {
  proved require index.has(topic_id) and @matches(index)
  claim @matches(index) and @facts_of(topic_id) == facts
  claim every other: TopicId {
    other == topic_id or @facts_of(other) == (old self).facts_of(other)
  }

  before = @facts[topic_id]
  if facts == before { return }

  @facts[topic_id] = facts
  @holds.set_closable(topic_id, facts.can_close)
  @update_hold(topic_id)
  proof other_holds_stay_right(old self, self, topic_id)
  if facts.role == before.role { return }

  narrower = index.covered_by(topic_id)
  for narrow in narrower {
    invariant @has_right_holds()
    invariant every wide: TopicId {
      every other: TopicId {
        every role: Role {
          @is_over(wide, other, role)
            == if wide == topic_id and index.covers(topic_id, other) and not _rest.has(other) {
              facts.role == role
            } else {
              (old self).is_over(wide, other, role)
            }
        }
      }
    }

    spec earlier = self
    if before.role is some(role) { @unlink(topic_id, narrow, role) }
    if facts.role is some(role) { @link(topic_id, narrow, role) }
    @update_hold(narrow)
    proof other_holds_stay_right(earlier, self, narrow)
  }
}

fn Coverage.link(edit self, wide: TopicId, narrow: TopicId, role: Role) {
  claim @is_over(wide, narrow, role) and @links_match_except(old self, wide, narrow, role)

  @over.get_or_insert((narrow, role), Set()).add(wide)
}

fn Coverage.unlink(edit self, wide: TopicId, narrow: TopicId, role: Role) {
  proved require @is_over(wide, narrow, role)
  claim not @is_over(wide, narrow, role) and @links_match_except(old self, wide, narrow, role)

  @over[(narrow, role)].swap_remove(wide)
  if @over[(narrow, role)].is_empty() { @over.swap_remove((narrow, role)) }
}

fn Coverage.update_hold(edit self, topic_id: TopicId) {
  proved require @knows(topic_id)
  claim @has_right_hold(topic_id)
  claim every other: TopicId {
    @holds.can_close(other) == (old @holds).can_close(other)
      and (other == topic_id or @holds.held_by(other) == (old @holds).held_by(other))
  }

  @holds.put(topic_id, @find_hold(topic_id))
}

fn Coverage.find_hold(self, topic_id: TopicId) -> TopicId? {
  proved require @knows(topic_id)
  claim every wide: TopicId { (result == wide) == @holds_open(topic_id, wide) }

  if not @facts[topic_id].is_needed { return none }
  best = try @best_confirmed(topic_id)
  if best.size == 1 { best.key_at(0) } else { none }
}

pub spec fn Coverage.knows(self, topic_id: TopicId) -> Bool { @facts.has(topic_id) }

pub spec fn Coverage.facts_of(self, topic_id: TopicId) -> Facts {
  @facts.get(topic_id) else Facts {}
}

pub spec fn Coverage.is_over(self, wide: TopicId, narrow: TopicId, role: Role) -> Bool {
  @over.get((narrow, role)) is some(found) and found.has(wide)
}

pub spec fn Coverage.is_confirmed_over(self, wide: TopicId, narrow: TopicId) -> Bool {
  @is_over(wide, narrow, :serving) or @is_over(wide, narrow, :lingering)
}

// A needed topic holds a subscription open if no other could replace it. One that's serving isn't
// given up for one that's lingering, or it would be opened again.
pub spec fn Coverage.holds_open(self, topic_id: TopicId, wide: TopicId) -> Bool {
  opaque

  @facts_of(topic_id).is_needed and @is_confirmed_over(wide, topic_id) and every other: TopicId {
    if other != wide and @is_confirmed_over(other, topic_id) {
      @is_over(wide, topic_id, :serving) and not @is_over(other, topic_id, :serving)
    }
  }
}

spec fn Coverage.has_right_hold(self, topic_id: TopicId) -> Bool {
  opaque

  every wide: TopicId {
    (@holds.held_by(topic_id) == wide) == @holds_open(topic_id, wide)
  }
}

spec fn Coverage.has_right_holds(self) -> Bool {
  every topic_id: TopicId {
    @has_right_hold(topic_id) and @holds.can_close(topic_id) == @facts_of(topic_id).can_close
  }
}

// Whether everything here follows from the facts, for just the topics in the index.
pub spec fn Coverage.matches<Topic: Key + Copy + Owned>(self, index: CoverIndex<Topic>) -> Bool {
  opaque

  @matches_without(index, none)
}

// The same, but leaving out one of those topics.
pub spec fn Coverage.matches_without<Topic: Key + Copy + Owned>(
  self,
  index: CoverIndex<Topic>,
  left_out: TopicId?,
) -> Bool {
  @has_right_holds()
    and (every topic_id: TopicId {
      @knows(topic_id) == (index.has(topic_id) and left_out != topic_id)
    })
    and every wide: TopicId {
      every narrow: TopicId {
        every role: Role {
          @is_over(wide, narrow, role)
            == (index.covers(wide, narrow) and @knows(narrow) and @facts_of(wide).role == role)
        }
      }
    }
}

// Whether this is the other coverage, less what it knew of one topic.
pub spec fn Coverage.is_without(self, before: Coverage, topic_id: TopicId) -> Bool {
  opaque

  identical(@holds, before.holds)
    and (every other: TopicId {
      @facts.get(other) == if other == topic_id { none } else { before.facts.get(other) }
    })
    and every wide: TopicId {
      every narrow: TopicId {
        every role: Role {
          @is_over(wide, narrow, role)
            == (narrow != topic_id and before.is_over(wide, narrow, role))
        }
      }
    }
}

spec fn Coverage.links_match_except(
  self,
  before: Coverage,
  wide: TopicId,
  narrow: TopicId,
  role: Role,
) -> Bool {
  every a: TopicId {
    every b: TopicId {
      every other: Role {
        (a == wide and b == narrow and other == role)
          or @is_over(a, b, other) == before.is_over(a, b, other)
      }
    }
  }
}
