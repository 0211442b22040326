// Keeps each topic's subscriptions sorted by what they can do for it, so that no question about a
// topic has to go over everything that covers it, or everything that it covers.

part proofs/coverage/right_holds

import ./catalog { TopicId }
import ./cover_index { CoverIndex }
import ./holds { Holds }

// What a subscription is to the topics under it.
pub type Role =
  | opening    // Its subscribe is worth waiting for, and a listener has its topic.
  | serving    // It's confirmed, and a listener has its topic.
  | lingering  // It's confirmed, but no listener has its topic.

// All that has to be known of a topic here.
pub data Facts { role: Role? = none, is_needed: Bool = false, can_close: Bool = false }

pub type Coverage {
  facts: Map<TopicId, Facts>,
  // The subscriptions in each role that cover each topic, if there are any.
  over: Map<(TopicId, Role), Set<TopicId>>,
  holds: Holds,
}
  claim every _, subscriptions in @over { not subscriptions.is_empty() }

pub fn Coverage.new() -> Coverage { Coverage { facts: Map(), over: Map(), holds: Holds.new() } }

// The subscriptions in this role that cover a topic, if there are any.
pub fn Coverage.find(self, topic: TopicId, role: Role) -> read Set<TopicId>? {
  @over.get((topic, role))
}

pub fn Coverage.has(self, topic: TopicId, role: Role) -> Bool {
  claim result == any wide: TopicId { @is_over(wide, topic, role) }

  @over.has((topic, role))
}

// Any confirmed subscription that covers a topic.
pub fn Coverage.find_confirmed(self, topic: TopicId) -> TopicId? {
  claim if result is some(wide) {
    @is_confirmed_over(wide, topic)
  } else {
    every wide: TopicId { not @is_confirmed_over(wide, topic) }
  }

  (try @best_confirmed(topic)).key_at(0)
}

// Those that are serving the topic, or else those that are lingering over it.
fn Coverage.best_confirmed(self, topic: TopicId) -> read Set<TopicId>? {
  @find(topic, :serving) else @find(topic, :lingering)
}

// The subscriptions that can be closed, and that no topic holds open.
pub fn Coverage.surplus(self) -> read Set<TopicId> { @holds.surplus }

// Call this when the index is given a topic.
internal fn Coverage.add<Topic: Key + Copy + Owned>(
  edit self,
  index: CoverIndex<Topic>,
  topic: TopicId,
) {
  proved require index.has(topic)
    and if @facts.has(topic) { @matches(index) } else { @matches_without(index, topic) }

  claim @matches(index) and every other: TopicId { @facts_of(other) == (old self).facts_of(other) }
  claim if (old self).knows(topic) { identical(self, old self) }

  if @facts.has(topic) { return }

  @facts[topic] = Facts {}
  wider = index.covering(topic)
  for wide in wider {
    invariant every other: TopicId {
      every narrow: TopicId {
        every role: Role {
          @is_over(other, narrow, role)
            == if narrow == topic {
              index.covers(other, topic) and not _rest.has(other) and @facts_of(other).role == role
            } else {
              (old self).is_over(other, narrow, role)
            }
        }
      }
    }

    if @facts[wide].role is some(role) { @link(wide, topic, role) }
  }

  proof other_holds_stay_right(old self, self, topic)
  prove @has_right_hold(topic) by { prove (old self).has_right_hold(topic) }
}

// Call this when the index loses a topic, which has no role and isn't needed.
pub fn Coverage.remove(edit self, topic: TopicId) {
  claim @is_without(old self, topic)

  @facts.swap_remove(topic)
  @over.swap_remove((topic, :opening))
  @over.swap_remove((topic, :serving))
  @over.swap_remove((topic, :lingering))
}

// This only goes over the topics under this one if its role has changed.
internal fn Coverage.update<Topic: Key + Copy + Owned>(
  edit self,
  index: CoverIndex<Topic>,
  topic: TopicId,
  facts: Facts,
) {
  proved require index.has(topic) and @matches(index)
  claim @matches(index) and @facts_of(topic) == facts
  claim every other: TopicId {
    other == topic or @facts_of(other) == (old self).facts_of(other)
  }

  before = @facts[topic]
  if facts == before { return }

  @facts[topic] = facts
  @holds.set_closable(topic, facts.can_close)
  @update_hold(topic)
  proof other_holds_stay_right(old self, self, topic)
  if facts.role == before.role { return }

  narrower = index.covered_by(topic)
  for narrow in narrower {
    invariant @has_right_holds()
    invariant every wide: TopicId {
      every other: TopicId {
        every role: Role {
          @is_over(wide, other, role)
            == if wide == topic and index.covers(topic, other) and not _rest.has(other) {
              facts.role == role
            } else {
              (old self).is_over(wide, other, role)
            }
        }
      }
    }

    spec earlier = self
    if before.role is some(role) { @unlink(topic, narrow, role) }
    if facts.role is some(role) { @link(topic, narrow, role) }
    @update_hold(narrow)
    proof other_holds_stay_right(earlier, self, narrow)
  }
}

fn Coverage.link(edit self, wide: TopicId, narrow: TopicId, role: Role) {
  claim @is_over(wide, narrow, role) and @links_match_except(old self, wide, narrow, role)

  @over.get_or_insert((narrow, role), Set()).add(wide)
}

fn Coverage.unlink(edit self, wide: TopicId, narrow: TopicId, role: Role) {
  proved require @is_over(wide, narrow, role)
  claim not @is_over(wide, narrow, role) and @links_match_except(old self, wide, narrow, role)

  @over[(narrow, role)].swap_remove(wide)
  if @over[(narrow, role)].is_empty() { @over.swap_remove((narrow, role)) }
}

fn Coverage.update_hold(edit self, topic: TopicId) {
  proved require @knows(topic)
  claim @has_right_hold(topic)
  claim every other: TopicId {
    @holds.can_close(other) == (old @holds).can_close(other)
      and (other == topic or @holds.held_by(other) == (old @holds).held_by(other))
  }

  @holds.put(topic, @find_hold(topic))
}

fn Coverage.find_hold(self, topic: TopicId) -> TopicId? {
  proved require @knows(topic)
  claim every wide: TopicId { (result == wide) == @holds_open(topic, wide) }

  if not @facts[topic].is_needed { return none }
  best = try @best_confirmed(topic)
  if best.size == 1 { best.key_at(0) } else { none }
}

pub spec fn Coverage.knows(self, topic: TopicId) -> Bool { @facts.has(topic) }

pub spec fn Coverage.facts_of(self, topic: TopicId) -> Facts { @facts.get(topic) else Facts {} }

pub spec fn Coverage.is_over(self, wide: TopicId, narrow: TopicId, role: Role) -> Bool {
  @over.get((narrow, role)) is some(found) and found.has(wide)
}

pub spec fn Coverage.is_confirmed_over(self, wide: TopicId, narrow: TopicId) -> Bool {
  @is_over(wide, narrow, :serving) or @is_over(wide, narrow, :lingering)
}

// A needed topic holds a subscription open if no other could replace it. One that's serving isn't
// given up for one that's lingering, or it would be opened again.
pub spec fn Coverage.holds_open(self, topic: TopicId, wide: TopicId) -> Bool {
  opaque

  @facts_of(topic).is_needed and @is_confirmed_over(wide, topic) and every other: TopicId {
    if other != wide and @is_confirmed_over(other, topic) {
      @is_over(wide, topic, :serving) and not @is_over(other, topic, :serving)
    }
  }
}

spec fn Coverage.has_right_hold(self, topic: TopicId) -> Bool {
  opaque

  every wide: TopicId { (@holds.held_by(topic) == wide) == @holds_open(topic, wide) }
}

spec fn Coverage.has_right_holds(self) -> Bool {
  every topic: TopicId {
    @has_right_hold(topic) and @holds.can_close(topic) == @facts_of(topic).can_close
  }
}

// Whether everything here follows from the facts, for just the topics in the index.
pub spec fn Coverage.matches<Topic: Key + Copy + Owned>(self, index: CoverIndex<Topic>) -> Bool {
  opaque

  @matches_without(index, none)
}

// The same, but leaving out one of those topics.
pub spec fn Coverage.matches_without<Topic: Key + Copy + Owned>(
  self,
  index: CoverIndex<Topic>,
  left_out: TopicId?,
) -> Bool {
  @has_right_holds()
    and (every topic: TopicId { @knows(topic) == (index.has(topic) and left_out != topic) })
    and every wide: TopicId {
      every narrow: TopicId {
        every role: Role {
          @is_over(wide, narrow, role)
            == (index.covers(wide, narrow) and @knows(narrow) and @facts_of(wide).role == role)
        }
      }
    }
}

// Whether this is the other coverage, less what it knew of one topic.
pub spec fn Coverage.is_without(self, before: Coverage, topic: TopicId) -> Bool {
  opaque

  identical(@holds, before.holds)
    and (every other: TopicId {
      @facts.get(other) == if other == topic { none } else { before.facts.get(other) }
    })
    and every wide: TopicId {
      every narrow: TopicId {
        every role: Role {
          @is_over(wide, narrow, role) == (narrow != topic and before.is_over(wide, narrow, role))
        }
      }
    }
}

spec fn Coverage.links_match_except(
  self,
  before: Coverage,
  wide: TopicId,
  narrow: TopicId,
  role: Role,
) -> Bool {
  every a: TopicId {
    every b: TopicId {
      every other: Role {
        (a == wide and b == narrow and other == role)
          or @is_over(a, b, other) == before.is_over(a, b, other)
      }
    }
  }
}
