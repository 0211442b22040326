// Remembers which subscription each topic holds open, and so which ones nothing does.

import ./catalog { TopicId }
import ./roster { Roster }

pub type Holds {
  // A topic is in the group of the subscription that it holds open.
  held: Roster<TopicId, TopicId>,
  closable: Set<TopicId>,
  pub readonly surplus: Set<TopicId>,
}
  claim every wide: TopicId {
    @surplus.has(wide) == (@closable.has(wide) and not @held.has_group(wide))
  }

pub fn Holds.new() -> Holds {
  Holds { held: Roster.new(), closable: Set(), surplus: Set() }
}

pub spec fn Holds.held_by(self, topic_id: TopicId) -> TopicId? { @held.group_of(topic_id) }

pub spec fn Holds.can_close(self, wide: TopicId) -> Bool { @closable.has(wide) }

// Has a topic hold this subscription open, or none, in place of any other.
pub fn Holds.put(edit self, topic_id: TopicId, wide: TopicId?) {
  claim @held_by(topic_id) == wide and identical(@closable, old @closable)
  claim every other: TopicId {
    other == topic_id or @held_by(other) == (old self).held_by(other)
  }

  if @held.group_of(topic_id) == wide { return }

  if @held.remove(topic_id) is some(freed) and @closable.has(freed) and not @held.has_group(freed) {
    @surplus.add(freed)
  }

  if wide is some(kept) {
    @held.put(topic_id, kept)
    @surplus.swap_remove(kept)
  }
}

pub fn Holds.set_closable(edit self, wide: TopicId, can_close: Bool) {
  claim @can_close(wide) == can_close and identical(@held, old @held)
  claim every other: TopicId {
    other == wide or @can_close(other) == (old self).can_close(other)
  }

  if can_close {
    @closable.add(wide)
    if not @held.has_group(wide) { @surplus.add(wide) }
  } else {
    @closable.swap_remove(wide)
    @surplus.swap_remove(wide)
  }
}
