// Why each topic's hold stays right, and what that means for a subscription.

part of coverage

// A topic's hold depends only on whether it's needed, and on what's over it.
proof fn other_holds_stay_right(before: Coverage, after: Coverage, topic_id: TopicId) {
  require before.has_right_holds()
  require every other: TopicId {
    other == topic_id
      or (after.holds.held_by(other) == before.holds.held_by(other)
        and after.facts_of(other).is_needed == before.facts_of(other).is_needed)
  }

  require every wide: TopicId {
    every other: TopicId {
      every role: Role {
        other == topic_id or after.is_over(wide, other, role) == before.is_over(wide, other, role)
      }
    }
  }

  claim every other: TopicId { other == topic_id or after.has_right_hold(other) } by {
    prove every wide: TopicId {
      other == topic_id or after.holds_open(other, wide) == before.holds_open(other, wide)
    }
  }
}

pub proof fn removing_keeps_match<Topic: Key + Copy + Owned>(
  before: Coverage,
  after: Coverage,
  whole: CoverIndex<Topic>,
  rest: CoverIndex<Topic>,
  topic_id: TopicId,
) {
  require before.matches(whole) and before.facts_of(topic_id) == Facts {}
  require after.is_without(before, topic_id) and rest.is_part_of(whole)
  require every other: TopicId { rest.has(other) == (other != topic_id and whole.has(other)) }
  claim after.matches(rest)
  claim every other: TopicId { after.facts_of(other) == before.facts_of(other) }

  prove every other: TopicId { after.facts_of(other) == before.facts_of(other) }

  other_holds_stay_right(before, after, topic_id)
  prove after.has_right_hold(topic_id) by { prove before.has_right_hold(topic_id) }
  prove after.matches_without(whole, topic_id)
}

// A subscription is surplus just if it can be closed, and no topic holds it open.
pub proof fn surplus_is_not_held<Topic: Key + Copy + Owned>(
  coverage: Coverage,
  index: CoverIndex<Topic>,
  wide: TopicId,
) {
  require coverage.matches(index)
  claim coverage.surplus().has(wide)
    == (coverage.facts_of(wide).can_close
      and every topic_id: TopicId { not coverage.holds_open(topic_id, wide) })

  prove every topic_id: TopicId {
    (coverage.holds.held_by(topic_id) == wide) == coverage.holds_open(topic_id, wide)
  }
}
