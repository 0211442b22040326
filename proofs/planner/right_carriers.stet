// Why each step leaves the carriers right, and changes none that a listener is using.

part of planner

proof fn updating_mends_carriers<Listener: Key + Copy + Owned, Topic: Key + Copy + Owned>(
  before: Planner<Listener, Topic>,
  after: Planner<Listener, Topic>,
  changed: Set<TopicId>,
) {
  require before.indexes_all() and before.has_right_carriers_except(changed)
  require identical(after.index, before.index) and identical(after.session, before.session)
  require every topic_id: TopicId {
    if after.audience.is_needed(topic_id) { before.audience.is_needed(topic_id) }
  }

  require every topic_id: TopicId {
    if before.is_affected(topic_id, changed) {
      after.has_updated_carrier(topic_id, before)
    } else {
      after.carrier(topic_id) == before.carrier(topic_id)
    }
  }

  claim after.has_right_carriers()
    and if before.has_right_carriers() { after.keeps_carriers(before) }
}

proof fn settling_keeps_carriers<Listener: Key + Copy + Owned, Topic: Key + Copy + Owned>(
  before: Planner<Listener, Topic>,
  after: Planner<Listener, Topic>,
) {
  require before.has_right_carriers() and identical(after.audience, before.audience)
  require after.keeps_statuses(before) and after.only_forgets_carriers(before)
  require every topic_id: TopicId {
    after.session.is_sending(topic_id) == before.session.is_sending(topic_id)
  }

  claim after.has_right_carriers() and after.keeps_carriers(before)
}

proof fn joining_keeps_carriers<Listener: Key + Copy + Owned, Topic: Key + Copy + Owned>(
  before: Planner<Listener, Topic>,
  after: Planner<Listener, Topic>,
  topic_id: TopicId,
) {
  require before.has_right_carriers() and identical(after.session, before.session)
  require identical(after.index, before.index) and after.index.has(topic_id)
  require after.has_updated_carrier(topic_id, before)
  require every other: TopicId {
    other == topic_id
      or (after.carrier(other) == before.carrier(other)
        and if after.audience.is_needed(other) { before.audience.is_needed(other) })
  }

  claim after.has_right_carriers() and after.keeps_carriers(before)
}

pub proof fn same_senders_keep_carriers<Listener: Key + Copy + Owned, Topic: Key + Copy + Owned>(
  before: Planner<Listener, Topic>,
  after: Planner<Listener, Topic>,
) {
  require before.has_right_carriers()
    and identical(after, Planner { ..before, session: after.session })
  require after.session.has_same_senders(before.session)
  claim after.has_right_carriers() and after.keeps_carriers(before)
}
