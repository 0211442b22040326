// Why each step of settle keeps what the others have done, and what the listeners have been told.

part of planner

// Each topic that a surplus subscription covers can do just as well without it.
proof fn closing_only_settles<Listener: Key + Copy + Owned, Topic: Key + Copy + Owned>(
  before: Planner<Listener, Topic>,
  after: Planner<Listener, Topic>,
  topic_id: TopicId,
) {
  require identical(after.audience, before.audience) and identical(after.index, before.index)
  require before.indexes_all() and before.is_surplus(topic_id)
  require after.session.matches_except(before.session, topic_id)
  require after.session.unanswered(topic_id)?.action == :unsubscribe
  claim after.only_settles(before)

  prove every narrow: TopicId {
    if before.audience.is_needed(narrow) and before.index.covers(topic_id, narrow) {
      any other: TopicId {
        before.index.covers(other, narrow) and before.can_replace(other, topic_id)
      }
    }
  }

  prove every narrow: TopicId {
    if before.audience.is_needed(narrow) and before.is_served(narrow) { after.is_served(narrow) }
  } by {
    prove not before.depends_on(narrow, topic_id)
  }

  prove after.keeps_statuses(before) and after.keeps_service(before)
  prove every wide: TopicId {
    every narrow: TopicId {
      if before.depends_on(narrow, wide) { after.depends_on(narrow, wide) }
    }
  }
}

// No other topic can tell that one which concerns nobody has been forgotten.
proof fn forgetting_only_settles<Listener: Key + Copy + Owned, Topic: Key + Copy + Owned>(
  before: Planner<Listener, Topic>,
  after: Planner<Listener, Topic>,
) {
  require identical(after.audience, before.audience) and after.only_forgets(before)
  claim after.session.follows(before.session, []) and after.only_settles(before)

  prove every wide: TopicId {
    every narrow: TopicId {
      if after.audience.is_needed(narrow) and not after.session.is_closed(wide) {
        after.index.covers(wide, narrow) == before.index.covers(wide, narrow)
      }
    }
  }
}

proof fn forgetting_strands_none<Listener: Key + Copy + Owned, Topic: Key + Copy + Owned>(
  before: Planner<Listener, Topic>,
  after: Planner<Listener, Topic>,
  refused_id: TopicId,
) {
  require identical(after.audience, before.audience) and after.only_forgets(before)
  require every topic_id: TopicId { not before.is_stranded(topic_id, refused_id) }
  claim after.strands_none(refused_id, before.index)
}

proof fn settling_keeps_listeners_up_to_date<Listener: Key + Copy + Owned, Topic: Key + Copy + Owned>(
  before: Planner<Listener, Topic>,
  after: Planner<Listener, Topic>,
  commands: [Command<TopicId>],
) {
  require identical(after.audience, before.audience) and after.keeps_statuses(before)
  require after.session.follows(before.session, commands)
  require every listener: Listener { before.is_up_to_date(listener) }
  claim every listener: Listener { after.is_up_to_date(listener) }
}

// Settling never asks for a topic that's served already.
proof fn settling_shares_subscriptions<Listener: Key + Copy + Owned, Topic: Key + Copy + Owned>(
  before: Planner<Listener, Topic>,
  after: Planner<Listener, Topic>,
  commands: [Command<TopicId>],
) {
  require after.session.follows(before.session, commands)
    and identical(after.audience, before.audience)
  require after.keeps_statuses(before) and after.keeps_service(before)
  claim after.shares_subscriptions(commands)

  prove every topic_id: TopicId {
    if after.is_served(topic_id) { before.is_served(topic_id) }
  }
}
