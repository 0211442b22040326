// Why what holds of ids holds of their topics. `whole` is an index that has every topic that was in
// use at any time during a call, so that the states before and after it can be read by the same
// ids.

part of subscriptions

proof fn ids_stand_for_topics<Listener: Key + Copy + Owned, Topic: Key + Copy + Owned>(
  feeds: Subscriptions<Listener, Topic>,
  whole: CoverIndex<Topic>,
) {
  require feeds.planner.index.is_part_of(whole)
  claim identical(feeds.planner.index.test, whole.test)
  claim every topic: Topic {
    if whole.catalog.id_of(topic) is some(topic_id) {
      whole.catalog.topic_of(topic_id) == topic
        and feeds.id_of(topic) == (if feeds.planner.index.has(topic_id) { topic_id } else { none })
        and feeds.phase(topic) == feeds.planner.session.phase(topic_id)
        and feeds.is_wanted(topic) == feeds.planner.audience.is_wanted(topic_id)
        and feeds.is_needed(topic) == feeds.planner.audience.is_needed(topic_id)
    } else {
      feeds.id_of(topic) is none
        and feeds.phase(topic) is none
        and not feeds.is_wanted(topic)
        and not feeds.is_needed(topic)
    }
  }

  claim every listener: Listener {
    feeds.stands_for(whole, feeds.planner.audience.topic_id_of(listener), feeds.topic_of(listener))
      and feeds.stands_for(whole, feeds.planner.audience.feed(listener), feeds.feed(listener))
  } by {
    prove if feeds.planner.audience.topic_id_of(listener) is some(topic_id) {
      feeds.planner.audience.is_needed(topic_id)
    }

    prove if feeds.planner.audience.feed(listener) is some(topic_id) {
      feeds.planner.audience.is_needed(topic_id)
    }
  }

  claim every topic: Topic {
    if feeds.id_of(topic) is some(topic_id) {
      feeds.is_covered(topic) == feeds.planner.is_covered(topic_id)
        and feeds.is_served(topic) == feeds.planner.is_served(topic_id)
    }
  } by {
    if feeds.id_of(topic) is some(topic_id) { covering_is_alike(feeds, topic, topic_id) }
  }

  prove feeds.planner.index.catalog.is_part_of(whole.catalog)

  parts_agree(feeds.planner.index.catalog, whole.catalog)
}

// The id of an unanswered command leads to its topic, and to no other.
proof fn command_has_one_topic<Listener: Key + Copy + Owned, Topic: Key + Copy + Owned>(
  feeds: Subscriptions<Listener, Topic>,
  topic_id: TopicId,
) {
  require feeds.planner.session.unanswered(topic_id) is not none
  claim any topic: Topic { feeds.id_of(topic) == topic_id }
  claim every topic: Topic {
    feeds.phase(topic) == feeds.phase_in(feeds.planner.session, topic)
      and (feeds.unanswered(topic)?.id == feeds.planner.session.unanswered(topic_id)?.id)
        == (feeds.id_of(topic) == topic_id)
  }

  prove feeds.id_of(feeds.planner.index.catalog.topic_of_used(topic_id)) == topic_id
  prove every other: TopicId {
    if other != topic_id and feeds.planner.session.unanswered(other) is some(command) {
      feeds.planner.session.unanswered(topic_id)?.id != command.id
    }
  }
}

// Whether these are a topic in use and its id, or both are none.
spec fn Subscriptions.stands_for(
  self,
  whole: CoverIndex<Topic>,
  topic_id: TopicId?,
  topic: Topic?,
) -> Bool {
  if topic is some(known) {
    topic_id is some(used) and @planner.index.has(used) and whole.catalog.id_of(known) == used
  } else {
    topic_id is none
  }
}

proof fn covering_is_alike<Listener: Key + Copy + Owned, Topic: Key + Copy + Owned>(
  feeds: Subscriptions<Listener, Topic>,
  topic: Topic,
  topic_id: TopicId,
) {
  require feeds.id_of(topic) == topic_id
  claim feeds.is_covered(topic) == feeds.planner.is_covered(topic_id)
  claim feeds.is_served(topic) == feeds.planner.is_served(topic_id)

  prove every wide: Topic {
    feeds.is_confirmed(wide)
        == (feeds.id_of(wide) is some(wide_id) and feeds.planner.session.is_confirmed(wide_id))
      and feeds.is_wanted(wide)
        == (feeds.id_of(wide) is some(wide_id) and feeds.planner.audience.is_wanted(wide_id))
  }

  links_stand_for_covering(feeds.planner.index, topic, topic_id)
}

proof fn carriers_stand_for_topics<Listener: Key + Copy + Owned, Topic: Key + Copy + Owned>(
  feeds: Subscriptions<Listener, Topic>,
  whole: CoverIndex<Topic>,
) {
  require feeds.planner.index.is_part_of(whole)
  claim every topic: Topic {
    if whole.catalog.id_of(topic) is some(topic_id) {
      feeds.stands_for(whole, feeds.planner.carrier(topic_id), feeds.carrier(topic))
    } else {
      feeds.carrier(topic) is none
    }
  }

  parts_agree(feeds.planner.index.catalog, whole.catalog)
}

// The topics that cover one are those whose ids cover its id.
proof fn links_stand_for_covering<Topic: Key + Copy + Owned>(
  index: CoverIndex<Topic>,
  topic: Topic,
  topic_id: TopicId,
) {
  require index.catalog.id_of(topic) == topic_id
  claim every wide: Topic {
    if index.catalog.id_of(wide) is some(wide_id) {
      cover_index.is_covering(index.test, wide, topic) == index.covers(wide_id, topic_id)
    }
  }

  claim every wide_id: TopicId {
    if index.covers(wide_id, topic_id) {
      index.catalog.topic_of(wide_id) is some(wide)
        and index.catalog.id_of(wide) == wide_id
        and cover_index.is_covering(index.test, wide, topic)
    }
  }
}
