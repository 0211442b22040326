// What holds between calls, in terms of topics, for the laws in laws/.

part of subscriptions

internal proof fn demand_is_from_listeners<Listener: Key + Copy + Owned, Topic: Key + Copy + Owned>(
  feeds: Subscriptions<Listener, Topic>,
  topic: Topic,
) {
  claim feeds.is_wanted(topic) == any listener: Listener { feeds.topic_of(listener) == topic }
  claim if feeds.is_needed(topic) and not feeds.is_wanted(topic) {
    any listener: Listener {
      feeds.status(listener) == :waiting and feeds.feed(listener) == topic
    }
  }

  ids_stand_for_topics(feeds, feeds.planner.index)
  prove every listener: Listener {
    if feeds.planner.audience.old_feed(listener) == feeds.planner.index.catalog.key(topic) {
      feeds.status(listener) == :waiting and feeds.feed(listener) == topic
    }
  }
}

internal proof fn nothing_is_missing<Listener: Key + Copy + Owned, Topic: Key + Copy + Owned>(
  feeds: Subscriptions<Listener, Topic>,
  topic: Topic,
) {
  require feeds.is_connected() and feeds.is_wanted(topic) and feeds.standing(topic) == :closed
  claim any wide: Topic {
    feeds.covers(wide, topic)
      and feeds.is_wanted(wide)
      and (feeds.is_confirmed(wide) or feeds.is_opening(wide))
  }

  spec index = feeds.planner.index
  ids_stand_for_topics(feeds, index)
  links_stand_for_covering(feeds.planner.index, index, topic)
  prove not feeds.planner.is_missing(index.catalog.key(topic))
}

internal proof fn nothing_is_surplus<Listener: Key + Copy + Owned, Topic: Key + Copy + Owned>(
  feeds: Subscriptions<Listener, Topic>,
  topic: Topic,
) {
  require feeds.standing(topic) == :open
  claim any narrow: Topic { feeds.depends_on(narrow, topic) }

  spec index = feeds.planner.index
  spec topic_id = index.catalog.key(topic)
  ids_stand_for_topics(feeds, index)
  prove any narrow_id: TopicId { feeds.planner.depends_on(narrow_id, topic_id) } by {
    prove not feeds.planner.is_surplus(topic_id)
  }

  prove every narrow_id: TopicId {
    if feeds.planner.depends_on(narrow_id, topic_id) {
      index.catalog.name(narrow_id) is some(narrow) and feeds.depends_on(narrow, topic)
    }
  } by {
    parts_agree(index.catalog, index.catalog)
    if index.catalog.name(narrow_id) is some(narrow) {
      links_stand_for_covering(feeds.planner.index, index, narrow)
    }
  }
}

// Whether a topic is needed, and no other subscription could stand in for this one over it.
internal spec fn Subscriptions.depends_on(self, narrow: Topic, topic: Topic) -> Bool {
  @is_needed(narrow) and @covers(topic, narrow) and every other: Topic {
    if other != topic and @is_confirmed(other) and @covers(other, narrow) {
      @is_wanted(topic) and not @is_wanted(other)
    }
  }
}
