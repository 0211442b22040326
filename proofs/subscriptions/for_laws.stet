// What holds between calls, in terms of topics, for the laws in laws/.

part of subscriptions

internal proof fn demand_is_from_listeners<Listener: Key + Copy + Owned, Topic: Key + Copy + Owned>(
  feeds: Subscriptions<Listener, Topic>,
  topic: Topic,
) {
  claim feeds.is_wanted(topic) == any listener: Listener { feeds.topic_of(listener) == topic }
  claim if feeds.is_needed(topic) and not feeds.is_wanted(topic) {
    any listener: Listener {
      feeds.status(listener) == :waiting and feeds.feed(listener) == topic
    }
  }

  ids_stand_for_topics(feeds, feeds.planner.index)
  prove every listener: Listener {
    if feeds.id_of(topic) is some(topic_id)
        and feeds.planner.audience.old_feed(listener) == topic_id {
      feeds.status(listener) == :waiting and feeds.feed(listener) == topic
    }
  }
}

internal proof fn nothing_is_missing<Listener: Key + Copy + Owned, Topic: Key + Copy + Owned>(
  feeds: Subscriptions<Listener, Topic>,
  topic: Topic,
) {
  require feeds.is_connected() and feeds.is_wanted(topic) and feeds.standing(topic) == :closed
  claim any wide: Topic {
    feeds.covers(wide, topic)
      and feeds.is_wanted(wide)
      and (feeds.is_confirmed(wide) or feeds.is_opening(wide))
  }

  spec index = feeds.planner.index
  if feeds.id_of(topic) is some(topic_id) {
    links_stand_for_covering(index, topic, topic_id)
    prove not feeds.planner.is_missing(topic_id)
  }
}

internal proof fn nothing_is_surplus<Listener: Key + Copy + Owned, Topic: Key + Copy + Owned>(
  feeds: Subscriptions<Listener, Topic>,
  topic: Topic,
) {
  require feeds.standing(topic) == :open
  claim any narrow: Topic { feeds.depends_on(narrow, topic) }

  spec index = feeds.planner.index
  ids_stand_for_topics(feeds, index)
  if feeds.id_of(topic) is some(topic_id) {
    prove any narrow_id: TopicId { feeds.planner.depends_on(narrow_id, topic_id) } by {
      prove not feeds.planner.is_surplus(topic_id)
    }

    prove every narrow_id: TopicId {
      if feeds.planner.depends_on(narrow_id, topic_id) {
        index.catalog.topic_of(narrow_id) is some(narrow) and feeds.depends_on(narrow, topic)
      }
    } by {
      parts_agree(index.catalog, index.catalog)
      if index.catalog.topic_of(narrow_id) is some(narrow) {
        links_stand_for_covering(index, narrow, narrow_id)
      }
    }
  }
}

// Whether a topic is needed, and no other subscription could stand in for this one over it.
internal spec fn Subscriptions.depends_on(self, narrow: Topic, topic: Topic) -> Bool {
  @is_needed(narrow) and @covers(topic, narrow) and every other: Topic {
    if other != topic and @is_confirmed(other) and @covers(other, narrow) {
      @is_wanted(topic) and not @is_wanted(other)
    }
  }
}
