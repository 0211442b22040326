// What the planner knows of each of the app's topics, for the package's claims. None of this runs.
// proofs/planner/ids.stet ties each to what's known by id, so other proofs needn't look inside.

part of planner

pub spec fn Planner.topic_phase(self, topic: Topic) -> Phase? {
  opaque

  @session.phase(try @index.catalog.id_of(topic))
}

pub spec fn Planner.is_topic_wanted(self, topic: Topic) -> Bool {
  opaque

  @index.catalog.id_of(topic) is some(topic_id) and @audience.is_wanted(topic_id)
}

pub spec fn Planner.is_topic_needed(self, topic: Topic) -> Bool {
  opaque

  @index.catalog.id_of(topic) is some(topic_id) and @audience.is_needed(topic_id)
}

pub spec fn Planner.topic_carrier(self, topic: Topic) -> Topic? {
  opaque

  @index.catalog.name(try @carrier(try @index.catalog.id_of(topic)))
}

pub spec fn Planner.listener_topic(self, listener: Listener) -> Topic? {
  opaque

  @index.catalog.name(try @audience.topic_id_of(listener))
}

pub spec fn Planner.listener_feed(self, listener: Listener) -> Topic? {
  opaque

  @index.catalog.name(try @audience.feed(listener))
}

pub spec fn Planner.topic_covers(self, wide: Topic, narrow: Topic) -> Bool {
  cover_index.is_covering(@index.test, wide, narrow)
}

pub spec fn Planner.is_topic_confirmed(self, topic: Topic) -> Bool {
  @topic_phase(topic) is some(:open | :stuck)
}

pub spec fn Planner.is_topic_covered(self, topic: Topic) -> Bool {
  opaque

  any wide: Topic { @is_topic_confirmed(wide) and @topic_covers(wide, topic) }
}

pub spec fn Planner.is_topic_served(self, topic: Topic) -> Bool {
  opaque

  any wide: Topic {
    @is_topic_confirmed(wide) and @is_topic_wanted(wide) and @topic_covers(wide, topic)
  }
}

// Whether a listener is live on the topic with this id, and the subscription covers that.
pub spec fn Planner.is_live_under(
  self,
  listener: Listener,
  topic_id: TopicId,
  subscription: Topic,
) -> Bool {
  @audience.status(listener) == :live
    and @audience.topic_id_of(listener) == topic_id
    and @index.catalog.name(topic_id) is some(topic)
    and @topic_covers(subscription, topic)
}
