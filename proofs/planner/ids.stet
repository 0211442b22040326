// Why what holds of ids holds of their topics. `whole` is an index that has every topic that was in
// use at any time during a call, so that the states before and after it can be read by the same
// ids.

part of planner

pub proof fn ids_stand_for_topics<Listener: Key + Copy + Owned, Topic: Key + Copy + Owned>(
  planner: Planner<Listener, Topic>,
  whole: CoverIndex<Topic>,
) {
  require planner.indexes_all() and planner.index.is_part_of(whole)
  claim identical(planner.index.test, whole.test)
  claim every topic: Topic {
    topic_id = whole.catalog.key(topic)
    planner.index.catalog.id_of(topic)
        == (if planner.index.has(topic_id) { topic_id } else { none })
      and planner.topic_phase(topic) == planner.session.phase(topic_id)
      and planner.is_topic_wanted(topic) == planner.audience.is_wanted(topic_id)
      and planner.is_topic_needed(topic) == planner.audience.is_needed(topic_id)
      and if planner.index.has(topic_id) { whole.catalog.name(topic_id) == topic }
  }

  claim every listener: Listener {
    planner.stands_for(
      whole,
      planner.audience.topic_id_of(listener),
      planner.listener_topic(listener),
    )
      and planner.stands_for(
        whole,
        planner.audience.feed(listener),
        planner.listener_feed(listener),
      )
  } by {
    prove if planner.audience.topic_id_of(listener) is some(topic_id) {
      planner.audience.is_needed(topic_id)
    }

    prove if planner.audience.feed(listener) is some(topic_id) {
      planner.audience.is_needed(topic_id)
    }
  }

  claim every topic: Topic {
    topic_id = whole.catalog.key(topic)
    if planner.index.has(topic_id) {
      planner.is_topic_covered(topic) == planner.is_covered(topic_id)
        and planner.is_topic_served(topic) == planner.is_served(topic_id)
    }
  } by {
    covering_is_alike(planner, whole, topic)
  }

  prove planner.index.catalog.is_part_of(whole.catalog)

  catalog.parts_agree(planner.index.catalog, whole.catalog)
}

// Whether these are a topic in use and its id, or both are none.
pub spec fn Planner.stands_for(
  self,
  whole: CoverIndex<Topic>,
  topic_id: TopicId?,
  topic: Topic?,
) -> Bool {
  if topic is some(known) {
    topic_id == whole.catalog.key(known) and @index.has(whole.catalog.key(known))
  } else {
    topic_id is none
  }
}

// The topics that cover one are those whose ids cover its id.
pub proof fn links_stand_for_covering<Listener: Key + Copy + Owned, Topic: Key + Copy + Owned>(
  planner: Planner<Listener, Topic>,
  whole: CoverIndex<Topic>,
  topic: Topic,
) {
  spec topic_id = whole.catalog.key(topic)

  require planner.index.is_part_of(whole) and planner.index.has(topic_id)

  claim every wide: Topic {
    if planner.index.has(whole.catalog.key(wide)) {
      planner.topic_covers(wide, topic) == planner.index.covers(whole.catalog.key(wide), topic_id)
    }
  }

  claim every wide_id: TopicId {
    if planner.index.covers(wide_id, topic_id) {
      whole.catalog.name(wide_id) is some(wide)
        and whole.catalog.key(wide) == wide_id
        and planner.topic_covers(wide, topic)
    }
  }

  catalog.parts_agree(planner.index.catalog, whole.catalog)
}

proof fn covering_is_alike<Listener: Key + Copy + Owned, Topic: Key + Copy + Owned>(
  planner: Planner<Listener, Topic>,
  whole: CoverIndex<Topic>,
  topic: Topic,
) {
  spec topic_id = whole.catalog.key(topic)

  require planner.indexes_all() and planner.index.is_part_of(whole) and planner.index.has(topic_id)

  claim planner.is_topic_covered(topic) == planner.is_covered(topic_id)
  claim planner.is_topic_served(topic) == planner.is_served(topic_id)

  prove every wide: Topic {
    planner.topic_phase(wide) == planner.session.phase(whole.catalog.key(wide))
      and planner.is_topic_wanted(wide) == planner.audience.is_wanted(whole.catalog.key(wide))
  } by {
    prove planner.index.catalog.is_part_of(whole.catalog)
    catalog.parts_agree(planner.index.catalog, whole.catalog)
  }

  links_stand_for_covering(planner, whole, topic)
}

pub proof fn carriers_stand_for_topics<Listener: Key + Copy + Owned, Topic: Key + Copy + Owned>(
  planner: Planner<Listener, Topic>,
  whole: CoverIndex<Topic>,
) {
  require planner.indexes_all() and planner.has_right_carriers() and planner.index.is_part_of(whole)
  claim every topic: Topic {
    planner.stands_for(
      whole,
      planner.carrier(whole.catalog.key(topic)),
      planner.topic_carrier(topic),
    )
  }

  prove planner.index.catalog.is_part_of(whole.catalog)

  catalog.parts_agree(planner.index.catalog, whole.catalog)
}
