// Why the planner's rule for the topics under a refused one holds for their listeners too. `whole`
// is the index as it was when that topic was refused.

part of subscriptions

proof fn waits_have_narrowed<Listener: Key + Copy + Owned, Topic: Key + Copy + Owned>(
  feeds: Subscriptions<Listener, Topic>,
  whole: CoverIndex<Topic>,
  refused_id: TopicId,
  refused: Topic,
) {
  require feeds.planner.index.is_part_of(whole) and whole.catalog.id_of(refused) == refused_id
  require feeds.is_connected() and feeds.planner.strands_none(refused_id, whole)
  claim feeds.has_narrowed_waits(refused)

  prove every own: Topic {
    if feeds.needs_fallback(own, refused) {
      any middle: Topic { feeds.is_fallback(middle, own, refused) }
    }
  } by {
    ids_stand_for_topics(feeds, whole)
    if whole.catalog.id_of(own) is some(own_id) {
      falls_back(feeds, whole, refused_id, refused, own_id, own)
    }
  }

  prove every listener: Listener {
    if feeds.status(listener) == :waiting
        and feeds.topic_of(listener) is some(own)
        and feeds.covers(refused, own) {
      feeds.unanswered(own) is not none or feeds.needs_fallback(own, refused)
    }
  }
}

proof fn falls_back<Listener: Key + Copy + Owned, Topic: Key + Copy + Owned>(
  feeds: Subscriptions<Listener, Topic>,
  whole: CoverIndex<Topic>,
  refused_id: TopicId,
  refused: Topic,
  own_id: TopicId,
  own: Topic,
) {
  require feeds.planner.index.is_part_of(whole) and whole.catalog.id_of(refused) == refused_id
  require feeds.is_connected() and feeds.planner.strands_none(refused_id, whole)
  require feeds.needs_fallback(own, refused) and whole.catalog.id_of(own) == own_id
  claim any middle: Topic { feeds.is_fallback(middle, own, refused) }

  spec planner = Planner { ..feeds.planner, index: whole }
  ids_stand_for_topics(feeds, whole)
  prove whole.has(refused_id) and whole.has(own_id)
  links_stand_for_covering(whole, own, own_id)
  prove whole.covers(refused_id, own_id) and not planner.is_stranded(own_id, refused_id)
  prove every wide_id: TopicId {
    if whole.covers(wide_id, own_id) { not planner.session.is_confirmed(wide_id) }
  }

  prove every wide_id: TopicId {
    if whole.covers(wide_id, own_id) and planner.can_fall_back_on(wide_id, refused_id) {
      whole.catalog.topic_of(wide_id) is some(middle) and feeds.is_fallback(middle, own, refused)
    }
  } by {
    if whole.catalog.topic_of(wide_id) is some(middle) {
      links_stand_for_covering(whole, middle, wide_id)
      links_stand_for_covering(whole, refused, refused_id)
    }
  }
}

spec fn Subscriptions.needs_fallback(self, own: Topic, refused: Topic) -> Bool {
  @is_wanted(own) and not @is_covered(own) and @standing(own) == :closed and @covers(refused, own)
}

spec fn Subscriptions.is_fallback(self, middle: Topic, own: Topic, refused: Topic) -> Bool {
  @is_opening(middle)
    and @covers(middle, own)
    and @covers(refused, middle)
    and not @covers(middle, refused)
}
