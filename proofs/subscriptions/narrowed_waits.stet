// Why the planner's rule for the topics under a refused one holds for their listeners too. `whole`
// is the index as it was when that topic was refused.

part of subscriptions

proof fn waits_have_narrowed<Listener: Key + Copy + Owned, Topic: Key + Copy + Owned>(
  feeds: Subscriptions<Listener, Topic>,
  whole: CoverIndex<Topic>,
  refused_id: TopicId,
  refused: Topic,
) {
  require feeds.planner.index.is_part_of(whole) and whole.catalog.id_of(refused) == refused_id
  require feeds.is_connected() and feeds.planner.strands_none(refused_id, whole)
  claim feeds.has_narrowed_waits(refused)

  prove every own: Topic {
    if feeds.needs_fallback(own, refused) {
      any middle: Topic { feeds.is_fallback(middle, own, refused) }
    }
  } by {
    falls_back(feeds, whole, refused_id, refused, own)
  }

  prove every listener: Listener {
    if feeds.status(listener) == :waiting
        and feeds.topic_of(listener) is some(own)
        and feeds.covers(refused, own) {
      feeds.unanswered(own) is not none or feeds.needs_fallback(own, refused)
    }
  }
}

proof fn falls_back<Listener: Key + Copy + Owned, Topic: Key + Copy + Owned>(
  feeds: Subscriptions<Listener, Topic>,
  whole: CoverIndex<Topic>,
  refused_id: TopicId,
  refused: Topic,
  own: Topic,
) {
  require feeds.planner.index.is_part_of(whole) and whole.catalog.id_of(refused) == refused_id
  require feeds.is_connected() and feeds.planner.strands_none(refused_id, whole)
  require feeds.needs_fallback(own, refused)
  claim any middle: Topic { feeds.is_fallback(middle, own, refused) }

  spec plan = Planner { ..feeds.planner, index: whole }
  spec own_id = whole.catalog.key(own)
  ids_stand_for_topics(feeds, whole)
  prove whole.catalog.key(refused) == refused_id and whole.has(refused_id) and whole.has(own_id)
  links_stand_for_covering(whole, whole, own)
  prove whole.covers(refused_id, own_id) and not plan.is_stranded(own_id, refused_id)
  prove every wide_id: TopicId {
    if whole.covers(wide_id, own_id) { not plan.session.is_confirmed(wide_id) }
  }

  prove every wide_id: TopicId {
    if whole.covers(wide_id, own_id) and plan.can_fall_back_on(wide_id, refused_id) {
      whole.catalog.name(wide_id) is some(middle) and feeds.is_fallback(middle, own, refused)
    }
  } by {
    if whole.catalog.name(wide_id) is some(middle) {
      links_stand_for_covering(whole, whole, middle)
      links_stand_for_covering(whole, whole, refused)
    }
  }
}

spec fn Subscriptions.needs_fallback(self, own: Topic, refused: Topic) -> Bool {
  @is_wanted(own) and not @is_covered(own) and @standing(own) == :closed and @covers(refused, own)
}

spec fn Subscriptions.is_fallback(self, middle: Topic, own: Topic, refused: Topic) -> Bool {
  @is_opening(middle)
    and @covers(middle, own)
    and @covers(refused, middle)
    and not @covers(middle, refused)
}
