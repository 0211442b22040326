// Why a planner that's at rest meets the claims on the type Subscriptions.

part of subscriptions

// Those claims that are about topics, so that a function which only has the planner can state them.
spec fn Subscriptions.is_sound(self) -> Bool {
  (every topic: Topic {
    if @standing(topic) == :refused { @is_wanted(topic) }
  })
    and (every listener: Listener { @has_sound_status(listener) })
    and (every topic: Topic {
      if @phase(topic) is some(:awaiting(request)) {
        not @is_confirmed(topic) and @is_connected() and request.id < @next_id()
      }
    })
    and every topic: Topic { @has_sound_carrier(topic) }
}

spec fn Subscriptions.has_sound_status(self, listener: Listener) -> Bool {
  status = @planner.audience.status(listener)
  feed = @feed(listener)
  if @topic_of(listener) is some(topic) {
    is_refused = @standing(topic) == :refused or @is_timed_out(topic)
    @is_wanted(topic)
      and @is_needed(topic)
      and (if feed is some(kept) { @is_needed(kept) })
      and if @is_covered(topic) {
        status == :live and feed == topic
      } else {
        if is_refused { status == :refused and feed is none } else { status == :waiting }
      }
  } else {
    status is none and feed is none
  }
}

spec fn Subscriptions.has_sound_carrier(self, topic: Topic) -> Bool {
  (if @carrier(topic) is some(wide) { @is_sending(wide) and @covers(wide, topic) })
    and if @is_needed(topic) { (@carrier(topic) is not none) == @is_covered(topic) }
}

proof fn rest_is_sound<Listener: Key + Copy + Owned, Topic: Key + Copy + Owned>(
  planner: Planner<Listener, Topic>,
) {
  require planner.is_at_rest()
  claim (Subscriptions { planner }).is_sound()

  // No lemma can be given this until it's known to meet its claims, so the steps are all here.
  spec feeds = Subscriptions { planner }
  spec catalog = planner.index.catalog
  parts_agree(catalog, catalog)
  prove every topic: Topic {
    if catalog.id_of(topic) is some(topic_id) {
      feeds.phase(topic) == planner.session.phase(topic_id)
        and feeds.is_wanted(topic) == planner.audience.is_wanted(topic_id)
        and feeds.is_needed(topic) == planner.audience.is_needed(topic_id)
    } else {
      feeds.phase(topic) is none and not feeds.is_needed(topic) and feeds.carrier(topic) is none
    }
  }

  prove every topic: Topic {
    if catalog.id_of(topic) is some(topic_id) {
      feeds.is_covered(topic) == planner.is_covered(topic_id)
    }
  } by {
    if catalog.id_of(topic) is some(topic_id) {
      links_stand_for_covering(planner.index, topic, topic_id)
      prove every wide: Topic {
        if feeds.is_confirmed(wide) and feeds.covers(wide, topic) { planner.is_covered(topic_id) }
      }

      prove every wide_id: TopicId {
        if planner.session.is_confirmed(wide_id) and planner.index.covers(wide_id, topic_id) {
          catalog.topic_of(wide_id) is some(wide)
            and feeds.is_confirmed(wide)
            and feeds.covers(wide, topic)
        }
      }
    }
  }

  prove every topic: Topic { feeds.has_sound_carrier(topic) } by {
    if catalog.id_of(topic) is some(topic_id) {
      prove planner.has_right_carrier(topic_id)
      prove feeds.stands_for(planner.index, planner.carrier(topic_id), feeds.carrier(topic))
      links_stand_for_covering(planner.index, topic, topic_id)
    }
  }

  prove every listener: Listener { feeds.has_sound_status(listener) } by {
    spec own_id = planner.audience.topic_id_of(listener)
    spec feed_id = planner.audience.feed(listener)
    prove if own_id is some(topic_id) { planner.audience.is_needed(topic_id) }
    prove if feed_id is some(topic_id) { planner.audience.is_needed(topic_id) }
    prove feeds.stands_for(planner.index, own_id, feeds.topic_of(listener))
    prove feeds.stands_for(planner.index, feed_id, feeds.feed(listener))
    prove planner.is_up_to_date(listener)
  }
}
