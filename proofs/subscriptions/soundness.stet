// Why a planner that's at rest meets the claims on the type Subscriptions.

part of subscriptions

// Those claims that are about topics, so that a function which only has the planner can state them.
spec fn Subscriptions.is_sound(self) -> Bool {
  (every topic: Topic {
    if @standing(topic) == :refused { @is_wanted(topic) }
  })
    and (every listener: Listener { @has_sound_status(listener) })
    and (every topic: Topic {
      if @unanswered(topic) is some(command) {
        not @is_confirmed(topic) and @is_connected() and command.id < @next_id()
      }
    })
    and every topic: Topic { @has_sound_carrier(topic) }
}

spec fn Subscriptions.has_sound_status(self, listener: Listener) -> Bool {
  status = @planner.audience.status(listener)
  feed = @feed(listener)
  if @topic_of(listener) is some(topic) {
    is_refused = @standing(topic) == :refused or @is_timed_out(topic)
    @is_wanted(topic)
      and @is_needed(topic)
      and (if feed is some(kept) { @is_needed(kept) })
      and if @is_covered(topic) {
        status == :live and feed == topic
      } else {
        if is_refused { status == :refused and feed is none } else { status == :waiting }
      }
  } else {
    status is none and feed is none
  }
}

spec fn Subscriptions.has_sound_carrier(self, topic: Topic) -> Bool {
  (if @carrier(topic) is some(wide) { @is_sending(wide) and @covers(wide, topic) })
    and if @is_needed(topic) { (@carrier(topic) is not none) == @is_covered(topic) }
}

proof fn rest_is_sound<Listener: Key + Copy + Owned, Topic: Key + Copy + Owned>(
  plan: Planner<Listener, Topic>,
) {
  require plan.is_at_rest()
  claim (Subscriptions { planner: plan }).is_sound()

  // No lemma can be given this until it's known to meet its claims, so the steps are all here.
  spec feeds = Subscriptions { planner: plan }
  spec catalog = plan.index.catalog
  parts_agree(catalog, catalog)
  prove every topic: Topic {
    if catalog.id_of(topic) is some(topic_id) {
      feeds.phase(topic) == plan.session.phase(topic_id)
        and feeds.is_wanted(topic) == plan.audience.is_wanted(topic_id)
        and feeds.is_needed(topic) == plan.audience.is_needed(topic_id)
    } else {
      feeds.phase(topic) is none and not feeds.is_needed(topic) and feeds.carrier(topic) is none
    }
  }

  prove every topic: Topic {
    if catalog.id_of(topic) is some(topic_id) {
      feeds.is_covered(topic) == plan.is_covered(topic_id)
    }
  } by {
    if catalog.id_of(topic) is some(topic_id) {
      links_stand_for_covering(plan.index, topic, topic_id)
      prove every wide: Topic {
        if feeds.is_confirmed(wide) and feeds.covers(wide, topic) { plan.is_covered(topic_id) }
      }

      prove every wide_id: TopicId {
        if plan.session.is_confirmed(wide_id) and plan.index.covers(wide_id, topic_id) {
          catalog.topic_of(wide_id) is some(wide)
            and feeds.is_confirmed(wide)
            and feeds.covers(wide, topic)
        }
      }
    }
  }

  prove every topic: Topic { feeds.has_sound_carrier(topic) } by {
    if catalog.id_of(topic) is some(topic_id) {
      prove plan.has_right_carrier(topic_id)
      prove feeds.stands_for(plan.index, plan.carrier(topic_id), feeds.carrier(topic))
      links_stand_for_covering(plan.index, topic, topic_id)
    }
  }

  prove every listener: Listener { feeds.has_sound_status(listener) } by {
    spec own_id = plan.audience.topic_id_of(listener)
    spec feed_id = plan.audience.feed(listener)
    prove if own_id is some(topic_id) { plan.audience.is_needed(topic_id) }
    prove if feed_id is some(topic_id) { plan.audience.is_needed(topic_id) }
    prove feeds.stands_for(plan.index, own_id, feeds.topic_of(listener))
    prove feeds.stands_for(plan.index, feed_id, feeds.feed(listener))
    prove plan.is_up_to_date(listener)
  }
}
