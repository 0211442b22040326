// Why a planner that's at rest meets the claims on the type Subscriptions.

part of subscriptions

// Those claims that are about topics, so that a function which only has the planner can state them.
spec fn Subscriptions.is_sound(self) -> Bool {
  (every topic: Topic {
    if @standing(topic) == :refused { @is_wanted(topic) }
  })
    and (every listener: Listener { @has_sound_status(listener) })
    and (every topic: Topic {
      if @unanswered(topic) is some(command) {
        not @is_confirmed(topic) and @is_connected() and command.id < @next_id()
      }
    })
    and every topic: Topic { @has_sound_carrier(topic) }
}

spec fn Subscriptions.has_sound_status(self, listener: Listener) -> Bool {
  status = @planner.audience.status(listener)
  feed = @feed(listener)
  if @topic_of(listener) is some(topic) {
    is_refused = @standing(topic) == :refused or @is_timed_out(topic)
    @is_wanted(topic)
      and @is_needed(topic)
      and (if feed is some(kept) { @is_needed(kept) })
      and if @is_covered(topic) {
        status == :live and feed == topic
      } else {
        if is_refused { status == :refused and feed is none } else { status == :waiting }
      }
  } else {
    status is none and feed is none
  }
}

spec fn Subscriptions.has_sound_carrier(self, topic: Topic) -> Bool {
  (if @carrier(topic) is some(wide) { @is_sending(wide) and @covers(wide, topic) })
    and if @is_needed(topic) { (@carrier(topic) is not none) == @is_covered(topic) }
}

proof fn rest_is_sound<Listener: Key + Copy + Owned, Topic: Key + Copy + Owned>(
  plan: Planner<Listener, Topic>,
) {
  require plan.is_at_rest()
  claim (Subscriptions { planner: plan }).is_sound()

  spec feeds = Subscriptions { planner: plan }
  planner.ids_stand_for_topics(plan, plan.index)
  prove every topic: Topic { feeds.has_sound_carrier(topic) } by {
    planner.carriers_stand_for_topics(plan, plan.index)
    prove plan.has_right_carrier(plan.index.catalog.key(topic))
    if feeds.carrier(topic) is not none {
      planner.links_stand_for_covering(plan, plan.index, topic)
    }
  }

  prove every listener: Listener { feeds.has_sound_status(listener) }
}
