// What holds between any two calls, and once the server has answered everything.

part of proved

// The claims share the planner's test of whether a topic is wanted, so this says what that means.
pub proof fn wanted_means_listened_to(feeds: Subscriptions<Int, Int>, topic: Int) {
  claim feeds.is_wanted(topic) == any listener: Int { feeds.topic_of(listener) == topic }

  subscriptions.demand_is_from_listeners(feeds, topic)
}

// While there's a connection, a listener only waits if a command that bears on it is unanswered,
// and hasn't timed out.
pub proof fn nobody_is_forgotten(feeds: Subscriptions<Int, Int>, listener: Int, topic: Int) {
  require feeds.is_connected()
    and feeds.topic_of(listener) == topic
    and feeds.status(listener) == :waiting
  claim any wide: Int {
    feeds.covers(wide, topic)
      and feeds.unanswered(wide) is not none
      and not feeds.is_timed_out(wide)
  }

  prove feeds.covers(topic, topic) and not feeds.is_covered(topic)

  if feeds.standing(topic) == :closed { subscriptions.nothing_is_missing(feeds, topic) }
}

// A subscription is only left open if a listener asked for it, if it's the only one that covers
// some listener's feed, or if the server refused to close it.
pub proof fn nothing_is_left_open(feeds: Subscriptions<Int, Int>, topic: Int) {
  require feeds.is_confirmed(topic) and not feeds.has_refusal(topic)
  claim any listener: Int {
    feeds.topic_of(listener) == topic
      or (feeds.feed(listener) is some(narrow) and every wide: Int {
        (feeds.is_confirmed(wide) and feeds.covers(wide, narrow)) == (wide == topic)
      })
  }

  subscriptions.nothing_is_surplus(feeds, topic)
  subscriptions.demand_is_from_listeners(feeds, topic)
  prove every narrow: Int {
    if feeds.depends_on(narrow, topic) and not feeds.is_wanted(topic) {
      any listener: Int { feeds.feed(listener) == narrow }
    }
  } by {
    subscriptions.demand_is_from_listeners(feeds, narrow)
  }
}

spec fn is_all_answered(feeds: Subscriptions<Int, Int>) -> Bool {
  feeds.is_connected() and every topic: Int { feeds.unanswered(topic) is none }
}

// Once the server has answered everything, a listener is live unless its own topic was refused.
pub proof fn everybody_is_served(feeds: Subscriptions<Int, Int>, listener: Int, topic: Int) {
  require is_all_answered(feeds) and feeds.topic_of(listener) == topic
  claim feeds.status(listener) == :live or feeds.standing(topic) == :refused

  if feeds.status(listener) == :waiting { nobody_is_forgotten(feeds, listener, topic) }
}

// By then no old feed is being kept either, so it takes a listener's present topic to keep a
// subscription open.
pub proof fn only_what_is_needed_stays(feeds: Subscriptions<Int, Int>, topic: Int) {
  require is_all_answered(feeds) and feeds.is_confirmed(topic) and feeds.standing(topic) != :stuck
  claim any listener: Int {
    feeds.topic_of(listener) is some(narrow)
      and (narrow == topic or every wide: Int {
        (feeds.is_confirmed(wide) and feeds.covers(wide, narrow)) == (wide == topic)
      })
  }

  prove every listener: Int { feeds.status(listener) != :waiting } by {
    if feeds.topic_of(listener) is some(own) { everybody_is_served(feeds, listener, own) }
  }

  nothing_is_left_open(feeds, topic)
}

spec fn is_transitive(feeds: Subscriptions<Int, Int>) -> Bool {
  every wide: Int {
    every middle: Int {
      every narrow: Int {
        if feeds.covers(wide, middle) and feeds.covers(middle, narrow) {
          feeds.covers(wide, narrow)
        }
      }
    }
  }
}

// If nothing stands refused and covering is transitive, then just the widest wanted topics are
// open. Each open one is wanted, and no other open one covers it.
pub proof fn only_the_widest_stay(feeds: Subscriptions<Int, Int>, topic: Int) {
  require is_all_answered(feeds) and is_transitive(feeds) and feeds.is_confirmed(topic)
  require every other: Int { not feeds.has_refusal(other) }
  claim feeds.is_wanted(topic)
  claim every other: Int {
    if feeds.is_confirmed(other) and feeds.covers(other, topic) { other == topic }
  }

  prove every other: Int {
    if feeds.is_wanted(other) { feeds.is_served(other) }
  } by {
    if feeds.is_wanted(other) and feeds.standing(other) == :closed {
      subscriptions.nothing_is_missing(feeds, other)
    }
  }

  prove every other: Int {
    if feeds.is_confirmed(other) { feeds.is_wanted(other) }
  } by {
    is_irreplaceable(feeds, other)
  }

  is_irreplaceable(feeds, topic)
}

// An open subscription covers some wanted topic for which no other could stand in.
proof fn is_irreplaceable(feeds: Subscriptions<Int, Int>, topic: Int) {
  require is_all_answered(feeds) and feeds.standing(topic) == :open
  claim any narrow: Int {
    feeds.is_wanted(narrow) and feeds.covers(topic, narrow) and every other: Int {
      if other != topic and feeds.is_confirmed(other) and feeds.covers(other, narrow) {
        feeds.is_wanted(topic) and not feeds.is_wanted(other)
      }
    }
  }

  prove every listener: Int { feeds.status(listener) != :waiting } by {
    if feeds.topic_of(listener) is some(own) { everybody_is_served(feeds, listener, own) }
  }

  prove every narrow: Int {
    if feeds.is_needed(narrow) { feeds.is_wanted(narrow) }
  } by {
    subscriptions.demand_is_from_listeners(feeds, narrow)
  }

  subscriptions.nothing_is_surplus(feeds, topic)
}
