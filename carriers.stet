// Decides who gets each copy of a message.
//
// A needed topic has a carrier while a confirmed subscription covers it. That's one subscription
// that covers the topic, and its listeners only get the copies that come through that one.

part of planner

// Call this when a topic gets a listener, or a subscription over it changes. A carrier is kept for
// as long as it's sending, even while it's being closed. A listener can start that closing between
// two copies of a message, and a switch then would drop the message or repeat it.
internal fn Planner.update_carrier(edit self, topic: TopicId, status: Status) {
  proved require @indexes_all() and @index.has(topic) and status == @due_status(topic)
  proved require @knows_confirmed()
  claim @has_updated_carrier(topic, old self)
  claim every other: TopicId {
    other == topic or @carrier(other) == (old self).carrier(other)
  }

  if status != :live {
    _ = @carriers.remove(topic)
    return
  }

  if @carriers.group_of(topic) is some(carrier) and @session.is_sending(carrier) { return }
  if @coverage.find_confirmed(topic) is some(wide) { @carriers.put(topic, wide) }
}

internal fn Planner.recipients(
  self,
  about: Topic,
  through: TopicId?,
) -> List<Recipient<Listener, TopicId>> {
  proved require @indexes_all() and @has_right_carriers()
  proved require every listener: Listener { @is_up_to_date(listener) }
  claim every recipient in result {
    @audience.feed(recipient.listener) == recipient.topic
      and @index.covers_message(recipient.topic, about)
      and @takes_copy(recipient.topic, through)
  }

  claim every listener: Listener {
    if @audience.feed(listener) is some(topic)
        and @index.covers_message(topic, about)
        and @takes_copy(topic, through) {
      result.has(Recipient { listener, topic })
    }
  }

  claim result.all_distinct(recipient => recipient.listener)
  claim if @index.catalog.id_of(about) is not none { cover_index.covers never called }

  // A copy costs nothing for the topics that other subscriptions carry.
  if through is some(carrier) {
    carried = @carriers.find_group(carrier) else return []
    return @audience.recipients(@index.find_covering_among(carried, about))
  }

  var topics = @index.find_covering(about)
  topics.retain(topic => @has_carrier(topic))
  @audience.recipients(topics)
}

internal fn Planner.has_carrier(self, topic: TopicId) -> Bool {
  @carriers.group_of(topic) is not none
}

spec fn Planner.takes_copy(self, topic: TopicId, through: TopicId?) -> Bool {
  @carriers.group_of(topic) is some(carrier) and (through is none or through == carrier)
}

pub spec fn Planner.carrier(self, topic: TopicId) -> TopicId? { @carriers.group_of(topic) }

pub spec fn Planner.has_updated_carrier(
  self,
  topic: TopicId,
  before: Planner<Listener, Topic>,
) -> Bool {
  if not before.is_covered(topic) {
    @carrier(topic) is none
  } else if before.carrier(topic) is some(kept) and before.session.is_sending(kept) {
    @carrier(topic) == kept
  } else {
    @carrier(topic) is some(wide)
      and before.session.is_confirmed(wide)
      and before.index.covers(wide, topic)
  }
}

// Whether each carrier covers its topic and is sending, and just the needed topics that are covered
// have one.
pub spec fn Planner.has_right_carriers(self) -> Bool {
  opaque

  every topic: TopicId { @has_right_carrier(topic) }
}

// The same, apart from what a change in these subscriptions has put out of date.
pub spec fn Planner.has_right_carriers_except(self, changed: Set<TopicId>) -> Bool {
  opaque

  every topic: TopicId {
    if @is_affected(topic, changed) {
      if @carrier(topic) is some(wide) { @index.covers(wide, topic) }
    } else {
      @has_right_carrier(topic)
    }
  }
}

pub spec fn Planner.has_right_carrier(self, topic: TopicId) -> Bool {
  (if @carrier(topic) is some(wide) {
    @index.has(topic) and @index.covers(wide, topic) and @session.is_sending(wide)
  }) and if @audience.needs(topic) { (@carrier(topic) is not none) == @is_covered(topic) }
}

// Whether the same subscriptions are sending, and each topic that's still needed has the same
// carrier.
pub spec fn Planner.keeps_carriers(self, before: Planner<Listener, Topic>) -> Bool {
  opaque

  (every topic: TopicId {
    @session.is_sending(topic) == before.session.is_sending(topic)
  })
    and every topic: TopicId {
      if @audience.needs(topic) and before.audience.needs(topic) {
        @carrier(topic) == before.carrier(topic)
      }
    }
}

// Whether the topics that have gone out of use have lost their carriers, and no topic that's still
// in use has another.
spec fn Planner.only_forgets_carriers(self, before: Planner<Listener, Topic>) -> Bool {
  opaque

  every topic: TopicId {
    is_same = @carrier(topic) == before.carrier(topic)
    if @index.has(topic) {
      is_same
    } else {
      @carrier(topic) is none or (is_same and not before.index.has(topic))
    }
  }
}
