// Decides who gets each copy of a message, and who is told when some are lost.
//
// A needed topic has a carrier while a confirmed subscription covers it. That's one subscription
// that covers the topic, and its listeners only get the copies that come through that one.

part of planner

// Call this when a topic gets a listener, or a subscription over it changes. A carrier is kept for
// as long as it's sending, even while it's being closed. A listener can start that closing between
// two copies of a message, and a switch then would drop the message or repeat it.
fn Planner.update_carrier(edit self, topic_id: TopicId, status: Status) {
  proved require @indexes_all() and @index.has(topic_id) and status == @due_status(topic_id)
  proved require @knows_confirmed()
  claim @has_updated_carrier(topic_id, old self)
  claim every other: TopicId {
    other == topic_id or @carrier(other) == (old self).carrier(other)
  }

  if status != :live {
    _ = @carriers.remove(topic_id)
    return
  }

  if @carriers.group_of(topic_id) is some(carrier) and @session.is_sending(carrier) { return }
  if @coverage.find_confirmed(topic_id) is some(wide) { @carriers.put(topic_id, wide) }
}

internal fn Planner.recipients(
  self,
  about: Topic,
  through: TopicId?,
) -> List<Recipient<Listener, TopicId>> {
  proved require @indexes_all() and @has_right_carriers()
  proved require every listener: Listener { @is_up_to_date(listener) }
  claim every recipient in result {
    @audience.feed(recipient.listener) == recipient.topic
      and @index.covers_message(recipient.topic, about)
      and @takes_copy(recipient.topic, through)
  }

  claim every listener: Listener {
    if @audience.feed(listener) is some(topic_id)
        and @index.covers_message(topic_id, about)
        and @takes_copy(topic_id, through) {
      result.has(Recipient { listener, topic: topic_id })
    }
  }

  claim result.all_distinct(recipient => recipient.listener)
  claim if @index.catalog.id_of(about) is not none { cover_index.covers never called }

  // A copy costs nothing for the topics that other subscriptions carry.
  if through is some(carrier) {
    carried = @carriers.find_group(carrier) else return []
    return @audience.recipients(@index.find_covering_among(carried, about))
  }

  var topic_ids = @index.find_covering(about)
  topic_ids.retain(topic_id => @has_carrier(topic_id))
  @audience.recipients(topic_ids)
}

// Returns a notice for each live listener whose topic this subscription covers.
internal fn Planner.tell_of_loss(self, subscription: Topic) -> List<Notice<Listener, TopicId>> {
  proved require @is_in_step()
  claim @are_notices_of_loss(result, subscription)

  // Only a topic that has a carrier has live listeners, so those that wait cost nothing.
  var topic_ids = @index.find_covered_by(subscription)
  topic_ids.retain(topic_id => @has_carrier(topic_id))
  prove every listener: Listener {
    if @audience.topic_id_of(listener) is some(topic_id) and @audience.status(listener) == :live {
      @has_carrier(topic_id)
    }
  }

  @audience.tell_of_loss(topic_ids)
}

internal fn Planner.has_carrier(self, topic_id: TopicId) -> Bool {
  @carriers.group_of(topic_id) is not none
}

// None of the rest runs.

pub spec fn Planner.are_notices_of_loss(
  self,
  notices: [Notice<Listener, TopicId>],
  subscription: Topic,
) -> Bool {
  names_each_once(notices)
    and (every notice in notices {
      notice.news == :missed and @is_live_under(notice.listener, notice.topic, subscription)
    })
    and every listener: Listener {
      if @audience.topic_id_of(listener) is some(topic_id)
          and @is_live_under(listener, topic_id, subscription) {
        notices.has(Notice { listener, topic: topic_id, news: :missed })
      }
    }
}

// Whether a listener is live on the topic with this id, and the subscription covers that.
spec fn Planner.is_live_under(
  self,
  listener: Listener,
  topic_id: TopicId,
  subscription: Topic,
) -> Bool {
  @audience.status(listener) == :live
    and @audience.topic_id_of(listener) == topic_id
    and @index.catalog.topic_of(topic_id) is some(topic)
    and cover_index.is_covering(@index.test, subscription, topic)
}

spec fn Planner.takes_copy(self, topic_id: TopicId, through: TopicId?) -> Bool {
  @carriers.group_of(topic_id) is some(carrier) and (through is none or through == carrier)
}

pub spec fn Planner.carrier(self, topic_id: TopicId) -> TopicId? { @carriers.group_of(topic_id) }

pub spec fn Planner.has_updated_carrier(
  self,
  topic_id: TopicId,
  before: Planner<Listener, Topic>,
) -> Bool {
  if not before.is_covered(topic_id) {
    @carrier(topic_id) is none
  } else if before.carrier(topic_id) is some(kept) and before.session.is_sending(kept) {
    @carrier(topic_id) == kept
  } else {
    @carrier(topic_id) is some(wide)
      and before.session.is_confirmed(wide)
      and before.index.covers(wide, topic_id)
  }
}

// Whether each carrier covers its topic and is sending, and just the needed topics that are covered
// have one.
pub spec fn Planner.has_right_carriers(self) -> Bool {
  opaque

  every topic_id: TopicId { @has_right_carrier(topic_id) }
}

// The same, apart from what a change in these subscriptions has put out of date.
pub spec fn Planner.has_right_carriers_except(self, changed: Set<TopicId>) -> Bool {
  opaque

  every topic_id: TopicId {
    if @is_affected(topic_id, changed) {
      if @carrier(topic_id) is some(wide) { @index.covers(wide, topic_id) }
    } else {
      @has_right_carrier(topic_id)
    }
  }
}

pub spec fn Planner.has_right_carrier(self, topic_id: TopicId) -> Bool {
  (if @carrier(topic_id) is some(wide) {
    @index.has(topic_id) and @index.covers(wide, topic_id) and @session.is_sending(wide)
  })
    and if @audience.is_needed(topic_id) {
      (@carrier(topic_id) is not none) == @is_covered(topic_id)
    }
}

// Whether the same subscriptions are sending, and each topic that's still needed has the same
// carrier.
pub spec fn Planner.keeps_carriers(self, before: Planner<Listener, Topic>) -> Bool {
  opaque

  (every topic_id: TopicId {
    @session.is_sending(topic_id) == before.session.is_sending(topic_id)
  })
    and every topic_id: TopicId {
      if @audience.is_needed(topic_id) and before.audience.is_needed(topic_id) {
        @carrier(topic_id) == before.carrier(topic_id)
      }
    }
}

// Whether the topics that have gone out of use have lost their carriers, and no topic that's still
// in use has another.
spec fn Planner.only_forgets_carriers(self, before: Planner<Listener, Topic>) -> Bool {
  opaque

  every topic_id: TopicId {
    is_same = @carrier(topic_id) == before.carrier(topic_id)
    if @index.has(topic_id) {
      is_same
    } else {
      @carrier(topic_id) is none or (is_same and not before.index.has(topic_id))
    }
  }
}
