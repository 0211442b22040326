// The rules that the planner follows, each written as a plain search of all the topics. None of
// this runs. The code in planner.stet gets the same answers from the coverage, and is proved to.

part of planner

// When a listener is live.

pub spec fn Planner.is_covered(self, topic_id: TopicId) -> Bool {
  any wide: TopicId {
    @session.is_confirmed(wide) and @index.covers(wide, topic_id)
  }
}

pub spec fn Planner.due_status(self, topic_id: TopicId) -> Status {
  if @is_covered(topic_id) {
    :live
  } else if @session.seems_refused(topic_id) {
    :refused
  } else {
    :waiting
  }
}

pub spec fn Planner.is_up_to_date(self, listener: Listener) -> Bool {
  if @audience.topic_id_of(listener) is some(topic_id) {
    @audience.status(listener) == @due_status(topic_id)
  }
}

// When a subscription is opened.

// A subscription that isn't wanted for its own sake is on its way out, and needs replacements.
spec fn Planner.can_rely_on(self, topic_id: TopicId) -> Bool {
  @audience.is_wanted(topic_id)
    and (@session.is_confirmed(topic_id) or @session.is_opening(topic_id))
}

// A wanted topic is asked for unless it can rely on a subscription over it.
pub spec fn Planner.is_missing(self, topic_id: TopicId) -> Bool {
  @audience.is_wanted(topic_id)
    and @session.can_subscribe(topic_id)
    and not any wide: TopicId { @index.covers(wide, topic_id) and @can_rely_on(wide) }
}

// A topic under one that's refused only goes on waiting for a strictly narrower one. Otherwise two
// that were refused and asked for in turn would keep it waiting for ever.
pub spec fn Planner.can_fall_back_on(self, topic_id: TopicId, refused_id: TopicId) -> Bool {
  @can_rely_on(topic_id)
    and (@session.is_confirmed(topic_id)
      or (@index.covers(refused_id, topic_id) and not @index.covers(topic_id, refused_id)))
}

// Whether a topic under a refused one has nothing to fall back on, and hasn't been asked for.
pub spec fn Planner.is_stranded(self, topic_id: TopicId, refused_id: TopicId) -> Bool {
  @audience.is_wanted(topic_id)
    and @session.can_subscribe(topic_id)
    and @index.covers(refused_id, topic_id)
    and not any wide: TopicId {
      @index.covers(wide, topic_id) and @can_fall_back_on(wide, refused_id)
    }
}

// Whether a topic has to be asked for, given that these have just been refused.
spec fn Planner.is_due(self, topic_id: TopicId, refused: Set<TopicId>) -> Bool {
  @is_missing(topic_id) or any refused_id in refused { @is_stranded(topic_id, refused_id) }
}

// Whether a topic is covered by a confirmed subscription that's wanted for its own sake.
pub spec fn Planner.is_served(self, topic_id: TopicId) -> Bool {
  any wide: TopicId {
    @session.is_confirmed(wide) and @audience.is_wanted(wide) and @index.covers(wide, topic_id)
  }
}

// When a subscription is closed, and its topic forgotten.

// A subscription is closed once each needed topic that it covers has a confirmed replacement.
pub spec fn Planner.is_surplus(self, topic_id: TopicId) -> Bool {
  @session.can_unsubscribe(topic_id) and every narrow: TopicId { not @depends_on(narrow, topic_id) }
}

// Whether a needed topic has no replacement for this subscription over it.
pub spec fn Planner.depends_on(self, narrow: TopicId, topic_id: TopicId) -> Bool {
  @audience.is_needed(narrow) and @index.covers(topic_id, narrow) and not any other: TopicId {
    @index.covers(other, narrow) and @can_replace(other, topic_id)
  }
}

// A subscription that's wanted isn't given up for one that isn't, or it would be opened again.
spec fn Planner.can_replace(self, other: TopicId, topic_id: TopicId) -> Bool {
  other != topic_id
    and @session.is_confirmed(other)
    and (@audience.is_wanted(other) or not @audience.is_wanted(topic_id))
}

// Whether a refusal, or a place in the index, is being kept for a topic that concerns nobody.
pub spec fn Planner.is_left_over(self, topic_id: TopicId) -> Bool {
  (@session.is_refused(topic_id) and not @audience.is_wanted(topic_id))
    or (@index.has(topic_id) and @session.is_closed(topic_id) and not @audience.is_needed(topic_id))
}

// Whether no command is due.
pub spec fn Planner.is_settled(self) -> Bool {
  opaque

  every topic_id: TopicId { not @is_missing(topic_id) and not @is_surplus(topic_id) }
}
