// Keeps what each listener wants and what it was last told. Every notice is made here.

import ./catalog { TopicId }
import ./roster { Roster }

// A listener is live while a confirmed subscription covers its topic. Otherwise it's refused if the
// server refused its own topic or that subscribe has timed out, and waiting if not.
pub type Status = waiting | live | refused

// What a listener is told, and the status that it has from then on.
pub table News | status: Status {
  // It isn't live yet, or its refused topic will be tried again.
  waiting      | :waiting
  // It's live for the first time since it asked for this topic.
  live         | :live
  // It was live, and may miss something from now on.
  interrupted  | :waiting
  // It's live again, and may have missed something since it last was.
  resumed      | :live
  // It isn't live, and may miss everything until its topic is tried again or a wider one opens.
  refused      | :refused
  // It's still live, but a subscription that covers its topic has dropped messages.
  missed       | :live
}

pub data Notice<Listener, Topic> { listener: Listener, topic: Topic, news: News }

// Somebody to hand a message to, and the topic that it's listening under.
pub data Recipient<Listener, Topic> { listener: Listener, topic: Topic }

pub data Told { status: Status, has_been_live: Bool }

pub type Audience<Listener: Key + Copy + Owned> {
  interests: Roster<Listener, TopicId>,
  told: Map<Listener, Told>,
  // For a listener that has changed its topic and is waiting, the topic that it was last live on.
  // That feed is kept open meanwhile, since the two topics may overlap.
  old_feeds: Roster<Listener, TopicId>,
}
  claim every listener: Listener {
    @told.has(listener) == (@interests.group_of(listener) is not none)
  }
  claim every _, told in @told { told.has_been_live or told.status != :live }
  claim every listener: Listener {
    if @old_feeds.group_of(listener) is not none { @told.get(listener)?.status == :waiting }
  }

pub fn Audience.new() -> Audience<Listener> {
  Audience { interests: Roster.new(), told: Map(), old_feeds: Roster.new() }
}

pub fn Audience.topic_id_of(self, listener: Listener) -> TopicId? { @interests.group_of(listener) }

pub fn Audience.status(self, listener: Listener) -> Status? { @told.get(listener)?.status }

// Whether some listener has this topic.
pub fn Audience.is_wanted(self, topic_id: TopicId) -> Bool { @interests.has_group(topic_id) }

// Whether some listener has this topic, or keeps it as an old feed.
pub fn Audience.is_needed(self, topic_id: TopicId) -> Bool {
  @is_wanted(topic_id) or @old_feeds.has_group(topic_id)
}

// The listeners that have one of these topics, or keep it as an old feed. Those that have one have
// to be live.
internal fn Audience.recipients(self, topic_ids: [TopicId]) -> List<Recipient<Listener, TopicId>> {
  proved require topic_ids.all_distinct(topic_id => topic_id)
  proved require every listener: Listener {
    if @topic_id_of(listener) is some(topic_id) and topic_ids.has(topic_id) {
      @status(listener) == :live
    }
  }

  claim @lists_all_fed_by(result, topic_ids)
    and result.all_distinct(recipient => recipient.listener)

  var found = List<Recipient<Listener, TopicId>>()
  for at, topic_id in topic_ids {
    invariant @lists_all_fed_by(found, topic_ids[..at])
    invariant found.all_distinct(recipient => recipient.listener)

    listeners = @interests.members_of(topic_id) + @old_feeds.members_of(topic_id)
    found.append(listeners.map(listener => Recipient { listener, topic: topic_id }))
  }

  found
}

// Returns a notice for each live listener on these topics, and remembers nothing of it.
pub fn Audience.tell_of_loss(self, topic_ids: Set<TopicId>) -> List<Notice<Listener, TopicId>> {
  claim names_each_once(result) and every notice in result {
    notice.news == :missed
      and @topic_id_of(notice.listener) == notice.topic
      and @status(notice.listener) == :live
      and topic_ids.has(notice.topic)
  }

  claim every listener: Listener {
    if @status(listener) == :live
        and @topic_id_of(listener) is some(topic_id)
        and topic_ids.has(topic_id) {
      result.has(Notice { listener, topic: topic_id, news: :missed })
    }
  }

  var notices = List<Notice<Listener, TopicId>>()
  for topic_id in topic_ids {
    invariant names_each_once(notices) and every notice in notices {
      notice.news == :missed
        and @topic_id_of(notice.listener) == notice.topic
        and @status(notice.listener) == :live
        and topic_ids.has(notice.topic)
        and not _rest.has(notice.topic)
    }

    invariant every listener: Listener {
      if @status(listener) == :live
          and @topic_id_of(listener) is some(done)
          and topic_ids.has(done)
          and not _rest.has(done) {
        notices.has(Notice { listener, topic: done, news: :missed })
      }
    }

    live = @interests.members_of(topic_id).filter(listener => @status(listener) == :live)
    notices.append(live.map(listener => Notice { listener, topic: topic_id, news: :missed }))
  }

  notices
}

// The methods below add each topic to `changed` that they make wanted, unwanted or unneeded.

// Starts a listener on a topic, in place of any that it had, and returns its first notice.
pub fn Audience.join(
  edit self,
  listener: Listener,
  topic_id: TopicId,
  status: Status,
  edit changed: Set<TopicId>,
) -> Notice<Listener, TopicId> {
  claim result.listener == listener and result.topic == topic_id and result.news.status == status
  claim result.news is not :interrupted | :resumed
  claim @topic_id_of(listener) == topic_id
  claim @told_of(listener) == Told { status, has_been_live: status == :live }
  claim @old_feed(listener) == if status == :waiting { (old self).feed(listener) } else { none }
  claim @matches_except(old self, listener) and @notes_changes(old self, old changed, changed)
  claim every other: TopicId {
    if @is_needed(other) { other == topic_id or (old self).is_needed(other) }
  }

  previous = @topic_id_of(listener)
  was_live = @status(listener) == :live
  if status != :waiting { @drop_old_feed(listener, edit changed) }
  if not @is_wanted(topic_id) { changed.add(topic_id) }
  @interests.put(listener, topic_id)
  @told[listener] = Told { status, has_been_live: status == :live }
  if previous is some(left) {
    if was_live and status == :waiting { @old_feeds.put(listener, left) }
    if not @is_wanted(left) { changed.add(left) }
  }

  Notice { listener, topic: topic_id, news: news_of(:waiting, status, has_been_live: false) }
}

pub fn Audience.leave(edit self, listener: Listener, edit changed: Set<TopicId>) {
  claim @topic_id_of(listener) is none and @matches_except(old self, listener)
  claim @notes_changes(old self, old changed, changed)
  claim every topic_id: TopicId {
    if @is_needed(topic_id) { (old self).is_needed(topic_id) }
  }

  @drop_old_feed(listener, edit changed)
  @told.swap_remove(listener)
  if @interests.remove(listener) is some(topic_id) and not @is_wanted(topic_id) {
    changed.add(topic_id)
  }
}

// Gives a topic's listeners this status, and returns a notice for each that had another. They all
// have the same one, so it only looks at the first if that's no news.
internal fn Audience.tell(
  edit self,
  topic_id: TopicId,
  status: Status,
  edit changed: Set<TopicId>,
) -> List<Notice<Listener, TopicId>> {
  proved require @is_unanimous_on(topic_id)
  claim @follows(old self, result) and @notes_changes(old self, old changed, changed)
  claim names_each_once(result)
  claim every listener: Listener {
    @status(listener)
      == if @topic_id_of(listener) == topic_id { status } else { (old self).status(listener) }
  }

  first = (@interests.find_group(topic_id) else return []).key_at(0)
  if @status(first) == status { return [] }

  var notices = List<Notice<Listener, TopicId>>()
  listeners = @interests.members_of(topic_id)
  for at, listener in listeners {
    invariant @follows(old self, notices) and @notes_changes(old self, old changed, changed)
    invariant names_each_once(notices)
    invariant every other: Listener {
      @status(other) == if listeners[..at].has(other) { status } else { (old self).status(other) }
    }

    before = @told[listener]
    if before.status == status { continue }

    @drop_old_feed(listener, edit changed)
    @told[listener] = Told { status, has_been_live: before.has_been_live or status == :live }
    news = news_of(before.status, status, before.has_been_live)
    notices.push(Notice { listener, topic: topic_id, news })
  }

  notices
}

fn Audience.drop_old_feed(edit self, listener: Listener, edit changed: Set<TopicId>) {
  if @old_feeds.remove(listener) is some(topic_id) and not @is_needed(topic_id) {
    changed.add(topic_id)
  }
}

table news_of(before: Status, after: Status, has_been_live: Bool) -> News {
  _     | :live    | false => :live
  _     | :live    | true  => :resumed
  _     | :refused | _     => :refused
  :live | :waiting | _     => :interrupted
  _     | :waiting | _     => :waiting
}

pub spec fn Audience.told_of(self, listener: Listener) -> Told? { @told.get(listener) }

pub spec fn Audience.old_feed(self, listener: Listener) -> TopicId? {
  @old_feeds.group_of(listener)
}

// The topic that a listener is live on, or else the one that's kept open while it waits.
pub spec fn Audience.feed(self, listener: Listener) -> TopicId? {
  if @status(listener) == :live { @topic_id_of(listener) } else { @old_feed(listener) }
}

// Whether these are just the listeners whose feed is one of the topics, each named with its feed.
pub spec fn Audience.lists_all_fed_by(
  self,
  recipients: [Recipient<Listener, TopicId>],
  topic_ids: [TopicId],
) -> Bool {
  (every recipient in recipients {
    @feed(recipient.listener) == recipient.topic and topic_ids.has(recipient.topic)
  })
    and every listener: Listener {
      if @feed(listener) is some(topic_id) and topic_ids.has(topic_id) {
        recipients.has(Recipient { listener, topic: topic_id })
      }
    }
}

// Whether all of a topic's listeners have the same status.
pub spec fn Audience.is_unanimous_on(self, topic_id: TopicId) -> Bool {
  every listener: Listener {
    every other: Listener {
      if @topic_id_of(listener) == topic_id and @topic_id_of(other) == topic_id {
        @status(listener) == @status(other)
      }
    }
  }
}

pub spec fn Audience.is_unanimous(self) -> Bool {
  opaque

  every topic_id: TopicId { @is_unanimous_on(topic_id) }
}

pub spec fn Audience.has_been_live(self, listener: Listener) -> Bool {
  @told.get(listener) is some(told) and told.has_been_live
}

// Whether every other listener has the topic that it had, and has been told nothing.
pub spec fn Audience.matches_except(self, before: Audience<Listener>, listener: Listener) -> Bool {
  every other: Listener {
    other == listener
      or (@old_feed(other) == before.old_feed(other)
        and @topic_id_of(other) == before.topic_id_of(other)
        and @told_of(other) == before.told_of(other))
  }
}

// Whether only statuses have changed since `before`, and these are the notices of those changes.
pub spec fn Audience.follows(
  self,
  before: Audience<Listener>,
  notices: [Notice<Listener, TopicId>],
) -> Bool {
  (every listener: Listener {
    @topic_id_of(listener) == before.topic_id_of(listener)
      and (@status(listener) != :waiting or @old_feed(listener) == before.old_feed(listener))
      and @has_been_live(listener) == (before.has_been_live(listener) or @status(listener) == :live)
      and (@status(listener) == before.status(listener)
        or any notice in notices { notice.listener == listener })
  })
    and (every notice in notices {
      @topic_id_of(notice.listener) == notice.topic
        and @status(notice.listener) == notice.news.status
        and before.told_of(notice.listener) is some(told)
        and told.status != notice.news.status
        and notice.news == news_of(told.status, notice.news.status, told.has_been_live)
    })
    and every topic_id: TopicId {
      if @is_needed(topic_id) { before.is_needed(topic_id) }
    }
}

// Whether listeners have only joined or left since `before`, and these are the first notices of
// those that joined.
pub spec fn Audience.follows_moves(
  self,
  before: Audience<Listener>,
  notices: [Notice<Listener, TopicId>],
) -> Bool {
  (every listener: Listener {
    if @topic_id_of(listener) == before.topic_id_of(listener) {
      @told_of(listener) == before.told_of(listener)
        and @old_feed(listener) == before.old_feed(listener)
    } else if @status(listener) is some(status) {
      @has_been_live(listener) == (status == :live)
        and @old_feed(listener) == (if status == :waiting { before.feed(listener) } else { none })
        and any notice in notices { notice.listener == listener }
    }
  })
    and names_each_once(notices)
    and every notice in notices {
      @topic_id_of(notice.listener) == notice.topic
        and before.topic_id_of(notice.listener) != notice.topic
        and @status(notice.listener) == notice.news.status
        and notice.news is not :interrupted | :resumed
    }
}

pub spec fn names_each_once<Listener: Key + Copy + Owned, Topic: Key + Copy + Owned>(
  notices: [Notice<Listener, Topic>],
) -> Bool {
  every i, notice in notices {
    every j in 0..i { notices[j].listener != notice.listener }
  }
}

// Whether `changed` has the `earlier` topics, and each one whose demand differs from `before`. Any
// others that it has were needed then or are now.
pub spec fn Audience.notes_changes(
  self,
  before: Audience<Listener>,
  earlier: Set<TopicId>,
  changed: Set<TopicId>,
) -> Bool {
  opaque

  every topic_id: TopicId {
    if changed.has(topic_id) {
      earlier.has(topic_id) or before.is_needed(topic_id) or @is_needed(topic_id)
    } else {
      not earlier.has(topic_id)
        and @is_wanted(topic_id) == before.is_wanted(topic_id)
        and @is_needed(topic_id) == before.is_needed(topic_id)
    }
  }
}
