// The terms in which the package's claims are written. None of this runs.
//
// They're about the app's own topics. proofs/subscriptions/ids.stet ties the opaque ones to what
// the planner knows by id, so that other proofs needn't look inside.

part of subscriptions

// The claims are proved for each test of covering that a program stores, and always for Int topics
// too. This gives every program such a test, which can be any finite relation.
fn with_covering_pairs(pairs: [(Int, Int)]) -> Subscriptions<Int, Int> {
  claim every wide: Int {
    every narrow: Int {
      result.covers(wide, narrow) == (wide == narrow or pairs.has((wide, narrow)))
    }
  }

  Subscriptions<Int, Int>.new(is_listed(pairs, _, _))
}

fn is_listed(pairs: [(Int, Int)], wide: Int, narrow: Int) -> Bool { pairs.has((wide, narrow)) }

pub spec fn Subscriptions.is_connected(self) -> Bool { @planner.session.is_connected }

// What the session has for a topic. standings.stet has a plainer form of it.
spec fn Subscriptions.phase(self, topic: Topic) -> Phase? {
  opaque

  // With `@id_of` here, an importer couldn't prove the claim on `unanswered`.
  @planner.session.phase(try @planner.index.catalog.id_of(topic))
}

pub spec fn Subscriptions.is_confirmed(self, topic: Topic) -> Bool {
  @phase(topic) is some(:open | :stuck)
}

// Whether a subscribe for this topic is unanswered, and hasn't been revoked or timed out.
pub spec fn Subscriptions.is_opening(self, topic: Topic) -> Bool { @standing(topic) == :opening }

// Whether a subscribe for this topic has been reported to have timed out, and is still unanswered.
pub spec fn Subscriptions.is_timed_out(self, topic: Topic) -> Bool {
  @standing(topic) is :timed_out | :revoked_and_timed_out
}

// Whether this id is that of the topic's unanswered subscribe, which hasn't timed out yet.
spec fn Subscriptions.can_time_out(self, topic: Topic, id: Int) -> Bool {
  @unanswered(topic)?.id == id and @standing(topic) is :opening | :revoked_while_opening
}

pub spec fn Subscriptions.covers(self, wide: Topic, narrow: Topic) -> Bool {
  cover_index.is_covering(@planner.index.test, wide, narrow)
}

// Whether some confirmed subscription covers a topic.
pub spec fn Subscriptions.is_covered(self, topic: Topic) -> Bool {
  opaque

  any wide: Topic { @is_confirmed(wide) and @covers(wide, topic) }
}

// Whether one that some listener asked for does.
internal spec fn Subscriptions.is_served(self, topic: Topic) -> Bool {
  opaque

  any wide: Topic {
    @is_confirmed(wide) and @is_wanted(wide) and @covers(wide, topic)
  }
}

spec fn Subscriptions.is_covered_without(self, topic: Topic, revoked: Topic) -> Bool {
  any wide: Topic {
    wide != revoked and @is_confirmed(wide) and @covers(wide, topic)
  }
}

pub spec fn Subscriptions.topic_of(self, listener: Listener) -> Topic? {
  opaque

  @planner.index.catalog.topic_of(try @planner.audience.topic_id_of(listener))
}

// Whether some listener has this topic.
internal spec fn Subscriptions.is_wanted(self, topic: Topic) -> Bool {
  opaque

  @id_of(topic) is some(topic_id) and @planner.audience.is_wanted(topic_id)
}

// Whether some listener has this topic, or keeps it as an old feed.
internal spec fn Subscriptions.is_needed(self, topic: Topic) -> Bool {
  opaque

  @id_of(topic) is some(topic_id) and @planner.audience.is_needed(topic_id)
}

// The topic that a listener is live on, or else the one that's kept open while it waits.
pub spec fn Subscriptions.feed(self, listener: Listener) -> Topic? {
  opaque

  @planner.index.catalog.topic_of(try @planner.audience.feed(listener))
}

// Whether a listener has been live since it was given its topic.
spec fn Subscriptions.has_been_live(self, listener: Listener) -> Bool {
  @planner.audience.has_been_live(listener)
}

// Whether the server refused to open this topic or to close it.
pub spec fn Subscriptions.has_refusal(self, topic: Topic) -> Bool {
  @standing(topic) is :refused | :stuck
}

// Whether a subscription is confirmed, or its unsubscribe is unanswered and it hasn't been revoked.
internal spec fn Subscriptions.is_sending(self, topic: Topic) -> Bool {
  @standing(topic) is :open | :stuck | :closing
}

// Whether a message is for a listener, under this topic.
internal spec fn Subscriptions.is_for(
  self,
  listener: Listener,
  topic: Topic,
  about: Topic,
) -> Bool {
  @covers(topic, about) and match @status(listener) {
    some(:live) => @topic_of(listener) == topic
    some(:waiting) => @feed(listener) == topic and @is_covered(topic)
    some(:refused) | none => false
  }
}

// The subscription whose copies go to those that are listening under this topic.
internal spec fn Subscriptions.carrier(self, topic: Topic) -> Topic? {
  opaque

  @planner.index.catalog.topic_of(try @planner.carrier(try @id_of(topic)))
}

// Whether a listener is live on a topic that this subscription covers.
spec fn Subscriptions.is_live_under(
  self,
  listener: Listener,
  topic: Topic,
  subscription: Topic,
) -> Bool {
  @status(listener) == :live and @topic_of(listener) == topic and @covers(subscription, topic)
}

spec fn Subscriptions.next_id(self) -> Int { @planner.session.next_id }

// Each listener that still waits under a refused topic has come closer to its feed: a command is
// unanswered for its own topic, or for one over it that's strictly narrower than the refused one.
spec fn Subscriptions.has_narrowed_waits(self, refused: Topic) -> Bool {
  opaque

  every listener: Listener {
    if @status(listener) == :waiting
        and @topic_of(listener) is some(own)
        and @covers(refused, own) {
      @unanswered(own) is not none or any middle: Topic {
        @is_opening(middle)
          and @covers(middle, own)
          and @covers(refused, middle)
          and not @covers(middle, refused)
      }
    }
  }
}

// The rest compare the state after a call with the state before it.

// The same subscriptions are sending, and each topic that's still needed has the same carrier.
spec fn Subscriptions.keeps_carriers(self, before: Subscriptions<Listener, Topic>) -> Bool {
  every topic: Topic {
    @is_sending(topic) == before.is_sending(topic)
      and if @is_needed(topic) and before.is_needed(topic) {
        @carrier(topic) == before.carrier(topic)
      }
  }
}

// A live listener that keeps its topic stays live, and one that's waiting keeps its old feed.
spec fn Subscriptions.interrupts_nobody(self, before: Subscriptions<Listener, Topic>) -> Bool {
  (every listener: Listener {
    if before.status(listener) == :live and @keeps_topic(before, listener) {
      @status(listener) == :live
    }
  })
    and every listener: Listener {
      if @status(listener) == :waiting and before.feed(listener) is some(topic) {
        @feed(listener) == topic and (@is_covered(topic) or not before.is_covered(topic))
      }
    }
}

// The same, for each listener whose feed was covered by some subscription other than this one.
spec fn Subscriptions.spares_others(
  self,
  before: Subscriptions<Listener, Topic>,
  revoked: Topic,
) -> Bool {
  every listener: Listener {
    if before.feed(listener) is some(topic) and before.is_covered_without(topic, revoked) {
      if before.status(listener) == :live {
        @status(listener) == :live
      } else {
        @status(listener) != :waiting or (@feed(listener) == topic and @is_covered(topic))
      }
    }
  }
}

// An old feed is the topic that a listener was live on when it changed to one that it had to wait
// for. It lasts as long as that wait.
spec fn Subscriptions.tracks_old_feeds(self, before: Subscriptions<Listener, Topic>) -> Bool {
  every listener: Listener {
    if @status(listener) == :waiting {
      is_interrupted = before.status(listener) == :live and @keeps_topic(before, listener)
      @feed(listener) == if is_interrupted { none } else { before.feed(listener) }
    }
  }
}

spec fn Subscriptions.keeps_unanswered(
  self,
  before: Subscriptions<Listener, Topic>,
  answered: Int?,
) -> Bool {
  every topic: Topic {
    if before.unanswered(topic) is some(command) {
      (@unanswered(topic) == command) == (answered != command.id)
    }
  }
}

spec fn Subscriptions.confirms_nothing(self, before: Subscriptions<Listener, Topic>) -> Bool {
  every topic: Topic {
    if @is_confirmed(topic) { before.is_confirmed(topic) }
  }
}

spec fn Subscriptions.keeps_topic(
  self,
  before: Subscriptions<Listener, Topic>,
  listener: Listener,
) -> Bool {
  @topic_of(listener) == before.topic_of(listener)
}

spec fn Subscriptions.keeps_topics(
  self,
  before: Subscriptions<Listener, Topic>,
  apart_from: Listener?,
) -> Bool {
  every listener: Listener { apart_from == listener or @keeps_topic(before, listener) }
}

// Nothing is confirmed or refused, and no earlier command can still be answered.
spec fn Subscriptions.starts_afresh(self, before: Subscriptions<Listener, Topic>) -> Bool {
  every topic: Topic {
    not @is_confirmed(topic)
      and @has_moved_on(topic, from: :closed)
      and if @unanswered(topic) is some(command) { command.id >= before.next_id() }
  }
}

// The update tells the app all that changed, and nothing else.
spec fn Subscriptions.is_reported_by(
  self,
  update: Update<Listener, Topic>,
  before: Subscriptions<Listener, Topic>,
) -> Bool {
  @has_issued(update.commands, before)
    and @shares_subscriptions(update.commands)
    and @has_told(update.notices, before)
    and @hides_no_gap(update.notices, before)
    and @raises_no_false_alarm(update.notices, before)
    and audience.names_each_once(update.notices)
}

// These are exactly the commands that have become unanswered. Each has its own topic, and an id
// that no other command has had.
spec fn Subscriptions.has_issued(
  self,
  commands: [Command<Topic>],
  before: Subscriptions<Listener, Topic>,
) -> Bool {
  @next_id() >= before.next_id()
    and (every i, command in commands {
      command.id >= before.next_id() and @unanswered(command.topic) == command and every j in 0..i {
        commands[j].topic != command.topic and commands[j].id != command.id
      }
    })
    and every topic: Topic {
      if @unanswered(topic) is some(command) {
        before.unanswered(topic) == command or commands.has(command)
      }
    }
}

// No topic is asked for that another listener's confirmed subscription already covers.
spec fn Subscriptions.shares_subscriptions(self, commands: [Command<Topic>]) -> Bool {
  every command in commands {
    command.action == :unsubscribe or not @is_served(command.topic)
  }
}

// Every notice is true, and every listener with a new topic or status has one.
spec fn Subscriptions.has_told(
  self,
  notices: [Notice<Listener, Topic>],
  before: Subscriptions<Listener, Topic>,
) -> Bool {
  (every notice in notices {
    @topic_of(notice.listener) == notice.topic and @status(notice.listener) == notice.news.status
  })
    and every listener: Listener {
      @topic_of(listener) is none
        or (@keeps_topic(before, listener) and @status(listener) == before.status(listener))
        or any notice in notices { notice.listener == listener }
    }
}

// A listener that stops being live is told `interrupted` or `refused`. When it's live on that topic
// again, it's told `resumed` and not `live`.
spec fn Subscriptions.hides_no_gap(
  self,
  notices: [Notice<Listener, Topic>],
  before: Subscriptions<Listener, Topic>,
) -> Bool {
  (every listener: Listener {
    @has_been_live(listener)
      == (@status(listener) == :live
        or (@keeps_topic(before, listener) and before.has_been_live(listener)))
  })
    and every notice in notices {
      if @keeps_topic(before, notice.listener) {
        (if before.has_been_live(notice.listener) { notice.news != :live })
          and if before.status(notice.listener) == :live { notice.news is :interrupted | :refused }
      }
    }
}

// A listener is only told of a change. It's only told `interrupted` if it was live, and `resumed`
// if it has been, on this topic.
spec fn Subscriptions.raises_no_false_alarm(
  self,
  notices: [Notice<Listener, Topic>],
  before: Subscriptions<Listener, Topic>,
) -> Bool {
  every notice in notices {
    if @keeps_topic(before, notice.listener) {
      before.status(notice.listener) != notice.news.status
        and (if notice.news == :interrupted { before.status(notice.listener) == :live })
        and if notice.news == :resumed { before.has_been_live(notice.listener) }
    } else {
      notice.news is not :interrupted | :resumed
    }
  }
}
