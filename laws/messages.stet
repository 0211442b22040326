// No message is dropped, repeated or handed to the wrong listener, and no loss goes untold.

part of proved

// All that can happen from a message's first copy to its last.
pub type Step = copy_through(Int) | listen(Int, Int) | leave(Int) | retry(Int) | time_out(Int)

// Counts the copies of one message that a listener gets, while the others do as they like. For one
// that joins or changes its topic midway, the steps are those that remain.
pub fn count_copies(
  edit feeds: Subscriptions<Int, Int>,
  listener: Int,
  about: Int,
  steps: [Step],
) -> Int {
  proved require every i, step in steps {
    not is_made_by(step, listener) and if step is :copy_through(_) { not steps[..i].has(step) }
  }

  claim result <= 1
  claim if (old feeds).feed(listener) is some(topic)
      and (old feeds).is_for(listener, topic, about)
      and sends_every_copy(old feeds, topic, steps)
      and not has_given_up(feeds, listener) {
    result == 1
  }

  spec awaited = awaited_copy(feeds, listener, about)
  var count = 0
  for at, step in steps {
    invariant awaited_copy(feeds, listener, about) == awaited or has_given_up(feeds, listener)
    invariant count <= 1
      and (has_given_up(feeds, listener)
        or count
          == if awaited is some(wide) and steps[..at].has(:copy_through(wide)) { 1 } else { 0 })

    if hands_over(edit feeds, listener, about, step) { count += 1 }
  }

  count
}

// Takes a step, and returns whether that hands the message to this listener.
fn hands_over(edit feeds: Subscriptions<Int, Int>, listener: Int, about: Int, step: Step) -> Bool {
  spec awaited = awaited_copy(old feeds, listener, about)

  claim result == (step is :copy_through(wide) and awaited == wide)

  // Its own change of topic makes no difference either, if it keeps its feed.
  claim if not is_made_by(step, listener) or feeds.feed(listener) == (old feeds).feed(listener) {
    awaited_copy(feeds, listener, about) == awaited
      or (step is :time_out(_) and has_given_up(feeds, listener))
  }

  claim if not is_made_by(step, listener) and has_given_up(old feeds, listener) {
    has_given_up(feeds, listener)
  }

  match step {
    :copy_through(wide) => {
      return feeds.recipients(about, wide).any(recipient => recipient.listener == listener)
    }
    :listen(other, topic) => _ = feeds.listen(other, topic)
    :leave(other) => _ = feeds.leave(other)
    :retry(topic) => _ = feeds.retry(topic)
    :time_out(id) => _ = feeds.timed_out(id)
  }

  false
}

// Whether a listener isn't live and its own topic has timed out, so that it has no old feed.
spec fn has_given_up(feeds: Subscriptions<Int, Int>, listener: Int) -> Bool {
  feeds.status(listener) == :refused
    and feeds.topic_of(listener) is some(own)
    and feeds.is_timed_out(own)
}

spec fn is_made_by(step: Step, listener: Int) -> Bool {
  step is :listen(maker, _) | :leave(maker) and maker == listener
}

// Whether a copy comes through each subscription that's sending and covers this topic.
spec fn sends_every_copy(feeds: Subscriptions<Int, Int>, topic: Int, steps: [Step]) -> Bool {
  every wide: Int {
    if feeds.is_sending(wide) and feeds.covers(wide, topic) { steps.has(:copy_through(wide)) }
  }
}

// The subscription whose copy a listener is to get, if the message is for it.
spec fn awaited_copy(feeds: Subscriptions<Int, Int>, listener: Int, about: Int) -> Int? {
  if feeds.feed(listener) is some(topic) and feeds.is_for(listener, topic, about) {
    feeds.carrier(topic)
  } else {
    none
  }
}

// A listener only gets what it asked for and while it stays, through a subscription that's sending.
pub proof fn nothing_comes_unasked(feeds: Subscriptions<Int, Int>, about: Int, through: Int?) {
  claim every recipient in feeds.recipients(about, through) {
    feeds.topic_of(recipient.listener) is not none
      and feeds.feed(recipient.listener) == recipient.topic
      and feeds.covers(recipient.topic, about)
      and if through is some(wide) {
        feeds.is_sending(wide) and feeds.covers(wide, recipient.topic)
      }
  }
}

// A listener is told of a loss on any subscription that it has had a message through, however late
// the report comes, so long as it's live on that topic. `later` is any state with the same test of
// covering, whatever has become of the subscription there. It may be `earlier` itself.
pub proof fn no_report_is_too_late(
  earlier: Subscriptions<Int, Int>,
  later: Subscriptions<Int, Int>,
  about: Int,
  through: Int,
) {
  require every topic: Int {
    later.covers(through, topic) == earlier.covers(through, topic)
  }

  claim every recipient in earlier.recipients(about, through) {
    if later.status(recipient.listener) == :live
        and later.topic_of(recipient.listener) == recipient.topic {
      any notice in later.lost_messages(through).notices {
        notice.listener == recipient.listener and notice.news == :missed
      }
    }
  }
}
