// A timeout frees those that were waiting for its subscribe, and does nobody any harm.

part of proved

// Reports a timeout for a topic's subscribe, for the first time or not.
pub fn time_out(edit feeds: Subscriptions<Int, Int>, slow: Int, id: Int) -> Update<Int, Int> {
  proved require feeds.unanswered(slow) == Command { id, action: :subscribe, topic: slow }

  // A live listener stays live, and is told nothing.
  claim every listener: Int {
    if (old feeds).status(listener) == :live {
      feeds.status(listener) == :live
        and every notice in result.notices { notice.listener != listener }
    }
  }

  // One that was waiting on that very topic is told `refused`, and gives up any old feed.
  claim every listener: Int {
    if (old feeds).status(listener) == :waiting and feeds.topic_of(listener) == slow {
      feeds.feed(listener) is none
        and any notice in result.notices { notice.listener == listener and notice.news == :refused }
    }
  }

  // Nobody else is told anything.
  claim every notice in result.notices { notice.topic == slow }

  // Whoever still waits is waiting for some other command, which hasn't timed out.
  claim every listener: Int {
    if feeds.status(listener) == :waiting and feeds.topic_of(listener) is some(own) {
      any wide: Int {
        wide != slow
          and feeds.covers(wide, own)
          and feeds.unanswered(wide) is not none
          and not feeds.is_timed_out(wide)
      }
    }
  }

  // The server's answer will still count.
  claim feeds.unanswered(slow) == (old feeds).unanswered(slow) and feeds.is_timed_out(slow)

  update = feeds.timed_out(id)
  prove every listener: Int {
    if feeds.status(listener) == :waiting and feeds.topic_of(listener) is some(own) {
      any wide: Int {
        feeds.covers(wide, own)
          and feeds.unanswered(wide) is not none
          and not feeds.is_timed_out(wide)
      }
    }
  } by {
    if feeds.status(listener) == :waiting and feeds.topic_of(listener) is some(own) {
      nobody_is_forgotten(feeds, listener, own)
    }
  }

  update
}

// Reports the same timeout twice in a row, and returns the second update.
pub fn time_out_twice(edit feeds: Subscriptions<Int, Int>, id: Int) -> Update<Int, Int> {
  claim result.commands.is_empty() and result.notices.is_empty()

  _ = feeds.timed_out(id)
  feeds.timed_out(id)
}
