// Who gets each message, and who is told when some are lost.

import subscriptions { Answer, Subscriptions, Update }

type Feeds = Subscriptions<Text, Text>

fn covers(wide: Text, narrow: Text) -> Bool { wide.ends_with("/") and narrow.starts_with(wide) }

// Connects with these listeners, and accepts every command.
fn live_on(interests: [(Text, Text)]) -> Feeds {
  var feeds = Feeds.new(covers)
  for (listener, topic) in interests { _ = feeds.listen(listener, topic) }
  for command in feeds.connected().commands { _ = feeds.answered(command.id, :accepted) }
  feeds
}

fn reply(edit feeds: Feeds, topic: Text, answer: Answer) {
  command = feeds.unanswered(topic) else panic("no command for {topic} is unanswered")
  _ = feeds.answered(command.id, answer)
}

fn is_closing(feeds: Feeds, topic: Text) -> Bool { feeds.unanswered(topic)?.action == :unsubscribe }

// The chart was live on "fx/eur". Now "fx/" is accepted too, and that unsubscribe is unanswered.
fn just_widened() -> Feeds {
  var feeds = live_on([("chart", "fx/eur")])
  _ = feeds.listen("board", "fx/")
  reply(edit feeds, "fx/", :accepted)
  expect is_closing(feeds, "fx/eur")
  feeds
}

// Reports a loss, and returns who is told, as in "chart:fx/eur".
fn told_of_loss(feeds: Feeds, subscription: Text) -> Text {
  update = feeds.lost_messages(subscription)
  expect update.commands == [] and update.notices.all(notice => notice.news == :missed)
  update.notices.map(notice => "{notice.listener}:{notice.topic}").sorted().join(" ")
}

test "each report of a loss tells just the live listeners under the subscription" {
  var feeds =
    live_on([("board", "fx/"), ("chart", "fx/eur"), ("ticker", "fx/gbp"), ("reader", "news/")])
  _ = feeds.listen("ticker", "metals/gold")
  for _ in 0..2 {
    expect told_of_loss(feeds, "fx/") == "board:fx/ chart:fx/eur"
    expect feeds.status("board") == :live and feeds.status("chart") == :live
  }

  expect feeds.lost_messages(each("fx/eur", "metals/gold", "unknown")) == Update<Text, Text> {}
}

test "a loss counts until the subscription stops sending" {
  var feeds = just_widened()
  expect told_of_loss(feeds, "fx/eur") == "chart:fx/eur"
  match each(0..4) {
    0 => reply(edit feeds, "fx/eur", :accepted)
    1 => _ = feeds.revoked("fx/eur")
    2 => _ = feeds.connected()
    else => {
      reply(edit feeds, "fx/eur", :refused)
      expect told_of_loss(feeds, "fx/eur") == "chart:fx/eur"
      _ = feeds.revoked("fx/eur")
    }
  }

  expect told_of_loss(feeds, "fx/eur") == ""
}

test "a listener that waits under a closing subscription isn't told of its loss" {
  var feeds = live_on([("board", "fx/")])
  _ = feeds.leave("board")
  _ = feeds.listen("late", "fx/jpy")
  expect is_closing(feeds, "fx/") and told_of_loss(feeds, "fx/") == ""
}
