// Who gets each message, and who is told when some are lost.

import subscriptions { Update }
import ./helpers { Feeds, accept, handed, is_closing, just_widened, live_on, refuse, said }

test "a message goes to the live listeners whose topics cover it" {
  var feeds = live_on([])
  for (listener, topic) in [("board", "fx/"), ("chart", "fx/eur"), ("ticker", "fx/gbp")] {
    _ = feeds.listen(listener, topic)
  }

  through: Text? = each(some("fx/"), none)
  expect handed(feeds, "fx/eur", [through]) == ""
  _ = accept(edit feeds, "fx/")
  expect handed(feeds, "fx/eur", [through]) == "board:fx/ chart:fx/eur"
  expect handed(feeds, "fx/jpy", [through]) == "board:fx/"
  expect handed(feeds, "fx/", [through]) == "board:fx/"
  expect handed(feeds, "fx/eur", ["fx/eur", "unknown"]) == ""
  _ = feeds.disconnected()
  for about in ["fx/eur", "fx/jpy", "fx/"] {
    expect handed(feeds, about, [through, "fx/eur"]) == ""
  }
}

test "each listener gets one copy while a subscription widens" {
  var feeds = live_on([("chart", "fx/eur")])
  _ = feeds.listen("board", "fx/")
  expect handed(feeds, "fx/eur", ["fx/eur"]) == "chart:fx/eur"
  expect handed(feeds, "fx/eur", ["fx/"]) == ""
  _ = accept(edit feeds, "fx/")
  expect is_closing(feeds, "fx/eur")
  expect handed(feeds, "fx/eur", ["fx/", "fx/eur"]) == "board:fx/ chart:fx/eur"
  expect handed(feeds, "fx/eur", ["fx/eur", "fx/"]) == "board:fx/ chart:fx/eur"
  _ = accept(edit feeds, "fx/eur")
  expect handed(feeds, "fx/eur", ["fx/"]) == "board:fx/ chart:fx/eur"
  expect handed(feeds, "fx/eur", ["fx/eur"]) == ""
}

test "a listener that leaves between two copies doesn't change what another gets" {
  var feeds = live_on([("board", "fx/"), ("chart", "fx/eur"), ("ticker", "fx/gbp")])
  _ = feeds.leave("board")
  _ = accept(edit feeds, "fx/eur")
  (first, second) = each(("fx/", "fx/eur"), ("fx/eur", "fx/"))
  earlier = handed(feeds, "fx/eur", [first])
  expect feeds.leave("ticker").commands.map(command => (command.action.name, command.topic))
    == [("unsubscribe", "fx/")]
  expect earlier + handed(feeds, "fx/eur", [second]) == "chart:fx/eur"

  _ = feeds.listen("late", "fx/jpy")
  expect feeds.status("late") == :waiting and handed(feeds, "fx/jpy", ["fx/", none]) == ""
}

test "a subscription that the server won't close makes no duplicates, and either can be revoked" {
  var feeds = just_widened()
  _ = refuse(edit feeds, "fx/eur")
  expect handed(feeds, "fx/eur", ["fx/", "fx/eur"]) == "board:fx/ chart:fx/eur"
  (revoked, remaining, expected) =
    each(("fx/eur", "fx/", "board:fx/ chart:fx/eur"), ("fx/", "fx/eur", "chart:fx/eur"))
  _ = feeds.revoked(revoked)
  expect handed(feeds, "fx/eur", [remaining]) == expected
  expect handed(feeds, "fx/eur", [revoked]) == ""
}

test "a retry and a join between two copies don't change what another listener gets" {
  var feeds = just_widened()
  _ = refuse(edit feeds, "fx/eur")
  (first, second) = each(("fx/", "fx/eur"), ("fx/eur", "fx/"))
  earlier = feeds.recipients("fx/eur", first)
  _ = feeds.retry("fx/eur")
  _ = feeds.listen("late", "fx/eur")
  expect is_closing(feeds, "fx/eur")
  both = earlier + feeds.recipients("fx/eur", second)
  for name in ["board", "chart"] {
    expect both.count(recipient => recipient.listener == name) == 1
  }
}

test "a listener that changes its topic gets its old feed while it waits" {
  var feeds = live_on([("chart", "fx/eur")])
  _ = feeds.listen("chart", "fx/gbp")
  expect handed(feeds, "fx/eur", ["fx/eur"]) == "chart:fx/eur"
  _ = accept(edit feeds, "fx/gbp")
  expect is_closing(feeds, "fx/eur") and handed(feeds, "fx/eur", ["fx/eur", none]) == ""
  expect handed(feeds, "fx/gbp", ["fx/gbp"]) == "chart:fx/gbp"
}

test "an old feed only counts while a confirmed subscription covers it" {
  var feeds = live_on([("chart", "fx/eur")])
  _ = feeds.listen("chart", "metals/gold")
  _ = feeds.connected()
  _ = feeds.listen("board", "fx/")
  expect handed(feeds, "fx/eur", ["fx/eur", "fx/", none]) == ""
  _ = accept(edit feeds, "fx/")
  expect handed(feeds, "fx/eur", ["fx/"]) == "board:fx/ chart:fx/eur"
}

fn is_next(wide: Text, narrow: Text) -> Bool { (wide, narrow) is ("a", "b") | ("b", "c") }

test "only the listener's own topic has to cover the message" {
  var feeds = Feeds.new(is_next)
  _ = feeds.listen("ann", "a")
  _ = feeds.listen("bo", "b")
  _ = feeds.connected()
  _ = accept(edit feeds, "a")
  expect handed(feeds, "c", ["a"]) == "bo:b"
  expect handed(feeds, "b", ["a"]) == "ann:a bo:b"
}

// Reports a loss, and returns who is told, as in "chart:fx/eur".
fn told_of_loss(feeds: Feeds, subscription: Text) -> Text {
  update = feeds.lost_messages(subscription)
  expect update.commands == [] and update.notices.all(notice => notice.news == :missed)
  update.notices.map(notice => "{notice.listener}:{notice.topic}").sorted().join(" ")
}

test "each report of a loss tells just the live listeners under the subscription" {
  var feeds =
    live_on([("board", "fx/"), ("chart", "fx/eur"), ("ticker", "fx/gbp"), ("reader", "news/")])
  _ = feeds.listen("ticker", "metals/gold")
  for _ in 0..2 {
    expect told_of_loss(feeds, "fx/") == "board:fx/ chart:fx/eur"
    expect feeds.status("board") == :live and feeds.status("chart") == :live
  }

  expect told_of_loss(feeds, "fx/eur") == "chart:fx/eur"
  expect feeds.lost_messages(each("fx/gbp", "metals/gold", "unknown")) == Update<Text, Text> {}
}

// How the subscription that the chart was first live on comes to its end.
type Ending = closed | revoked | reconnected | revoked_while_stuck

test "a loss is told while the listener is live, however its subscription has ended" {
  var feeds = just_widened()
  _ = feeds.listen("reader", "news/")
  _ = accept(edit feeds, "news/")
  expect told_of_loss(feeds, "fx/eur") == "chart:fx/eur"
  match each(Ending.all) {
    :closed => _ = accept(edit feeds, "fx/eur")
    :revoked => expect is_closing(feeds, "fx/eur") and said(feeds.revoked("fx/eur")) == ""
    :reconnected => {
      _ = feeds.connected()
      expect told_of_loss(feeds, "fx/eur") == ""
      for topic in ["fx/", "news/"] { _ = accept(edit feeds, topic) }
    }
    :revoked_while_stuck => {
      _ = refuse(edit feeds, "fx/eur")
      expect told_of_loss(feeds, "fx/eur") == "chart:fx/eur"
      _ = feeds.revoked("fx/eur")
    }
  }

  for _ in 0..2 {
    expect told_of_loss(feeds, "fx/eur") == "chart:fx/eur"
    for name in ["reader", "chart", "board"] { expect feeds.status(name) == :live }
  }
}

test "a listener that waits under a closing subscription isn't told of its loss" {
  var feeds = live_on([("board", "fx/")])
  _ = feeds.leave("board")
  _ = feeds.listen("late", "fx/jpy")
  expect is_closing(feeds, "fx/") and told_of_loss(feeds, "fx/") == ""
}

test "a loss on a wide subscription that has been replaced is told to those that are live" {
  var feeds = live_on([("board", "fx/"), ("chart", "fx/eur")])
  _ = feeds.leave("board")
  _ = accept(edit feeds, "fx/eur")
  _ = accept(edit feeds, "fx/")
  _ = feeds.listen("ticker", "fx/gbp")
  expect feeds.status("ticker") == :waiting
  expect told_of_loss(feeds, "fx/") == "chart:fx/eur"
  expect handed(feeds, "fx/eur", ["fx/"]) == ""
}

test "a loss on a topic that was never open is told too" {
  var feeds = live_on([("chart", "fx/eur")])
  expect feeds.lost_messages("sport/") == Update<Text, Text> {}
  expect told_of_loss(feeds, "fx/") == "chart:fx/eur"
  _ = feeds.listen("board", "fx/")
  expect feeds.status("board") == :waiting and told_of_loss(feeds, "fx/") == "chart:fx/eur"
  _ = feeds.disconnected()
  expect feeds.lost_messages("fx/eur") == Update<Text, Text> {}
}
