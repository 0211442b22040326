// Longer runs of calls, in which several rules meet.

import ./helpers { Feeds, accept, command_id, handed, just_widened, live_on, refuse, said }

test "a listener that changes its topic between two copies gets the message twice" {
  var feeds = just_widened()
  expect handed(feeds, "fx/eur", ["fx/eur"]) == "chart:fx/eur"
  expect said(feeds.listen("chart", "fx/")) == "chart:live"
  expect handed(feeds, "fx/eur", ["fx/"]) == "board:fx/ chart:fx/"
}

test "with the copies in the other order, it doesn't get the message at all" {
  var feeds = just_widened()
  expect handed(feeds, "fx/eur", ["fx/"]) == "board:fx/"
  expect said(feeds.listen("chart", "fx/")) == "chart:live"
  expect handed(feeds, "fx/eur", ["fx/eur"]) == ""
}

test "a topic that has gone out of use isn't mistaken for the next one to come" {
  var feeds = live_on([("chart", "fx/eur")])
  expect said(feeds.leave("chart")) == "-fx/eur"
  unsubscribe = command_id(feeds, "fx/eur")
  _ = accept(edit feeds, "fx/eur")
  _ = feeds.listen("reader", "news/top")
  _ = accept(edit feeds, "news/top")
  expect said(feeds.revoked("fx/eur")) == ""
  expect said(feeds.retry("fx/eur")) == ""
  expect said(feeds.lost_messages("fx/eur")) == ""
  expect said(feeds.answered(unsubscribe, :accepted)) == ""
  expect feeds.unanswered("fx/eur") is none
  expect handed(feeds, "news/top", ["fx/eur"]) == ""
  expect handed(feeds, "news/top", ["news/top"]) == "reader:news/top"
}

test "a listener that joins while a subscription narrows is live at once, and keeps it open" {
  var feeds = live_on([("board", "fx/"), ("chart", "fx/eur")])
  expect said(feeds.leave("board")) == "+fx/eur"
  expect said(feeds.listen("ticker", "fx/gbp")) == "+fx/gbp ticker:live"
  expect accept(edit feeds, "fx/eur") == ""
  expect handed(feeds, "fx/gbp", ["fx/"]) == "ticker:fx/gbp"
  expect accept(edit feeds, "fx/gbp") == "-fx/"
}

test "an old feed that's revoked ends with no notice, and isn't among the refusals" {
  var feeds = live_on([("chart", "fx/eur")])
  expect said(feeds.listen("chart", "news/top")) == "+news/top chart:waiting"
  expect said(feeds.revoked("fx/eur")) == "" and feeds.refusals() == []
  expect handed(feeds, "fx/eur", ["fx/eur", none]) == ""
  expect accept(edit feeds, "news/top") == "chart:live"
}

test "a reconnect doesn't restore a wide subscription that was only kept for a refused topic" {
  var feeds = live_on([("board", "fx/"), ("chart", "fx/eur")])
  _ = feeds.leave("board")
  expect refuse(edit feeds, "fx/eur") == "" and feeds.status("chart") == :live
  expect said(feeds.connected()) == "+fx/eur chart:interrupted" and feeds.refusals() == []
  expect refuse(edit feeds, "fx/eur") == "chart:refused"
  expect said(feeds.retry("fx/eur")) == "+fx/eur chart:waiting"
  expect accept(edit feeds, "fx/eur") == "chart:resumed"
}

test "a subscription that the server won't close only stands in for others while it's wanted" {
  var feeds = live_on([("board", "fx/")])
  _ = feeds.leave("board")
  _ = refuse(edit feeds, "fx/")
  expect feeds.refusals() == ["fx/"]
  expect said(feeds.listen("chart", "fx/eur")) == "+fx/eur chart:live"
  expect accept(edit feeds, "fx/eur") == ""
  expect said(feeds.listen("board", "fx/")) == "-fx/eur board:live"
  expect said(feeds.retry("fx/")) == "" and feeds.refusals() == []
}

fn both_cover_x(wide: Text, narrow: Text) -> Bool { (wide, narrow) is ("a", "x") | ("b", "x") }

test "a listener under two unrelated subscriptions is only interrupted when both are revoked" {
  var feeds = Feeds.new(both_cover_x)
  _ = feeds.connected()
  for (listener, topic) in [("ann", "a"), ("bo", "b"), ("cy", "x")] {
    _ = feeds.listen(listener, topic)
  }

  for topic in ["a", "b"] { _ = accept(edit feeds, topic) }
  expect handed(feeds, "x", ["a", "b"]) == "ann:a bo:b cy:x"
  (first, its_listener, second, other_listener) =
    each(("a", "ann", "b", "bo"), ("b", "bo", "a", "ann"))
  expect said(feeds.revoked(first)) == "{its_listener}:refused"
  expect handed(feeds, "x", [second]) == "{other_listener}:{second} cy:x"
  expect said(feeds.revoked(second)) == "+x {other_listener}:refused cy:interrupted"
}
