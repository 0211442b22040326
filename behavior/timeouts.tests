// What happens when the app stops waiting for a subscribe.

import subscriptions { Answer }
import ./helpers { Feeds, accept, command_id, handed, reply, said, waiting_on }

fn time_out(edit feeds: Feeds, topic: Text) -> Text {
  said(feeds.timed_out(command_id(feeds, topic)))
}

test "the topics under a subscribe that times out get their own" {
  var feeds =
    waiting_on([("reader", "news/"), ("board", "fx/"), ("chart", "fx/eur"), ("ticker", "fx/gbp")])
  expect accept(edit feeds, "news/") == "reader:live"
  expect time_out(edit feeds, "fx/") == "+fx/eur +fx/gbp board:refused"
  expect feeds.refusals() == ["fx/"]
  expect accept(edit feeds, "fx/eur") == "chart:live"
  expect accept(edit feeds, "fx/gbp") == "ticker:live"
  expect handed(feeds, "fx/eur", ["fx/eur"]) == "chart:fx/eur"
}

test "a wait narrows with each timeout" {
  var feeds = waiting_on([("board", "fx/"), ("panel", "fx/major/"), ("chart", "fx/major/eur")])
  expect time_out(edit feeds, "fx/") == "+fx/major/ board:refused"
  expect time_out(edit feeds, "fx/major/") == "+fx/major/eur panel:refused"
  expect accept(edit feeds, "fx/major/eur") == "chart:live"
  expect feeds.refusals().sorted() == ["fx/", "fx/major/"]
}

test "a wide subscription stays open for a live listener whose own subscribe times out" {
  var feeds = waiting_on([("board", "fx/"), ("chart", "fx/eur")])
  expect accept(edit feeds, "fx/") == "board:live chart:live"
  expect said(feeds.leave("board")) == "+fx/eur"
  expect time_out(edit feeds, "fx/eur") == ""
  expect feeds.status("chart") == :live and feeds.refusals() == ["fx/eur"]
  expect handed(feeds, "fx/eur", ["fx/"]) == "chart:fx/eur"
}

test "a listener gives up its old feed when its new topic times out" {
  var feeds = waiting_on([("chart", "fx/eur")])
  _ = accept(edit feeds, "fx/eur")
  _ = feeds.listen("chart", "fx/gbp")
  expect time_out(edit feeds, "fx/gbp") == "-fx/eur chart:refused"
  expect handed(feeds, "fx/eur", ["fx/eur"]) == ""
}

test "later listeners don't wait for a subscribe that has timed out" {
  var feeds = waiting_on([("board", "fx/")])
  _ = time_out(edit feeds, "fx/")
  expect said(feeds.listen("panel", "fx/")) == "panel:refused"
  expect said(feeds.listen("chart", "fx/eur")) == "+fx/eur chart:waiting"
}

test "a new connection forgets a timeout" {
  var feeds = waiting_on([("board", "fx/"), ("chart", "fx/eur")])
  first = command_id(feeds, "fx/")
  _ = feeds.timed_out(first)
  expect said(feeds.disconnected()) == "board:waiting" and feeds.refusals() == []
  expect said(feeds.connected()) == "+fx/"
  expect said(feeds.timed_out(first)) == ""
  expect accept(edit feeds, "fx/") == "board:live chart:live"
}

test "only the first report for an unanswered subscribe does anything" {
  var feeds = waiting_on([("chart", "fx/eur")])
  accepted = command_id(feeds, "fx/eur")
  _ = accept(edit feeds, "fx/eur")
  expect said(feeds.timed_out(accepted)) == "" and said(feeds.timed_out(999)) == ""
  expect said(feeds.leave("chart")) == "-fx/eur"
  expect time_out(edit feeds, "fx/eur") == ""
  _ = feeds.listen("board", "news/")
  expect time_out(edit feeds, "news/") == "board:refused"
  expect time_out(edit feeds, "news/") == ""

  // The unsubscribe is still waited for.
  expect said(feeds.listen("chart", "fx/eur")) == "chart:waiting"
}

test "a retry makes no second subscribe, and asks again once the first is refused" {
  var feeds = waiting_on([("board", "fx/")])
  _ = time_out(edit feeds, "fx/")
  expect said(feeds.retry("fx/")) == "" and feeds.refusals() == ["fx/"]
  expect said(feeds.listen("chart", "fx/eur")) == "+fx/eur chart:waiting"
  expect reply(edit feeds, "fx/", :refused) == "" and feeds.refusals() == ["fx/"]
  expect said(feeds.retry("fx/")) == "+fx/ board:waiting"
  expect time_out(edit feeds, "fx/") == "board:refused"
}

test "a late acceptance makes its listeners live, and replaces the stand-ins" {
  var feeds = waiting_on([("board", "fx/"), ("chart", "fx/eur"), ("ticker", "fx/gbp")])
  _ = time_out(edit feeds, "fx/")
  _ = accept(edit feeds, "fx/eur")
  if each(false, true) { _ = feeds.retry("fx/") }
  expect handed(feeds, "fx/eur", ["fx/"]) == ""
  expect accept(edit feeds, "fx/") == "-fx/eur board:live ticker:live"
  expect feeds.refusals() == []
  expect handed(feeds, "fx/eur", ["fx/eur"]) == "chart:fx/eur"
  expect handed(feeds, "fx/eur", ["fx/"]) == "board:fx/"
  expect accept(edit feeds, "fx/gbp") == "-fx/gbp"
}

test "a late acceptance that nobody needs is closed" {
  var feeds = waiting_on([("board", "fx/")])
  _ = time_out(edit feeds, "fx/")
  expect said(feeds.leave("board")) == "" and feeds.refusals() == []
  (answer, outcome) = each((Answer.accepted, "-fx/"), (Answer.refused, ""))
  expect reply(edit feeds, "fx/", answer) == outcome and feeds.refusals() == []
}

test "a late acceptance lets the wide subscription close at last" {
  var feeds = waiting_on([("board", "fx/"), ("chart", "fx/eur")])
  _ = accept(edit feeds, "fx/")
  _ = feeds.leave("board")
  _ = time_out(edit feeds, "fx/eur")
  expect accept(edit feeds, "fx/eur") == "-fx/"
}

test "a timeout outlasts its topic's last listener" {
  var feeds = waiting_on([("board", "fx/")])
  if each(false, true) { _ = feeds.leave("board") }
  _ = time_out(edit feeds, "fx/")
  _ = feeds.leave("board")
  expect feeds.refusals() == []
  expect said(feeds.listen("panel", "fx/")) == "panel:refused" and feeds.refusals() == ["fx/"]
  expect said(feeds.listen("chart", "fx/eur")) == "+fx/eur chart:waiting"
  expect accept(edit feeds, "fx/") == "panel:live chart:live"
}

test "a subscribe that's revoked and times out, in either order, is never confirmed" {
  var feeds = waiting_on([("board", "fx/")])
  is_revoked_first = each(false, true)
  if is_revoked_first { expect said(feeds.revoked("fx/")) == "" }
  expect time_out(edit feeds, "fx/") == "board:refused"
  if not is_revoked_first { expect said(feeds.revoked("fx/")) == "" }
  expect said(feeds.retry("fx/")) == "" and feeds.refusals() == ["fx/"]
  expect accept(edit feeds, "fx/") == "" and feeds.status("board") == :refused
  expect said(feeds.retry("fx/")) == "+fx/ board:waiting"
}

test "a wider subscription makes a timed-out listener live, and its end refuses it again" {
  var feeds = waiting_on([("chart", "fx/eur")])
  _ = time_out(edit feeds, "fx/eur")
  expect said(feeds.listen("board", "fx/")) == "+fx/ board:waiting"
  expect accept(edit feeds, "fx/") == "chart:live board:live"
  expect said(feeds.revoked("fx/")) == "chart:refused board:refused"
  expect accept(edit feeds, "fx/eur") == "chart:resumed"
}

test "after a timeout a listener doesn't go on to wait for a wider topic" {
  var feeds = waiting_on([("panel", "fx/major/"), ("chart", "fx/major/eur"), ("board", "fx/")])
  expect time_out(edit feeds, "fx/major/") == "+fx/major/eur panel:refused"
}
