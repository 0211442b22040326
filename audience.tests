fn Audience.news_after(edit self, topic: Topic, status: Status) -> List<(Listener, News)> {
  var changed = Set<Topic>()
  @tell(topic, status, edit changed).map(notice => (notice.listener, notice.news))
}

test "only a listener that has been live is told that it may have missed something" {
  var audience = Audience<Text, Text>.new(), changed = Set<Text>()
  expect audience.join("ann", "a", :live, edit changed).news == :live
  expect audience.news_after("a", :waiting) == [("ann", :interrupted)]
  expect audience.join("bo", "a", :waiting, edit changed).news == :waiting
  expect audience.news_after("a", :live) == [("ann", :resumed), ("bo", :live)]
}

test "a gap is remembered through a refusal" {
  var audience = Audience<Text, Text>.new(), changed = Set<Text>()
  _ = audience.join("ann", "a", :live, edit changed)
  expect audience.news_after("a", :refused) == [("ann", :refused)]
  expect audience.news_after("a", :waiting) == [("ann", :waiting)]
  expect audience.news_after("a", :live) == [("ann", :resumed)]
}

test "nobody is told what they know, or about a topic that they've left" {
  var audience = Audience<Text, Text>.new(), changed = Set<Text>()
  for listener in ["ann", "bo", "cy"] { _ = audience.join(listener, "a", :live, edit changed) }
  expect audience.news_after("a", :live) == []
  audience.leave("ann", edit changed)
  _ = audience.join("bo", "b", :live, edit changed)
  expect audience.news_after("a", :waiting) == [("cy", :interrupted)]
  expect audience.status("ann") is none and audience.status("bo") == :live
}
