const fx = TopicId(0)
const bonds = TopicId(1)

fn Audience.news_after(edit self, topic_id: TopicId, status: Status) -> List<(Listener, News)> {
  var changed = Set<TopicId>()
  @tell(topic_id, status, edit changed).map(notice => (notice.listener, notice.news))
}

test "only a listener that has been live is told that it may have missed something" {
  var audience = Audience<Text>.new(), changed = Set<TopicId>()
  expect audience.join("ann", fx, :live, edit changed).news == :live
  expect audience.news_after(fx, :waiting) == [("ann", :interrupted)]
  expect audience.join("bo", fx, :waiting, edit changed).news == :waiting
  expect audience.news_after(fx, :live) == [("ann", :resumed), ("bo", :live)]
}

test "a gap is remembered through a refusal" {
  var audience = Audience<Text>.new(), changed = Set<TopicId>()
  _ = audience.join("ann", fx, :live, edit changed)
  expect audience.news_after(fx, :refused) == [("ann", :refused)]
  expect audience.news_after(fx, :waiting) == [("ann", :waiting)]
  expect audience.news_after(fx, :live) == [("ann", :resumed)]
}

test "nobody is told what they know, or about a topic that they've left" {
  var audience = Audience<Text>.new(), changed = Set<TopicId>()
  for listener in ["ann", "bo", "cy"] { _ = audience.join(listener, fx, :live, edit changed) }
  expect audience.news_after(fx, :live) == []
  audience.leave("ann", edit changed)
  _ = audience.join("bo", bonds, :live, edit changed)
  expect audience.news_after(fx, :waiting) == [("cy", :interrupted)]
  expect audience.status("ann") is none and audience.status("bo") == :live
}
