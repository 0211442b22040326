import ./behavior/helpers { Feeds, accept, live_on, refuse, reply, said }
import ./coverage { Coverage }
import ./roster { Roster }

test "listeners share a subscription, which closes when the last one leaves" {
  var feeds = live_on([])
  expect said(feeds.listen("ann", "a")) == "+a ann:waiting"
  expect said(feeds.listen("bo", "a")) == "bo:waiting"
  expect accept(edit feeds, "a") == "ann:live bo:live"
  expect said(feeds.listen("cy", "ab")) == "cy:live"
  expect said(feeds.listen("cy", "ab")) == ""
  expect said(feeds.leave("cy")) == "" and said(feeds.leave("ann")) == ""
  expect said(feeds.leave("bo")) == "-a"
  expect said(feeds.leave("bo")) == "" and feeds.status("bo") is none
}

test "widening closes the narrow subscriptions only once the wide one is confirmed" {
  var feeds = live_on([("ann", "ab"), ("bo", "ac")])
  expect said(feeds.listen("cy", "a")) == "+a cy:waiting"
  expect accept(edit feeds, "a") == "-ab -ac cy:live"
}

test "narrowing closes the wide subscription only once every narrow one is confirmed" {
  var feeds = live_on([("ann", "ab"), ("bo", "ac"), ("cy", "a"), ("di", "abc")])
  expect said(feeds.leave("cy")) == "+ab +ac"
  expect accept(edit feeds, "ac") == ""
  expect accept(edit feeds, "ab") == "-a"
}

test "changes of mind wait for the server's answer" {
  var feeds = live_on([])
  expect said(feeds.listen("ann", "a")) == "+a ann:waiting"
  expect said(feeds.leave("ann")) == ""
  expect accept(edit feeds, "a") == "-a"
  expect said(feeds.listen("ann", "a")) == "ann:waiting"
  expect accept(edit feeds, "a") == "+a"
  expect accept(edit feeds, "a") == "ann:live"
}

test "a reconnect restores the covering set, and tells of the gap" {
  var feeds = live_on([("ann", "ab"), ("bo", "a")])
  expect said(feeds.disconnected()) == "ann:interrupted bo:interrupted"
  expect said(feeds.listen("cy", "ac")) == "cy:waiting"
  expect said(feeds.connected()) == "+a"
  expect accept(edit feeds, "a") == "ann:resumed bo:resumed cy:live"
}

test "a new connection interrupts listeners even if the drop wasn't reported" {
  var feeds = live_on([("ann", "a")])
  expect said(feeds.connected()) == "+a ann:interrupted"
}

test "a late answer from an earlier connection changes nothing" {
  var feeds = live_on([])
  earlier = feeds.listen("ann", "a").commands[0]
  _ = feeds.connected()
  expect said(feeds.answered(earlier.id, each(Answer.all))) == ""
  expect accept(edit feeds, "a") == "ann:live"
}

test "when a wide topic is refused, the topics that waited for it get their own subscriptions" {
  var feeds = live_on([])
  _ = feeds.listen("ann", "a")
  expect said(feeds.listen("bo", "ab")) == "bo:waiting"
  expect refuse(edit feeds, "a") == "+ab ann:refused"
  expect said(feeds.listen("cy", "a")) == "cy:refused"
  expect said(feeds.connected()) == "+a ann:waiting cy:waiting"
}

test "wider topics that are refused and retried in turn don't keep a listener waiting" {
  var feeds = live_on([])
  for (name, topic) in [("ann", "a"), ("bo", "ab"), ("cy", "abc")] { _ = feeds.listen(name, topic) }
  expect refuse(edit feeds, "a") == "+ab ann:refused"
  expect said(feeds.retry("a")) == "+a ann:waiting"
  expect refuse(edit feeds, "ab") == "+abc bo:refused"
  expect accept(edit feeds, "abc") == "cy:live"
}

test "a wide subscription stays open for a listener whose own topic is refused" {
  var feeds = live_on([("ann", "ab"), ("bo", "a")])
  expect said(feeds.leave("bo")) == "+ab"
  expect refuse(edit feeds, "ab") == "" and feeds.status("ann") == :live
  expect said(feeds.leave("ann")) == "-a"
}

test "a refusal is forgotten once nobody wants the topic" {
  var feeds = live_on([])
  _ = feeds.listen("ann", "a")
  _ = refuse(edit feeds, "a")
  _ = feeds.leave("ann")
  expect feeds.planner.index.topic_ids() == []
  expect said(feeds.listen("ann", "a")) == "+a ann:waiting"
}

test "a retry asks again for a refused topic, and then widens" {
  var feeds = live_on([("bo", "ab")])
  _ = feeds.listen("ann", "a")
  expect refuse(edit feeds, "a") == "ann:refused" and feeds.refusals() == ["a"]
  expect said(feeds.retry("a")) == "+a ann:waiting" and feeds.refusals() == []
  expect said(feeds.retry(each("a", "ab", "unknown"))) == ""
  expect accept(edit feeds, "a") == "-ab ann:live"
}

test "a subscription that the server won't close is left open until a retry" {
  var feeds = live_on([("ann", "a")])
  expect said(feeds.leave("ann")) == "-a"
  expect said(feeds.listen("ann", "a")) == "ann:waiting"
  expect refuse(edit feeds, "a") == "ann:live"
  expect said(feeds.leave("ann")) == "" and feeds.refusals() == ["a"]
  expect said(feeds.retry("a")) == "-a"
}

test "when a wide subscription is revoked, the topics under it get their own" {
  var feeds = live_on([("ann", "a"), ("bo", "ab")])
  expect said(feeds.revoked(each("ab", "unknown"))) == ""
  expect said(feeds.revoked("a")) == "+ab ann:refused bo:interrupted"
  expect accept(edit feeds, "ab") == "bo:resumed"
}

test "a revocation only interrupts the listeners that nothing else covers" {
  var feeds = live_on([("ann", "ab"), ("bo", "ac"), ("cy", "a"), ("di", "b")])
  expect said(feeds.leave("cy")) == "+ab +ac"
  expect accept(edit feeds, "ab") == ""
  expect said(feeds.revoked("a")) == "bo:interrupted"
}

test "a confirmation that arrives after its revocation makes nobody live" {
  var feeds = live_on([])
  _ = feeds.listen("ann", "a")
  expect said(feeds.revoked("a")) == ""
  expect accept(edit feeds, "a") == "ann:refused"
}

test "a revoked subscription isn't open, even if its unsubscribe is then refused" {
  var feeds = live_on([("ann", "a")])
  _ = feeds.leave("ann")
  _ = feeds.listen("ann", "a")
  expect said(feeds.revoked("a")) == ""
  expect refuse(edit feeds, "a") == "+a"
}

test "a listener that changes its topic keeps its old feed until the new one is answered" {
  var feeds = live_on([("ann", "a")])
  expect said(feeds.listen("ann", "b")) == "+b ann:waiting"
  expect said(feeds.listen("ann", "c")) == "+c ann:waiting"
  expect accept(edit feeds, "b") == "-b"
  (answer, outcome) = each((Answer.accepted, "-a ann:live"), (Answer.refused, "-a ann:refused"))
  expect reply(edit feeds, "c", answer) == outcome
}

test "a listener that changes back is live at once" {
  var feeds = live_on([("ann", "a")])
  _ = feeds.listen("ann", "b")
  expect said(feeds.listen("ann", "a")) == "ann:live"
}

test "a listener that leaves while it waits gives up its old feed too" {
  var feeds = live_on([("ann", "a")])
  _ = feeds.listen("ann", "b")
  expect said(feeds.leave("ann")) == "-a"
}

type Name = ann | bo | cy
type Prefix = a | ab | b

type Step =
  | listen(Name, Prefix)
  | answer(Prefix, Answer)
  | time_out(Prefix)
  | revoke(Prefix)
  | retry(Prefix)
  | reconnect

test "nothing is kept once every listener has left and the server has agreed" (steps: List<Step>) {
  var feeds = live_on([])
  for step in steps {
    match step {
      :listen(name, prefix) => _ = feeds.listen(name.name, prefix.name)
      :answer(prefix, answer) => if feeds.unanswered(prefix.name) is some(command) {
        _ = feeds.answered(command.id, answer)
      }
      :time_out(prefix) => if feeds.unanswered(prefix.name) is some(command) {
        _ = feeds.timed_out(command.id)
      }
      :revoke(prefix) => _ = feeds.revoked(prefix.name)
      :retry(prefix) => _ = feeds.retry(prefix.name)
      :reconnect => _ = feeds.connected()
    }
  }

  for name in Name.all { _ = feeds.leave(name.name) }
  for prefix in Prefix.all {
    _ = feeds.retry(prefix.name)
    while feeds.unanswered(prefix.name) is not none { _ = accept(edit feeds, prefix.name) }
  }

  expect feeds.planner.index.topic_ids() == [] and feeds.planner.coverage == Coverage.new()
  expect feeds.planner.carriers == Roster<TopicId, TopicId>.new()
}

fn always_covers(_wide: Text, _narrow: Text) -> Bool { true }

test "of two topics that cover each other, only one is subscribed to" {
  var feeds = Feeds.new(always_covers)
  _ = feeds.listen("ann", "a")
  _ = feeds.listen("bo", "b")
  expect said(feeds.connected()) == "+a"
  expect accept(edit feeds, "a") == "ann:live bo:live"
  expect said(feeds.leave("ann")) == "+b"
  expect accept(edit feeds, "b") == "-a"
}

// "a" covers "ab", which covers "abc", but "a" doesn't cover "abc".
fn is_parent(wide: Text, narrow: Text) -> Bool {
  narrow.starts_with(wide) and narrow.size == wide.size + 1
}

test "covering isn't taken to be transitive" {
  var feeds = Feeds.new(is_parent)
  for topic in ["a", "ab", "abc"] { _ = feeds.listen(topic, topic) }
  expect said(feeds.connected()) == "+a +abc"
}
