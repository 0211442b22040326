# Notes

## Open questions
- **What does a refused unsubscribe mean?** SPEC.md doesn't say. We take it that the server changed
  nothing, so the subscription counts as confirmed again.
- **When is a refused command sent again?** SPEC.md gives no timers, so only when the app asks, or
  on the next connection.
- **Is a listener that changes its own topic "already live"?** Not for the new topic, unless a
  confirmed subscription covers that. But its old feed stays open while it waits. It isn't told if
  that feed is lost meanwhile, and loses it if the new topic is refused. We could instead tell it
  `:resumed` after such a gap, and leave it on its old topic after a refusal.
- **Can a server repeat a revocation, or send it out of order?** We take it that it can't. If it
  does, the topic's next subscription counts as refused, and stays open on the server until the
  connection ends. Telling them apart needs `revoked` to take the subscribe's id, which not every
  server gives. Or we could unsubscribe after every revocation, at the cost of a command each.
- **Should a reconnect restore a wider subscription that nobody wants any more?** We don't. So a
  listener that was only live through it, with its own topic refused, ends up refused. We could
  instead ask for the wider topic again, though no listener has it.
- **Can `covers` go one way round a ring,** with a over b, b over c and c over a, and none the other
  way? It's accepted. But if all three are refused, and retried faster than the server answers, a
  listener under all three can wait for ever. We could instead ask for every topic under a refused
  one at once, which would send far more than the covering set.

## Rules that must always hold
1. I'm only called live while a subscription that the server confirmed, on this connection, covers
   my topic.
2. No topic has two unanswered commands.
3. Once I'm live, nothing that other listeners do interrupts me.
4. I'm told whenever I start or stop being live, and after a gap I'm told that I may have missed
   something.
5. Once the server has answered everything, even after a reconnect, I'm live unless it refused my
   own topic.
6. Once the server has answered everything, no subscription is open that nobody needs, unless the
   server refused to close it.

## Other rules
- A listener under a wider topic that's wanted and still opening waits for that, and gets its own
  subscription only if that's refused or given up. When a topic over it is refused or revoked, it
  only goes on waiting for one that's strictly narrower than that.
- A listener whose own topic is refused stays live while a wider subscription covers it, and that
  one is kept open for it. Other topics under it still get their own, so they may see duplicates.
- A refused subscribe is forgotten when the topic's last listener leaves, so the next one asks again.
- Of two wanted topics that cover each other, only one is subscribed to.
- `connected()` with a connection up counts as losing that one first.
- A listener that changes its topic starts afresh: it's told `:live` there, and never `:resumed`.
  Its old feed is given up once it's live or refused. A reconnect doesn't restore that feed, but any
  subscription that comes to cover it is kept open until then.
- The order of the notices in one update is repeatable, but means nothing.
