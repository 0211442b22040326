# Notes

## Open questions
- **What does a refused unsubscribe mean?** SPEC.md doesn't say. We take it that the server changed
  nothing, so the subscription counts as confirmed again.
- **When is a refused command sent again?** SPEC.md gives no timers, so only when the app asks, or
  on the next connection.
- **Is a listener that changes its own topic "already live"?** Not for the new topic, unless a
  confirmed subscription covers that. But its old feed stays open while it waits.

## Rules that must always hold
1. I'm only called live while a subscription that the server confirmed, on this connection, covers
   my topic.
2. No topic has two unanswered commands.
3. Once I'm live, nothing that other listeners do interrupts me.
4. I'm told whenever I start or stop being live, and after a gap I'm told that I may have missed
   something.
5. Once the server has answered everything, even after a reconnect, I'm live unless it refused my
   own topic.
6. Once the server has answered everything, no subscription is open that nobody needs, unless the
   server refused to close it.

## Other rules
- A listener under a wider topic that's wanted and still opening waits for that, and gets its own
  subscription only if that's refused or given up. When a topic over it is refused or revoked, it
  only goes on waiting for one that's strictly narrower than that.
- A listener whose own topic is refused stays live while a wider subscription covers it, and that
  one is kept open for it. Other topics under it still get their own, so they may see duplicates.
- A refused subscribe is forgotten when the topic's last listener leaves, so the next one asks again.
- Of two wanted topics that cover each other, only one is subscribed to.
- `connected()` with a connection up counts as losing that one first.
- A listener that changes its topic starts afresh: it's told `:live` there, and never `:resumed`.
  Its old feed is given up once it's live or refused.
- The order of the notices in one update is repeatable, but means nothing.
