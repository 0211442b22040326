# Reviews

## 2027-01-07, at 157227e
One bug, in speed. I saw no wrong command, notice or recipient, and no panic.

### Bug: one listener on a widely covered topic makes every reconnect take minutes
**Input.** A topic is a watchlist of one or two symbols, and covers the lists that it includes. There
are 40,000 watchlists that share one popular symbol, and one listener wants that symbol alone.

```stet
fn covers(wide: (Int, Int), narrow: (Int, Int)) -> Bool {
  (narrow.0 == wide.0 or narrow.0 == wide.1) and (narrow.1 == wide.0 or narrow.1 == wide.1)
}

var feeds = Subscriptions<Int, (Int, Int)>.new(covers)
for i in 1..=40_000 { _ = feeds.listen(i, (0, i)) }
_ = feeds.listen(-1, (0, 0))  // Leave this line out to compare.
for command in feeds.connected().commands { _ = feeds.answered(command.id, :accepted) }  // Time this.
```

**The right answer** is well under a second. The extra listener adds no command, and just one stored
pair for each watchlist. README.md says that the package suits tens of thousands of topics unless
they all nest inside each other, and here no watchlist covers another. It gives about 50 ms for
restoring 10,000.

**What it did,** in a release build. The first connection and each later one take about as long, and
listeners wait meanwhile for their answers to be handled.

| Watchlists | Without that listener | With it |
|-|-|-|
| 10,000 | 11 ms | 6.7 s |
| 40,000 | 53 ms | 107 s |

### Slow, but short of a bug
Narrow one wide subscription to topics 0 to 39,999, as test/narrowing.stet does, and refuse just the
last. The others then leave, and each unsubscribe is accepted. Newest first, that takes 41 ms. With
each pair swapped (39,998, 39,996, 39,997, 39,994, 39,995, …) it takes 15 s. That test allows 5 s
"in whatever order", but doesn't try this one.

### For the owner to decide
I tried each of these gaps. README.md or NOTES.md allows them, but they could hurt a user.
1. **A subscribe that's never answered blocks its topic for the whole connection** (NOTES.md's two
   open questions). After "fx/" times out, `retry("fx/")` returns nothing, however often it's called,
   though the ticket lists the topic so that a retry finds it. That outlasts its listeners: a chart
   that's live on "news/top" and later moves to "fx/" is refused at once, and loses "news/top". The
   only way out is to drop the connection, which the ticket set out to avoid.
2. **Such topics pile up.** One listener that tried 40,000 topics, none of them answered, left them
   all in use. A message about a topic that nobody has then took 0.1 ms, as each is tested.
3. **A slow unsubscribe still holds up a screen.** The last listener leaves "fx/eur", and another
   joins before the answer. It waits, no timeout frees it, and `refusals()` doesn't show its topic.
4. **A timeout ends a working feed when a listener widens.** chart is live on "fx/eur" and changes to
   "fx/", which times out. "fx/eur" is closed, so chart gets nothing until the late acceptance. The
   ticket asks for this, but slow wide subscribes are its main case.
5. **A reconnect can cost a live listener its feed.** chart is live through a "fx/" that nobody has
   any more, since its own subscribe timed out. The next connection only asks for chart's own topic,
   and if that times out again, chart is refused. This was settled for refusals, before timeouts.

These three were settled earlier, and still happen:
- A repeated revocation refuses the topic's next subscription, which is never closed.
- A waiting listener isn't told when its old feed drops messages or is revoked.
- A listener under a ring of three refused and retried topics was still waiting after 3,000 answers.
  Timeouts don't free it, if the late refusals come too.

### What else I tried
All from programs that import the package, which aren't committed.
- 600,000 random calls with no timeout, over subsets and random relations, gave the same commands,
  notices, refusals and recipients as the version before timeouts (f83dea3).
- In as many calls with timeouts, each report that returned anything returned just what a refusal
  would have.
- Optional, tuple, List, Bool and ranged types as listeners and topics, empty topics and extreme ids.
  They work, and the program can be released.
- 900 nested topics that time out or are refused in turn, are retried, or are accepted late in either
  order. None took over 6 s.
- Three slips in a copy, to see what the prover catches. It rejects a `recipients` that returns
  nobody, though it calls those claims weak, and a false claim about a timeout's notices. But a
  direct call of the app's `covers` for a message about a topic in use passes every claim.
