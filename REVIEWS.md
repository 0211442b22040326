# Reviews

## 2027-01-07, at 157227e
One bug, in speed. I saw no wrong command, notice or recipient, and no panic.

### Bug: one listener on a widely covered topic makes every reconnect take minutes
**Input.** A topic is a watchlist of one or two symbols, and covers the lists that it includes. There
are 40,000 watchlists that share one popular symbol, and one listener wants that symbol alone.

```stet
fn covers(wide: (Int, Int), narrow: (Int, Int)) -> Bool {
  (narrow.0 == wide.0 or narrow.0 == wide.1) and (narrow.1 == wide.0 or narrow.1 == wide.1)
}

var feeds = Subscriptions<Int, (Int, Int)>.new(covers)
for i in 1..=40_000 { _ = feeds.listen(i, (0, i)) }
_ = feeds.listen(-1, (0, 0))  // Leave this line out to compare.
for command in feeds.connected().commands { _ = feeds.answered(command.id, :accepted) }  // Time this.
```

**The right answer** is well under a second. The extra listener adds no command, and just one stored
pair for each watchlist. README.md says that the package suits tens of thousands of topics unless
they all nest inside each other, and here no watchlist covers another. It gives about 50 ms for
restoring 10,000.

**What it did,** in a release build. The first connection and each later one take about as long, and
listeners wait meanwhile for their answers to be handled.

| Watchlists | Without that listener | With it |
|-|-|-|
| 10,000 | 11 ms | 6.7 s |
| 40,000 | 53 ms | 107 s |

### Slow, but short of a bug
Narrow one wide subscription to topics 0 to 39,999, as test/narrowing.stet does, and refuse just the
last. The others then leave, and each unsubscribe is accepted. Newest first, that takes 41 ms. With
each pair swapped (39,998, 39,996, 39,997, 39,994, 39,995, …) it takes 15 s. That test allows 5 s
"in whatever order", but doesn't try this one.

### For the owner to decide
I tried each of these gaps. README.md or NOTES.md allows them, but they could hurt a user.
1. **A subscribe that's never answered blocks its topic for the whole connection** (NOTES.md's two
   open questions). After "fx/" times out, `retry("fx/")` returns nothing, however often it's called,
   though the ticket lists the topic so that a retry finds it. That outlasts its listeners: a chart
   that's live on "news/top" and later moves to "fx/" is refused at once, and loses "news/top". The
   only way out is to drop the connection, which the ticket set out to avoid.
2. **Such topics pile up.** One listener that tried 40,000 topics, none of them answered, left them
   all in use. A message about a topic that nobody has then took 0.1 ms, as each is tested.
3. **A slow unsubscribe still holds up a screen.** The last listener leaves "fx/eur", and another
   joins before the answer. It waits, no timeout frees it, and `refusals()` doesn't show its topic.
4. **A timeout ends a working feed when a listener widens.** chart is live on "fx/eur" and changes to
   "fx/", which times out. "fx/eur" is closed, so chart gets nothing until the late acceptance. The
   ticket asks for this, but slow wide subscribes are its main case.
5. **A reconnect can cost a live listener its feed.** chart is live through a "fx/" that nobody has
   any more, since its own subscribe timed out. The next connection only asks for chart's own topic,
   and if that times out again, chart is refused. This was settled for refusals, before timeouts.

These three were settled earlier, and still happen:
- A repeated revocation refuses the topic's next subscription, which is never closed.
- A waiting listener isn't told when its old feed drops messages or is revoked.
- A listener under a ring of three refused and retried topics was still waiting after 3,000 answers.
  Timeouts don't free it, if the late refusals come too.

### What else I tried
All from programs that import the package, which aren't committed.
- 600,000 random calls with no timeout, over subsets and random relations, gave the same commands,
  notices, refusals and recipients as the version before timeouts (f83dea3).
- In as many calls with timeouts, each report that returned anything returned just what a refusal
  would have.
- Optional, tuple, List, Bool and ranged types as listeners and topics, empty topics and extreme ids.
  They work, and the program can be released.
- 900 nested topics that time out or are refused in turn, are retried, or are accepted late in either
  order. None took over 6 s.
- Three slips in a copy, to see what the prover catches. It rejects a `recipients` that returns
  nobody, though it calls those claims weak, and a false claim about a timeout's notices. But a
  direct call of the app's `covers` for a message about a topic in use passes every claim.

## 2027-01-07, second review, at d1f4d2b
I looked where the first didn't: large topics, the cost of messages, memory, and the limits on
messages. Two more bugs, both in cost. I saw no wrong command, notice or recipient, and no panic.
Every figure is from a release build of a program that imports the package.

### Bug 1: one listener on a list of 10,000 symbols takes 7.7 GB
**Input.** A topic is a list of symbols, and covers the lists that it includes. Each symbol has a
listener of its own, and a board listens to the whole list.

```stet
fn includes(wide: List<Text>, narrow: List<Text>) -> Bool {
  narrow.size <= wide.size and narrow.all(symbol => wide.has(symbol))
}

symbols = List.filled_by(10_000, i => "SYM{i}")
var feeds = Subscriptions<Int, List<Text>>.new(includes)
for i, symbol in symbols { _ = feeds.listen(i, [symbol]) }
_ = feeds.listen(-1, symbols)  // Leave this line out to compare.
for _ in 0..2 {
  for command in feeds.connected().commands { _ = feeds.answered(command.id, :accepted) }
}

for command in feeds.leave(-1).commands { _ = feeds.answered(command.id, :accepted) }
```

**The right answer** is tens of megabytes, and a reconnect in well under a second. The board's topic
has under 100 KB of text, and adds one pair for each symbol. README.md allows any type of key as a
topic and says that this many topics suit the package. It gives about 50 ms for restoring 10,000, and
for replacing one wide subscription with them. It sets no limit on a topic's size.

**What it did.** Memory grows with the square of the list, so a smaller machine would run out.

| Symbols | Peak memory | Each connection | The board leaves |
|-|-|-|-|
| 10,000, without the board | 20 MB | 41 ms | |
| 1,000 | 80 MB | 60 ms | 110 ms |
| 4,000 | 1.2 GB | 1 s | 2.3 s |
| 10,000 | 7.7 GB | 6.2 s | 18 s |

With `Frozen<List<Text>>` topics, 10,000 take under 20 MB, but a connection still takes 3.3 s.

### Bug 2: 100 messages about a widely shared symbol take three minutes
**Input.** The first review's watchlists and `covers`, without its extra listener. The server sends a
copy through each subscription that matches, and the app reports every copy, as README.md asks.

```stet
var feeds = Subscriptions<Int, (Int, Int)>.new(covers)
for i in 1..=10_000 { _ = feeds.listen(i, (0, i)) }
for command in feeds.connected().commands { _ = feeds.answered(command.id, :accepted) }
for _ in 0..100 {  // Time this.
  for i in 1..=10_000 { _ = feeds.recipients((0, 0), through: (0, i)) }
}
```

**The right answer** is about a second at most. That's a million copies for one listener each, and
README.md gives a second for a million that go to 11 each. The same number of copies about each
list's own topic, `(0, i)`, take 0.1 s.

**What it did.** The recipients are right, but each message costs the square of its number of copies.
A listener on `(0, 0)`, which puts that topic in use, hardly helps.

| Watchlists | Messages | No subscription named | Every copy | Every copy, topic in use |
|-|-|-|-|-|
| 1,000 | 100 | 6 ms | 0.9 s | 0.9 s |
| 10,000 | 100 | 46 ms | 172 s | 132 s |
| 40,000 | 1 | 4 ms | 25 s | 19 s |

### More on the first review's bug, which is still there
- It slows leaving too. With its one listener on the shared symbol, closing 10,000 watchlists takes
  11 s.
- It grows with that symbol's listeners. Connecting 1,000 watchlists takes 85 ms with one, and 1.1 s
  with 100,000.

### For the owner to decide
I tried each of these gaps, which README.md or NOTES.md allows. In the first three, chart is live on
"fx/eur", board's "fx/" has just been accepted, and the unsubscribe of "fx/eur" is unanswered.
1. **A loss that's found as a subscription ends tells nobody.** "fx/eur" drops a message, and the copy
   through "fx/" goes to board alone. The app learns of it from the unsubscribe's answer, and reports
   the answer and then the loss. chart has stayed live, has missed the message and isn't told. The
   same happens after a revocation. README.md doesn't advise reporting the loss first.
2. **An answer between two copies repeats a message or drops it, with no notice.** chart gets the copy
   through "fx/eur", the unsubscribe is accepted, and it gets the one through "fx/" too. If the copy
   through "fx/" comes first and the answer cuts off the other, it gets none.
3. **A listener that widens between two copies can count a trade twice.** chart gets the copy through
   "fx/eur", changes to "fx/" and gets the other. In the other order it gets neither. It's live
   throughout, and its `:live` warns of a gap but not of a repeat.
4. **A snapshot that's sent just before the acceptance goes to nobody.** The listener is then told
   `:live`, and has to fetch it some other way.
5. **Steady churn keeps a wide subscription open that nobody has.** board leaves "fx/" while a list
   scrolls, so each new row joins just before the last row's subscribe is accepted. After 10,000 rows
   "fx/" was still open, and sending everything, for five or six rows at a time.
6. **Two slips by the app make a listener live with no subscription.** One is looking up a repeated
   reply with `unanswered(topic)`. The other is reporting "no such subscription" as `:refused`.

### What else I tried
None of these programs is committed.
- Two million random calls gave the same commands, notices, refusals and recipients for Int as for
  five types that own memory: Text (empty, accented and with NULs), lists, optionals, Frozen lists
  and a recursive variant. They included timeouts and losses, which aren't proved for those types,
  and copies of the whole value that were then changed.
- Two million listeners came and went on ever new topics, with refusals, timeouts and messages.
  Memory stayed under 20 MB.
- 40,000 Text topics, with README.md's `covers`, take 6 s to add.
- Programs release and run with a `covers` that's always true, always false, can panic or holds a
  Map, with array, Duration and bounded Text topics, and under `must only panic explicitly`. One that
  says `must not panic` can't be released, which README.md doesn't promise.
