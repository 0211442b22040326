# Notes

## Open questions
None.

## Rules that must always hold
1. I'm only called live while a subscription that the server confirmed, on this connection, covers
   my topic.
2. No topic has two unanswered commands. One that has timed out is still unanswered.
3. Once I'm live, nothing that other listeners do interrupts me.
4. I'm told whenever I start or stop being live, and after a gap I'm told that I may have missed
   something.
5. Once the server has answered everything, even after a reconnect, I'm live unless it refused my
   own topic.
6. Once the server has answered everything, no subscription is open that nobody needs, unless the
   server refused to close it.
7. While I stay live on a topic, I get each message under it exactly once, however many
   subscriptions cover it, and however they widen or narrow.
8. I never get a message that I didn't ask for, or any after I leave.
9. If a loss is reported while I'm live, on any topic that covers mine, I'm told, however late the
   report comes.
10. A timeout never interrupts me if I'm live.
11. Just after a subscribe is reported to have timed out, I'm only waiting under its topic if some
    other command that covers mine is on its way.

## Other rules
### Subscriptions
- A refused unsubscribe changed nothing, so the subscription counts as confirmed again.
- A refused command is only sent again when the app asks, or on the next connection.
- A listener under a wider topic that's wanted and still opening waits for that, and gets its own
  subscription only if that's refused or given up. When a topic over it is refused or revoked, it
  only goes on waiting for one that's strictly narrower than that.
- A listener whose own topic is refused stays live while a wider subscription covers it, and that
  one is kept open for it. Other topics under it still get their own, so they may see duplicates.
- A refused subscribe is forgotten when the topic's last listener leaves, so the next one asks again.
- Of two wanted topics that cover each other, only one is subscribed to.
- `connected()` with a connection up counts as losing that one first.
- A reconnect restores what listeners want, and not a wider topic that nobody has. So a listener
  that was only live through one, with its own topic refused, ends up refused.
- A listener that changes its topic starts afresh: it's told `:live` there, and never `:resumed`.
  Its old feed stays open while it waits, and is given up once it's live or refused. It isn't told
  if that feed is lost meanwhile. A reconnect doesn't restore that feed, but any subscription that
  comes to cover it is kept open until then.
- The order of the notices in one update is repeatable, but means nothing.

### Timeouts
- Listeners treat a timed-out subscribe as refused: those on its topic, those under it and those that
  come later. That lasts until it's answered or the connection ends.
- Its topic is among the refusals just while a listener has it. A retry does nothing until it's
  answered, and the topic stays listed.
- A timeout outlasts the topic's last listener, so the next one is refused at once.
- Its late answer counts like any other. An acceptance makes the listeners under it live, and it's
  closed if nobody needs it. A refusal tells nobody `:refused` a second time.
- A subscribe that was revoked while unanswered can time out too.
- A report does nothing if the id is unknown, answered, from an earlier connection, that of an
  unsubscribe or already timed out.

### Messages
- A message is for each live listener whose topic covers the message's. It's also for a waiting one
  whose old topic does, if a confirmed subscription covers that old topic.
- Each of those gets one copy, through a subscription that covers the topic that it's listening
  under. If no subscription is named, they all get it.
- A subscription whose unsubscribe is unanswered is still sending, but makes nobody live. A copy
  through one that's unknown, not yet accepted, revoked or closed goes to nobody.
- A join, a leave, a change of topic or a retry between two copies costs nobody else a message, and
  gives nobody else two. A listener that joins or changes topic then gets at most one of the
  remaining copies. Keeping an old feed counts as staying.
- A timeout between two copies only costs the message to a listener that gives up its old feed.
- Each report of a loss tells `:missed` to the live listeners whose topics it covers, even if that
  subscription has ended or was never open. It tells nobody else, makes no command and changes
  nothing. It tests each topic in use at most once.
- A message about a topic that some listener has never calls `covers`, and isn't slowed by listeners
  or topics that don't cover it. Any other tests each topic in use at most once. None is remembered.

### Limits
- A server mustn't repeat a revocation, or send it out of order. If it does, the topic's next
  subscription counts as refused, and stays open on the server until the connection ends.
- `covers` may go one way round a ring, with a over b, b over c and c over a. But if all three are
  refused, and retried faster than the server answers, a listener under all three can wait for ever.
