# Notes

## Open questions
None.

## Rules that must always hold
"I" am a listener. README.md explains the terms, and says under Limits what these rules rely on.

1. I'm only called live while a subscription that the server confirmed, on this connection, covers
   my topic.
2. No topic has two unanswered commands. One that has timed out is still unanswered.
3. Once I'm live, nothing that other listeners do interrupts me, and nor does a timeout.
4. I'm told whenever I start or stop being live, and whenever I may have missed something. That's
   after a gap, and when a loss is reported while I'm live, however late, on any topic that covers
   mine.
5. Just after a subscribe is reported to have timed out, I'm only waiting under its topic if some
   other command that covers mine is on its way.
6. Once the server has answered everything, even after a reconnect, I'm live unless it refused my
   own topic. No subscription is open then that nobody needs, unless the server refused to close it.
7. While I stay live on a topic, I get each message under it exactly once, however many
   subscriptions cover it, and however they widen or narrow. I never get a message that I didn't ask
   for, or any after I leave.

## Other rules
- A listener under a wider topic that's wanted and still opening waits for that, and gets its own
  subscription only if that's refused or given up.
- A wider subscription that's only kept open for a listener whose own topic is refused doesn't stand
  in for the other topics under it. They still get their own, so the server may send two copies.
- Of two wanted topics that cover each other, only one is subscribed to.
- `connected()` with a connection up counts as losing that one first.
- A reconnect doesn't restore an old feed, but any subscription that comes to cover it is kept open
  for as long as its listener waits.
- A subscribe that was revoked while unanswered can time out too.
- The order of the notices in one update is repeatable, but means nothing.
