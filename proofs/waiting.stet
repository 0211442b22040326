// Why the planner's rule for the topics under a refused one holds for their listeners too.

part of subscriptions

proof fn waits_have_narrowed<Listener: Key + Copy + Owned, Topic: Key + Copy + Owned>(
  feeds: Subscriptions<Listener, Topic>,
  refused: Topic,
) {
  claim if feeds.is_connected()
      and feeds.id_of(refused) is some(id)
      and feeds.planner.strands_none(id) {
    feeds.has_narrowed_waits(refused)
  }

  prove every listener: Listener {
    if feeds.status(listener) == :waiting and feeds.topic_of(listener) is some(own) {
      feeds.covers(own, own)
        and feeds.is_wanted(own)
        and (feeds.unanswered(own) is not none or feeds.standing(own) == :closed)
    }
  }
}
