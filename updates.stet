// How each call makes what it returns. The planner answers by ids, and the app is given topics.
//
// A call that changes something ends in follow_up or settle. The claims on Subscriptions don't hold
// until then, so those take the planner alone. `before` is the state in which the call began, which
// only the proofs use.

part of subscriptions

// Ends a call that has changed where these topics stand with the server.
fn follow_up<Listener: Key + Copy + Owned, Topic: Key + Copy + Owned>(
  edit planner: Planner<Listener, Topic>,
  changed: Set<TopicId>,
  before: ProofOnly<Subscriptions<Listener, Topic>>,
) -> Update<Listener, Topic> {
  proved require planner.has_only_new_phases(before.planner, changed)
  claim (Subscriptions { planner }).has_followed_up(before, old planner.session, changed, result)

  proof ready_to_follow_up(before.planner, planner, changed)
  by_id = planner.follow_up(changed)
  update = with_topics(planner.index.catalog, by_id)
  proof rest_is_sound(planner)
  proof follow_up_by_topic(before, old planner, Subscriptions { planner }, changed, by_id, update)
  update
}

// Ends a call in which a listener has joined or left.
fn settle<Listener: Key + Copy + Owned, Topic: Key + Copy + Owned>(
  edit planner: Planner<Listener, Topic>,
  take move: Move<Listener>,
  before: ProofOnly<Subscriptions<Listener, Topic>>,
) -> Update<Listener, Topic> {
  proved require planner.has_made(move, before.planner)
  claim (Subscriptions { planner }).has_settled(before, old planner, result)

  by_id = Update { commands: planner.settle(move.changed), notices: move.notices }
  update = with_topics(planner.index.catalog, by_id)
  proof rest_is_sound(planner)
  proof settle_by_topic(before, old planner, Subscriptions { planner }, by_id, update)
  update
}

// Returns none for a topic that isn't in use.
fn Subscriptions.id_of(self, topic: Topic) -> TopicId? { @planner.index.catalog.id_of(topic) }

// The same update, with each id's topic in its place.
fn with_topics<Listener: Key + Copy + Owned, Topic: Key + Copy + Owned>(
  catalog: Catalog<Topic>,
  update: Update<Listener, TopicId>,
) -> Update<Listener, Topic> {
  proved require every command in update.commands { catalog.has(command.topic) }
  proved require every notice in update.notices { catalog.has(notice.topic) }
  claim are_same_commands(catalog, result.commands, update.commands)
    and result.commands.size == update.commands.size
  claim are_same_notices(catalog, result.notices, update.notices)
    and result.notices.size == update.notices.size

  Update {
    commands: update.commands.map(command => {
      Command {
        id: command.id,
        action: command.action,
        topic: catalog.topic_of_used(command.topic),
      }
    }),
    notices: update.notices.map(notice => {
      Notice {
        listener: notice.listener,
        topic: catalog.topic_of_used(notice.topic),
        news: notice.news,
      }
    }),
  }
}

fn recipients_with_topics<Listener: Key + Copy + Owned, Topic: Key + Copy + Owned>(
  catalog: Catalog<Topic>,
  recipients: [Recipient<Listener, TopicId>],
) -> List<Recipient<Listener, Topic>> {
  proved require every recipient in recipients { catalog.has(recipient.topic) }
  claim if recipients.all_distinct(found => found.listener) {
    result.all_distinct(found => found.listener)
  }

  claim every found in result {
    catalog.id_of(found.topic) is some(topic_id)
      and recipients.has(Recipient { listener: found.listener, topic: topic_id })
  }

  claim every recipient in recipients {
    catalog.topic_of(recipient.topic) is some(topic)
      and result.has(Recipient { listener: recipient.listener, topic })
  }

  recipients.map(recipient => {
    Recipient { listener: recipient.listener, topic: catalog.topic_of_used(recipient.topic) }
  })
}

// Whether these are the same commands, with each id's topic in its place.
spec fn are_same_commands<Topic: Key + Copy + Owned>(
  catalog: Catalog<Topic>,
  by_topic: [Command<Topic>],
  commands: [Command<TopicId>],
) -> Bool {
  opaque

  by_topic.size == commands.size and every i, command in commands {
    by_topic[i].id == command.id
      and by_topic[i].action == command.action
      and catalog.topic_of(command.topic) == by_topic[i].topic
  }
}

spec fn are_same_notices<Listener: Key + Copy + Owned, Topic: Key + Copy + Owned>(
  catalog: Catalog<Topic>,
  by_topic: [Notice<Listener, Topic>],
  notices: [Notice<Listener, TopicId>],
) -> Bool {
  opaque

  by_topic.size == notices.size and every i, notice in notices {
    by_topic[i].listener == notice.listener
      and by_topic[i].news == notice.news
      and catalog.topic_of(notice.topic) == by_topic[i].topic
  }
}
