// Turns the app's topics into the planner's ids, and back.

part of subscriptions

// Returns none for a topic that isn't in use.
fn Subscriptions.id_of(self, topic: Topic) -> TopicId? { @planner.index.catalog.id_of(topic) }

fn Subscriptions.with_topics(self, update: Update<Listener, TopicId>) -> Update<Listener, Topic> {
  proved require every command in update.commands { @planner.index.has(command.topic) }
  proved require every notice in update.notices { @planner.index.has(notice.topic) }
  claim @are_same_commands(result.commands, update.commands)
    and result.commands.size == update.commands.size
  claim @are_same_notices(result.notices, update.notices)
    and result.notices.size == update.notices.size

  catalog = @planner.index.catalog
  Update {
    commands: update.commands.map(command => {
      Command { id: command.id, action: command.action, topic: catalog.topic(command.topic) }
    }),
    notices: update.notices.map(notice => {
      Notice { listener: notice.listener, topic: catalog.topic(notice.topic), news: notice.news }
    }),
  }
}

fn Subscriptions.recipients_with_topics(
  self,
  recipients: [Recipient<Listener, TopicId>],
) -> List<Recipient<Listener, Topic>> {
  spec catalog = @planner.index.catalog

  proved require every recipient in recipients { catalog.has(recipient.topic) }
  claim if recipients.all_distinct(found => found.listener) {
    result.all_distinct(found => found.listener)
  }

  claim every found in result {
    @id_of(found.topic) is some(topic_id)
      and recipients.has(Recipient { listener: found.listener, topic: topic_id })
  }

  claim every recipient in recipients {
    catalog.name(recipient.topic) is some(topic)
      and result.has(Recipient { listener: recipient.listener, topic })
  }

  recipients.map(recipient => {
    Recipient { listener: recipient.listener, topic: @planner.index.catalog.topic(recipient.topic) }
  })
}

// Whether these are the same commands, with each id's topic in its place.
spec fn Subscriptions.are_same_commands(
  self,
  by_topic: [Command<Topic>],
  commands: [Command<TopicId>],
) -> Bool {
  opaque

  by_topic.size == commands.size and every i, command in commands {
    by_topic[i].id == command.id
      and by_topic[i].action == command.action
      and @planner.index.catalog.name(command.topic) == by_topic[i].topic
  }
}

spec fn Subscriptions.are_same_notices(
  self,
  by_topic: [Notice<Listener, Topic>],
  notices: [Notice<Listener, TopicId>],
) -> Bool {
  opaque

  by_topic.size == notices.size and every i, notice in notices {
    by_topic[i].listener == notice.listener
      and by_topic[i].news == notice.news
      and @planner.index.catalog.name(notice.topic) == by_topic[i].topic
  }
}
