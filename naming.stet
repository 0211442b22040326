// Turns the app's topics into the planner's ids, and back.

part of subscriptions

// Returns none for a topic that isn't in use.
fn Subscriptions.id_of(self, topic: Topic) -> TopicId? { @planner.index.catalog.id_of(topic) }

fn Subscriptions.named(self, update: Update<Listener, TopicId>) -> Update<Listener, Topic> {
  proved require every command in update.commands { @planner.index.has(command.topic) }
  proved require every notice in update.notices { @planner.index.has(notice.topic) }
  claim @names_commands(result.commands, update.commands)
    and result.commands.size == update.commands.size
  claim @names_notices(result.notices, update.notices)
    and result.notices.size == update.notices.size

  catalog = @planner.index.catalog
  Update {
    commands: update.commands.map(command => {
      Command { id: command.id, action: command.action, topic: catalog.topic(command.topic) }
    }),
    notices: update.notices.map(notice => {
      Notice { listener: notice.listener, topic: catalog.topic(notice.topic), news: notice.news }
    }),
  }
}

fn Subscriptions.name_recipients(
  self,
  recipients: [Recipient<Listener, TopicId>],
) -> List<Recipient<Listener, Topic>> {
  spec catalog = @planner.index.catalog

  proved require every recipient in recipients { catalog.has(recipient.topic) }
  claim if recipients.all_distinct(found => found.listener) {
    result.all_distinct(found => found.listener)
  }

  claim every named in result {
    @id_of(named.topic) is some(topic_id)
      and recipients.has(Recipient { listener: named.listener, topic: topic_id })
  }

  claim every recipient in recipients {
    catalog.name(recipient.topic) is some(topic)
      and result.has(Recipient { listener: recipient.listener, topic })
  }

  recipients.map(recipient => {
    Recipient { listener: recipient.listener, topic: @planner.index.catalog.topic(recipient.topic) }
  })
}

// Whether these are the same commands, with each id's topic in its place.
spec fn Subscriptions.names_commands(
  self,
  named: [Command<Topic>],
  commands: [Command<TopicId>],
) -> Bool {
  opaque

  named.size == commands.size and every i, command in commands {
    named[i].id == command.id
      and named[i].action == command.action
      and @planner.index.catalog.name(command.topic) == named[i].topic
  }
}

spec fn Subscriptions.names_notices(
  self,
  named: [Notice<Listener, Topic>],
  notices: [Notice<Listener, TopicId>],
) -> Bool {
  opaque

  named.size == notices.size and every i, notice in notices {
    named[i].listener == notice.listener
      and named[i].news == notice.news
      and @planner.index.catalog.name(notice.topic) == named[i].topic
  }
}
