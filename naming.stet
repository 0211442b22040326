// Turns the app's topics into the planner's ids, and back.

part of subscriptions

// Returns none for a topic that isn't in use.
fn Subscriptions.id_of(self, topic: Topic) -> TopicId? { @planner.index.catalog.id_of(topic) }

fn Subscriptions.named(self, update: Update<Listener, TopicId>) -> Update<Listener, Topic> {
  catalog = @planner.index.catalog
  Update {
    commands: update.commands.map(command => {
      Command { id: command.id, action: command.action, topic: catalog.topic(command.topic) }
    }),
    notices: update.notices.map(notice => {
      Notice { listener: notice.listener, topic: catalog.topic(notice.topic), news: notice.news }
    }),
  }
}

fn name_recipients<Listener: Key + Copy + Owned, Topic: Key + Copy + Owned>(
  catalog: Catalog<Topic>,
  recipients: [Recipient<Listener, TopicId>],
) -> List<Recipient<Listener, Topic>> {
  recipients.map(recipient => {
    Recipient { listener: recipient.listener, topic: catalog.topic(recipient.topic) }
  })
}

// The topic that has this id, if there is one.
spec fn Subscriptions.topic_with(self, id: TopicId?) -> Topic? {
  if id is some(known) and @planner.index.catalog.has(known) {
    @planner.index.catalog.topic(known)
  } else {
    none
  }
}
