// What the tests that go through a case by hand have in common.

import subscriptions { Answer, Subscriptions, Update }

pub type Feeds = Subscriptions<Text, Text>

// "fx/" covers "fx/eur". "a" covers "ab", which covers "abc".
pub fn covers(wide: Text, narrow: Text) -> Bool { narrow.starts_with(wide) }

// Connects with these listeners, and accepts every command.
pub fn live_on(interests: [(Text, Text)]) -> Feeds {
  var feeds = Feeds.new(covers)
  for (listener, topic) in interests { _ = feeds.listen(listener, topic) }
  for command in feeds.connected().commands { _ = feeds.answered(command.id, :accepted) }
  feeds
}

// Connects, and then these listeners join in order. Nothing is answered.
pub fn waiting_on(interests: [(Text, Text)]) -> Feeds {
  var feeds = live_on([])
  for (listener, topic) in interests { _ = feeds.listen(listener, topic) }
  feeds
}

// The chart was live on "fx/eur". Now "fx/" is accepted too, and that unsubscribe is unanswered.
pub fn just_widened() -> Feeds {
  var feeds = live_on([("chart", "fx/eur")])
  _ = feeds.listen("board", "fx/")
  _ = accept(edit feeds, "fx/")
  expect is_closing(feeds, "fx/eur")
  feeds
}

// An update in short and in its own order, as in "+fx/eur -fx/ board:refused".
pub fn said(update: Update<Text, Text>) -> Text {
  commands = update.commands.map(command => {
    "{if command.action == :subscribe { "+" } else { "-" }}{command.topic}"
  })

  (commands + update.notices.map(notice => "{notice.listener}:{notice.news.name}")).join(" ")
}

// The id of the topic's unanswered command.
pub fn command_id(feeds: Feeds, topic: Text) -> Int {
  (feeds.unanswered(topic) else panic("no command for {topic} is unanswered")).id
}

pub fn is_closing(feeds: Feeds, topic: Text) -> Bool {
  feeds.unanswered(topic)?.action == :unsubscribe
}

// Answers the topic's unanswered command, and returns what that said.
pub fn reply(edit feeds: Feeds, topic: Text, answer: Answer) -> Text {
  said(feeds.answered(command_id(feeds, topic), answer))
}

pub fn accept(edit feeds: Feeds, topic: Text) -> Text { reply(edit feeds, topic, :accepted) }

pub fn refuse(edit feeds: Feeds, topic: Text) -> Text { reply(edit feeds, topic, :refused) }

// Who gets these copies of one message, and under which topic, as in "board:fx/ chart:fx/eur".
pub fn handed(feeds: Feeds, about: Text, copies: [Text?]) -> Text {
  recipients = copies.flat_map(through => feeds.recipients(about, through))
  recipients.map(recipient => "{recipient.listener}:{recipient.topic}").sorted().join(" ")
}
