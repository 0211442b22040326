// A trading screen whose panels share one price server. "fx/" covers "fx/eur" and "fx/jpy".

import subscriptions { Answer, Command, News, Subscriptions, Update }

// A real app would write each command to its socket. This one queues them for a pretend server.
type App { feeds: Subscriptions<Text, Text>, sent: Deque<Command<Text>> = Deque() }

fn covers(wide: Text, narrow: Text) -> Bool { wide.ends_with("/") and narrow.starts_with(wide) }

// Every call's update goes through here.
fn App.apply(edit self, update: Update<Text, Text>) {
  for command in update.commands {
    Console.print("  send #{command.id}: {command.action.name} {command.topic}")
    @sent.push_back(command)
  }

  for notice in update.notices {
    Console.print("  tell {notice.listener}: {notice.topic} {describe(notice.news)}")
  }
}

table describe(news: News) -> Str {
  :waiting     => "is loading"
  :live        => "is live"
  :interrupted => "is out of date"
  :resumed     => "is live again, so reload what you missed"
  :refused     => "isn't available"
  :missed      => "has a gap, so reload it"
}

// The server answers all that it's been sent, and refuses anything about bonds.
fn App.hear_from_server(edit self) {
  while @sent.pop_front() is some(command) {
    answer: Answer = if command.topic.starts_with("bonds/") { :refused } else { :accepted }
    Console.print("  server: #{command.id} {answer.name}")
    @apply(@feeds.answered(command.id, answer))
  }
}

fn main() {
  var app = App { feeds: Subscriptions<Text, Text>.new(covers) }
  app.apply(app.feeds.connected())

  Console.print("A chart opens.")
  app.apply(app.feeds.listen("chart", "fx/eur"))
  app.hear_from_server()

  Console.print("A board of every currency opens, and its feed takes over.")
  app.apply(app.feeds.listen("board", "fx/"))
  app.hear_from_server()

  Console.print("The connection drops, and comes back.")
  app.apply(app.feeds.disconnected())
  app.sent.clear()
  app.apply(app.feeds.connected())
  app.hear_from_server()

  Console.print("The board switches to bonds. The chart never notices.")
  app.apply(app.feeds.listen("board", "bonds/"))
  app.hear_from_server()

  Console.print("The server ends the chart's feed, and the board is closed.")
  app.apply(app.feeds.revoked("fx/eur"))
  app.apply(app.feeds.leave("board"))

  Console.print("A little later, a timer tries again whatever was refused.")
  for topic in app.feeds.refusals() { app.apply(app.feeds.retry(topic)) }
  app.hear_from_server()
}
