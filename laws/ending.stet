// Several laws say what holds once the server has answered everything. This shows that a server
// which keeps answering gets there.

part of proved

// While nothing happens but answers, of any kind and in any order, a topic gets at most two more
// commands. One that's closed and unwanted gets none, so the commands come to an end.
pub fn count_commands(
  edit feeds: Subscriptions<Int, Int>,
  topic: Int,
  answers: [(Int, Answer)],
) -> Int {
  claim result <= 2
  claim if (old feeds).standing(topic) == :closed and not (old feeds).is_wanted(topic) {
    result == 0
  }

  var count = 0
  for (id, answer) in answers {
    invariant count >= 0 and count + commands_left(feeds, topic) <= commands_left(old feeds, topic)

    if is_asked_about(edit feeds, topic, id, answer) { count += 1 }
  }

  count
}

fn is_asked_about(
  edit feeds: Subscriptions<Int, Int>,
  topic: Int,
  id: Int,
  answer: Answer,
) -> Bool {
  claim commands_left(feeds, topic) + (if result { 1 } else { 0 })
    <= commands_left(old feeds, topic)

  commands = feeds.answered(id, answer).commands
  prove feeds.is_wanted(topic) == (old feeds).is_wanted(topic) by {
    wanted_means_listened_to(old feeds, topic)
    wanted_means_listened_to(feeds, topic)
  }

  commands.any(command => command.topic == topic)
}

spec fn commands_left(feeds: Subscriptions<Int, Int>, topic: Int) -> Int {
  match feeds.standing(topic) {
    :closed | :closing | :revoked_while_closing => {
      if feeds.is_wanted(topic) and not feeds.is_served(topic) { 2 } else { 0 }
    }
    :opening | :timed_out | :open => 1
    :refused | :stuck | :revoked_while_opening | :revoked_and_timed_out => 0
  }
}
