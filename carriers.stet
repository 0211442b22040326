// Decides who gets each copy of a message.
//
// A needed topic has a carrier while a confirmed subscription covers it. That's one subscription
// that covers the topic, and its listeners only get the copies that come through that one.

part of planner

// Call this when a topic gets a listener, or a subscription over it changes. A carrier is kept for
// as long as it's sending, even while it's being closed. A listener can start that closing between
// two copies of a message, and a switch then would drop the message or repeat it.
internal fn Planner.update_carrier(edit self, topic: Topic, status: Status) {
  if status != :live {
    @carriers.swap_remove(topic)
    return
  }

  if @carriers.get(topic) is some(carrier) and @session.is_sending(carrier) { return }
  for wide in @index.covering(topic) {
    if @session.is_confirmed(wide) {
      @carriers[topic] = wide
      return
    }
  }
}

internal fn Planner.recipients(
  self,
  about: Topic,
  through: Topic?,
) -> List<Recipient<Listener, Topic>> {
  var topics = @index.find_covering(about)
  topics.retain(topic => @takes_copy(topic, through))
  @audience.recipients(topics)
}

fn Planner.takes_copy(self, topic: Topic, through: Topic?) -> Bool {
  @carriers.get(topic) is some(carrier) and (through is none or through == carrier)
}
