// Gives each listener at most one topic, and finds either one from the other.

pub type Roster<Listener: Key + Copy + Owned, Topic: Key + Copy + Owned> {
  topics: Map<Listener, Topic>,
  listeners: Map<Topic, Set<Listener>>,
}
  claim every listener, topic in @topics {
    @listeners.get(topic) is some(listeners) and listeners.has(listener)
  }
  claim every topic, listeners in @listeners {
    not listeners.is_empty() and every listener in listeners { @topics.get(listener) == topic }
  }

pub fn Roster.new() -> Roster<Listener, Topic> { Roster { topics: Map(), listeners: Map() } }

pub fn Roster.topic_of(self, listener: Listener) -> Topic? { try @topics.get(listener) }

pub fn Roster.has_topic(self, topic: Topic) -> Bool {
  claim result == any listener: Listener { @topic_of(listener) == topic }

  // A topic's first listener is the one that the claim says exists.
  prove if @listeners.get(topic) is some(listeners) { @topic_of(listeners.key_at(0)) == topic }
  @listeners.has(topic)
}

pub fn Roster.listeners_of(self, topic: Topic) -> List<Listener> {
  claim every listener: Listener { result.has(listener) == (@topic_of(listener) == topic) }
  claim result.all_distinct(listener => listener)

  listeners = @listeners.get(topic) else return []
  listeners.keys()
}

pub fn Roster.put(edit self, listener: Listener, topic: Topic) {
  claim @topic_of(listener) == topic
  claim every other: Listener {
    other == listener or @topic_of(other) == (old self).topic_of(other)
  }

  _ = @remove(listener)
  @topics[listener] = topic
  @listeners.get_or_insert(topic, Set()).add(listener)
}

// Returns the topic that the listener had.
pub fn Roster.remove(edit self, listener: Listener) -> Topic? {
  claim result == (old self).topic_of(listener) and @topic_of(listener) is none
  claim every other: Listener {
    other == listener or @topic_of(other) == (old self).topic_of(other)
  }

  topic = try @topics.swap_remove(listener)
  @listeners[topic].swap_remove(listener)
  if @listeners[topic].is_empty() { @listeners.swap_remove(topic) }
  topic
}
