// Gives each listener at most one topic, and finds either one from the other.

pub type Roster<Listener: Key + Copy + Owned, Topic: Key + Copy + Owned> {
  topics: Map<Listener, Topic>,
  // Only topics that have a listener are kept.
  listeners: Map<Topic, Set<Listener>>,
}

pub fn Roster.new() -> Roster<Listener, Topic> { Roster { topics: Map(), listeners: Map() } }

pub fn Roster.topic_of(self, listener: Listener) -> Topic? { try @topics.get(listener) }

pub fn Roster.has_topic(self, topic: Topic) -> Bool { @listeners.has(topic) }

pub fn Roster.listeners_of(self, topic: Topic) -> List<Listener> {
  listeners = @listeners.get(topic) else return []
  listeners.keys()
}

pub fn Roster.put(edit self, listener: Listener, topic: Topic) {
  _ = @remove(listener)
  @topics[listener] = topic
  @listeners.get_or_insert(topic, Set()).add(listener)
}

// Returns the topic that the listener had.
pub fn Roster.remove(edit self, listener: Listener) -> Topic? {
  topic = try @topics.swap_remove(listener)
  @listeners[topic].swap_remove(listener)
  if @listeners[topic].is_empty() { @listeners.swap_remove(topic) }
  topic
}
