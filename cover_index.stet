// Remembers which of the topics in use cover which, so that the app's test is only asked about a
// topic when it comes into use.

pub type CoverIndex<Topic: Key + Copy + Owned> {
  test: fn(Topic, Topic) -> Bool,
  wider: Map<Topic, Set<Topic>>,
  narrower: Map<Topic, Set<Topic>>,
}

pub fn CoverIndex.new(take test: fn(Topic, Topic) -> Bool) -> CoverIndex<Topic> {
  CoverIndex { test, wider: Map(), narrower: Map() }
}

// A topic covers itself, whatever the app's test says.
pub fn CoverIndex.covers(self, wide: Topic, narrow: Topic) -> Bool {
  wide == narrow or @test(wide, narrow)
}

pub fn CoverIndex.has(self, topic: Topic) -> Bool { @wider.has(topic) }

pub fn CoverIndex.topics(self) -> List<Topic> { @wider.keys() }

// The topics that cover this one, including itself.
pub fn CoverIndex.covering(self, topic: Topic) -> read Set<Topic> { @wider[topic] }

// The topics that this one covers, including itself.
pub fn CoverIndex.covered_by(self, topic: Topic) -> read Set<Topic> { @narrower[topic] }

pub fn CoverIndex.covering_any(self, topics: Set<Topic>) -> Set<Topic> {
  var found = Set<Topic>()
  for topic in topics { found.add_all(@covering(topic)) }
  found
}

pub fn CoverIndex.covered_by_any(self, topics: Set<Topic>) -> Set<Topic> {
  var found = Set<Topic>()
  for topic in topics { found.add_all(@covered_by(topic)) }
  found
}

pub fn CoverIndex.add(edit self, topic: Topic) {
  if @has(topic) { return }

  var wider = Set<Topic>(), narrower = Set<Topic>()
  for other, _ in @wider {
    if @covers(other, topic) { wider.add(other) }
    if @covers(topic, other) { narrower.add(other) }
  }

  for other in wider { @narrower[other].add(topic) }
  for other in narrower { @wider[other].add(topic) }
  wider.add(topic)
  narrower.add(topic)
  @wider[topic] = wider
  @narrower[topic] = narrower
}

pub fn CoverIndex.remove(edit self, topic: Topic) {
  if not @has(topic) { return }

  wider = copy @wider[topic]
  narrower = copy @narrower[topic]
  for other in wider { @narrower[other].swap_remove(topic) }
  for other in narrower { @wider[other].swap_remove(topic) }
  @wider.swap_remove(topic)
  @narrower.swap_remove(topic)
}

// Puts each topic before those that it strictly covers. If the test is transitive, whatever covers
// the wide topic covers the narrow one too, so the wide one has fewer topics that cover it.
pub fn CoverIndex.widest_first(self, topics: Set<Topic>) -> List<Topic> {
  var ordered = topics.keys()
  ordered.sort_by_int(topic => @covering(topic).size)
  ordered
}
