// Remembers which of the topics in use cover which, so that a topic is only tested against all the
// others when it comes into use. The lookups that need their topics to be in use are internal, so
// that an importer's release doesn't have to prove that again.

type Links<Topic: Key + Copy + Owned> = Map<Topic, Set<Topic>>

pub type CoverIndex<Topic: Key + Copy + Owned> {
  pub readonly test: fn(Topic, Topic) -> Bool,
  wider: Links<Topic>,
  narrower: Links<Topic>,
}
  claim every topic: Topic { @wider.has(topic) == @narrower.has(topic) }
  // Two topics are linked exactly if both are in use and one covers the other.
  claim every wide: Topic {
    every narrow: Topic {
      is_linked(@wider, narrow, wide)
        == (@wider.has(wide) and @wider.has(narrow) and covers(@test, wide, narrow))
    }
  }
  claim every wide: Topic {
    every narrow: Topic {
      is_linked(@narrower, wide, narrow) == is_linked(@wider, narrow, wide)
    }
  }

// A topic covers itself, whatever the app's test says.
pub fn covers<Topic: Key + Copy + Owned>(
  test: fn(Topic, Topic) -> Bool,
  wide: Topic,
  narrow: Topic,
) -> Bool {
  wide == narrow or test(wide, narrow)
}

pub fn CoverIndex.new(take test: fn(Topic, Topic) -> Bool) -> CoverIndex<Topic> {
  CoverIndex { test, wider: Map(), narrower: Map() }
}

pub fn CoverIndex.covers(self, wide: Topic, narrow: Topic) -> Bool { covers(@test, wide, narrow) }

pub fn CoverIndex.has(self, topic: Topic) -> Bool { @wider.has(topic) }

pub spec fn CoverIndex.has_all(self, topics: Set<Topic>) -> Bool {
  every topic in topics { @has(topic) }
}

pub fn CoverIndex.topics(self) -> List<Topic> {
  claim every topic: Topic { result.has(topic) == @has(topic) }

  @wider.keys()
}

// The topics that cover this one, including itself.
internal fn CoverIndex.covering(self, topic: Topic) -> read Set<Topic> {
  proved require @has(topic)
  claim every wide: Topic { result.has(wide) == (@has(wide) and @covers(wide, topic)) }

  @wider[topic]
}

// The topics in use that cover any topic at all. They're only tested if that one isn't in use.
pub fn CoverIndex.find_covering(self, topic: Topic) -> List<Topic> {
  claim every wide: Topic { result.has(wide) == (@has(wide) and @covers(wide, topic)) }
  claim result.all_distinct(wide => wide)

  if @has(topic) { return @covering(topic).keys() }
  @wider.filter_map((wide, _) => if @covers(wide, topic) { wide } else { none })
}

// The topics that this one covers, including itself.
internal fn CoverIndex.covered_by(self, topic: Topic) -> read Set<Topic> {
  proved require @has(topic)
  claim every narrow: Topic {
    result.has(narrow) == (@has(narrow) and @covers(topic, narrow))
  }

  @narrower[topic]
}

// The topics in use that any topic at all covers. They're only tested if that one isn't in use.
pub fn CoverIndex.find_covered_by(self, topic: Topic) -> Set<Topic> {
  claim every narrow: Topic {
    result.has(narrow) == (@has(narrow) and @covers(topic, narrow))
  }

  if @has(topic) { return @covered_by(topic) }
  Set.of(@wider.filter_map((narrow, _) => if @covers(topic, narrow) { narrow } else { none }))
}

internal fn CoverIndex.covering_any(self, topics: Set<Topic>) -> Set<Topic> {
  proved require @has_all(topics)
  claim every wide: Topic {
    result.has(wide) == (@has(wide) and any narrow in topics { @covers(wide, narrow) })
  }

  var found = Set<Topic>()
  for topic in topics { found.add_all(@covering(topic)) }
  found
}

internal fn CoverIndex.covered_by_any(self, topics: Set<Topic>) -> Set<Topic> {
  proved require @has_all(topics)
  claim every narrow: Topic {
    result.has(narrow) == (@has(narrow) and any wide in topics { @covers(wide, narrow) })
  }

  var found = Set<Topic>()
  for topic in topics { found.add_all(@covered_by(topic)) }
  found
}

pub fn CoverIndex.add(edit self, topic: Topic) {
  claim identical(@test, old @test)
  claim every other: Topic { @has(other) == (other == topic or (old self).has(other)) }

  if @has(topic) { return }

  var wider = Set<Topic>(), narrower = Set<Topic>()
  for other, _ in @wider {
    invariant every seen: Topic {
      wider.has(seen) == (@wider.has(seen) and not _rest.has(seen) and covers(@test, seen, topic))
    }

    invariant every seen: Topic {
      narrower.has(seen)
        == (@wider.has(seen) and not _rest.has(seen) and covers(@test, topic, seen))
    }

    if @covers(other, topic) { wider.add(other) }
    if @covers(topic, other) { narrower.add(other) }
  }

  wider.add(topic)
  narrower.add(topic)
  link(edit @wider, topic, to: wider, from: narrower)
  link(edit @narrower, topic, to: narrower, from: wider)
}

pub fn CoverIndex.remove(edit self, topic: Topic) {
  claim identical(@test, old @test)
  claim every other: Topic { @has(other) == (other != topic and (old self).has(other)) }

  if not @has(topic) { return }

  wider = copy @wider[topic]
  unlink(edit @wider, topic, from: @narrower[topic])
  unlink(edit @narrower, topic, from: wider)
}

// Puts each topic before those that it strictly covers. If the test is transitive, whatever covers
// the wide topic covers the narrow one too, so the wide one has fewer topics that cover it.
internal fn CoverIndex.widest_first(self, topics: Set<Topic>) -> List<Topic> {
  proved require @has_all(topics)
  claim every topic: Topic { result.has(topic) == topics.has(topic) }

  var ranked = topics.keys().map(topic => (@covering(topic).size, topic))
  ranked.sort_by_int(((rank, _)) => rank)
  ranked.map(((_, topic)) => topic)
}

// Adds a topic, with its links to some topics and from others.
fn link<Topic: Key + Copy + Owned>(
  edit links: Links<Topic>,
  topic: Topic,
  to: Set<Topic>,
  from: Set<Topic>,
) {
  claim every key: Topic { links.has(key) == (key == topic or (old links).has(key)) }
  claim every a: Topic {
    every b: Topic {
      is_linked(links, a, b)
        == ((b == topic and from.has(a))
          or if a == topic { to.has(b) } else { is_linked(old links, a, b) })
    }
  }

  links[topic] = to
  spec before = links
  for other in from {
    invariant every key: Topic { links.has(key) == before.has(key) }
    invariant every a: Topic {
      every b: Topic {
        is_linked(links, a, b)
          == (is_linked(before, a, b) or (b == topic and from.has(a) and not _rest.has(a)))
      }
    }

    links[other].add(topic)
  }
}

// Removes a topic, with its own links and those to it from some others.
fn unlink<Topic: Key + Copy + Owned>(edit links: Links<Topic>, topic: Topic, from: Set<Topic>) {
  claim every key: Topic { links.has(key) == (key != topic and (old links).has(key)) }
  claim every a: Topic {
    every b: Topic {
      is_linked(links, a, b)
        == (is_linked(old links, a, b) and a != topic and not (b == topic and from.has(a)))
    }
  }

  for other in from {
    invariant every key: Topic { links.has(key) == (old links).has(key) }
    invariant every a: Topic {
      every b: Topic {
        is_linked(links, a, b)
          == (is_linked(old links, a, b) and not (b == topic and from.has(a) and not _rest.has(a)))
      }
    }

    links[other].swap_remove(topic)
  }

  links.swap_remove(topic)
}

spec fn is_linked<Topic: Key + Copy + Owned>(links: Links<Topic>, from: Topic, to: Topic) -> Bool {
  links.get(from) is some(targets) and targets.has(to)
}
