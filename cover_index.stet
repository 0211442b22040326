// Gives each topic in use an id, and remembers which of them cover which, so that a topic is only
// tested against all the others when it comes into use. The lookups that need their topics to be in
// use are internal, so that an importer's release doesn't have to prove that again.

import ./catalog { Catalog, TopicId }

type Links = Map<TopicId, Set<TopicId>>

pub type CoverIndex<Topic: Key + Copy + Owned> {
  pub readonly test: fn(Topic, Topic) -> Bool,
  pub readonly catalog: Catalog<Topic>,
  wider: Links,
  narrower: Links,
}
  claim every topic_id: TopicId {
    @has(topic_id) == @narrower.has(topic_id)
      and @has(topic_id) == @catalog.has(topic_id)
      and @has(topic_id) == @covers(topic_id, topic_id)
  }
  claim every wide: TopicId {
    every narrow: TopicId {
      is_linked(@narrower, wide, narrow) == @covers(wide, narrow)
        and if @covers(wide, narrow) { @has(wide) and @has(narrow) }
    }
  }
  claim @agrees_with_test()

// Two topics in use are linked exactly if one covers the other.
pub spec fn CoverIndex.agrees_with_test(self) -> Bool {
  opaque

  every wide_id: TopicId {
    every narrow_id: TopicId {
      if @catalog.topic_of(wide_id) is some(wide) and @catalog.topic_of(narrow_id) is some(narrow) {
        @covers(wide_id, narrow_id) == is_covering(@test, wide, narrow)
      }
    }
  }
}

// Whether this is the other index, less some of its topics.
pub spec fn CoverIndex.is_part_of(self, whole: CoverIndex<Topic>) -> Bool {
  opaque

  identical(@test, whole.test)
    and @catalog.is_part_of(whole.catalog)
    and (every topic_id: TopicId {
      if @has(topic_id) { whole.has(topic_id) }
    })
    and every wide: TopicId {
      every narrow: TopicId {
        @covers(wide, narrow) == (@has(wide) and @has(narrow) and whole.covers(wide, narrow))
      }
    }
}

// A topic covers itself, whatever the app's test says.
pub fn covers<Topic: Key + Copy + Owned>(
  test: fn(Topic, Topic) -> Bool,
  wide: Topic,
  narrow: Topic,
) -> Bool {
  wide == narrow or test(wide, narrow)
}

// The same for claims, whose proofs seldom have to look inside the test.
pub spec fn is_covering<Topic: Key + Copy + Owned>(
  test: fn(Topic, Topic) -> Bool,
  wide: Topic,
  narrow: Topic,
) -> Bool {
  opaque

  claim if wide == narrow { result }

  covers(test, wide, narrow)
}

pub fn CoverIndex.new(take test: fn(Topic, Topic) -> Bool) -> CoverIndex<Topic> {
  CoverIndex { test, catalog: Catalog.new(), wider: Map(), narrower: Map() }
}

pub fn CoverIndex.covers(self, wide: TopicId, narrow: TopicId) -> Bool {
  is_linked(@wider, narrow, wide)
}

pub fn CoverIndex.has(self, topic_id: TopicId) -> Bool { @wider.has(topic_id) }

pub spec fn CoverIndex.has_all(self, topic_ids: Set<TopicId>) -> Bool {
  every topic_id in topic_ids { @has(topic_id) }
}

pub fn CoverIndex.topic_ids(self) -> List<TopicId> {
  claim every topic_id: TopicId { result.has(topic_id) == @has(topic_id) }

  @wider.keys()
}

// The topics that cover this one, including itself.
internal fn CoverIndex.covering(self, topic_id: TopicId) -> read Set<TopicId> {
  proved require @has(topic_id)
  claim every wide: TopicId { result.has(wide) == @covers(wide, topic_id) }

  @wider[topic_id]
}

// Whether a topic in use covers one that needn't be.
pub spec fn CoverIndex.covers_message(self, wide_id: TopicId, about: Topic) -> Bool {
  @catalog.topic_of(wide_id) is some(topic) and is_covering(@test, topic, about)
}

// The topics in use that cover any topic at all. They're only tested if that one isn't in use.
pub fn CoverIndex.find_covering(self, topic: Topic) -> List<TopicId> {
  claim every wide_id: TopicId { result.has(wide_id) == @covers_message(wide_id, topic) }
  claim result.all_distinct(wide_id => wide_id)
  claim if @catalog.id_of(topic) is not none { covers never called }

  if @catalog.id_of(topic) is some(topic_id) { return @covering(topic_id).keys() }
  @catalog.ids_where(wide => covers(@test, wide, topic)).keys()
}

// The same, but only those among these. It goes over no more topics than there are of either kind,
// if that one is in use, and otherwise tests just these.
internal fn CoverIndex.find_covering_among(
  self,
  topic_ids: Set<TopicId>,
  topic: Topic,
) -> List<TopicId> {
  proved require @has_all(topic_ids)
  claim every wide_id: TopicId {
    result.has(wide_id) == (topic_ids.has(wide_id) and @covers_message(wide_id, topic))
  }

  claim result.all_distinct(wide_id => wide_id)
  claim if @catalog.id_of(topic) is not none { covers never called }

  if @catalog.id_of(topic) is some(topic_id) {
    return @covering(topic_id).intersection(topic_ids).keys()
  }

  topic_ids.filter_map(wide_id => {
    if covers(@test, @catalog.topic_of_used(wide_id), topic) { wide_id } else { none }
  })
}

// The topics that this one covers, including itself.
internal fn CoverIndex.covered_by(self, topic_id: TopicId) -> read Set<TopicId> {
  proved require @has(topic_id)
  claim every narrow: TopicId { result.has(narrow) == @covers(topic_id, narrow) }

  @narrower[topic_id]
}

// The topics in use that any topic at all covers. They're only tested if that one isn't in use.
pub fn CoverIndex.find_covered_by(self, topic: Topic) -> Set<TopicId> {
  claim every narrow_id: TopicId {
    result.has(narrow_id)
      == (@catalog.topic_of(narrow_id) is some(narrow) and is_covering(@test, topic, narrow))
  }

  if @catalog.id_of(topic) is some(topic_id) { return @covered_by(topic_id) }
  @catalog.ids_where(narrow => covers(@test, topic, narrow))
}

// Those of `among` that cover any of these topics. It isn't slowed by others that do.
internal fn CoverIndex.covering_any(
  self,
  topic_ids: Set<TopicId>,
  among: Set<TopicId>,
) -> Set<TopicId> {
  proved require @has_all(topic_ids)
  claim every wide: TopicId {
    result.has(wide) == (among.has(wide) and any narrow in topic_ids { @covers(wide, narrow) })
  }

  var found = Set<TopicId>()
  for topic_id in topic_ids {
    invariant every wide: TopicId {
      found.has(wide)
        == (among.has(wide)
          and any done in topic_ids { not _rest.has(done) and @covers(wide, done) })
    }

    found.add_all(@covering(topic_id).intersection(among))
  }

  found
}

internal fn CoverIndex.covered_by_any(self, topic_ids: Set<TopicId>) -> Set<TopicId> {
  proved require @has_all(topic_ids)
  claim every narrow: TopicId {
    result.has(narrow) == any wide in topic_ids { @covers(wide, narrow) }
  }

  var found = Set<TopicId>()
  for topic_id in topic_ids {
    invariant every narrow: TopicId {
      found.has(narrow) == any done in topic_ids { not _rest.has(done) and @covers(done, narrow) }
    }

    found.add_all(@covered_by(topic_id))
  }

  found
}

// Puts a topic in use, unless it is already, and returns its id.
pub fn CoverIndex.add(edit self, topic: Topic) -> TopicId {
  claim @catalog.id_of(topic) == result and (old self).is_part_of(self)
  claim every other_id: TopicId {
    @has(other_id) == (other_id == result or (old self).has(other_id))
  }

  claim if (old self).has(result) { identical(self, old self) }

  if @catalog.id_of(topic) is some(topic_id) { return topic_id }

  var wider = @catalog.ids_where(other => covers(@test, other, topic))
  var narrower = @catalog.ids_where(other => covers(@test, topic, other))
  topic_id = @catalog.add(topic)
  wider.add(topic_id)
  narrower.add(topic_id)
  link(edit @wider, topic_id, to: wider, from: narrower)
  link(edit @narrower, topic_id, to: narrower, from: wider)
  topic_id
}

pub fn CoverIndex.remove(edit self, topic_id: TopicId) {
  claim @is_part_of(old self)
  claim every other: TopicId { @has(other) == (other != topic_id and (old self).has(other)) }

  if not @has(topic_id) { return }

  wider = copy @wider[topic_id]
  unlink(edit @wider, topic_id, from: @narrower[topic_id])
  unlink(edit @narrower, topic_id, from: wider)
  @catalog.remove(topic_id)
}

// Puts each topic before those that it strictly covers. If the test is transitive, whatever covers
// the wide topic covers the narrow one too, so the wide one has fewer topics that cover it.
internal fn CoverIndex.widest_first(self, topic_ids: Set<TopicId>) -> List<TopicId> {
  proved require @has_all(topic_ids)
  claim every topic_id: TopicId { result.has(topic_id) == topic_ids.has(topic_id) }

  var ranked = topic_ids.keys().map(topic_id => (@covering(topic_id).size, topic_id))
  ranked.sort_by_int(((rank, _)) => rank)
  ranked.map(((_, topic_id)) => topic_id)
}

// Adds a topic, with its links to some topics and from others.
fn link(edit links: Links, topic_id: TopicId, to: Set<TopicId>, from: Set<TopicId>) {
  claim every key: TopicId { links.has(key) == (key == topic_id or (old links).has(key)) }
  claim every a: TopicId {
    every b: TopicId {
      is_linked(links, a, b)
        == ((b == topic_id and from.has(a))
          or if a == topic_id { to.has(b) } else { is_linked(old links, a, b) })
    }
  }

  links[topic_id] = to
  spec before = links
  for other in from {
    invariant every key: TopicId { links.has(key) == before.has(key) }
    invariant every a: TopicId {
      every b: TopicId {
        is_linked(links, a, b)
          == (is_linked(before, a, b) or (b == topic_id and from.has(a) and not _rest.has(a)))
      }
    }

    links[other].add(topic_id)
  }
}

// Removes a topic, with its own links and those to it from some others.
fn unlink(edit links: Links, topic_id: TopicId, from: Set<TopicId>) {
  claim every key: TopicId { links.has(key) == (key != topic_id and (old links).has(key)) }
  claim every a: TopicId {
    every b: TopicId {
      is_linked(links, a, b)
        == (is_linked(old links, a, b) and a != topic_id and not (b == topic_id and from.has(a)))
    }
  }

  for other in from {
    invariant every key: TopicId { links.has(key) == (old links).has(key) }
    invariant every a: TopicId {
      every b: TopicId {
        is_linked(links, a, b)
          == (is_linked(old links, a, b)
            and not (b == topic_id and from.has(a) and not _rest.has(a)))
      }
    }

    links[other].swap_remove(topic_id)
  }

  links.swap_remove(topic_id)
}

fn is_linked(links: Links, from: TopicId, to: TopicId) -> Bool {
  links.get(from) is some(targets) and targets.has(to)
}
