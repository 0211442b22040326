type Divisor = Int where 1 <= it <= 8
type Step = add(Divisor) | remove(Divisor)

// The multiples of 2 include those of 4. This leaves out that a topic covers itself.
fn divides(wide: Int, narrow: Int) -> Bool { wide != narrow and narrow % wide == 0 }

fn id_of(index: CoverIndex<Int>, topic: Int) -> TopicId {
  index.catalog.id_of(topic) else panic("{topic} isn't in use")
}

fn topics_of(index: CoverIndex<Int>, topic_ids: Set<TopicId>) -> Set<Int> {
  Set.of(topic_ids.map(topic_id => index.catalog.topic_of_used(topic_id)))
}

test "the index agrees with the test as topics come and go" (steps: List<Step>) {
  var index = CoverIndex<Int>.new(divides), model = Set<Int>()
  for step in steps {
    match step {
      :add(topic) => {
        topic_id = index.add(topic)
        expect index.catalog.topic_of_used(topic_id) == topic and 0 <= Int(topic_id) < 8
        model.add(topic)
      }
      :remove(topic) => if model.swap_remove(topic) { index.remove(id_of(index, topic)) }
    }

    expect topics_of(index, Set.of(index.topic_ids())) == model
    for topic in model {
      topic_id = id_of(index, topic)
      expect topics_of(index, index.covering(topic_id)) == model.filter(other => topic % other == 0)
      expect topics_of(index, index.covered_by(topic_id))
        == model.filter(other => other % topic == 0)
    }
  }
}

test "wide topics are put before the topics that they cover" {
  var index = CoverIndex<Int>.new(divides)
  for topic in [8, 2, 4, 1] { _ = index.add(topic) }
  expect index.widest_first(Set.of(index.topic_ids()))
      .map(topic_id => index.catalog.topic_of_used(topic_id))
    == [1, 2, 4, 8]
}

fn forbidden(_wide: Int, _narrow: Int) -> Bool { panic("the test was called") }

test "only a topic that isn't in use is tested against the others, and it isn't remembered" {
  var index = CoverIndex<Int>.new(divides)
  for topic in [2, 3, 4] { _ = index.add(topic) }
  expect topics_of(index, Set.of(index.find_covering(8))) == Set.of([2, 4])
  among = Set.of([id_of(index, 3), id_of(index, 4)])
  expect index.find_covering_among(among, 8) == [id_of(index, 4)]
  expect topics_of(index, index.find_covered_by(1)) == Set.of([2, 3, 4])
  expect index.topic_ids().size == 3
  index.test = forbidden
  expect topics_of(index, Set.of(index.find_covering(4))) == Set.of([2, 4])
  expect index.find_covering_among(among, 4) == [id_of(index, 4)]
  expect topics_of(index, index.find_covered_by(2)) == Set.of([2, 4])
}
