type Divisor = Int where 1 <= it <= 8
type Step = add(Divisor) | remove(Divisor)

// The multiples of 2 include those of 4. This leaves out that a topic covers itself.
fn divides(wide: Int, narrow: Int) -> Bool { wide != narrow and narrow % wide == 0 }

test "the index agrees with the test as topics come and go" (steps: List<Step>) {
  var index = CoverIndex<Int>.new(divides), model = Set<Int>()
  for step in steps {
    match step {
      :add(topic) => {
        index.add(topic)
        model.add(topic)
      }
      :remove(topic) => {
        index.remove(topic)
        model.swap_remove(topic)
      }
    }

    expect Set.of(index.topics()) == model
    for topic in model {
      expect index.covering(topic) == model.filter(other => topic % other == 0)
      expect index.covered_by(topic) == model.filter(other => other % topic == 0)
    }
  }
}

test "wide topics are put before the topics that they cover" {
  var index = CoverIndex<Int>.new(divides)
  for topic in [8, 2, 4, 1] { index.add(topic) }
  expect index.widest_first(Set.of([8, 2, 4, 1])) == [1, 2, 4, 8]
}

fn forbidden(_wide: Int, _narrow: Int) -> Bool { panic("the test was called") }

test "only a topic that isn't in use is tested against the others, and it isn't remembered" {
  var index = CoverIndex<Int>.new(divides)
  for topic in [2, 3, 4] { index.add(topic) }
  expect index.find_covering(8) == [2, 4] and index.find_covered_by(1) == Set.of([2, 3, 4])
  expect index.topics() == [2, 3, 4]
  index.test = forbidden
  expect index.find_covering(4) == [2, 4] and index.find_covered_by(2) == Set.of([2, 4])
}
