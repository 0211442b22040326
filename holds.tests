type Small = Int where 0 <= it < 3
type Step = put(Small, Small?) | set_closable(Small, Bool)

test "a subscription is surplus just while it can be closed and isn't held" (steps: List<Step>) {
  var holds = Holds.new(), held = Map<Int, Int?>(), closable = Map<Int, Bool>()
  for step in steps {
    match step {
      :put(topic, wide) => {
        holds.put(TopicId(topic), wide.map(id => TopicId(id)))
        held[topic] = wide
      }
      :set_closable(wide, can_close) => {
        holds.set_closable(TopicId(wide), can_close)
        closable[wide] = can_close
      }
    }

    for wide in 0..3 {
      expect holds.surplus.has(TopicId(wide))
        == (closable.get(wide) == true and not held.values().has(wide))
    }
  }
}
