type Person = ann | bo | cy
type Color = red | blue
type Step = put(Person, Color) | remove(Person)

test "a roster agrees with a plain map" (steps: List<Step>) {
  var roster = Roster<Person, Color>.new(), model = Map<Person, Color>()
  for step in steps {
    match step {
      :put(person, color) => {
        roster.put(person, color)
        model[person] = color
      }
      :remove(person) => expect roster.remove(person) == model.swap_remove(person)
    }

    for person in Person.all { expect roster.group_of(person) == model.get(person) }
    for color in Color.all {
      people = Person.all.filter(person => model.get(person) == color)
      expect Set.of(roster.members_of(color)) == Set.of(people)
      expect (roster.find_group(color) else Set()) == Set.of(people)
      expect roster.has_group(color) == not people.is_empty()
    }
  }
}
