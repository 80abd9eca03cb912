// The scenarios of two choices with three options each, apart from those that take one option.
fn lacking(choice: Size, option: Size) -> ScenarioSet {
  ScenarioSet.without(Diagram.of_choice([3, 3], choice), option)
}

test "an intersection has just the scenarios that are in both sets" {
  both = lacking(0, 1).intersection(lacking(1, 2))
  first = each(0..3)
  second = each(0..3)
  expect (both.left_out != both.diagram.end_of([first, second])) == (first != 1 and second != 2)
}

test "a set implies those that it's within, and no other" {
  both = lacking(0, 1).intersection(lacking(1, 2))
  expect both.implies(lacking(0, 1)) and both.implies(ScenarioSet.all([3, 3]))
  expect not lacking(0, 1).implies(both) and not both.implies(lacking(0, 0))
}

test "an empty set implies every other" {
  empty = lacking(0, 0).intersection(lacking(0, 1)).intersection(lacking(0, 2))
  expect empty.diagram.end_count() == 1 and empty.left_out == 0 and empty.implies(lacking(1, 0))
}
