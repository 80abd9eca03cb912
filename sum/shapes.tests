test "a choice decides the end if no other is needed where scenarios remain" {
  first = Diagram.of_choice([2, 2, 2], 0)
  both = first.pair(Diagram.of_choice([2, 2, 2], 2)).diagram
  expect Diagram.constant([2, 2]).deciding_choice(none) == Decided { choice: none, ends: [0] }
  expect Diagram.of_choice([2, 2, 2], 1).deciding_choice(none)
    == Decided { choice: 1, ends: [0, 1] }
  expect both.deciding_choice(none) is none and both.deciding_choice(3) is none

  // The last choice is settled, then the first is, and then the two are tied together.
  expect both.merge_ends([0, 1, 2, 1], 3).deciding_choice(1) == Decided { choice: 0, ends: [0, 2] }
  expect both.merge_ends([0, 0, 1, 2], 3).deciding_choice(0) == Decided { choice: 2, ends: [1, 2] }
  expect both.merge_ends([0, 1, 1, 2], 3).deciding_choice(1) == Decided { choice: 2, ends: [0, 2] }
}

test "an option that's ruled out has no end" {
  expect Diagram.of_choice([3], 0).deciding_choice(1) == Decided { choice: 0, ends: [0, none, 2] }
}
