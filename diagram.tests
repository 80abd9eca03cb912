test "a choice's diagram ends at its option" {
  diagram = Diagram.of_choice([2, 3, 2], 1)
  option = each(0..3)
  expect diagram.end_of([each(0..2), option, each(0..2)]) == option
  expect diagram.end_count() == 3
  expect not diagram.consults(0) and diagram.consults(1) and not diagram.consults(2)
}

test "with no choices there's one end" {
  expect Diagram.constant([]).end_count() == 1 and Diagram.constant([]).end_of([]) == 0
}

test "merging some ends keeps the choice" {
  diagram = Diagram.of_choice([2, 3], 1).merge_ends([0, 1, 0], 2)
  expect [0, 1, 2].map(option => diagram.end_of([0, option])) == [0, 1, 0]
  expect diagram.end_count() == 2 and diagram.consults(1)
}

test "merging all the ends leaves a constant" {
  expect Diagram.of_choice([2, 3, 2], 1).merge_ends([0, 0, 0], 1) == Diagram.constant([2, 3, 2])
}

test "ends with equal labels are merged" {
  labeled = Diagram.of_choice([2, 3], 1).label(['b', 'a', 'b'])
  expect labeled.labels == ['b', 'a']
  expect labeled.diagram == Frozen.of(Diagram.of_choice([2, 3], 1).merge_ends([0, 1, 0], 2))
}

test "a diagram paired with itself has only matching ends" {
  diagram = Diagram.of_choice([2, 3], 1)
  expect diagram.pair(diagram).ends == [(0, 0), (1, 1), (2, 2)]
}

test "diagrams that sort the scenarios alike are equal, however they were made" {
  first = Diagram.of_choice([2, 2], 0)
  second = Diagram.of_choice([2, 2], 1)
  expect first.pair(second).diagram == second.pair(first).diagram
  expect first.pair(second).diagram.merge_ends([0, 1, 0, 1], 2) == second
}
