test "a choice's diagram ends at its option" {
  diagram = Diagram.of_choice([2, 3, 2], 1)
  option = each(0..3)
  expect diagram.end_of([each(0..2), option, each(0..2)]) == option
  expect diagram.end_count() == 3
  expect not diagram.consults(0) and diagram.consults(1) and not diagram.consults(2)
}

test "with no choices there's one end" {
  expect Diagram.constant([]).end_count() == 1 and Diagram.constant([]).end_of([]) == 0
}

test "merging some ends keeps the choice" {
  diagram = Diagram.of_choice([2, 3], 1).merge_ends([0, 1, 0], 2)
  expect [0, 1, 2].map(option => diagram.end_of([0, option])) == [0, 1, 0]
  expect diagram.end_count() == 2 and diagram.consults(1)
}

test "merging all the ends leaves a constant" {
  expect Diagram.of_choice([2, 3, 2], 1).merge_ends([0, 0, 0], 1) == Diagram.constant([2, 3, 2])
}

test "ends with equal labels are merged" {
  labeled = Diagram.of_choice([2, 3], 1).label(['b', 'a', 'b'])
  expect labeled.labels == ['b', 'a']
  expect labeled.diagram == Diagram.of_choice([2, 3], 1).merge_ends([0, 1, 0], 2)
}

test "a diagram paired with itself has only matching ends" {
  diagram = Diagram.of_choice([2, 3], 1)
  expect diagram.pair(diagram).ends == [(0, 0), (1, 1), (2, 2)]
}

test "diagrams that sort the scenarios alike are equal, however they were made" {
  first = Diagram.of_choice([2, 2], 0)
  second = Diagram.of_choice([2, 2], 1)
  expect first.pair(second).diagram == second.pair(first).diagram
  expect first.pair(second).diagram.merge_ends([0, 1, 0, 1], 2) == second
}

test "a choice decides the end if no other is needed where scenarios remain" {
  first = Diagram.of_choice([2, 2, 2], 0)
  both = first.pair(Diagram.of_choice([2, 2, 2], 2)).diagram
  expect Diagram.constant([2, 2]).deciding_choice(none) == Decided { choice: none, ends: [0] }
  expect Diagram.of_choice([2, 2, 2], 1).deciding_choice(none)
    == Decided { choice: 1, ends: [0, 1] }
  expect both.deciding_choice(none) is none and both.deciding_choice(3) is none

  // The last choice is settled, then the first is, and then the two are tied together.
  expect both.merge_ends([0, 1, 2, 1], 3).deciding_choice(1) == Decided { choice: 0, ends: [0, 2] }
  expect both.merge_ends([0, 0, 1, 2], 3).deciding_choice(0) == Decided { choice: 2, ends: [1, 2] }
  expect both.merge_ends([0, 1, 1, 2], 3).deciding_choice(1) == Decided { choice: 2, ends: [0, 2] }
}

test "an option that's ruled out has no end" {
  expect Diagram.of_choice([3], 0).deciding_choice(1) == Decided { choice: 0, ends: [0, none, 2] }
}

fn subtotals_of(by_choice: [List<Part>]) -> Subtotals {
  var subtotals = Subtotals(by_choice.size)
  for choice, parts in by_choice { subtotals.add(choice, parts) }
  subtotals
}

test "subtotals are added up along each way, and a choice with one part is skipped" {
  subtotals = subtotals_of([[:whole(0), :whole(1)], [:whole(5), :whole(5)], [:whole(0), :whole(1)]])
  added = Diagram.constant([2, 2, 2]).add_up(none, subtotals, [])
  expect added.ends.map(tally => tally.total) == [:whole(5), :whole(6), :whole(7)]
  expect added.diagram.end_of([0, 1, 1]) == 1 and not added.diagram.consults(1)
}

test "no partial totals are kept apart where every way on fails or is ruled out" {
  subtotals = subtotals_of([[:whole(0), :whole(1)], [:failed(0), :whole(0)]])
  added = Diagram.of_choice([2, 2], 1).add_up(1, subtotals, [0])
  expect added.diagram.layers[0].next_state_count == 1
  expect added.ends == [Tally { state: 0, total: :failed(0) }, Tally { state: 1, total: :nothing }]
}

test "a choice is skipped if its parts are hidden in every state, and not just in some" {
  subtotals = subtotals_of([[:failed(0), :whole(0)], [:whole(1), :whole(2)]])
  first = Diagram.of_choice([2, 2], 0)
  expect not first.add_up(1, subtotals, [0]).diagram.consults(1)
  expect first.add_up(none, subtotals, [0]).diagram.consults(1)
}

test "a failure is still to come until its last choice, unless it's ruled out" {
  subtotals =
    subtotals_of([[:failed(0), :failed(2), :failed(4), :failed(5)], [:failed(1), :failed(3)]])
  second = Diagram.of_choice([4, 2], 1)
  expect second.last_choices(subtotals, second.ceilings(none, subtotals), 6) == [0, 1, 0, 1, 0, 0]
  expect second.last_choices(subtotals, second.ceilings(1, subtotals), 6) == [0, 1, 0, 0, 0, 0]
}
