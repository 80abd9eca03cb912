// These test ranks.stet too.

fn subtotals_of(by_choice: [List<Part>]) -> Subtotals {
  var subtotals = Subtotals(by_choice.size)
  for choice, parts in by_choice { subtotals.add(choice, parts) }
  subtotals
}

test "subtotals are added up along each way, and a choice with one part is skipped" {
  subtotals = subtotals_of([[:whole(0), :whole(1)], [:whole(5), :whole(5)], [:whole(0), :whole(1)]])
  tallied = Diagram.constant([2, 2, 2]).tally(none, subtotals, [])
  expect tallied.ends.map(tally => tally.total) == [:whole(5), :whole(6), :whole(7)]
  expect tallied.diagram.end_of([0, 1, 1]) == 1 and not tallied.diagram.consults(1)
}

test "no partial totals are kept apart where every way on fails or is ruled out" {
  subtotals = subtotals_of([[:whole(0), :whole(1)], [:failed(0), :whole(0)]])
  tallied = Diagram.of_choice([2, 2], 1).tally(1, subtotals, [0])
  expect tallied.diagram.layers[0].next_state_count == 1
  expect tallied.ends
    == [Tally { state: 0, total: :failed(0) }, Tally { state: 1, total: :nothing }]
}

test "a choice is skipped if its parts are hidden in every state, and not just in some" {
  subtotals = subtotals_of([[:failed(0), :whole(0)], [:whole(1), :whole(2)]])
  first = Diagram.of_choice([2, 2], 0)
  expect not first.tally(1, subtotals, [0]).diagram.consults(1)
  expect first.tally(none, subtotals, [0]).diagram.consults(1)
}

test "the example at the top of ranks.stet" {
  // The offices are York, Hull, Bath and Leeds, and the suppliers are Acme and Bolt.
  subtotals =
    subtotals_of([[:failed(0), :failed(1), :failed(3), :whole(100)], [:failed(2), :failed(4)]])
  kinds: List<Size> = [0, 0, 1, 0, 2]
  everything = Diagram.constant([4, 2])
  ceilings = everything.ceilings(none, subtotals)
  expect ceilings[1][0] == 4
  expect stand_ins_after(0, everything.last_choices(subtotals, ceilings, 5), kinds)
    == [0, 0, 2, 3, 4]

  tallied = everything.tally(none, subtotals, kinds)
  expect tallied.diagram.layers[0].table.at(0) == [0, 0, 1, 2]
  expect tallied.ends.map(tally => tally.total) == [:failed(0), :failed(2), :failed(4)]
}

test "a failure is still to come until its last choice, unless it's ruled out" {
  subtotals =
    subtotals_of([[:failed(0), :failed(2), :failed(4), :failed(5)], [:failed(1), :failed(3)]])
  second = Diagram.of_choice([4, 2], 1)
  expect second.last_choices(subtotals, second.ceilings(none, subtotals), 6) == [0, 1, 0, 1, 0, 0]
  expect second.last_choices(subtotals, second.ceilings(1, subtotals), 6) == [0, 1, 0, 0, 0, 0]
}

test "a failure stands in for a later one of its kind, unless another can come between them" {
  kinds: List<Size> = [0, 0, 0, 1, 0, 1]
  last_choices: List<Size> = [0, 1, 0, 1, 0, 0]
  expect stand_ins_after(0, last_choices, kinds) == [0, 0, 0, 3, 4, 3]
  expect stand_ins_after(1, last_choices, kinds) == [0, 0, 0, 3, 0, 3]
}
