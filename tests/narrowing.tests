import big { Nat }
import sim
import tasks
import varying { BadName, Group, Space }

import ./budget { Problem, by_place, can_deliver, plans, summary, total }

test "narrowing rules out the scenarios where a condition is false" {
  possible = total().narrow(can_deliver())
  expect possible.scenario_count() == Nat.from_u64(28)
  expect summary(possible) == "355 in 6, 395 in 4, 335 in 8, 375 in 8, 315 in 2"
  expect possible.pick([
    ("office", "move"),
    ("new city", "Hull"),
    ("supplier", "Bolt"),
    ("hiring", "one"),
  ]) fails BadName.ruled_out
}

test "where the condition failed, a scenario is left as it was" {
  cheap = total().narrow(total().map(amount => amount <= 335))
  expect summary(cheap) == "335 in 8, 315 in 2, no_delivery in 4"
  expect summary(cheap.recover(_ => 0)) == "335 in 8, 315 in 2, 0 in 4"
  expect summary(plans().constant(1).narrow(total().map(_ => false))) == "1 in 4"
}

test "a scenario that's ruled out of the condition is ruled out" {
  always_true = plans().constant(true).narrow(can_deliver())
  expect summary(plans().constant(1).narrow(always_true)) == "1 in 28"
}

test "a condition that failed doesn't bring a scenario back" {
  expect total().narrow(can_deliver()).narrow(total().map(_ => true)).scenario_count()
    == Nat.from_u64(28)
}

test "groups are in the order of their first remaining scenarios" {
  not_acme_at_home = by_place((moves, _, is_bolt) => moves or is_bolt)
  expect summary(total().narrow(not_acme_at_home))
    == "335 in 8, 375 in 8, 315 in 2, 355 in 2, no_delivery in 4"
}

test "a function's result only rules out the scenarios that take it" {
  moves = by_place((moves, _, _) => moves)
  whole = total()
  moved = whole.narrow(moves)
  zero = plans().constant(0)
  expect summary(moves.flat_map(is_moving => if is_moving { zero } else { moved })) == "0 in 16"
  expect summary(moves.flat_map(is_moving => if is_moving { moved } else { whole }))
    == summary(whole)
}

test "a failure that's ruled out is never recovered" {
  var seen = List<Problem>()
  recovered = total().narrow(can_deliver()).recover(problem => {
    seen.push(problem)
    0
  })

  expect seen.is_empty() and recovered.scenario_count() == Nat.from_u64(28)
}

test "the one scenario of a space with no choices can be ruled out" {
  space = Space.new([])
  nothing = space.constant(1).narrow(space.constant(false))
  expect nothing.scenario_count().is_zero() and nothing.groups().is_empty()
  expect nothing.pick([]) fails BadName.ruled_out
}

test "narrowing first keeps a function from a value that it would panic on" {
  sim.allow_panics(1)
  space = Space.new([
    ("office", ["stay", "move"]),
    ("hiring", ["none", "one"]),
    ("logo", ["red", "blue"]),
  ])
  staff = space.branch("hiring", [("none", 0), ("one", 4)])
  expect tasks.isolated(() => staff.map(people => 1000 / people)) fails tasks.StopReport { .. }

  share = staff.narrow(staff.map(people => people != 0)).map(people => 1000 / people)
  expect share.groups() == [Group { outcome: :ok(250), count: Nat.from_u64(4) }]
  expect share.relevant_choices().is_empty()
}

test "a condition from a different space panics" {
  sim.allow_panics(1)
  a = Space.new([("a", ["x", "y"])]).constant(1)
  b = Space.new([("b", ["x", "y"])]).constant(true)
  expect tasks.isolated(() => a.narrow(b)) fails tasks.StopReport { .. }
}
