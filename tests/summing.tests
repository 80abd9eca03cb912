import big { Nat }
import sim
import tasks
import varying { Outcome, Space, Varying }

import ./budget { Problem, can_deliver, plans, summary }

fn rent() -> Varying<Int, Problem> { plans().branch("office", [("stay", 100), ("move", 80)]) }
fn wages() -> Varying<Int, Problem> { plans().branch("hiring", [("none", 200), ("one", 240)]) }
fn signs() -> Varying<Int, Problem> { plans().branch("logo", [("red", 5), ("blue", 5)]) }

fn parts() -> Varying<Int, Problem> {
  plans()
    .branch("supplier", [("Acme", 50), ("Bolt", 30)])
    .combine(can_deliver(), (cost, can) => if can { cost } else { fail Problem.no_delivery })
}

fn permit() -> Varying<Int, Problem> {
  rent().map(amount => if amount == 100 { 10 } else { fail Problem.no_permit })
}

test "the budget's lines add up" {
  total = plans().sum([rent(), parts(), wages(), signs()])
  expect summary(total) == "355 in 6, 395 in 4, 335 in 8, 375 in 8, 315 in 2, no_delivery in 4"
  expect total.relevant_choices() == ["office", "new city", "supplier", "hiring"]
}

test "no lines give zero, and a line counts as often as it's listed" {
  expect summary(plans().sum(List<Varying<Int, Problem>>())) == "0 in 32"
  expect plans().sum(List<Varying<F64, Problem>>()).pick([]).bits() == 0
  expect summary(plans().sum([wages()])) == "200 in 16, 240 in 16"
  expect summary(plans().sum([wages(), wages()])) == "400 in 16, 480 in 16"
}

test "lines that cancel out leave no relevant choice" {
  total = plans().sum([rent(), plans().branch("office", [("stay", -100), ("move", -80)])])
  expect summary(total) == "0 in 32" and total.relevant_choices().is_empty()
}

test "a scenario that's ruled out of a line is ruled out of the total" {
  total = plans().sum([rent(), parts(), wages().settle([("hiring", "one")]), signs()])
  expect total.scenario_count() == Nat.from_u64(16)
  expect summary(total) == "395 in 4, 375 in 8, 355 in 2, no_delivery in 2"
}

test "the total has the failure of the first line that failed" {
  expect summary(plans().sum([parts(), permit()]))
    == "60 in 8, 40 in 8, no_permit in 12, no_delivery in 4"
  expect summary(plans().sum([permit(), parts()])) == "60 in 8, 40 in 8, no_permit in 16"
}

test "floats add up" {
  total = plans().sum([
    plans().branch("office", [("stay", 0.5), ("move", 1.25)]),
    plans().branch("logo", [("red", 0.25), ("blue", 2.0)]),
    plans().branch("office", [("stay", 4.0), ("move", 0.25)]),
  ])

  expect total.groups().map(group => "{group.outcome.value()} in {group.count}")
    == ["4.75 in 8", "6.5 in 8", "1.75 in 8", "3.5 in 8"]
  expect total.relevant_choices() == ["office", "logo"]
}

test "a line from a different space panics, even if it's the only one" {
  sim.allow_panics(1)
  space = Space.new([("a", ["x", "y"])])
  own = space.constant(1)
  other = Space.new([("b", ["x", "y"])]).constant(1)
  lines = each([other].list(), [other, other].list(), [own, other].list(), [other, own].list())
  expect tasks.isolated(() => space.sum(lines)) fails tasks.StopReport { .. }
}

test "a line can be from a space that was declared in the same way" {
  expect summary(plans().sum([plans().constant(1), plans().constant(2)])) == "3 in 32"
}
