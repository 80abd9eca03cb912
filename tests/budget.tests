// A budget that many tests share. It has the demo's choices and totals, but it's built another way,
// by a loop of `combine` calls, with neither `nest` nor `sum`.

import varying { Outcome, Space, Varying }

pub type Problem = no_delivery | no_permit

pub fn plans() -> Space<Problem> {
  Space<Problem>.new([
    ("office", ["stay", "move"]),
    ("new city", ["York", "Hull"]),
    ("supplier", ["Acme", "Bolt"]),
    ("hiring", ["none", "one"]),
    ("logo", ["red", "blue"]),
  ])
}

// Whether the office moves, the new city is Hull, and the supplier is Bolt.
pub fn by_place(f: fn(Bool, Bool, Bool) -> Bool) -> Varying<Bool, Problem> {
  moves = plans().branch("office", [("stay", false), ("move", true)])
  is_hull = plans().branch("new city", [("York", false), ("Hull", true)])
  is_bolt = plans().branch("supplier", [("Acme", false), ("Bolt", true)])
  moves.combine(is_hull, (a, b) => (a, b)).combine(is_bolt, ((a, b), c) => f(a, b, c))
}

pub fn can_deliver() -> Varying<Bool, Problem> {
  by_place((moves, is_hull, is_bolt) => not (moves and is_hull and is_bolt))
}

pub fn total() -> Varying<Int, Problem> {
  var sum = can_deliver().map(can => if can { 0 } else { fail Problem.no_delivery })
  for cost in [
    plans().branch("office", [("stay", 100), ("move", 80)]),
    plans().branch("supplier", [("Acme", 50), ("Bolt", 30)]),
    plans().branch("hiring", [("none", 200), ("one", 240)]),
    plans().branch("logo", [("red", 5), ("blue", 5)]),
  ] {
    sum = sum.combine(cost, (a, b) => a + b)
  }

  sum
}

// Writes out a value's groups, as in "335 in 8, no_delivery in 4".
pub fn summary(value: Varying<Int, Problem>) -> Text {
  value.groups().map(group => "{outcome_text(group.outcome)} in {group.count}").join(", ")
}

fn outcome_text(outcome: Outcome<Int, Problem>) -> Text {
  match outcome {
    :ok(amount) => "{amount}"
    :failed(problem) => Text(problem.name)
  }
}

// The new city is York, and it's either stay with Acme or move with Bolt.
pub fn tied_total() -> Varying<Int, Problem> {
  total().narrow(by_place((moves, is_hull, is_bolt) => not is_hull and moves == is_bolt))
}
