import big { Nat }
import varying { BadName, Space, Varying }

import ./budget { Problem, tied_total, total }

test "a relevant choice can be left out where it makes no difference" {
  expect total().pick([("office", "stay"), ("supplier", "Acme"), ("hiring", "one")]) == 395
  expect total().pick([
    ("office", "move"),
    ("new city", "Hull"),
    ("supplier", "Bolt"),
  ]) fails Problem.no_delivery
}

test "the missing choice is the first that's relevant among the scenarios that fit" {
  expect total().pick([("office", "stay")]) fails BadName.missing_choice("supplier")
}

test "a pick only looks at the scenarios that remain" {
  moved = total().settle([("office", "move")])
  expect moved.pick([("supplier", "Acme"), ("hiring", "none")]) == 335
  expect moved.pick([("office", "stay")]) fails BadName.ruled_out
}

test "if no choice is relevant, the missing one is where the first two outcomes part" {
  expect tied_total().pick([]) fails BadName.missing_choice("hiring")
  expect tied_total().pick([("hiring", "none")]) fails BadName.missing_choice("office")
  expect tied_total().pick([("hiring", "none"), ("supplier", "Bolt")]) == 315
}

// The supplier's name, and parts that are settled to Acme.
fn name_and_parts<E: Key + Copy + Owned>() -> (Varying<Text, E>, Varying<Int, E>) {
  space = Space<E>.new([("supplier", ["Acme", "Bolt"])])
  name = space.branch("supplier", [("Acme", Text("Acme")), ("Bolt", Text("Bolt"))])
  (name, space.branch("supplier", [("Acme", 50), ("Bolt", 30)]).settle([("supplier", "Acme")]))
}

test "a pick gives a scenario's own failure unchanged, even if that's a BadName" {
  (name, parts) = name_and_parts<BadName>()
  cost = name.map(supplier => parts.pick([("supplier", supplier)]))
  expect cost.scenario_count() == Nat.from_u64(2) and cost.pick([("supplier", "Acme")]) == 50
  expect cost.pick([("supplier", "Bolt")]) fails BadName.ruled_out
  expect cost.groups().map(group => group.outcome) == [:ok(50), :failed(:ruled_out)]
}

data NoPrice { cause: BadName }

test "a failure type of one's own isn't taken for a ruled-out pick" {
  (name, parts) = name_and_parts<NoPrice>()
  cost = name.map(supplier => {
    parts.pick([("supplier", supplier)]) catch BadName(cause) { fail NoPrice { cause } }
  })

  expect cost.scenario_count() == Nat.from_u64(2) and cost.pick([("supplier", "Acme")]) == 50
  expect cost.pick([("supplier", "Bolt")]) fails NoPrice { cause: :ruled_out }
  expect cost.settle([("supplier", "Acme")]).pick([("supplier", "Bolt")]) fails BadName.ruled_out
}
