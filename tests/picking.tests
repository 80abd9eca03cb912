import varying { BadName }

import ./budget { Problem, tied_total, total }

test "a relevant choice can be left out where it makes no difference" {
  expect total().pick([("office", "stay"), ("supplier", "Acme"), ("hiring", "one")]) == 395
  expect total().pick([
    ("office", "move"),
    ("new city", "Hull"),
    ("supplier", "Bolt"),
  ]) fails Problem.no_delivery
}

test "the missing choice is the first that's relevant among the scenarios that fit" {
  expect total().pick([("office", "stay")]) fails BadName.missing_choice("supplier")
}

test "a pick only looks at the scenarios that remain" {
  moved = total().settle([("office", "move")])
  expect moved.pick([("supplier", "Acme"), ("hiring", "none")]) == 335
  expect moved.pick([("office", "stay")]) fails BadName.ruled_out
}

test "if no choice is relevant, the missing one is where the first two outcomes part" {
  expect tied_total().pick([]) fails BadName.missing_choice("hiring")
  expect tied_total().pick([("hiring", "none")]) fails BadName.missing_choice("office")
  expect tied_total().pick([("hiring", "none"), ("supplier", "Bolt")]) == 315
}
