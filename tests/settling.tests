import big { Nat }
import varying { BadName }

import ./budget { plans, summary, total }

test "settling rules out the scenarios with other options, in a new value" {
  whole = total()
  moved = whole.settle([("office", "move")])
  expect moved.scenario_count() == Nat.from_u64(16) and whole.scenario_count() == Nat.from_u64(32)
  expect summary(moved) == "335 in 4, 375 in 4, 315 in 2, 355 in 2, no_delivery in 4"
  expect moved.relevant_choices() == ["new city", "supplier", "hiring"]
}

test "a function never sees a value that was ruled out" {
  var seen = List<Int>()
  _ = total().settle([("office", "move")]).map(amount => {
    seen.push(amount)
    amount
  })

  expect seen == [335, 375, 315, 355]
}

test "several choices can be settled, whether or not they're relevant" {
  expect summary(total().settle([("logo", "blue"), ("hiring", "one"), ("office", "stay")]))
    == "395 in 2, 375 in 2"
  expect summary(total().settle([])) == summary(total())
  expect summary(total().settle([("logo", "red")]).settle([("logo", "blue")])) == ""
}

test "settling checks its names as a pick does" {
  expect total().settle([("cat", "tom")]) fails :unknown_choice("cat")
  expect total().settle([("office", "go")]) fails :unknown_option("office", "go")
  expect total().settle([("logo", "red"), ("logo", "red")]) fails :repeated_choice("logo")
}

test "ruled out wins over a failure on either side" {
  stayed = total().settle([("office", "stay")])
  doubled = "710 in 4, 790 in 4, 670 in 4, 750 in 4"
  expect summary(stayed.combine(total(), (a, b) => a + b)) == doubled
  expect summary(total().combine(stayed, (a, b) => a + b)) == doubled
}

test "values that share no scenario combine to nothing" {
  var calls = 0
  nothing = total()
    .settle([("office", "stay")])
    .combine(total().settle([("office", "move")]), (a, b) => {
      calls += 1
      a + b
    })

  expect calls == 0 and nothing.scenario_count().is_zero()
  expect nothing.groups().is_empty() and nothing.relevant_choices().is_empty()
  expect nothing.pick([]) fails BadName.ruled_out
  expect nothing.pick([("office", each("stay", "move"))]) fails BadName.ruled_out
  expect nothing.pick([("office", "go")]) fails BadName.unknown_option("office", "go")
}

test "a branch only rules out the scenarios that take it" {
  joined = plans().nest("office", [
    ("stay", total().settle([("office", "stay")])),
    ("move", total().settle([("office", "move")])),
  ])

  expect joined.scenario_count() == Nat.from_u64(32) and joined.groups() == total().groups()
}
