import sim
import tasks
import varying { Space }

import ./spaces { office_and_supplier }

type Problem = no_rent | no_fares

test "branches on the same choice stay aligned" {
  space = office_and_supplier<Problem>()
  rent = space.branch("office", [("stay", 100), ("move", 60)])
  fares = space.branch("office", [("move", 50), ("stay", 5)])
  var seen = List<(Int, Int)>()
  total = rent.combine(fares, (a, b) => {
    seen.push((a, b))
    a + b
  })

  expect seen == [(100, 5), (60, 50)]
  expect total.pick([("office", "stay")]) == 105 and total.pick([("office", "move")]) == 110
}

test "branches on different choices meet in every way" {
  space = office_and_supplier<Problem>()
  place = space.branch("office", [("stay", "Leeds"), ("move", "York")])
  price = space.branch("supplier", [("acme", 10), ("bolt", 20), ("core", 10)])
  quote = price.combine(place, (amount, city) => "{amount} to {city}")
  expect quote.pick([("office", "move"), ("supplier", "bolt")]) == "20 to York"
  expect quote.pick([("office", "stay"), ("supplier", "core")]) == "10 to Leeds"
  expect quote.relevant_choices() == ["office", "supplier"]
}

test "a choice that cancels out is no longer relevant" {
  space = office_and_supplier<Problem>()
  rent = space.branch("office", [("stay", 100), ("move", 60)])
  price = space.branch("supplier", [("acme", 10), ("bolt", 20), ("core", 30)])
  total = rent.combine(price, (a, b) => a + b)
  expect total.combine(rent, (a, b) => a - b).relevant_choices() == ["supplier"]
}

test "where both sides failed, the first one's failure is kept" {
  space = office_and_supplier<Problem>()
  office = space.branch("office", [("stay", true), ("move", false)])
  supplier = space.branch("supplier", [("acme", true), ("bolt", false), ("core", true)])
  rent = office.map(is_known => if is_known { 100 } else { fail Problem.no_rent })
  fares = supplier.map(is_known => if is_known { 5 } else { fail Problem.no_fares })
  total = rent.combine(fares, (a, b) => a + b)
  expect total.pick([("office", "stay"), ("supplier", "acme")]) == 105
  expect total.pick([("office", "stay"), ("supplier", "bolt")]) fails :no_fares
  expect total.pick([("office", "move"), ("supplier", "bolt")]) fails :no_rent
}

test "spaces differ if their choices or options are in another order" {
  space = Space.new([("a", ["x", "y"]), ("b", ["x"])])
  expect space.is_same_as(Space.new([("a", ["x", "y"]), ("b", ["x"])]))
  expect not space.is_same_as(Space.new([("a", ["y", "x"]), ("b", ["x"])]))
  expect not space.is_same_as(Space.new([("b", ["x"]), ("a", ["x", "y"])]))
}

test "spaces differ if any name does, or if one has more" {
  space = Space.new([("a", ["x", "y"]), ("b", ["x"])])
  expect not space.is_same_as(Space.new([("a", ["x", "y"]), ("B", ["x"])]))
  expect not space.is_same_as(Space.new([("a", ["x", "y"]), ("b", ["x "])]))
  expect not space.is_same_as(Space.new([("a", ["x", "y"]), ("b", ["x", "y"])]))
  expect not space.is_same_as(Space.new([("a", ["x", "y"])]))
}

test "spaces differ if their options only run together in the same way" {
  space = Space.new([("a", ["x", "yz"])])
  expect not space.is_same_as(Space.new([("a", ["xy", "z"])]))
  expect not space.is_same_as(Space.new([("a", ["x", "yz", ""])]))
}

test "combining values from different spaces panics" {
  sim.allow_panics(1)
  a = Space.new([("a", ["x", "y"])]).branch("a", [("x", 1), ("y", 2)])
  b = Space.new([("b", ["x", "y"])]).branch("b", [("x", 1), ("y", 2)])
  expect tasks.isolated(() => a.combine(b, (m, n) => m + n)) fails tasks.StopReport { .. }
}
