import big { Nat }
import sim
import tasks
import varying { Space, Varying }

data NoQuote {}

fn office_and_city() -> Space<NoQuote> {
  Space<NoQuote>.new([("office", ["stay", "move"]), ("city", ["York", "Hull"])])
}

test "a choice can matter under just one option of another" {
  moved = office_and_city().branch("city", [("York", 80), ("Hull", 60)])
  rent =
    office_and_city().nest("office", [("stay", office_and_city().constant(100)), ("move", moved)])
  expect rent.pick([("office", "stay"), ("city", "Hull")]) == 100
  expect rent.pick([("office", "move"), ("city", "Hull")]) == 60
  expect rent.relevant_choices() == ["office", "city"]
}

test "a branch's failure doesn't show where the branch isn't taken" {
  moved = office_and_city().branch("office", [("stay", 0), ("move", 60)]).map(rent => {
    if rent == 0 { fail NoQuote {} }
    rent
  })

  rent =
    office_and_city().nest("office", [("stay", office_and_city().constant(60)), ("move", moved)])
  expect rent.relevant_choices().is_empty() and rent.pick([]) == 60
}

test "a map inside a flat_map sees mixes that no scenario has, but its failures there are dropped" {
  floors = office_and_city().branch("office", [("stay", [100].list()), ("move", [60, 70].list())])
  ours = office_and_city().branch("office", [("stay", 0), ("move", 1)])
  var seen = List<(Int, Int)>()
  rent = floors.flat_map(rents => ours.map(floor => {
    seen.push((rents.size, floor))
    rents.get(floor) else fail NoQuote {}
  }))

  expect seen == [(1, 0), (1, 1), (2, 0), (2, 1)]
  expect rent.groups().map(group => group.outcome) == [:ok(100), :ok(70)]
}

test "nest needs each option once" {
  one = office_and_city().constant(1)
  expect office_and_city().nest("office", [("stay", one)]) fails :missing_option("office", "move")
}

test "a choice of forty suppliers, each with its own open price, stays small" {
  suppliers = List.filled_by(40, n => "supplier {n}")
  var choices: List<(Text, List<Text>)> = [("winner", suppliers)]
  for supplier in suppliers { choices.push((supplier, ["low", "high"])) }
  space = Space.new(choices)
  price = space.nest("winner", List.filled_by(40, n => {
    (suppliers[n], space.branch(suppliers[n], [("low", n), ("high", n + 100)]))
  }))

  groups = price.groups()
  expect groups.size == 80 and groups.all(group => group.count == Nat.from_u64(1 << 39))
}

test "a result from a different space panics" {
  sim.allow_panics(1)
  a = Space.new([("a", ["x", "y"])]).branch("a", [("x", 1), ("y", 2)])
  b = Space.new([("b", ["x", "y"])]).branch("b", [("x", 1), ("y", 2)])
  expect tasks.isolated(() => a.flat_map(_ => b)) fails tasks.StopReport { .. }
}

fn three_ways(name: Text) -> Space { Space.new([(name, ["x", "y", "z"])]) }

// The spaces have the same shape, so only their names can give the stranger away.
test "a value from a different space panics, whichever branch or result it is" {
  sim.allow_panics(2)
  space = three_ways("a")
  odd_one = each(0..3)
  inners = List.filled_by(3, at => three_ways(if at == odd_one { "b" } else { "a" }).constant(at))
  branches: List<(Text, Varying<Int>)> = [("x", inners[0]), ("y", inners[1]), ("z", inners[2])]
  expect tasks.isolated(() => space.nest("a", branches)) fails tasks.StopReport { .. }

  position = space.branch("a", [("x", 0), ("y", 1), ("z", 2)])
  expect tasks.isolated(() => position.flat_map(at => inners[at])) fails tasks.StopReport { .. }
}
