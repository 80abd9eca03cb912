import big { Nat }
import varying { Group, NoFailure, Space }

import ./spaces { office_and_supplier }

test "counts cover the choices that aren't relevant too" {
  space = office_and_supplier<NoFailure>()
  price = space.branch("supplier", [("bolt", 10), ("acme", 20), ("core", 20)])
  expect price.groups() == [
    Group { outcome: :ok(20), count: Nat.from_u64(4) },
    Group { outcome: :ok(10), count: Nat.from_u64(2) },
  ]

  expect space.scenario_count() == Nat.from_u64(6)
}

test "a space with no choices has one scenario" {
  space = Space.new([])
  expect space.scenario_count() == Nat.from_u64(1)
  expect space.constant(5).groups() == [Group { outcome: :ok(5), count: Nat.from_u64(1) }]
}

test "a hundred coins make 101 groups, with exact counts" {
  names = List.filled_by(100, n => "coin {n}")
  space = Space.new(names.map(name => (name, ["tails", "heads"].map(side => Text(side)))))
  var heads = space.constant(0), calls = 0
  for name in names {
    heads = heads.combine(space.branch(name, [("tails", 0), ("heads", 1)]), (a, b) => {
      calls += 1
      a + b
    })
  }

  groups = heads.groups()
  expect groups.size == 101 and calls == 100 * 101
  expect groups[50].outcome == :ok(50)
  expect "{groups[50].count}" == "100891344545564193334812497256"
  expect space.scenario_count() == Nat.from_u64(1).shl(100)
}
