import big { Nat }
import sim
import tasks
import varying { Space, Varying }

import ../test/helpers/numbered { all_take, hundred_lines, line_on, named, numbered_space }
import ./budget { Problem, can_deliver, plans, summary }

fn rent() -> Varying<Int, Problem> { plans().branch("office", [("stay", 100), ("move", 80)]) }
fn wages() -> Varying<Int, Problem> { plans().branch("hiring", [("none", 200), ("one", 240)]) }
fn signs() -> Varying<Int, Problem> { plans().branch("logo", [("red", 5), ("blue", 5)]) }

fn parts() -> Varying<Int, Problem> {
  plans()
    .branch("supplier", [("Acme", 50), ("Bolt", 30)])
    .combine(can_deliver(), (cost, can) => if can { cost } else { fail Problem.no_delivery })
}

fn permit() -> Varying<Int, Problem> {
  rent().map(amount => if amount == 100 { 10 } else { fail Problem.no_permit })
}

test "the budget's lines add up" {
  total = plans().sum([rent(), parts(), wages(), signs()])
  expect summary(total) == "355 in 6, 395 in 4, 335 in 8, 375 in 8, 315 in 2, no_delivery in 4"
  expect total.relevant_choices() == ["office", "new city", "supplier", "hiring"]
}

test "no lines give zero, and a line counts as often as it's listed" {
  expect summary(plans().sum(List<Varying<Int, Problem>>())) == "0 in 32"
  expect plans().sum(List<Varying<F64, Problem>>()).pick([]).bits() == 0
  expect summary(plans().sum([wages()])) == "200 in 16, 240 in 16"
  expect summary(plans().sum([wages(), wages()])) == "400 in 16, 480 in 16"
}

test "lines that cancel out leave no relevant choice" {
  total = plans().sum([rent(), plans().branch("office", [("stay", -100), ("move", -80)])])
  expect summary(total) == "0 in 32" and total.relevant_choices().is_empty()
}

test "a scenario that's ruled out of a line is ruled out of the total" {
  total = plans().sum([rent(), parts(), wages().settle([("hiring", "one")]), signs()])
  expect total.scenario_count() == Nat.from_u64(16)
  expect summary(total) == "395 in 4, 375 in 8, 355 in 2, no_delivery in 2"
}

test "the total has the failure of the first line that failed" {
  expect summary(plans().sum([parts(), permit()]))
    == "60 in 8, 40 in 8, no_permit in 12, no_delivery in 4"
  expect summary(plans().sum([permit(), parts()])) == "60 in 8, 40 in 8, no_permit in 16"
}

test "floats add up" {
  total = plans().sum([
    plans().branch("office", [("stay", 0.5), ("move", 1.25)]),
    plans().branch("logo", [("red", 0.25), ("blue", 2.0)]),
    plans().branch("office", [("stay", 4.0), ("move", 0.25)]),
  ])

  expect total.groups().map(group => "{group.outcome.value()} in {group.count}")
    == ["4.75 in 8", "6.5 in 8", "1.75 in 8", "3.5 in 8"]
  expect total.relevant_choices() == ["office", "logo"]
}

test "a line from a different space panics, even if it's the only one" {
  sim.allow_panics(1)
  space = Space.new([("a", ["x", "y"])])
  own = space.constant(1)
  other = Space.new([("b", ["x", "y"])]).constant(1)
  lines = each([other].list(), [other, other].list(), [own, other].list(), [other, own].list())
  expect tasks.isolated(() => space.sum(lines)) fails tasks.StopReport { .. }
}

test "a line can be from a space that was declared in the same way" {
  expect summary(plans().sum([plans().constant(1), plans().constant(2)])) == "3 in 32"
}

fn three_way_space(choice_count: Size) -> Space<Problem> {
  numbered_space<Problem>(List.filled(choice_count, 3))
}

// test/pace.stet limits the time that this takes.
test "a hundred lines over fourteen choices add up" {
  set_time_limit(120s)
  space = three_way_space(14)
  total = space.sum(hundred_lines(space))
  groups = total.groups().map(group => (group.outcome.value(), group.count))
  expect groups.size == 292_930
  expect groups.min_by(group => group.0) == (813565, Nat.from_u64(1))
  expect groups.max_by(group => group.0) == (1246845, Nat.from_u64(1))
  expect total.pick(all_take(0, 14)) == 981333 and total.pick(all_take(2, 14)) == 1102032
}

test "the first line's failure wins over that of an earlier choice, or an earlier subtotal" {
  no_staff = wages().map(amount => if amount == 200 { fail Problem.no_delivery } else { amount })
  expect summary(plans().sum([rent(), no_staff, permit()]))
    == "no_delivery in 16, 350 in 8, no_permit in 8"
  expect summary(plans().sum([wages(), permit(), no_staff]))
    == "no_delivery in 8, 490 in 8, no_permit in 16"
}

// In each of these, a careless order would meet 3 to the power of 30 partial totals.
fn powers(space: Space<Problem>) -> List<Varying<Int, Problem>> {
  List.filled_by(30, choice => line_on(space, choice, 3, at => (at + 1) * 3.pow(choice)))
}

test "lines that are refunded later are never added to each other" {
  space = three_way_space(30)
  lines = powers(space) + powers(space).map(line => line.map(amount => -amount))
  expect space.sum(lines).pick([]) == 0
}

test "a line on two choices stays beside those that it cancels" {
  space = three_way_space(30)
  lines = powers(space).chunks(2).list().flat_map(pair => {
    [pair[0], pair[1], pair[0].combine(pair[1], (a, b) => -a - b)].list()
  })

  expect space.sum(lines).pick([]) == 0
}

test "a line that rules out most scenarios does so first, wherever it's listed" {
  space = three_way_space(31)
  settled = line_on(space, 30, 3, at => at + 1).settle(all_take(0, 30))
  lines = each([settled] + powers(space), powers(space) + [settled])
  expect space.sum(lines).groups().size == 3
}

test "amounts aren't added up where a failure is sure to hide them" {
  space = three_way_space(31)
  risky =
    line_on(space, 30, 3, at => at + 1).map(j => if j < 3 { fail Problem.no_permit } else { j })
  other = each(
    line_on(space, 30, 3, at => at + 1).map(j => if j == 3 { fail Problem.no_permit } else { j }),
    space.constant(0).settle(named([(30, 0)])),
  )

  lines = each([risky, other] + powers(space), powers(space) + [risky, other])
  expect space.sum(lines).groups().map(group => group.outcome) == [:failed(:no_permit)]
}

test "nor where an infinity is" {
  space = three_way_space(31)
  barred = line_on(space, 30, 3, at => if at == 0 { -F64.infinity() } else { F64.infinity() })
  lines = [barred] + powers(space).map(line => line.map(n => F64(n)))
  expect space.sum(lines).groups().map(group => group.outcome.value())
    == [-F64.infinity(), F64.infinity()]
}

// Checks a total of three choices' lines in every scenario, against adding up what's picked there.
fn expect_floats_add_in_order(drawn: [(Int, List<F64>)]) {
  space = three_way_space(3)
  lines = drawn.map(((choice, amounts)) => line_on(space, choice, 3, at => amounts[at]))
  total = space.sum(lines)
  for code in 0..27 {
    scenario = named(List.filled_by(3, choice => (choice, code / 3.pow(choice) % 3)))
    var expected = lines[0].pick(scenario)
    for line in lines[1..] { expected += line.pick(scenario) }
    expect total.pick(scenario).bits() == expected.bits()
  }
}

const two_to_53 = 9_007_199_254_740_992.0

test "floats round, and overflow, just as they do in the list's order" {
  (a, b, c) = each(
    (0.1, 0.2, 0.3),
    (0.1, 0.3, 0.2),
    (1e16, -1e16, 1.0),
    (two_to_53 - 1.0, 1.0, 2.0),
    (two_to_53 - 1.0, 2.0, 1.0),
    (two_to_53 - 3.0, 1.0, 1.0),
    (F64(1).ldexp(1023), -F64(1).ldexp(1023), F64(1).ldexp(1023)),
    (F64(1).ldexp(-1021), -F64(1).ldexp(-1021), F64(1).ldexp(-1074)),
    (F64.infinity(), -F64.infinity(), F64.nan()),
    (-0.0, -0.0, -0.0),
  )

  expect_floats_add_in_order([(0, [a, 0.0, a]), (1, [b, 0.0, -b]), (0, [c, -0.0, 0.0])])
}

// Most are small multiples of a few powers of two, so that some lists round and some only just
// don't.
data DrawnFloat { multiple: i8, kind: u8 }

fn DrawnFloat.value(self, scale: Int) -> F64 {
  match @kind % 32 {
    0 => -0.0
    1 => F64(@multiple) / 0.0
    2 => F64(@multiple % 4).ldexp(scale + 51)
    3 => F64(@multiple % 4).ldexp(scale + 52)
    else => F64(@multiple).ldexp(scale + @kind % 2)
  }
}

type FloatLines = List<(u8, [DrawnFloat; 3])> where 1 <= it.size <= 6

test "any floats give what adding them in order does" (lines: FloatLines) {
  scale = each(-1074, -2, 970)
  expect_floats_add_in_order(lines.map(((choice, amounts)) => {
    (Int(choice % 3), amounts.map(amount => amount.value(scale)))
  }))
}

test "floats that never round get subtotals, even with an infinity among them" {
  space = three_way_space(30)
  lines = powers(space).map(line => line.map(n => F64(n) / 4.0))
  refunds = lines.map(line => line.map(amount => -amount))
  barred = line_on(space, 0, 3, at => if at == 0 { F64.infinity() } else { 0.5 })
  expect space.sum(lines + refunds + [barred]).groups().map(group => group.outcome.value())
    == [F64.infinity(), 0.5]
}

test "a total that fits never overflows on the way, in any order" {
  big = rent().map(amount => if amount == 100 { Int.max_value() } else { 0 })
  refund = plans().constant(-Int.max_value())
  other = each(wages().map(_ => 1), parts().recover(_ => 0).map(amount => min(amount, 1)))
  expected = summary(big.combine(refund, (a, b) => a + b).combine(other, (a, b) => a + b))
  lines = [big, other, big, refund, big.map(amount => -amount)].list()
  turn = each(0..5)
  expect summary(plans().sum(lines[turn..] + lines[..turn])) == expected
}

test "nor does a total near the least Int, or the greatest" {
  (amounts, expected) = each(
    ([Int.min_value(), -1, 2], -9_223_372_036_854_775_807),
    ([Int.max_value(), 1, -2], 9_223_372_036_854_775_806),
  )

  order = each([0, 1, 2], [0, 2, 1], [1, 0, 2], [1, 2, 0], [2, 0, 1], [2, 1, 0])
  lines = order.map(at => plans().constant(amounts[at]))
  expect summary(plans().sum(lines)) == "{expected} in 32"

  // A line on several choices has the list added in order.
  expect summary(plans().sum(lines + [parts().map(_ => 0)])) == "{expected} in 28, no_delivery in 4"
}

test "rounding can split one amount into several groups" {
  space = three_way_space(3)
  lines = List.filled_by(3, choice => line_on(space, choice, 3, at => F64(at + 1) / 10.0))
  totals = space.sum(lines).groups().map(group => group.outcome.value())
  expect totals.has(0.6) and totals.has(0.6000000000000001)
}

test "nothing overflows in a scenario that fails or is ruled out" {
  big = rent().map(amount => if amount == 80 { Int.max_value() } else { 0 })
  expect summary(plans().sum([big, big, permit()])) == "10 in 16, no_permit in 16"
  expect summary(plans().sum([big, big, parts().settle([("office", "stay")])]))
    == "50 in 8, 30 in 8"
}

test "a total that doesn't fit panics" {
  sim.allow_panics(1)
  (limit, step) = each((Int.max_value(), 1), (Int.min_value(), -1))
  pair = [plans().constant(limit), plans().branch("logo", [("red", 0), ("blue", step)])].list()
  lines = each(pair, pair + [plans().constant(0)])
  expect tasks.isolated(() => plans().sum(lines)) fails tasks.StopReport { .. }
}
