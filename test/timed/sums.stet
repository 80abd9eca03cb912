// Holds `sum` to fixed limits, to the pace of a loop, and to that of subtotals made by hand.

import random
import tasks
import varying { NoFailure, Space }

import ../helpers/lines { Line, NoQuote, amounts, differ, quote_on, settled, summary }
import ../helpers/numbered { all_take, choice_name, hundred_lines, line_on, numbered_space }
import ../helpers/timing { allowing, expect_right, measure, measure_answer, timed }

fn sum_within(title: Str, time: Duration, space: Space<NoQuote>, lines: [Line]) -> Line {
  timed(title, allowing(time, 2 << 30), () => space.sum(lines)).0
}

pub fn check_long_lists() {
  space = numbered_space<NoFailure>(List.filled(14, 3))
  lines = hundred_lines(space)
  measure("100 lines over 14 choices, in 5 s", 292_930, () => space.sum(lines), cpu: 5s)
  measure_answer("the same, as floats in quarters", 292_930, () => {
    space.sum(lines.map(line => line.map(n => F64(n) / 4.0))).groups().size
  }, cpu: 10s)

  measure("the same, narrowed by two other choices", 278_663, () => {
    first = line_on(space, 0, 3, option => option)
    last = line_on(space, 13, 3, option => option)
    differ = first.combine(last, (a, b) => a != b)
    space.sum(lines.map(line => line.narrow(differ)))
  }, cpu: 10s)

  measure("the same, with lines that could overflow", 292_930, () => {
    space.sum(lines + [space.constant(Int.max_value()), space.constant(Int.min_value())])
  }, cpu: 10s)

  measure_answer("40,000 lines over 200 coins, each with its own failure", 201, () => {
    coins = numbered_space<NoQuote>(List.filled(200, 2))
    quotes = List.filled_by(40_000, line => {
      line_on(coins, line % 200, 2, option => option == 1)
        .map(is_quoted => if is_quoted { line } else { fail NoQuote { line } })
    })

    coins.sum(quotes).groups().size
  }, cpu: 20s)
}

// The 15 rules together are huge, unless the sites have been settled first.
pub fn check_narrowed_lines() {
  sites = List.filled_by(15, site => (site, 0))
  hiring = numbered_space<NoQuote>(List.filled(30, 3) + [2])
  wages = List.filled_by(15, i => {
    line_on(hiring, 30, 2, at => 10 + at).narrow(differ(hiring, i, 15 + i))
  })

  fixed = settled(hiring.constant(100), sites)
  by_hiring = sum_within("16 narrowed lines on one choice", 500ms, hiring, [fixed] + wages)
  expect_right(summary(by_hiring) == ["250 in 32768", "265 in 32768"])
  expect_right(by_hiring.relevant_choices() == [choice_name(30)])

  carriers = numbered_space<NoQuote>(List.filled(30, 3))
  fares = List.filled_by(15, i => {
    line_on(carriers, 15 + i, 3, at => 10 + at).narrow(differ(carriers, i, 15 + i))
  })

  rent = settled(line_on(carriers, 0, 3, at => 100 + at), sites)
  by_carrier = sum_within("16 narrowed lines on 16 choices", 500ms, carriers, [rent] + fares)
  expect_right(amounts(by_carrier) == List.filled_by(16, n => 265 + n))
  expect_right("{by_carrier.scenario_count()}" == "32768")

  space = numbered_space<NoQuote>(List.filled(14, 3))
  var lines = hundred_lines(space)
  lines[3] = settled(lines[3], [(5, 1)])
  total = sum_within("100 lines, of which one is settled", 4s, space, lines)
  expect_right(total.groups().size == 250_450 and "{total.scenario_count()}" == "1594323")
}

pub fn check_own_failures() {
  space = numbered_space<NoQuote>(List.filled(20, 200))
  lines = List.filled_by(2000, i => {
    quote_on(space, i / 100, 200, i, k => if k == i % 100 { none } else { k % 2 })
  })

  total = sum_within("2,000 lines with their own failures", 3s, space, lines)
  expect_right(total.groups().size == 2021 and amounts(total) == List.filled_by(21, n => 100 * n))
  expect_right((total.pick(all_take(101, 20)) catch _ { 0 }) == 2000)

  var options = List.filled_by(20, choice => (choice, 100))
  options[1].1 = 7
  options[2].1 = 3
  expect_right(summary(settled(total, options)) == ["no quote for 107 in 1"])
}

// The site is declared at a position among 200 other choices, and its line is listed at either end.
pub fn check_many_options(site_count: Size, position: Int, time: Duration) {
  space = numbered_space<NoQuote>(
    List.filled(position, 2) + [site_count] + List.filled(200 - position, 2)
  )
  extras =
    List.filled_by(200, i => line_on(space, if i < position { i } else { i + 1 }, 2, at => at))
  rent = line_on(space, position, site_count, k => 1000 * k)
  for lines in [extras + [rent], [rent] + extras] {
    groups = summary(sum_within("{site_count} sites after {position} choices", time, space, lines))
    expect_right(groups.size == site_count * 201)
    expect_right(["0 in 1", "50002 in 19900", "99200 in 1"].all(group => groups.has(group)))
  }
}

fn add_one_by_one(lines: [Line]) -> Line {
  var total = lines[0]
  for line in lines[1..] { total = total.combine(line, (a, b) => a + b) }
  total
}

// The call gets three times the loop's time, and the same memory.
fn expect_pace_of_loop(title: Str, space: Space<NoQuote>, lines: [Line]) {
  memory = 256 << 20
  (expected, time) =
    timed("{title}, by the loop", tasks.Limits { memory }, () => add_one_by_one(lines))
  (total, _) = timed(title, allowing(time * 3, memory), () => space.sum(lines))
  expect_right(total.groups() == expected.groups())
}

// Lines on any choices, narrowed by rules that are only small once the sites are settled.
pub fn check_drawn_rules(edit rng: random.Rng) {
  space = numbered_space<NoQuote>(List.filled(34, 3))
  choices = List.filled_by(1 + rng.below(6), _ => rng.below(34))
  var lines = List.filled_by(20 + rng.below(40), at => {
    prices = List.filled_by(3, _ => rng.below(5))
    line = line_on(space, choices[at % choices.size], 3, option => prices[option])
    site = rng.below(16)
    if rng.below(5) == 0 { line } else { line.narrow(differ(space, site, 16 + site)) }
  })

  // The sites are settled near the start of the list, by one line or by a line for each.
  sites = List.filled_by(16, site => (site, rng.below(3)))
  per_line = if rng.below(2) == 0 { 1 } else { 16 }
  for options in sites.chunks(per_line) {
    lines.insert(rng.below(3), settled(line_on(space, rng.below(34), 3, at => at), options))
  }

  expect_pace_of_loop("{lines.size} narrowed lines", space, lines)
}

// Returns lines with rules between the first few choices and later ones. Each triples the states.
fn far_rules(space: Space<NoQuote>, count: Size, later: Int) -> List<Line> {
  List.filled_by(count, i => space.constant(1).narrow(differ(space, i, later + i)))
}

// The first line always fails, so the total doesn't depend on the choices in the middle.
pub fn check_hidden_amounts(choice_count: Size, option_count: Size) {
  space = numbered_space<NoQuote>(
    List.filled(11, 3) + List.filled(choice_count, Int(option_count)) + List.filled(11, 3)
  )
  unquoted = quote_on(space, 0, 3, 0, _ => none)
  hidden = List.filled_by(choice_count, i => line_on(space, 11 + i, option_count, at => at % 2))
  lines = [unquoted] + hidden + far_rules(space, 11, 11 + choice_count)
  expect_pace_of_loop("{choice_count} lines after a failure", space, lines)
}

// The first choice's failures are all alike, and those listed between them are ruled out.
pub fn check_ruled_out_failures() {
  space = numbered_space<NoQuote>([1000] + List.filled(100, 200) + [1000])
  quotes = List.filled_by(1998, i => {
    quote_on(space, i % 2 * 101, 1000, i % 2, at => if at == i / 2 { none } else { 0 })
  })

  extras = List.filled_by(100, i => line_on(space, 1 + i, 200, at => at % 2))
  lines = [settled(space.constant(0), [(101, 999)])] + quotes + extras
  expect_pace_of_loop("999 failures that are ruled out", space, lines)
}

// Why some lines make no difference to the total.
pub type Hiding = refunds | earlier_failure | later_failure | like_failure | settled_failure

// Lines on wide choices are hidden, and then the total is made large by rules or by amounts.
pub fn check_drawn_hiding(edit rng: random.Rng, hiding: Hiding) {
  option_counts = List.filled_by(10 + rng.below(10), _ => 100 + rng.below(200))
  later = 9 + option_counts.size
  space = numbered_space<NoQuote>(List.filled(9, 3) + option_counts + List.filled(10, 3))
  has_gaps = hiding is :earlier_failure | :like_failure
  hidden = List.filled_by(option_counts.size, i => {
    prices = List.filled_by(option_counts[i], _ => rng.below(4))
    quote_on(space, 9 + i, prices.size, 0, at => {
      if has_gaps and prices[at] == 0 { none } else { prices[at] }
    })
  })

  risky = quote_on(space, later + 9, 3, 0, at => if at == 0 { none } else { 0 })
  lines = match hiding {
    :refunds => hidden + hidden.map(line => line.map(amount => 5 - amount))
    :earlier_failure => [quote_on(space, 0, 3, 1, _ => none)] + hidden
    :later_failure | :like_failure => hidden + [quote_on(space, 0, 3, 0, _ => none)]
    :settled_failure => hidden + [risky, settled(space.constant(0), [(later + 9, 0)])]
  }

  large = if rng.below(3) == 0 {
    List.filled_by(9, i => line_on(space, i, 3, at => at * 3.pow(i)))
  } else {
    far_rules(space, 9, later)
  }

  expect_pace_of_loop("{hidden.size} lines hidden by {hiding.name}", space, lines + large)
}

// Hundreds of lines have looser rules than two earlier lines on their choice. They rule out nothing
// more, so the call gets three times as long as it takes without them.
pub fn check_drawn_implied_rules(edit rng: random.Rng) {
  space = numbered_space<NoQuote>(List.filled(18, 3) + List.filled(3, 20))
  codes = List.filled_by(2, i => {
    space.sum([line_on(space, 18 + i, 20, at => 20 * at), line_on(space, 19 + i, 20, at => at)])
  })

  cost = line_on(space, 18 + rng.below(3), 20, at => at % 2)
  var strict = far_rules(space, 9, 9)
  for code in codes {
    strict.insert(rng.below(10), cost.narrow(code.map(own => own < 90)))
  }

  loose = List.filled_by(400, _ => {
    limit = 90 + rng.below(300)
    cost.narrow(codes[rng.below(2)].map(own => own < limit))
  })

  title = "400 rules that add nothing"
  memory = 256 << 20
  (fewer, time) = timed("{title}, left out", tasks.Limits { memory }, () => space.sum(strict))
  (total, _) = timed(title, allowing(time * 3, memory), () => space.sum(strict + loose))
  expect_right(amounts(total) == [9, 411] and total.scenario_count() == fewer.scenario_count())
}

// What a line has in place of an amount, under one of its options.
pub type Gaps = nothing | own_failure | one_failure | two_failures | ruled_out

fn Gaps.line(
  self,
  space: Space<NoQuote>,
  choice: Int,
  prices: [Int],
  number: Int,
  gap: Int,
) -> Line {
  failure = match self {
    :one_failure => 0
    :two_failures => number % 2
    else => number
  }

  line = quote_on(space, choice, prices.size, failure, at => {
    if at == gap and self is :own_failure | :one_failure | :two_failures {
      none
    } else {
      prices[at]
    }
  })

  if self is :ruled_out {
    line.narrow(line_on(space, choice, prices.size, at => at).map(at => at != gap))
  } else {
    line
  }
}

// Telling these lines' failures apart by their places in the list would take 10,000 states.
pub fn check_shared_failures(gaps: Gaps) {
  space = numbered_space<NoQuote>(List.filled(100, 200))
  prices = List.filled_by(200, at => at % 2)
  lines = List.filled_by(10_000, i => gaps.line(space, i / 100, prices, i, i % 100))
  total = sum_within("10,000 lines with {gaps.name}", 1s, space, lines)
  expect_right(amounts(total) == List.filled_by(101, n => 100 * n))
}

// Lines that each depend on one choice, among small choices and a few large ones. The call gets
// three times as long as subtotals that are added in a good order, with the widest spread last.
pub fn check_drawn_subtotals(edit rng: random.Rng, gaps: Gaps) {
  var option_counts = List.filled_by(60, _ => 2 + rng.below(3))
  for _ in 0..8 { option_counts[rng.below(60)] = 100 + rng.below(100) }
  site = rng.below(60)
  option_counts[site] = 50 + rng.below(50)
  space = numbered_space<NoQuote>(option_counts)

  // With many different failures too, no order of the subtotals would be quick.
  step = if gaps is :own_failure { 0 } else { 1000 }
  var by_choice = List<List<Line>>()
  for choice, count in option_counts {
    prices = List.filled_by(count, at => if choice == site { step * at } else { rng.below(2) })
    by_choice.push(List.filled_by(count / 2, at => {
      own = if at == 0 { prices } else { List.filled(count, at) }
      gaps.line(space, choice, own, 1000 * choice + at, count - 1 - at)
    }))
  }

  by_choice.push(by_choice.remove(site))
  var lines = by_choice.flat_map(own => own)

  // Shuffling two failures would make the total itself larger than that of the subtotals.
  if gaps is not :two_failures { rng.shuffle(edit lines) }

  title = "{lines.size} lines on one choice each, with {gaps.name}"
  memory = 512 << 20
  (expected, time) = timed("{title}, by subtotals", tasks.Limits { memory }, () => {
    add_one_by_one(by_choice.map(own => add_one_by_one(own)))
  })

  (total, _) = timed(title, allowing(time * 3, memory), () => space.sum(lines))
  expect_right(amounts(total) == amounts(expected))
  expect_right(total.scenario_count() == expected.scenario_count())
}
