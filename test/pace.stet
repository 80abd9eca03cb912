// Checks that calls keep pace, in time and in memory, with the work that they're compared to.

import random
import tasks
import varying { BadName, Space, Varying }

import ./helpers/numbered {
  all_take, choice_name, department_cost, hundred_lines, line_on, named, numbered_space,
}

data NoQuote { line: Int }

type Line = Varying<Int, NoQuote>

fn main() {
  check_narrowed_lines()
  check_hidden_amounts(20, 200)
  check_hidden_amounts(1000, 2)
  check_ruled_out_failures()
  check_own_failures()
  for gaps in [Gaps.one_failure, :two_failures] { check_shared_failures(gaps) }
  for position in [0, 100, 200] { check_many_options(100, position, 2s) }
  for position in [0, 14] { check_capped_budget(50, position, 54_526, "86005148") }
  var rng = random.new(1)
  for _ in 0..20 { check_drawn_rules(edit rng) }
  for gaps in Gaps.all {
    for _ in 0..3 { check_drawn_subtotals(edit rng, gaps) }
  }

  for position in [0, 1, 4, 10, 20] {
    check_drawn_cap(edit rng, position, [40 + rng.below(40)])
    check_drawn_cap(edit rng, position, [20 + rng.below(20), 2 + rng.below(2)])
  }

  for hiding in Hiding.all {
    for _ in 0..3 { check_drawn_hiding(edit rng, hiding) }
  }

  for _ in 0..6 { check_drawn_implied_rules(edit rng) }
}

// Does some work within limits, and returns its answer and the time that it took.
fn timed<R: Copy + Owned>(
  title: Str,
  limits: tasks.Limits,
  work: concurrent fn() -> R,
) -> (R, Duration) {
  start = Clock.monotonic()
  answer = tasks.isolated(limits, f: () => work()) catch tasks.StopReport(stop) {
    Log.line("{title}: {stop}")
    panic("it didn't keep pace")
  }

  time = Clock.monotonic() - start
  Console.print("{time.ms()} ms: {title}")
  (answer, time)
}

// CPU time is sampled, so a very short limit can't be kept.
fn allowing(time: Duration, memory: Int) -> tasks.Limits {
  tasks.Limits { cpu: :total(time + 200ms), memory }
}

fn expect_right(is_right: Bool) {
  if not is_right { panic("an answer is wrong") }
}

fn summary(total: Line) -> List<Text> {
  total.groups().map(group => match group.outcome {
    :ok(amount) => "{amount} in {group.count}"
    :failed(failure) => "no quote for {failure.line} in {group.count}"
  })
}

fn amounts(total: Line) -> List<Int> {
  total.groups().filter_map(group => if group.outcome is :ok(amount) { amount } else { none })
}

fn sum_within(title: Str, time: Duration, space: Space<NoQuote>, lines: [Line]) -> Line {
  timed(title, allowing(time, 2 << 30), () => space.sum(lines)).0
}

fn settled(line: Line, options: [(Int, Int)]) -> Line {
  line.settle(named(options)) catch bad { panic("{bad}") }
}

// The rule that two choices of three options take different ones.
fn differ(space: Space<NoQuote>, first: Int, second: Int) -> Varying<Bool, NoQuote> {
  line_on(space, first, 3, at => at).combine(line_on(space, second, 3, at => at), (a, b) => a != b)
}

// The 15 rules together are huge, unless the sites have been settled first.
fn check_narrowed_lines() {
  sites = List.filled_by(15, site => (site, 0))
  hiring = numbered_space<NoQuote>(List.filled(30, 3) + [2])
  wages = List.filled_by(15, i => {
    line_on(hiring, 30, 2, at => 10 + at).narrow(differ(hiring, i, 15 + i))
  })

  fixed = settled(hiring.constant(100), sites)
  by_hiring = sum_within("16 narrowed lines on one choice", 500ms, hiring, [fixed] + wages)
  expect_right(summary(by_hiring) == ["250 in 32768", "265 in 32768"])
  expect_right(by_hiring.relevant_choices() == [choice_name(30)])

  carriers = numbered_space<NoQuote>(List.filled(30, 3))
  fares = List.filled_by(15, i => {
    line_on(carriers, 15 + i, 3, at => 10 + at).narrow(differ(carriers, i, 15 + i))
  })

  rent = settled(line_on(carriers, 0, 3, at => 100 + at), sites)
  by_carrier = sum_within("16 narrowed lines on 16 choices", 500ms, carriers, [rent] + fares)
  expect_right(amounts(by_carrier) == List.filled_by(16, n => 265 + n))
  expect_right("{by_carrier.scenario_count()}" == "32768")

  space = numbered_space<NoQuote>(List.filled(14, 3))
  var lines = hundred_lines(space)
  lines[3] = settled(lines[3], [(5, 1)])
  total = sum_within("100 lines, of which one is settled", 4s, space, lines)
  expect_right(total.groups().size == 250_450 and "{total.scenario_count()}" == "1594323")
}

// Under an option where the cost is none, the line has no quote.
fn quote_on(
  space: Space<NoQuote>,
  choice: Int,
  option_count: Size,
  line: Int,
  cost: fn(Int) -> Int?,
) -> Line {
  line_on(space, choice, option_count, at => at).map(at => cost(at) else fail NoQuote { line })
}

fn check_own_failures() {
  space = numbered_space<NoQuote>(List.filled(20, 200))
  lines = List.filled_by(2000, i => {
    quote_on(space, i / 100, 200, i, k => if k == i % 100 { none } else { k % 2 })
  })

  total = sum_within("2,000 lines with their own failures", 3s, space, lines)
  expect_right(total.groups().size == 2021 and amounts(total) == List.filled_by(21, n => 100 * n))
  expect_right((total.pick(all_take(101, 20)) catch _ { 0 }) == 2000)

  var options = List.filled_by(20, choice => (choice, 100))
  options[1].1 = 7
  options[2].1 = 3
  expect_right(summary(settled(total, options)) == ["no quote for 107 in 1"])
}

// The site is declared at a position among 200 other choices, and its line is listed at either end.
pub fn check_many_options(site_count: Size, position: Int, time: Duration) {
  space = numbered_space<NoQuote>(
    List.filled(position, 2) + [site_count] + List.filled(200 - position, 2)
  )
  extras =
    List.filled_by(200, i => line_on(space, if i < position { i } else { i + 1 }, 2, at => at))
  rent = line_on(space, position, site_count, k => 1000 * k)
  for lines in [extras + [rent], [rent] + extras] {
    groups = summary(sum_within("{site_count} sites after {position} choices", time, space, lines))
    expect_right(groups.size == site_count * 201)
    expect_right(["0 in 1", "50002 in 19900", "99200 in 1"].all(group => groups.has(group)))
  }
}

fn add_one_by_one(lines: [Line]) -> Line {
  var total = lines[0]
  for line in lines[1..] { total = total.combine(line, (a, b) => a + b) }
  total
}

// The call gets three times the loop's time, and the same memory.
fn expect_pace_of_loop(title: Str, space: Space<NoQuote>, lines: [Line]) {
  memory = 256 << 20
  (expected, time) =
    timed("{title}, by the loop", tasks.Limits { memory }, () => add_one_by_one(lines))
  (total, _) = timed(title, allowing(time * 3, memory), () => space.sum(lines))
  expect_right(total.groups() == expected.groups())
}

// Lines on any choices, narrowed by rules that are only small once the sites are settled.
fn check_drawn_rules(edit rng: random.Rng) {
  space = numbered_space<NoQuote>(List.filled(34, 3))
  choices = List.filled_by(1 + rng.below(6), _ => rng.below(34))
  var lines = List.filled_by(20 + rng.below(40), at => {
    prices = List.filled_by(3, _ => rng.below(5))
    line = line_on(space, choices[at % choices.size], 3, option => prices[option])
    site = rng.below(16)
    if rng.below(5) == 0 { line } else { line.narrow(differ(space, site, 16 + site)) }
  })

  // The sites are settled near the start of the list, by one line or by a line for each.
  sites = List.filled_by(16, site => (site, rng.below(3)))
  per_line = if rng.below(2) == 0 { 1 } else { 16 }
  for options in sites.chunks(per_line) {
    lines.insert(rng.below(3), settled(line_on(space, rng.below(34), 3, at => at), options))
  }

  expect_pace_of_loop("{lines.size} narrowed lines", space, lines)
}

// Returns lines with rules between the first few choices and later ones. Each triples the states.
fn far_rules(space: Space<NoQuote>, count: Size, later: Int) -> List<Line> {
  List.filled_by(count, i => space.constant(1).narrow(differ(space, i, later + i)))
}

// The first line always fails, so the total doesn't depend on the choices in the middle.
fn check_hidden_amounts(choice_count: Size, option_count: Size) {
  space = numbered_space<NoQuote>(
    List.filled(11, 3) + List.filled(choice_count, Int(option_count)) + List.filled(11, 3)
  )
  unquoted = quote_on(space, 0, 3, 0, _ => none)
  hidden = List.filled_by(choice_count, i => line_on(space, 11 + i, option_count, at => at % 2))
  lines = [unquoted] + hidden + far_rules(space, 11, 11 + choice_count)
  expect_pace_of_loop("{choice_count} lines after a failure", space, lines)
}

// The first choice's failures are all alike, and those listed between them are ruled out.
fn check_ruled_out_failures() {
  space = numbered_space<NoQuote>([1000] + List.filled(100, 200) + [1000])
  quotes = List.filled_by(1998, i => {
    quote_on(space, i % 2 * 101, 1000, i % 2, at => if at == i / 2 { none } else { 0 })
  })

  extras = List.filled_by(100, i => line_on(space, 1 + i, 200, at => at % 2))
  lines = [settled(space.constant(0), [(101, 999)])] + quotes + extras
  expect_pace_of_loop("999 failures that are ruled out", space, lines)
}

// Why some lines make no difference to the total.
type Hiding = refunds | earlier_failure | later_failure | like_failure | settled_failure

// Lines on wide choices are hidden, and then the total is made large by rules or by amounts.
fn check_drawn_hiding(edit rng: random.Rng, hiding: Hiding) {
  option_counts = List.filled_by(10 + rng.below(10), _ => 100 + rng.below(200))
  later = 9 + option_counts.size
  space = numbered_space<NoQuote>(List.filled(9, 3) + option_counts + List.filled(10, 3))
  has_gaps = hiding is :earlier_failure | :like_failure
  hidden = List.filled_by(option_counts.size, i => {
    prices = List.filled_by(option_counts[i], _ => rng.below(4))
    quote_on(space, 9 + i, prices.size, 0, at => {
      if has_gaps and prices[at] == 0 { none } else { prices[at] }
    })
  })

  risky = quote_on(space, later + 9, 3, 0, at => if at == 0 { none } else { 0 })
  lines = match hiding {
    :refunds => hidden + hidden.map(line => line.map(amount => 5 - amount))
    :earlier_failure => [quote_on(space, 0, 3, 1, _ => none)] + hidden
    :later_failure | :like_failure => hidden + [quote_on(space, 0, 3, 0, _ => none)]
    :settled_failure => hidden + [risky, settled(space.constant(0), [(later + 9, 0)])]
  }

  large = if rng.below(3) == 0 {
    List.filled_by(9, i => line_on(space, i, 3, at => at * 3.pow(i)))
  } else {
    far_rules(space, 9, later)
  }

  expect_pace_of_loop("{hidden.size} lines hidden by {hiding.name}", space, lines + large)
}

// Hundreds of lines have looser rules than two earlier lines on their choice. They rule out nothing
// more, so the call gets three times as long as it takes without them.
fn check_drawn_implied_rules(edit rng: random.Rng) {
  space = numbered_space<NoQuote>(List.filled(18, 3) + List.filled(3, 20))
  codes = List.filled_by(2, i => {
    space.sum([line_on(space, 18 + i, 20, at => 20 * at), line_on(space, 19 + i, 20, at => at)])
  })

  cost = line_on(space, 18 + rng.below(3), 20, at => at % 2)
  var strict = far_rules(space, 9, 9)
  for code in codes {
    strict.insert(rng.below(10), cost.narrow(code.map(own => own < 90)))
  }

  loose = List.filled_by(400, _ => {
    limit = 90 + rng.below(300)
    cost.narrow(codes[rng.below(2)].map(own => own < limit))
  })

  title = "400 rules that add nothing"
  memory = 256 << 20
  (fewer, time) = timed("{title}, left out", tasks.Limits { memory }, () => space.sum(strict))
  (total, _) = timed(title, allowing(time * 3, memory), () => space.sum(strict + loose))
  expect_right(amounts(total) == [9, 411] and total.scenario_count() == fewer.scenario_count())
}

// What a line has in place of an amount, under one of its options.
type Gaps = nothing | own_failure | one_failure | two_failures | ruled_out

fn Gaps.line(
  self,
  space: Space<NoQuote>,
  choice: Int,
  prices: [Int],
  number: Int,
  gap: Int,
) -> Line {
  failure = match self {
    :one_failure => 0
    :two_failures => number % 2
    else => number
  }

  line = quote_on(space, choice, prices.size, failure, at => {
    if at == gap and self is :own_failure | :one_failure | :two_failures {
      none
    } else {
      prices[at]
    }
  })

  if self is :ruled_out {
    line.narrow(line_on(space, choice, prices.size, at => at).map(at => at != gap))
  } else {
    line
  }
}

// Telling these lines' failures apart by their places in the list would take 10,000 states.
fn check_shared_failures(gaps: Gaps) {
  space = numbered_space<NoQuote>(List.filled(100, 200))
  prices = List.filled_by(200, at => at % 2)
  lines = List.filled_by(10_000, i => gaps.line(space, i / 100, prices, i, i % 100))
  total = sum_within("10,000 lines with {gaps.name}", 1s, space, lines)
  expect_right(amounts(total) == List.filled_by(101, n => 100 * n))
}

// Lines that each depend on one choice, among small choices and a few large ones. The call gets
// three times as long as subtotals that are added in a good order, with the widest spread last.
fn check_drawn_subtotals(edit rng: random.Rng, gaps: Gaps) {
  var option_counts = List.filled_by(60, _ => 2 + rng.below(3))
  for _ in 0..8 { option_counts[rng.below(60)] = 100 + rng.below(100) }
  site = rng.below(60)
  option_counts[site] = 50 + rng.below(50)
  space = numbered_space<NoQuote>(option_counts)

  // With many different failures too, no order of the subtotals would be quick.
  step = if gaps is :own_failure { 0 } else { 1000 }
  var by_choice = List<List<Line>>()
  for choice, count in option_counts {
    prices = List.filled_by(count, at => if choice == site { step * at } else { rng.below(2) })
    by_choice.push(List.filled_by(count / 2, at => {
      own = if at == 0 { prices } else { List.filled(count, at) }
      gaps.line(space, choice, own, 1000 * choice + at, count - 1 - at)
    }))
  }

  by_choice.push(by_choice.remove(site))
  var lines = by_choice.flat_map(own => own)

  // Shuffling two failures would make the total itself larger than that of the subtotals.
  if gaps is not :two_failures { rng.shuffle(edit lines) }

  title = "{lines.size} lines on one choice each, with {gaps.name}"
  memory = 512 << 20
  (expected, time) = timed("{title}, by subtotals", tasks.Limits { memory }, () => {
    add_one_by_one(by_choice.map(own => add_one_by_one(own)))
  })

  (total, _) = timed(title, allowing(time * 3, memory), () => space.sum(lines))
  expect_right(amounts(total) == amounts(expected))
  expect_right(total.scenario_count() == expected.scenario_count())
}

fn capped(costs: Line, rent: Line, cap: Int) -> Line {
  costs.narrow(costs.combine(rent, (a, b) => a + b <= cap))
}

// Builds a budget, and allows each question a few times as long, and the same memory.
fn expect_quick_questions(
  title: Str,
  relevant: [Int],
  times: Int,
  memory: Int,
  build: concurrent fn() -> Line,
) -> Line {
  (budget, time) = timed("{title}, built", tasks.Limits { memory }, () => build())
  limits = allowing(time * times, memory)
  (listed, _) = timed("{title}, relevant choices", limits, () => budget.relevant_choices())
  (missing, _) = timed("{title}, a pick", limits, () => missing_choice(budget))
  expect_right(listed == relevant.map(choice_name) and missing == choice_name(relevant[0]))
  budget
}

fn missing_choice(budget: Line) -> Text? {
  _ = budget.pick([]) catch failure {
    return if failure is BadName.missing_choice(choice) { choice } else { none }
  }

  none
}

// The site is declared at a position among 14 other choices, and only counts toward the cap.
pub fn check_capped_budget(site_count: Size, position: Int, group_count: Int, remaining: Str) {
  space =
    numbered_space<NoQuote>(List.filled(position, 3) + [site_count] + List.filled(14 - position, 3))
  relevant = List.filled_by(14, i => if i < position { i } else { i + 1 })
  costs = space.sum(List.filled_by(14, i => {
    line_on(space, relevant[i], 3, j => department_cost(i, j))
  }))

  rent = line_on(space, position, site_count, k => 7919 * (k + 1).pow(2) % 20011)
  title = "{site_count} sites after {position} choices, under a cap"
  budget = expect_quick_questions(title, relevant, 2, site_count * (40 << 20), () => {
    capped(costs, rent, 150_000)
  })

  expect_right(budget.groups().size == group_count and "{budget.scenario_count()}" == remaining)
}

// Some choices, declared at a position among twenty others, only count toward the cap.
fn check_drawn_cap(edit rng: random.Rng, position: Int, site_counts: [Int]) {
  option_counts = List.filled(position, 3) + site_counts + List.filled(20 - position, 3)
  space = numbered_space<NoQuote>(option_counts)
  var costs = List<Line>(), rents = List<Line>(), relevant = List<Int>()
  for choice, count in option_counts {
    is_site = position <= choice < position + site_counts.size
    prices = List.filled_by(count, _ => rng.below(if is_site { 400 } else { 200 }))
    line = line_on(space, choice, count, at => prices[at])
    if is_site {
      rents.push(line)
    } else {
      costs.push(line)
      relevant.push(choice)
    }
  }

  total = space.sum(costs)
  rent = space.sum(rents)
  cap = 2000 + 200 * site_counts.size + rng.below(100)
  title = "a cap on {site_counts} sites after {position} choices"
  _ = expect_quick_questions(title, relevant, 2 * site_counts.size, 1 << 30, () => {
    capped(total, rent, cap)
  })
}
