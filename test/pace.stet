// Checks that calls keep pace, in time and in memory, with the work that they're compared to.

import random
import tasks
import varying { BadName, Space, Varying }

data NoQuote { line: Int }

type Plans = Space<NoQuote>
type Line = Varying<Int, NoQuote>

fn main() {
  for position in [0, 14] { check_capped_budget(50, position, 54_526, "86005148") }
  var rng = random.new(1)
  for position in [0, 1, 4, 10, 20] {
    check_drawn_cap(edit rng, position, [40 + rng.below(40)])
    check_drawn_cap(edit rng, position, [20 + rng.below(20), 2 + rng.below(2)])
  }
}

// Does some work within limits, and returns its answer and the time that it took.
fn timed<R: Copy + Owned>(
  title: Str,
  limits: tasks.Limits,
  work: concurrent fn() -> R,
) -> (R, Duration) {
  start = Clock.monotonic()
  answer = tasks.isolated(limits, f: () => work()) catch tasks.StopReport(stop) {
    Log.line("{title}: {stop}")
    panic("it didn't keep pace")
  }

  time = Clock.monotonic() - start
  Console.print("{time.ms()} ms: {title}")
  (answer, time)
}

// CPU time is sampled, so a very short limit can't be kept.
fn allowing(time: Duration, memory: Int) -> tasks.Limits {
  tasks.Limits { cpu: :total(time + 200ms), memory }
}

// Choices and options are named by their positions.
fn plans(option_counts: [Int]) -> Plans {
  Plans.new(List.filled_by(option_counts.size, choice => {
    ("{choice}", List.filled_by(option_counts[choice], option => "{option}"))
  })) catch bad {
    panic("{bad}")
  }
}

fn line_on(space: Plans, choice: Int, option_count: Size, cost: fn(Int) -> Int) -> Line {
  space.branch("{choice}", List.filled_by(option_count, at => ("{at}", cost(at)))) catch bad {
    panic("{bad}")
  }
}

fn department_cost(line: Int, option: Int) -> Int {
  7919 * (line + 1).pow(2) * (option + 1).pow(3) % 20011
}

fn capped(costs: Line, rent: Line, cap: Int) -> Line {
  costs.narrow(costs.combine(rent, (a, b) => a + b <= cap))
}

// Builds a budget, and allows each question a few times as long, and the same memory.
fn expect_quick_questions(
  title: Str,
  relevant: [Int],
  times: Int,
  memory: Int,
  build: concurrent fn() -> Line,
) -> Line {
  (budget, time) = timed("{title}, built", tasks.Limits { memory }, () => build())
  limits = allowing(time * times, memory)
  (listed, _) = timed("{title}, relevant choices", limits, () => budget.relevant_choices())
  (missing, _) = timed("{title}, a pick", limits, () => missing_choice(budget))
  if listed != relevant.map(choice => "{choice}") or missing != "{relevant[0]}" {
    panic("an answer is wrong")
  }

  budget
}

fn missing_choice(budget: Line) -> Text? {
  _ = budget.pick([]) catch failure {
    return if failure is BadName.missing_choice(choice) { choice } else { none }
  }

  none
}

// The site is declared at a position among 14 other choices, and only counts toward the cap.
pub fn check_capped_budget(site_count: Size, position: Int, group_count: Int, remaining: Str) {
  space = plans(List.filled(position, 3) + [site_count] + List.filled(14 - position, 3))
  relevant = List.filled_by(14, i => if i < position { i } else { i + 1 })
  costs = space.sum(List.filled_by(14, i => {
    line_on(space, relevant[i], 3, j => department_cost(i, j))
  }))

  rent = line_on(space, position, site_count, k => 7919 * (k + 1).pow(2) % 20011)
  title = "{site_count} sites after {position} choices, under a cap"
  budget = expect_quick_questions(title, relevant, 2, site_count * (40 << 20), () => {
    capped(costs, rent, 150_000)
  })

  if budget.groups().size != group_count or "{budget.scenario_count()}" != remaining {
    panic("the capped budget is wrong")
  }
}

// Some choices, declared at a position among twenty others, only count toward the cap.
fn check_drawn_cap(edit rng: random.Rng, position: Int, site_counts: [Int]) {
  option_counts = List.filled(position, 3) + site_counts + List.filled(20 - position, 3)
  space = plans(option_counts)
  var costs = List<Line>(), rents = List<Line>(), relevant = List<Int>()
  for choice, count in option_counts {
    is_site = position <= choice < position + site_counts.size
    amounts = List.filled_by(count, _ => rng.below(if is_site { 400 } else { 200 }))
    line = line_on(space, choice, count, at => amounts[at])
    if is_site {
      rents.push(line)
    } else {
      costs.push(line)
      relevant.push(choice)
    }
  }

  total = space.sum(costs)
  rent = space.sum(rents)
  cap = 2000 + 200 * site_counts.size + rng.below(100)
  title = "a cap on {site_counts} sites after {position} choices"
  _ = expect_quick_questions(title, relevant, 2 * site_counts.size, 1 << 30, () => {
    capped(total, rent, cap)
  })
}
