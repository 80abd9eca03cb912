// Holds the questions about a budget with a spending cap to the pace of building it.

import random
import tasks
import varying { BadName }

import ../helpers/lines { Line, NoQuote }
import ../helpers/numbered { choice_name, department_cost, line_on, numbered_space }
import ../helpers/timing { allowing, expect_right, timed }

fn capped(costs: Line, rent: Line, cap: Int) -> Line {
  costs.narrow(costs.combine(rent, (a, b) => a + b <= cap))
}

// Builds a budget, and allows each question a few times as long, and the same memory.
fn expect_quick_questions(
  title: Str,
  relevant: [Int],
  times: Int,
  memory: Int,
  build: concurrent fn() -> Line,
) -> Line {
  (budget, time) = timed("{title}, built", tasks.Limits { memory }, () => build())
  limits = allowing(time * times, memory)
  (listed, _) = timed("{title}, relevant choices", limits, () => budget.relevant_choices())
  (missing, _) = timed("{title}, a pick", limits, () => missing_choice(budget))
  expect_right(listed == relevant.map(choice_name) and missing == choice_name(relevant[0]))
  budget
}

fn missing_choice(budget: Line) -> Text? {
  _ = budget.pick([]) catch failure {
    return if failure is BadName.missing_choice(choice) { choice } else { none }
  }

  none
}

// The site is declared at a position among 14 other choices, and only counts toward the cap.
pub fn check_capped_budget(site_count: Size, position: Int, group_count: Int, remaining: Str) {
  space =
    numbered_space<NoQuote>(List.filled(position, 3) + [site_count] + List.filled(14 - position, 3))
  relevant = List.filled_by(14, i => if i < position { i } else { i + 1 })
  costs = space.sum(List.filled_by(14, i => {
    line_on(space, relevant[i], 3, j => department_cost(i, j))
  }))

  rent = line_on(space, position, site_count, k => 7919 * (k + 1).pow(2) % 20011)
  title = "{site_count} sites after {position} choices, under a cap"
  budget = expect_quick_questions(title, relevant, 2, site_count * (40 << 20), () => {
    capped(costs, rent, 150_000)
  })

  expect_right(budget.groups().size == group_count and "{budget.scenario_count()}" == remaining)
}

// Some choices, declared at a position among twenty others, only count toward the cap.
pub fn check_drawn_cap(edit rng: random.Rng, position: Int, site_counts: [Int]) {
  option_counts = List.filled(position, 3) + site_counts + List.filled(20 - position, 3)
  space = numbered_space<NoQuote>(option_counts)
  var costs = List<Line>(), rents = List<Line>(), relevant = List<Int>()
  for choice, count in option_counts {
    is_site = position <= choice < position + site_counts.size
    prices = List.filled_by(count, _ => rng.below(if is_site { 400 } else { 200 }))
    line = line_on(space, choice, count, at => prices[at])
    if is_site {
      rents.push(line)
    } else {
      costs.push(line)
      relevant.push(choice)
    }
  }

  total = space.sum(costs)
  rent = space.sum(rents)
  cap = 2000 + 200 * site_counts.size + rng.below(100)
  title = "a cap on {site_counts} sites after {position} choices"
  _ = expect_quick_questions(title, relevant, 2 * site_counts.size, 1 << 30, () => {
    capped(total, rent, cap)
  })
}
