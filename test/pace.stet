// Checks that calls keep pace, in time and in memory, with the work that they're compared to.

import random

import ./timed/caps
import ./timed/sums { Gaps, Hiding }

fn main() {
  sums.check_long_lists()
  sums.check_narrowed_lines()
  sums.check_hidden_amounts(20, 200)
  sums.check_hidden_amounts(1000, 2)
  sums.check_ruled_out_failures()
  sums.check_own_failures()
  for gaps in [Gaps.one_failure, :two_failures] { sums.check_shared_failures(gaps) }
  for position in [0, 100, 200] { sums.check_many_options(100, position, 2s) }
  for position in [0, 14] { caps.check_capped_budget(50, position, 54_526, "86005148") }

  // These share one generator, so add a check at the end, or the others would draw different lists.
  var rng = random.new(1)
  for _ in 0..20 { sums.check_drawn_rules(edit rng) }
  for gaps in Gaps.all {
    for _ in 0..3 { sums.check_drawn_subtotals(edit rng, gaps) }
  }

  for position in [0, 1, 4, 10, 20] {
    caps.check_drawn_cap(edit rng, position, [40 + rng.below(40)])
    caps.check_drawn_cap(edit rng, position, [20 + rng.below(20), 2 + rng.below(2)])
  }

  for hiding in Hiding.all {
    for _ in 0..3 { sums.check_drawn_hiding(edit rng, hiding) }
  }

  for _ in 0..6 { sums.check_drawn_implied_rules(edit rng) }
}
