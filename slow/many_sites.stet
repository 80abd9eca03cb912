// The largest budgets, which need about 5 GB. Build this with `stet build`, and run it by hand.

import ../test/timed/caps
import ../test/timed/sums

fn main() {
  caps.check_capped_budget(200, 0, 55_319, "331378373")
  for position in [0, 100, 200] { sums.check_many_options(1000, position, 15s) }
}
