# Reviews

## 2027-01-07, of 86f08f5
No wrong answer was found. Two calls are far slower than they should be.

Everything was tried from a separate program that imports the package, and timed after `stet build`.
- 500,000 random steps, in 20,000 spaces of 0 to 6 choices with 1 to 4 options, agreed with a new
  model that works out each scenario on its own. The steps were `map`, `combine`, `flat_map`,
  `recover`, `nest`, `settle`, `narrow` and sums of Ints, with failures and many ties. Each was
  checked by its groups and their order, relevant choices, partial picks and the choice that they
  ask for, and descriptions under three limits.
- These behaved: 0.0 and -0.0, NaNs of both signs, the JSON numbers 1.10 and 1.1, dates, big
  numbers, empty names, and two spellings of é as options.
- Large sums and narrowed values were timed with their lines or choices in different orders.

### Bugs
**1. `sum` can take over 40 times as long as the loop, on lines that each depend on one choice.**
- Input: declare `site` with 1,000 options, and then `c0` to `c199` with two each. List a line of
  Ints for each of `c0` to `c199`, costing 0 or 1. End with one for `site`, costing 1000 × k under
  its option k, counted from 0. Call `space.sum(lines)`.
- Right: about 2 s. Each choice has one line, so the lines are their own subtotals, and a `combine`
  loop over this list takes 2.1 s. README.md and NOTES.md say that such lines add up about as fast
  as their subtotals, in any order.
- Seen: 96 s, for the same 201,000 groups. With 100 sites it takes 10.5 s, and the loop 0.35 s.

**2. `relevant_choices` takes minutes on a budget that's narrowed by a spending cap.**
- Input: declare `site` with 200 options, and then `c0` to `c13` with three each. Counting from 0,
  line i costs 7919 × (i + 1)² × (j + 1)³ mod 20011 under option j of choice `ci`, and `costs` is
  the sum of those 14. `rent` is 7919 × (k + 1)² mod 20011 under site k. Call `relevant_choices` on
  `costs.narrow(costs.combine(rent, (a, b) => a + b <= 150000))`, which has 55,319 outcomes.
- Right: `c0` to `c13`, in seconds. README.md warns of a search, and that the order of choices can
  change a value's size. But it gives 2 s for the slowest kind of value, with three times as many
  outcomes, and building and counting this whole value takes 18 s.
- Seen: the right list after another 130 s, with the program's peak at 7 GB. With 100 sites it takes
  51 s. With `site` declared last it takes 9 ms.

### Known gaps that could hurt, for the owner to decide
README.md names each of these, so they aren't counted as bugs.
- **A panic in one scenario loses them all.** With staff of 0 or 4, `staff.map(n => 1000 / n)` ends
  the program. So does `staff.flat_map(x => if x == 0 { space.constant(0) } else { staff.map(y =>
  1000 / y) })`, though no scenario divides by zero.
- **Amounts like 19.99 get no subtotals.** The 100 lines over 14 choices in tests/summing.tests take
  1 s as Ints, and 82 s as floats divided by 100. Rounding also splits their 292,930 totals into
  1,227,680 groups, which README.md doesn't mention.
- **One line on two choices slows the whole sum.** Adding one to the end of those 100 lines of Ints
  takes it from 1 s to 18 s. The example budget's parts are a line of that kind.
- **A part that's shared within one outcome is read each time that it's reached.** A constant tree
  of 27 nodes, where both children of each are one `Frozen`, takes 1.1 s and 1.5 GB. README.md says
  that reading shared parts takes little memory, which doesn't hold here.
