# Reviews

## 2027-01-07, of 86f08f5
No wrong answer was found. Two calls are far slower than they should be.

Everything was tried from a separate program that imports the package, and timed after `stet build`.
- 500,000 random steps, in 20,000 spaces of 0 to 6 choices with 1 to 4 options, agreed with a new
  model that works out each scenario on its own. The steps were `map`, `combine`, `flat_map`,
  `recover`, `nest`, `settle`, `narrow` and sums of Ints, with failures and many ties. Each was
  checked by its groups and their order, relevant choices, partial picks and the choice that they
  ask for, and descriptions under three limits.
- These behaved: 0.0 and -0.0, NaNs of both signs, the JSON numbers 1.10 and 1.1, dates, big
  numbers, empty names, and two spellings of é as options.
- Large sums and narrowed values were timed with their lines or choices in different orders.

### Bugs
**1. `sum` can take over 40 times as long as the loop, on lines that each depend on one choice.**
- Input: declare `site` with 1,000 options, and then `c0` to `c199` with two each. List a line of
  Ints for each of `c0` to `c199`, costing 0 or 1. End with one for `site`, costing 1000 × k under
  its option k, counted from 0. Call `space.sum(lines)`.
- Right: about 2 s. Each choice has one line, so the lines are their own subtotals, and a `combine`
  loop over this list takes 2.1 s. README.md and NOTES.md say that such lines add up about as fast
  as their subtotals, in any order.
- Seen: 96 s, for the same 201,000 groups. With 100 sites it takes 10.5 s, and the loop 0.35 s.

**2. `relevant_choices` takes minutes on a budget that's narrowed by a spending cap.**
- Input: declare `site` with 200 options, and then `c0` to `c13` with three each. Counting from 0,
  line i costs 7919 × (i + 1)² × (j + 1)³ mod 20011 under option j of choice `ci`, and `costs` is
  the sum of those 14. `rent` is 7919 × (k + 1)² mod 20011 under site k. Call `relevant_choices` on
  `costs.narrow(costs.combine(rent, (a, b) => a + b <= 150000))`, which has 55,319 outcomes.
- Right: `c0` to `c13`, in seconds. README.md warns of a search, and that the order of choices can
  change a value's size. But it gives 2 s for the slowest kind of value, with three times as many
  outcomes, and building and counting this whole value takes 18 s.
- Seen: the right list after another 130 s, with the program's peak at 7 GB. With 100 sites it takes
  51 s. With `site` declared last it takes 9 ms.

### Known gaps that could hurt, for the owner to decide
README.md names each of these, so they aren't counted as bugs.
- **A panic in one scenario loses them all.** With staff of 0 or 4, `staff.map(n => 1000 / n)` ends
  the program. So does `staff.flat_map(x => if x == 0 { space.constant(0) } else { staff.map(y =>
  1000 / y) })`, though no scenario divides by zero.
- **Amounts like 19.99 get no subtotals.** The 100 lines over 14 choices in tests/summing.tests take
  1 s as Ints, and 82 s as floats divided by 100. Rounding also splits their 292,930 totals into
  1,227,680 groups, which README.md doesn't mention.
- **One line on two choices slows the whole sum.** Adding one to the end of those 100 lines of Ints
  takes it from 1 s to 18 s. The example budget's parts are a line of that kind.
- **A part that's shared within one outcome is read each time that it's reached.** A constant tree
  of 27 nodes, where both children of each are one `Frozen`, takes 1.1 s and 1.5 GB. README.md says
  that reading shared parts takes little memory, which doesn't hold here.

## 2027-01-07, of db75c2f
No wrong total was found. `sum` is far too slow on three more kinds of list, and `pick` can say that
a remaining scenario is ruled out. The code hasn't changed, so the two bugs above still stand.

This looked where the review above didn't, again from a separate program after `stet build`.
- 200,000 sums of floats, and 99,000 sums of Ints near the ends of their range, agreed with adding
  up each scenario on its own. Their lines had failures, and some were settled or narrowed. The
  floats included subnormals, infinities, NaN, -0.0 and sums on the edge of rounding or overflow.
- A chain of 1,000,000 `Frozen` links works as an outcome. U128, big.Integer, Uuid, Addr, FileTime
  and NanoDuration compile as outcomes. RawJson and Zone are refused by the compiler, and so is a
  record whose Json line skips a field, so none of those is merged wrongly.
- Also tried: `BadName` as the failure type, lines with their own rules or failures, and choices
  that a value doesn't use.

### Bugs
Bugs 1 and 2 declare `site0` to `site15`, and then `carrier0` to `carrier15`, each with the options
0, 1 and 2. Rule i is a `Varying<Bool>` that's true where `sitei` and `carrieri` have different
options. Each further site about triples the time and the memory.

**1. `sum` takes 91 s and 12 GB, where the loop over the same list takes under 1 ms.**
- Input: declare `hiring` last, with two options. The first line is `constant(100)`, with every site
  settled to 0. Then for each i there's a line that costs 10 or 11 by `hiring`, narrowed by rule i.
- Right: 2 groups of 131,072 scenarios in all, at once. The call is there to take the loop's place,
  so this is a bug even if a subtotal for `hiring` made by hand would be slow too. README.md warns
  about declaring related choices apart, but the loop is quick with them declared just so.
- Seen: those counts, after 91 s. With 15 sites it takes 31 s and 4 GB.

**2. Moving one line from the start of a list to its end takes `sum` from under 1 ms to 79 s.**
- Input: for each i, a line that costs 10, 11 or 12 by `carrieri`, narrowed by rule i. Last comes
  the rent, which is 100, 101 or 102 by `site0`, with every site settled to 0.
- Right: 17 groups of 65,536 scenarios in all, at once. README.md says that lines which each depend
  on one choice, "even after narrowing", are about as fast as their subtotals "whatever their
  order". These are their own subtotals, and with the rent first both `sum` and the loop take under
  1 ms.
- Seen: those counts, after 79 s and with a peak of 12 GB.

**3. `sum` takes 180 times as long as subtotals made by hand, if lines have their own failures.**
- Input: declare `c0` to `c19`, with 200 options each. Counting from 0, line i of 2,000 branches on
  choice i / 100. It fails with `no_quote(i)` under option i mod 100, and costs k mod 2 under any
  other option k. Nothing is narrowed, and the lines are already listed choice by choice.
- Right: about 0.4 s, which is what it takes to add each choice's 100 lines by a `combine` loop, and
  then add the 20 subtotals. The ticket, README.md and NOTES.md all promise about that speed.
- Seen: 80 s and 3 GB, for as many groups (2,021). With 700 such lines, over 14 choices of 100
  options, it takes 2.4 s against 0.04 s.

**4. In a `Space<BadName>`, `pick` can say that a remaining scenario is ruled out.** This is minor.
A user is led to that type, since a function that passes on a failure of `branch`, `settle` or
`pick` doesn't compile with another.
- Input: `supplier` is Acme or Bolt, and `name` gives that name. `parts` is 50 or 30, settled to
  Acme. Let `cost` be `name.map(n => parts.pick([("supplier", n)]))`, and pick Bolt from it.
- Right: a failure that can be told from a ruled-out pick, or a refusal of that failure type. Bolt
  has failed, but it remains, and `cost.scenario_count()` is 2. README.md calls it proved, for any
  type of failure, that `pick` only gives `BadName.ruled_out` if no scenario with those options
  remains.
- Seen: `BadName.ruled_out`, "every scenario with those options is ruled out".

### Costs that could hurt, for the owner to decide
These use the ticket's total of 100 lines over 14 choices, which has 292,930 groups and takes about
150 MB. README.md warns of the last, and doesn't say that unused choices cost anything.
- **Naming a choice that a value doesn't use can take gigabytes.** Declare `logo` last, with 1,000
  options. Settling it takes 7 s. With the total narrowed to amounts over 1,000,000, a `pick` that
  names only `logo` takes 2 s and 6 GB to say that `c0` is missing. Naming nothing takes 0.06 s.
- **Every value takes memory for every choice of its space.** A `flat_map` of the total to small
  values peaks at 0.7 GB, and at 6.5 GB once 200 unused choices are declared. Summing 5,000 lines,
  one on each of 5,000 choices, takes 2.5 GB for a total with 11 groups.
- **Describing every group would take about an hour,** going by the first 100, at 12 ms each.
