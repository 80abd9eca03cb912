# varying

This is a Stet package for calculations that depend on choices which are still open. Next year's
budget may depend on whether the office moves, which supplier wins and a dozen other things. A
*scenario* takes one option for each choice, and there can be millions of them. With this package
you write the calculation once, and it covers every scenario. Equal outcomes are stored and computed
only once, and the values can be of almost any type.

## Work out a budget
Add the package to your program with `stet add PATH/TO/THIS/FOLDER acme/varying`. It needs no
grants. Then save this as src/main.stet, and run it with `stet run src/main.stet`.

```stet
import acme/varying { Space }

fn main() {
  // Declare the open choices, and give each line of the budget a cost for each option.
  space = Space.new([
    ("office", ["stay", "move"]),
    ("supplier", ["Acme", "Bolt", "Core"]),
    ("logo", ["red", "blue"]),
  ])

  rent = space.branch("office", [("stay", 100), ("move", 80)])
  parts = space.branch("supplier", [("Acme", 50), ("Bolt", 30), ("Core", 50)])
  signs = space.branch("logo", [("red", 5), ("blue", 5)])

  // Add up the lines, and narrow the total to the scenarios that you can afford.
  total = space.sum([rent, parts, signs])
  affordable = total.narrow(total.map(amount => amount <= 140))

  // Ask what it can cost, which choices matter, and what one plan comes to.
  for group in affordable.groups() {
    Console.print("{group.count} scenarios cost {group.outcome.value()}")
  }

  Console.print("The cost depends on: {affordable.relevant_choices().join(", ")}")
  cost = affordable.pick([("office", "move"), ("supplier", "Bolt")])
  Console.print("Moving with Bolt costs {cost}")
}
```

It prints the following. The logo isn't listed, since both of its options cost the same.

```text
6 scenarios cost 135
2 scenarios cost 115
The cost depends on: office, supplier
Moving with Bolt costs 115
```

demo/main.stet is a longer example, with a nested choice and a failure. To see it, run
`stet run demo/main.stet` in this folder.

It's proved that the totals of Ints, the counts, the relevant choices and the picks are right for
every scenario. Speed, memory, the order of the results and the totals of floats are only tested.
[What's proved](#whats-proved) has the details.

## The calls
| Call | What it does |
|-|-|
| `Space.new(choices)` | Declares the choices and their options. |
| `space.constant(value)` | Makes a value that's the same in every scenario. |
| `space.branch(choice, branches)` | Makes a value from a plain one for each option. |
| `space.nest(choice, branches)` | The same, from branches that vary too. |
| `space.sum(lines)` | Adds up a list of values, which are all Ints or all F64s. |
| `space.scenario_count()` | Counts the scenarios. |
| `a.map(f)` | Applies `f` once to each different value. |
| `a.combine(b, f)` | Applies `f` once to each different pair that some scenario has. For more values, combine into a tuple first. |
| `a.flat_map(f)` | Like `map`, where `f` returns a value that varies. |
| `a.recover(f)` | Replaces failures with values. |
| `a.settle(options)` | Rules out the scenarios that lack any of the named options. |
| `a.narrow(condition)` | Rules out the scenarios where a `Varying<Bool>` is false. |
| `a.pick(options)` | Returns the value of the remaining scenarios with those options, or fails as they did. Choices can be left out if that leaves one outcome. |
| `a.groups()` | Lists each outcome with the exact count of its remaining scenarios, a `big.Nat`. |
| `a.scenario_count()` | Counts the scenarios that remain. |
| `a.relevant_choices()` | Lists each choice for which two remaining scenarios differ in it alone, and have different outcomes. |
| `a.describe(outcome, limit)` | Says which remaining scenarios have an outcome. |

`combine` takes any function of two values. Branches on the same choice stay aligned, so here the
rent for moving only ever meets the fares for moving.

```stet
import acme/varying { Space }

fn main() {
  space = Space.new([("office", ["stay", "move"]), ("supplier", ["Acme", "Bolt", "Core"])])
  rent = space.branch("office", [("stay", 100), ("move", 80)])
  fares = space.branch("office", [("stay", 5), ("move", 25)])
  parts = space.branch("supplier", [("Acme", 50), ("Bolt", 30), ("Core", 50)])

  total = rent.combine(fares, (a, b) => a + b).combine(parts, (a, b) => a + b)

  Console.print("{total.pick([("office", "move"), ("supplier", "Bolt")])}")  // 135
  Console.print(total.relevant_choices().join(", "))  // supplier, since the office cancels out
  for group in total.groups() {
    Console.print("{group.outcome.value()} in {group.count}")  // 155 in 4, and then 135 in 2
  }
}
```

An unknown, repeated or missing name fails with `BadName`. Combining values from spaces that were
declared differently panics, and so does narrowing by one or adding one up, even as the only line.
Your functions should depend only on their arguments, since one call stands for many scenarios.

No operation gives your function a value, failure or mix that no remaining scenario of that
operation's inputs has. What your function captures isn't an input, so to use two values together,
call `combine`. In `a.flat_map(x => b.map(y => f(x, y)))`, the `map` knows only `b`, so `f` meets
every x with every y, even if no scenario has both. A failure on such a pair is dropped, but a panic
still ends the call.

## Adding up lines
`space.sum` does the job of a loop that adds each line to a total, and makes its own subtotals.

```stet
import acme/varying { Space }

fn main() {
  space = Space.new([("office", ["stay", "move"]), ("hiring", ["none", "one"])])
  rent = space.branch("office", [("stay", 100), ("move", 80)])
  wages = space.branch("hiring", [("none", 200), ("one", 240)])
  fares = space.branch("office", [("stay", 5), ("move", 25)])

  total = space.sum([rent, wages, fares])
  for group in total.groups() {
    Console.print("{group.outcome.value()} in {group.count}")  // 305 in 2, and then 345 in 2
  }
}
```

- No lines give 0, and a line that's listed twice counts twice.
- A scenario that's ruled out of any line is ruled out of the total. Otherwise, where lines have
  failed, the total has the failure of the first of them in the list.
- Ints add up exactly. The call only panics on overflow if a remaining scenario's total doesn't fit.
- Floats give just what adding them in the list's order gives, to the last bit. **So rounding can
  split one amount into several groups:** 0.1 + 0.2 + 0.3 is 0.6000000000000001, and 0.3 + 0.2 + 0.1
  is 0.6. Keep money in whole cents.

## Narrowing and describing
`settle` and `narrow` return a new value with some scenarios ruled out. It stays in its space, and
works with every operation and every other value.

```stet
import acme/varying { BadName, Space }

fn main() {
  space = Space.new([("office", ["stay", "move"]), ("supplier", ["Acme", "Bolt", "Core"])])
  rent = space.branch("office", [("stay", 100), ("move", 80)])
  parts = space.branch("supplier", [("Acme", 50), ("Bolt", 30), ("Core", 50)])
  total = rent.combine(parts, (a, b) => a + b)

  cheap = total.narrow(total.map(amount => amount < 150))
  Console.print("{cheap.scenario_count()}")  // 4
  Console.print("{cheap.pick([("office", "stay")])}")  // 130, since only Bolt is left
  dear = cheap.pick([("office", "stay"), ("supplier", "Acme")]) catch BadName.ruled_out { 0 }
  Console.print("{dear}")  // 0

  for description in cheap.settle([("office", "move")]).describe(:ok(130), 10).listed {
    options = description.options.map(pair => pair.1).join(" and ")
    Console.print("{options} in {description.count}")  // move and Acme in 1, and then Core
  }
}
```

- `narrow` also rules out a scenario that's ruled out of the condition. Where the condition failed,
  the scenario is left as it was.
- A scenario is ruled out of a result if it's ruled out of the value being worked on, of either
  combined value, or of the branch or function result that it takes. Other branches don't matter.
- Ruled out isn't a failure. It wins over a failure on either side, and `recover` never undoes it.
- `pick` fails with `BadName.ruled_out` if no remaining scenario has the options, and with
  `BadName.missing_choice` if those that do have several outcomes.
- **Choices that can only change together aren't listed as relevant.** If just "stay with Acme" and
  "move with Bolt" remain, neither choice can change alone. So a value can have several outcomes and
  no relevant choice, and naming every relevant choice may not be enough for a `pick`.

`describe` takes `:ok(value)`, `:failed(failure)` or a group's outcome, and a limit of 0 or more. It
returns up to that many descriptions in `listed`, and says whether it `has_more`. Each has
`options`, in the form that `pick` takes, and the `count` of the scenarios with those options. All
of them remain and have the outcome. Going through the choices as they were declared, a description
names one exactly when, given the options named so far, changing it alone can change whether a
scenario remains with that outcome.

## Failures
Name your failure type on the space. A function that fails then fails only its own scenarios, and
later steps pass them by. The type can't hold a float, a Map or a Set.

```stet
import acme/varying { Space }

type Problem = no_staff

fn main() {
  space = Space<Problem>.new([("team", ["closed", "open"])])
  staff = space.branch("team", [("closed", 0), ("open", 4)])
  share = staff.map(people => if people == 0 { fail Problem.no_staff } else { 1000 / people })

  Console.print("{share.pick([("team", "open")])}")  // 250
  Console.print("{share.pick([("team", "closed")]) catch Problem.no_staff { 0 }}")  // 0
}
```

A panic, such as dividing by zero, isn't a failure and ends the whole call. Test for it and fail, as
above, or run that code in `tasks.isolated` and fail if it's stopped.

### If your function can fail with a BadName
`pick` gives a scenario's own failure unchanged, whatever its type. **So in a `Space<BadName>`, a
scenario that failed can look like a pick that's refused,** even as one that's ruled out. To keep
them apart, wrap a `BadName` that your function meets in a failure type of your own.

```stet
import acme/varying { BadName, Space }

type Problem = no_price(BadName)

fn main() {
  space = Space<Problem>.new([("supplier", ["Acme", "Bolt"])])
  name = space.branch("supplier", [("Acme", Text("Acme")), ("Bolt", Text("Bolt"))])
  parts = space.branch("supplier", [("Acme", 50), ("Bolt", 30)]).settle([("supplier", "Acme")])
  cost = name.map(supplier => {
    parts.pick([("supplier", supplier)]) catch BadName(cause) { fail Problem.no_price(cause) }
  })

  Console.print("{cost.scenario_count()}")  // 2, since Bolt has failed, but remains
  Console.print("{cost.pick([("supplier", "Bolt")]) catch Problem.no_price(_) { 0 }}")  // 0
}
```

## Types
Numbers, text, collections, times, Urls, JSON trees, tuples, optionals, variants and `data` records
work as they are, and so does any type whose `StandIn` says that it's lossless. Any other record of
yours needs one line in its module: `pub Invoice is Identifiable { may read }`.

The rest, such as a stored function, a Path, a MonotonicTime or a Varying itself, have to go in a
record whose line gives its own `identify`.

Outcomes collapse only if no function could tell them apart. So 0.0 and -0.0 differ, as do Maps or
Sets in different orders, and NaN equals NaN.

## Time and memory
The cost follows the number of different partial results, and not the number of scenarios. So
counting the heads of 200 coins takes about 0.2 s. If nothing collapses, every scenario is stored:
13 choices of 3 options, with 1.6 million different outcomes, take about 1.2 s and 290 MB.

Several figures below are for the *large total*, which adds up 100 lines over 14 choices of 3
options, and has 292,930 different amounts.

### When you declare the choices
- **Keep related choices together,** and declare a deciding choice before those that only matter
  under one of its options. The order never changes a value, but it can change its size
  exponentially.
- **Declare only the choices that you need.** Those that a value never uses still cost time and
  memory. Declaring 200 unused choices takes a `flat_map` of the large total from 0.6 GB to 6.4 GB.
- **If you'll settle a choice that a large value doesn't use, declare it first.** On the large
  total, settling an unused choice of 1,000 options takes 12 s and 11 GB if it's declared last, and
  under a second if it's first. Naming it in a `pick` that leaves out other choices can take
  gigabytes too.
- **Share one space.** Spaces that were declared separately are compared name by name.

### When you add up lines
Use `sum` in place of a loop of `combine` calls. It's about as quick as that loop, or quicker, and
takes about as much memory, or less. If each line depends on one choice, with or without failures,
it's about as fast as a subtotal for each choice, whatever their order. The large total takes about
0.5 s, where the loop takes over 30 s. Three kinds of list may only get the loop's speed.
- **If lines are narrowed by other choices than their own, list first the one that rules out the
  most.** Their rules are applied in the list's order. Say that 15 lines each rule out a site having
  the same option as its carrier, and another settles every site. With that one first, they take a
  few milliseconds. With it last, they take about 40 s and 4 GB, and the loop is no better.
- **Avoid floats whose sums may round,** such as 19.99. They get no subtotals, since those would
  round differently. Whole floats, halves and quarters are quick, unless they're huge.
- **If a few lines depend on several choices, sum the others first,** and then sum that total with
  them. In a list with such a line, Ints are added in 128 bits if the lines' greatest amounts, or
  their least, would overflow together. That typically takes a fifth longer, and up to 3 times as
  long for a few large lines.

### When you make other values
- **Keep outcomes small.** Each is read in full to compare it, even a part that it shares through a
  `Frozen`. A part that different outcomes share only costs time: about 0.6 s for a 1 MB table in
  each of 1,000 outcomes.
- **Avoid sharing a part many times within one outcome.** It's read each time that it's reached, and
  all that's read is held in memory at once. One outcome that's a tree of 27 nodes, where each
  node's two children are one shared value, takes 1 GB.
- **Keep the different patterns under a `nest` or a `flat_map` few.** They go over the deciding
  value again for each branch that sorts the scenarios in a new way. A choice of 16,000 options,
  with a different pattern under each, takes about 6 s.

`narrow` costs about as much as `combine`. `settle` costs no more than a `combine` with a value that
depends on the named choices.

### When you ask questions
- **Give `pick` every choice on which anything depends,** even whether a scenario remains. It then
  takes one step for each choice. Otherwise it can cost as much as `settle` and `relevant_choices`.
- **Describe only the outcomes that you need.** Each call of `describe` goes over the whole value,
  which takes about 0.1 s for 1.6 million outcomes. After that its cost follows the limit, at about
  0.1 ms for each description of 200 coins.
- **Allow time for `relevant_choices` once scenarios are ruled out.** It then has to search, and it
  takes longest to show that a choice isn't relevant. The table shows the slow cases.

| The narrowed value | What `relevant_choices` costs | For example |
|-|-|-|
| One choice only counts toward a spending cap, wherever it's declared. | It's typically less than the narrowing cost. | A budget with 50 sites that's built in 6 s takes 0.5 s, and 1 s for a pick. |
| Several choices only count toward a cap. | Each can cost about as much as the narrowing. | Four of them took 6 s, where building took 1.4 s. |
| Choices only change together. | It has to search the whole value. | 12 choices of 3 options, with 177,147 outcomes, take about 2 s. |
| A choice's options each keep different scenarios, by unrelated rules. | This is the worst case. Time and memory can grow with the square of the value's size. | With two options that each have 7 rules, on choices declared far apart, a value that's built in 20 ms takes 6 s and 700 MB. Each further rule for both multiplies that by 9. |

## What's proved
These are proved for any choices and options, and for any function of yours that has no effects. A
remaining scenario's outcome is its value or its failure. Two values count as the same if they have
the same identity, which is the bytes that their `identify` writes.

- **Each scenario is worked out on its own.** After `map`, `combine`, `flat_map` or `recover`, a
  scenario has the outcome that your function gives for that scenario's inputs, or the failure that
  it already had. So a failure in one never spoils another. `constant`, `branch` and `nest` give
  each scenario the outcome that you gave for it. It's ruled out exactly when it's ruled out of an
  input, or of the branch or function result that it takes.
- **`settle` and `narrow` rule out just the scenarios that they should,** and every other keeps its
  outcome.
- **`pick` returns the value of every remaining scenario that has the named options,** and fails if
  they failed. It refuses with a `BadName` exactly when a name is unknown or repeated, those
  scenarios have several outcomes, or none of them remains. Just the last is refused with
  `BadName.ruled_out`. But if your failure type is `BadName` too, a scenario's own failure can be
  any of those, so getting one doesn't show that the pick was refused.
- **Picking after a `combine` of Ints gives the same Int or failure as picking before it.** That's
  for any options that are enough to pick from each input, so long as a scenario with those options
  remains in both.
- **Narrowing both inputs of a `combine` of Ints gives just what narrowing its result does.**
- **A choice is listed as relevant exactly when two remaining scenarios that differ in it alone have
  different outcomes.**
- **No value stores the same outcome twice.** `groups` lists each one that some remaining scenario
  has, once, with the exact number of them that have it. Both `scenario_count`s are exact too.
- **An outcome's descriptions cover no scenario twice, and none that's ruled out or has another
  outcome.** Each covers at least one, and its count is exact. `describe` keeps to the limit, and
  only sets `has_more` if it reached it. If `has_more` is false, they cover all of the outcome's
  scenarios.
- **`sum` rules out just the scenarios that are ruled out of some line.** Any other has the failure
  of the first line that failed there, or else a value. So the order of the lines never changes
  which scenarios remain or fail. **For Ints, that value is the exact sum.** For floats it's only
  tested.
- **Bad names are refused, and good ones never are.** `Space.new` refuses a repeated choice or
  option, or a choice with no options. `branch`, `nest` and `settle` refuse an unknown or repeated
  name, and the first two refuse a missing option.
- **Spaces are never mixed.** `combine`, `narrow`, `nest`, `flat_map` and `sum` never return if a
  value is from a space that was declared differently.

### Where the proofs stop
- **Identity.** Two Ints, F64s or Texts are proved to share an identity only if they're the same
  value. For every other type, even a tuple or record of those, that's only tested. If you write an
  `identify` that leaves something out, a scenario can get another scenario's value.
- **Panics.** The proofs are about calls that return or fail. It's only tested that valid calls
  finish, and don't panic. If your function panics in one scenario, that ends the call for them all.
- **Your types.** The rules are proved for any types of value and failure, with two exceptions.
  `sum`, and calls that involve no value, such as `Space.new`, are proved for a few failure types.
  That `pick` gives the scenario's own failure unchanged is proved for Ints, with `BadName` and one
  other failure type. That a caller can tell it from a refusal is proved for just that other type.

You don't have to prove anything to use the package. To rely on one of its rules in a proof of
yours, put a claim on your own function, in the words of terms.stet.

### Only tested
- How often your function is called, and that it's only given what some remaining scenario has.
- The order of the groups and the descriptions, and which choices a description names.
- That `describe` doesn't say that there are more when the last one just fits the limit.
- Which `BadName` a mistake gets, and which choice a `pick` says is missing.
- That picking or narrowing the inputs of a calculation of several steps gives what picking or
  narrowing its result does. The proofs are about one step at a time.
- That a `sum` of floats is what adding them in order gives, and that one of Ints never overflows on
  the way to a total that fits.
- Time and memory. A script limits the time for large values, and a test limits the memory for
  shared ones. Another script holds sums to the pace of the loop and of subtotals, and questions
  about a capped budget to that of building it. Comparing a large space or value with itself is only
  quick because Stet's `==` skips flat lists that share their memory, which its documents don't
  promise.

Generated calculations are compared with a model that works out each scenario on its own, in
generated spaces and on Ints, floats and Maps. That covers settling and narrowing, whole and partial
picks, groups, relevant choices, descriptions, and the arguments that `map`, `combine`, `flat_map`
and `recover` pass, and sums of Ints. The model also meets every way to give a few scenarios two
values or rule them out.
