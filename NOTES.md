# Notes

## Open questions about the spec
None.

## Rules that must always hold
1. Picking a scenario after a calculation gives exactly what picking it before would.
2. No operation gives my function a value, failure or mix that no remaining scenario of that
   operation's inputs has, such as the rent for moving with the fares for staying. No such mix ever
   shows in a result. A value that my function captures isn't one of the inputs.
3. A choice is listed as relevant exactly when two remaining scenarios that differ in it alone have
   different outcomes.
4. A failure in one scenario never spoils another.
5. Equal outcomes are stored once, and my function runs once for each different input.
6. Every remaining scenario is counted once, under its own outcome, and no other is counted.
7. Narrowing never changes a remaining scenario's outcome, and narrowing all of a calculation's
   inputs gives exactly what narrowing its result does.
8. With a high enough limit, an outcome's descriptions cover each of its scenarios once, and no
   other.
9. Narrowing, picking, relevance and describing never go through the scenarios one by one.
10. The order of a sum's lines never changes which scenarios remain, or which of them fail.

## Other rules
- If both sides of a `combine` had failed in a scenario, it keeps the left side's failure.
- A sum rules out a scenario that's ruled out of any line. Otherwise it has the failure of the first
  line in the list that failed there. A line counts as often as it's listed, and no lines give 0.
- A sum of floats starts from its first line, as the budget's loop did, so -0.0 alone stays -0.0.
- A sum of floats never rounds differently from the loop, even if that makes it slow.
- A sum of Ints only panics on overflow if a remaining scenario's whole total doesn't fit.
- A sum panics if a line is from a different space, even if it's the only line.
- A sum is never much slower than the loop over its list, and never takes much more memory.
- Lines that each depend on one choice, with or without failures, add up about as fast as their
  subtotals, in any order. That leaves out floats that may round, and lines that are narrowed by
  other choices than their own.
- Under a spending cap that one choice only counts toward, listing the relevant choices or naming a
  pick's missing one takes at most about twice as long as building the budget, and as much memory.
- Groups come in the order of their first remaining scenarios, with the last choice changing
  fastest. Descriptions come in the order of their first scenarios too. Relevant choices, and the
  choices in a description, come in the order that they were declared.
- A failure is an outcome like any other, so a choice that only changes how a scenario fails is
  relevant, and each different failure has a group.
- If the remaining scenarios that fit a `pick` have several outcomes, it names the first declared
  choice that's relevant among them. If none is, it names the first choice in which the first of
  them differs from the first with another outcome.
- A `pick` gives a scenario's own failure unchanged, whatever its type, even if it's a `BadName`.
- With a limit of 0, `describe` lists nothing, and says that there are more if the outcome has any.
- A choice needs at least one option. A space may have no choices, and then has one scenario.
- Names are compared exactly, byte for byte.
- Two spaces with the same choices and options, in the same order, are the same space.
