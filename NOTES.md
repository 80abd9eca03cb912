# Notes

## Open questions about the spec
None.

## Rules that must always hold
1. Picking a scenario after a calculation gives exactly what picking it before would.
2. My function runs once for each different input. No operation gives it a value, failure or mix
   that no remaining scenario of that operation's inputs has, such as the rent for moving with the
   fares for staying, and no such mix ever shows in a result. A value that my function captures
   isn't one of the inputs.
3. A choice is listed as relevant exactly when two remaining scenarios that differ in it alone have
   different outcomes.
4. A failure in one scenario never spoils another.
5. Equal outcomes are stored once. Each remaining scenario is counted once under its own outcome,
   and with a high enough limit it's described once too. No other scenario is counted or described.
6. Narrowing never changes a remaining scenario's outcome, and narrowing all of a calculation's
   inputs gives exactly what narrowing its result does.
7. Narrowing, picking, relevance and describing never go through the scenarios one by one.
8. The order of a sum's lines never changes which scenarios remain, or which of them fail.

## Other rules
- If both sides of a `combine` had failed in a scenario, it keeps the left side's failure.
- A sum of floats starts from its first line, and not from 0, so -0.0 alone stays -0.0.
- Under a spending cap that one choice only counts toward, listing the relevant choices or naming a
  pick's missing one takes at most about twice as long as building the budget, and as much memory.
- Groups and descriptions come in the order of their first remaining scenarios, with the last choice
  changing fastest. Relevant choices, and the choices in a description, come in the order that they
  were declared.
- A failure is an outcome like any other, so a choice that only changes how a scenario fails is
  relevant, and each different failure has a group.
- If the remaining scenarios that fit a `pick` have several outcomes, it names the first declared
  choice that's relevant among them. If none is, it names the first choice in which the first of
  them differs from the first with another outcome.
- A space may have no choices, and then has one scenario.
- Names are compared exactly, byte for byte. Two spaces with the same choices and options, in the
  same order, are the same space.
