# Notes

## Open questions about the spec
- **Does rule 2 reach a value that my function captures?** We take "that operation's inputs" at its
  word. In `a.flat_map(x => b.map(y => f(x, y)))`, the inner `map` has just `b` for an input, so f
  still meets every x with every remaining y. The `map` can't know which scenarios it's wanted for.
  `combine` avoids such pairs, and so does narrowing `b` to the scenarios that have x.
- **Should "ruled out" be a failure type of its own?** A pick fails with `BadName.ruled_out`, so
  callers that declare `fails BadName` still compile, though a `match` on every case needs one more
  arm. With its own type, `catch BadName(_)` wouldn't catch it, but each such caller would change.

## Rules that must always hold
1. Picking a scenario after a calculation gives exactly what picking it before would.
2. No operation gives my function a value, failure or mix that no remaining scenario of that
   operation's inputs has, such as the rent for moving with the fares for staying. No such mix ever
   shows in a result.
3. A choice is listed as relevant exactly when two remaining scenarios that differ in it alone have
   different outcomes.
4. A failure in one scenario never spoils another.
5. Equal outcomes are stored once, and my function runs once for each different input.
6. Every remaining scenario is counted once, under its own outcome, and no other is counted.
7. Narrowing never changes a remaining scenario's outcome, and narrowing all of a calculation's
   inputs gives exactly what narrowing its result does.
8. With a high enough limit, an outcome's descriptions cover each of its scenarios once, and no
   other.
9. Narrowing, picking, relevance and describing never go through the scenarios one by one.

## Other rules
- If both sides of a `combine` had failed in a scenario, it keeps the left side's failure.
- Groups come in the order of their first remaining scenarios, with the last choice changing
  fastest. Descriptions come in the order of their first scenarios too. Relevant choices, and the
  choices in a description, come in the order that they were declared.
- A failure is an outcome like any other, so a choice that only changes how a scenario fails is
  relevant, and each different failure has a group.
- If the remaining scenarios that fit a `pick` have several outcomes, it names the first declared
  choice that's relevant among them. If none is, it names the first choice in which the first of
  them differs from the first with another outcome.
- With a limit of 0, `describe` lists nothing, and says that there are more if the outcome has any.
- A choice needs at least one option. A space may have no choices, and then has one scenario.
- Names are compared exactly, byte for byte.
- Two spaces with the same choices and options, in the same order, are the same space.
