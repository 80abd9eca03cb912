# Notes

## Open questions about the spec
- **Is a panic a "failure"?** We take a failure to be Stet's `fail`. A panic, such as an overflow or
  a division by zero, is a bug and ends the whole call, unless the caller's function isolates it.
  The package could isolate every call, at about 0.5 µs each. But a function then couldn't change
  what it captures, and every failure type would need a case for a panic.
- **Should a failure be able to hold a float, a Map or a Set?** It can't, so `over_budget(F64)`
  doesn't compile. Comparing failures by identity, as values are, would allow it. But a failure with
  private fields would then need a line, and keeping different failures apart would only be tested.
- **Does "any type" include those that can't be read?** A stored function, a Path, a MonotonicTime
  and a Varying need a record with its own `identify`. The alternative is to accept them and never
  collapse them, which would list choices as relevant that aren't.
- **What do the counts count?** Every scenario of the declared choices, including the choices that
  don't affect the value. So the counts of any two values in one space can be compared.
- **What are "equal outcomes"?** Those that no function can tell apart, which is stricter than `==`
  for floats and Maps. Otherwise picking after a calculation could differ from picking before it.

## Rules that must always hold
1. Picking a scenario after a calculation gives exactly what picking it before would.
2. `combine` never gives my function a mix of values that no scenario has, such as the rent for
   moving with the fares for staying, and no such mix ever shows in a result.
3. A choice is listed as relevant exactly when changing it alone alters the outcome in some scenario.
4. A failure in one scenario never spoils another.
5. Equal outcomes are stored once, and my function runs once for each different input.
6. Every scenario is counted once, under its own outcome.

## Other rules
- If both sides of a `combine` had failed in a scenario, it keeps the left side's failure.
- Groups come in the order of their first scenarios, with the last choice changing fastest. Relevant
  choices come in the order that they were declared.
- A failure is an outcome like any other, so a choice that only changes how a scenario fails is
  relevant, and each different failure has a group.
- If a `pick` leaves out several relevant choices, it names the one that was declared first.
- A choice needs at least one option. A space may have no choices, and then has one scenario.
- Names are compared exactly, byte for byte.
- Two spaces with the same choices and options, in the same order, are the same space.
