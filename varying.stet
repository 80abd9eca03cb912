// Values that vary with named choices, so that one calculation covers every scenario.

pub module

part identity, space, terms

import big { Nat }
import sorted
import type_parts

import ./diagram { Diagram }
import ./nesting
import ./numbering { Numbering }

// What a value is in one scenario.
pub type Outcome<T: Owned, E: Owned = NoFailure> = ok(T) | failed(E)

// Returns the value, or fails as its calculation did.
pub fn Outcome.value<T, E: Copy + Owned>(self) -> read T fails E {
  match self {
    :ok(value) => value
    :failed(failure) => fail failure
  }
}

// A T in each scenario of a space, or an E where its calculation failed. It's cheap to copy.
pub type Varying<T: Identifiable + Copy + Owned, E: Key + Copy + Owned = NoFailure> {
  space: Space<E>,
  diagram: Frozen<Diagram>,
  outcomes: Frozen<List<Outcome<T, E>>>,
}
  claim @space.fits(@diagram) and @diagram.is_minimal()
  // There's an outcome for each of the diagram's ends, and no two are the same.
  claim @outcomes.size == @diagram.end_count()
  claim every i in 0..@outcomes.size {
    every j in 0..i { not @outcomes[i].is_same_as(@outcomes[j]) }
  }

// Applies a function in every scenario, calling it once for each different value. Where it fails,
// that's the outcome of just those scenarios. One that had already failed stays as it was.
pub fn Varying.map<T, E, U: Identifiable + Copy + Owned>(
  self,
  f: fn(T) -> U fails E,
) -> Varying<U, E> {
  collapse(@space, @diagram, end => attempt(() => f(@outcomes[end].value())))
}

// Applies a function to two values in every scenario, calling it once for each different pair that
// some scenario has. Where both had already failed, the outcome is this one's failure.
//
// It panics if the two are from different spaces.
pub fn Varying.combine<T, E, U: Identifiable + Copy + Owned, R: Identifiable + Copy + Owned>(
  self,
  other: Varying<U, E>,
  f: fn(T, U) -> R fails E,
) -> Varying<R, E> {
  @space.panic_unless_same(other.space)
  paired = @diagram.pair(other.diagram)
  collapse(@space, paired.diagram, end => {
    (left, right) = paired.ends[end]
    attempt(() => f(@outcomes[left].value(), other.outcomes[right].value()))
  })
}

// Like `map`, for a function whose result varies too. A scenario gets what that result is in the
// same scenario, so it doesn't matter what the result is, or whether it failed, in any other.
//
// It panics if a result is from a different space.
pub fn Varying.flat_map<T, E, U: Identifiable + Copy + Owned>(
  self,
  f: fn(T) -> Varying<U, E> fails E,
) -> Varying<U, E> {
  results = @outcomes.map(outcome => f(outcome.value()) catch failure { @space.failed<U>(failure) })
  substitute(@space, @diagram, results)
}

// Gives the scenarios that failed a value, calling the function once for each different failure.
pub fn Varying.recover(self, f: fn(E) -> T fails E) -> Varying<T, E> {
  collapse(@space, @diagram, end => match @outcomes[end] {
    :ok(value) => Outcome<T, E>.ok(value)
    :failed(failure) => attempt(() => f(failure))
  })
}

// Returns the value in one scenario, or fails as its calculation did there. The scenario pairs
// choices with their options, in any order, and may leave out those that aren't relevant.
pub fn Varying.pick(self, scenario: [(Text, Text)]) -> T fails E | BadName {
  given = @space.choices.positions_in(scenario)
  var positions = List<Size>()
  for name, choice in @space.choices.by_name {
    if given[choice.position] is some(position) {
      positions.push(position)
    } else if @diagram.consults(choice.position) {
      fail BadName.missing_choice(name)
    } else {
      positions.push(0)  // Every option gives the same outcome.
    }
  }

  @outcomes[@diagram.end_of(positions)].value()
}

// An outcome, and how many scenarios have it. A few dozen choices would overflow an Int.
pub data Group<T: Owned, E: Owned = NoFailure> { outcome: Outcome<T, E>, count: Nat }

// Returns a group for each different outcome. The counts cover every scenario of the space.
//
// Groups are in the order of their first scenarios, where those are listed like the digits of a
// counter: options as they were declared, and the last choice changing fastest.
pub fn Varying.groups(self) -> List<Group<T, E>> {
  counts = @diagram.scenario_counts()
  List.filled_by(counts.size, end => Group { outcome: @outcomes[end], count: counts[end] })
}

// Returns each choice that alters the outcome of some scenario when it alone is changed, in the
// order that they were declared.
pub fn Varying.relevant_choices(self) -> List<Text> {
  @space.choices.by_name.filter_map((name, choice) => {
    if @diagram.consults(choice.position) { Text(name) } else { none }
  })
}

fn attempt<T: Owned, E: Owned>(f: fn() -> T fails E) -> Outcome<T, E> {
  Outcome<T, E>.ok(f()) catch failure { :failed(failure) }
}

// Gives each scenario the outcome that it has in `inners[its end in the diagram]`.
fn substitute<T: Identifiable + Copy + Owned, E: Key + Copy + Owned>(
  space: Space<E>,
  diagram: Diagram,
  inners: [Varying<T, E>],
) -> Varying<T, E> {
  proved require space.fits(diagram)

  for inner in inners { space.panic_unless_same(inner.space) }
  nested = nesting.nest(diagram, inners.map(inner => inner.diagram))
  collapse(space, nested.diagram, end => {
    (outer, inner) = nested.ends[end]
    inners[outer].outcomes[inner]
  })
}

// Works out the outcome at each of a diagram's ends, and merges the ends where those are equal.
// Every Varying is made here.
fn collapse<T: Identifiable + Copy + Owned, E: Key + Copy + Owned>(
  space: Space<E>,
  diagram: Diagram,
  outcome_at: fn(Size) -> Outcome<T, E>,
) -> Varying<T, E> {
  proved require space.fits(diagram)

  claim identical(result.space, space)
  claim every scenario: List<Int> {
    if space.is_scenario(scenario) {
      if outcome_at(diagram.end(scenario)) returns outcome {
        result.at(scenario).is_same_as(outcome)
      }
    }
  }

  var seen = Numbering<Outcome<Identity, E>>(), outcomes = List<Outcome<T, E>>()
  var new_ends = List<Size>()
  for end in 0..diagram.end_count() {
    invariant outcomes.size == seen.list().size
      and numbering.uses_all_below(new_ends, outcomes.size)
    invariant new_ends.size == end
    invariant every at in 0..outcomes.size { is_key_of(seen.list()[at], outcomes[at]) }
    invariant every at in 0..end {
      if outcome_at(at) returns wanted { outcomes[new_ends[at]].is_same_as(wanted) }
    }

    outcome = outcome_at(end)
    new_end = seen.number(outcome_key(outcome))
    if new_end == outcomes.size { outcomes.push(outcome) }
    new_ends.push(new_end)
  }

  merged = diagram.merge_ends(new_ends, outcomes.size)
  Varying { space, diagram: Frozen.of(merged), outcomes: Frozen.of(outcomes) }
}

fn outcome_key<T: Identifiable + Owned, E: Key + Copy + Owned>(
  outcome: Outcome<T, E>,
) -> Outcome<Identity, E> {
  claim is_key_of(result, outcome)

  match outcome {
    :ok(value) => :ok(identity_of(value))
    :failed(failure) => :failed(failure)
  }
}

spec fn is_key_of<T: Identifiable + Owned, E: Key + Copy + Owned>(
  key: Outcome<Identity, E>,
  outcome: Outcome<T, E>,
) -> Bool {
  match outcome {
    :ok(value) => key is :ok(identity) and known_identity(value) == identity
    :failed(failure) => key is :failed(own) and own == failure
  }
}
