// Values that vary with named choices, so that one calculation covers every scenario.

pub module

part collapsing, identity, proofs/summing, proofs/varying, space, summing, terms

import big { Nat }
import half
import json
import math
import random
import siphash
import sorted
import splitmix
import time
import type_parts

import ./diagram { Diagram, all_scenarios, differ_only_at, has_options }
import ./nesting
import ./numbering
import ./packed { Packed }
import ./subtotals { Part, Subtotals }

// What a value is in one remaining scenario.
pub type Outcome<T: Owned, E: Owned = NoFailure> = ok(T) | failed(E)

// Returns the value, or fails as its calculation did.
pub fn Outcome.value<T, E: Copy + Owned>(self) -> read T fails E {
  match self {
    :ok(value) => value
    :failed(failure) => fail failure
  }
}

// What a value is in any scenario: its outcome, unless that scenario is ruled out. Callers only
// meet this in claims.
pub type Status<T: Owned, E: Owned = NoFailure> = ok(T) | failed(E) | ruled_out

fn Outcome.status<T: Copy + Owned, E: Copy + Owned>(self) -> Status<T, E> {
  match self {
    :ok(value) => :ok(value)
    :failed(failure) => :failed(failure)
  }
}

fn Status.outcome<T: Copy + Owned, E: Copy + Owned>(self) -> Outcome<T, E>? {
  claim if result is some(outcome) { @stores(outcome) } else { self is :ruled_out }

  match self {
    :ok(value) => Outcome<T, E>.ok(value)
    :failed(failure) => Outcome<T, E>.failed(failure)
    :ruled_out => none
  }
}

// A T in each remaining scenario of a space, or an E where its calculation failed. All of them
// remain until it's narrowed. It's cheap to copy.
pub type Varying<T: Identifiable + Copy + Owned, E: Key + Copy + Owned = NoFailure> {
  space: Space<E>,
  diagram: Frozen<Diagram>,
  outcomes: Frozen<List<Status<T, E>>>,
  // The scenarios that are ruled out share an end, if there are any.
  ruled_out: Size?,
  // Different values seldom share this hash. Only speed depends on that.
  fingerprint: u64,
}
  claim @space.fits(@diagram) and @diagram.is_minimal()
  // There's an outcome for each of the diagram's ends, and no two are the same.
  claim @outcomes.size == @diagram.end_count()
  claim every i in 0..@outcomes.size {
    every j in 0..@outcomes.size { @outcomes[i].is_same_as(@outcomes[j]) == (i == j) }
  }

  claim if @ruled_out is some(end) { end < @outcomes.size }
  claim every end in 0..@outcomes.size { (@outcomes[end] is :ruled_out) == (@ruled_out == end) }

// Applies a function in every remaining scenario, calling it once for each different value. Where
// it fails, that's the outcome of just those scenarios. One that had already failed stays as it
// was.
pub fn Varying.map<T, E, U: Identifiable + Copy + Owned>(
  self,
  f: fn(T) -> U fails E,
) -> Varying<U, E> {
  claim identical(result.space, @space)
  claim every scenario: List<Int> {
    if @is_scenario(scenario) { result.at(scenario).is_mapped(@at(scenario), f) }
  }

  var ends = Ends<U, E>()
  for done, outcome in @outcomes {
    invariant ends.size() == done
    invariant every end in 0..done { ends.at(end).is_mapped(@outcomes[end], f) }

    ends.push(match outcome {
      :ok(value) => attempt(() => f(value))
      :failed(failure) => :failed(failure)
      :ruled_out => :ruled_out
    })
  }

  collapse(@space, @diagram, ends)
}

// Applies a function to two values in every scenario, calling it once for each different pair that
// some scenario has. A scenario that's ruled out of either is ruled out of the result. Where both
// had already failed, the outcome is this one's failure.
//
// It panics if the two are from different spaces.
pub fn Varying.combine<T, E, U: Identifiable + Copy + Owned, R: Identifiable + Copy + Owned>(
  self,
  other: Varying<U, E>,
  f: fn(T, U) -> R fails E,
) -> Varying<R, E> {
  claim identical(result.space, @space) and @space.has_names_of(other.space)
  claim every scenario: List<Int> {
    if @is_scenario(scenario) {
      result.at(scenario).is_combined(@at(scenario), other.at(scenario), f)
    }
  }

  @space.panic_unless_same(other.space)
  paired = @diagram.pair(other.diagram)
  var ends = Ends<R, E>()
  for done, (left, right) in paired.ends {
    invariant ends.size() == done
    invariant every end in 0..done {
      paired.ends[end].0 < @outcomes.size
        and paired.ends[end].1 < other.outcomes.size
        and ends.at(end)
          .is_combined(@outcomes[paired.ends[end].0], other.outcomes[paired.ends[end].1], f)
    }

    first = @outcomes[left]
    second = other.outcomes[right]
    ends.push(match first {
      :ok(a) => match second {
        :ok(b) => attempt(() => f(a, b))
        :failed(failure) => :failed(failure)
        :ruled_out => :ruled_out
      }
      :failed(failure) if second is not :ruled_out => :failed(failure)
      else => :ruled_out
    })
  }

  collapse(@space, paired.diagram, ends)
}

// Like `map`, for a function whose result varies too. A scenario gets what that result is in the
// same scenario, so it doesn't matter whether the result failed or is ruled out in any other.
//
// Each result is still worked out for all of its own scenarios. So in
// `a.flat_map(x => b.map(y => f(x, y)))`, f is given pairs that no scenario has. `combine` avoids
// that.
//
// It panics if a result is from a different space.
pub fn Varying.flat_map<T, E, U: Identifiable + Copy + Owned>(
  self,
  f: fn(T) -> Varying<U, E> fails E,
) -> Varying<U, E> {
  claim identical(result.space, @space)
  claim every scenario: List<Int> {
    if @is_scenario(scenario) {
      result.at(scenario).is_flat_mapped(@at(scenario), f, @space, scenario)
    }
  }

  var results = List<Varying<U, E>>()
  for done, outcome in @outcomes {
    invariant results.size == done
    invariant every end in 0..done { results[end].stands_for(@outcomes[end], f, @space) }

    results.push(match outcome {
      :ok(value) => f(value) catch failure { @space.everywhere(Status<U, E>.failed(failure)) }
      :failed(failure) => @space.everywhere(Status<U, E>.failed(failure))
      :ruled_out => @space.everywhere(Status<U, E>.ruled_out)
    })
  }

  substitute(@space, @diagram, results)
}

// Gives the scenarios that failed a value, calling the function once for each different failure.
// Those that are ruled out stay so.
pub fn Varying.recover(self, f: fn(E) -> T fails E) -> Varying<T, E> {
  claim identical(result.space, @space)
  claim every scenario: List<Int> {
    if @is_scenario(scenario) { result.at(scenario).is_recovered(@at(scenario), f) }
  }

  var ends = Ends<T, E>()
  for done, outcome in @outcomes {
    invariant ends.size() == done
    invariant every end in 0..done { ends.at(end).is_recovered(@outcomes[end], f) }

    ends.push(if outcome is :failed(failure) { attempt(() => f(failure)) } else { outcome })
  }

  collapse(@space, @diagram, ends)
}

// Rules out the scenarios that lack any of the named options. Its names are checked as `pick`'s
// are.
pub fn Varying.settle(self, options: [(Text, Text)]) -> Varying<T, E> fails BadName {
  claim succeeds == @space.accepts(options)
  claim if succeeds { identical(result.space, @space) }
  claim every scenario: List<Int> {
    if succeeds and @is_scenario(scenario) {
      result.at(scenario).is_narrowed(@at(scenario), @space.matches(scenario, options))
    }
  }

  given = @space.positions_in(options)
  prove every scenario: List<Int> {
    if @is_scenario(scenario) {
      @space.matches(scenario, options) == has_options(scenario, given)
    }
  } by {
    positions_match_names(@space, given, options, scenario)
  }

  restricted = @diagram.restrict(given)
  var ends = Ends<T, E>()
  for done, end in restricted.ends {
    invariant ends.size() == done
    invariant every at in 0..done {
      match restricted.ends[at] {
        some(own) => own < @outcomes.size and ends.at(at).is_same_as(@outcomes[own])
        none => ends.at(at) is :ruled_out
      }
    }

    ends.push(if end is some(own) { @outcomes[own] } else { :ruled_out })
  }

  collapse(@space, restricted.diagram, ends)
}

// Rules out the scenarios where a condition is false, or is itself ruled out. Where the condition
// failed, a scenario is left as it was.
//
// It panics if the condition is from a different space.
pub fn Varying.narrow(self, condition: Varying<Bool, E>) -> Varying<T, E> {
  claim identical(result.space, @space) and @space.has_names_of(condition.space)
  claim every scenario: List<Int> {
    if @is_scenario(scenario) {
      result.at(scenario).is_narrowed(@at(scenario), allows(condition.at(scenario)))
    }
  }

  @space.panic_unless_same(condition.space)
  paired = @diagram.pair(condition.diagram)
  var ends = Ends<T, E>()
  for done, (own, answer) in paired.ends {
    invariant ends.size() == done
    invariant every end in 0..done {
      paired.ends[end].0 < @outcomes.size and paired.ends[end].1 < condition.outcomes.size
    }

    invariant every end in 0..done {
      ends.at(end)
        .is_narrowed(@outcomes[paired.ends[end].0], allows(condition.outcomes[paired.ends[end].1]))
    }

    status = @outcomes[own]
    ends.push(match condition.outcomes[answer] {
      :ok(true) | :failed(_) => status
      :ok(false) | :ruled_out => :ruled_out
    })
  }

  collapse(@space, paired.diagram, ends)
}

// Returns the value of the remaining scenarios that have the named options, or fails as their
// calculation did. Choices can be in any order, and can be left out if that leaves one outcome.
//
// It fails with `BadName.ruled_out` if none of those scenarios remains, and with
// `BadName.missing_choice` if they have several outcomes. A scenario's own failure is passed on
// unchanged, so if E is BadName too, the two can look alike.
pub fn Varying.pick(self, scenario: [(Text, Text)]) -> T fails E | BadName {
  // These two are about the call's own refusals. They don't count an E that it passes on.
  claim (fails BadName) == not @is_settled_by(scenario)
  claim (fails BadName.ruled_out) == (@space.accepts(scenario) and not @has_match(scenario))

  // A claim can't compare the failure with an E. proved.stet does, for two types.
  claim every whole: List<Int> {
    if @is_settled_by(scenario) and @space.matches(whole, scenario) {
      match @at(whole) {
        :ok(value) => succeeds and identical(result, value)
        :failed(_) => fails
        :ruled_out => true
      }
    }
  }

  match @outcomes[@end_for(scenario)] {
    :ok(value) => value
    :failed(failure) => fail failure
    :ruled_out => panic("that end isn't picked")
  }
}

// Returns the end of all the remaining scenarios that have the named options.
fn Varying.end_for(self, named: [(Text, Text)]) -> Size fails BadName {
  claim succeeds == @is_settled_by(named)
  claim (fails BadName.ruled_out) == (@space.accepts(named) and not @has_match(named))
  claim every scenario: List<Int> {
    if succeeds and @is_match(scenario, named) { result == @diagram.end(scenario) }
  }

  given = @space.positions_in(named)
  proof matches_are_candidates(self, given, named)
  match @diagram.pick(given, @ruled_out) {
    :end(end) => end
    :undecided(choice) => fail BadName.missing_choice(@space.choices.by_name.key_at(choice))
    :ruled_out => fail BadName.ruled_out
  }
}

// An outcome, and how many scenarios have it. A few dozen choices would overflow an Int.
pub data Group<T: Owned, E: Owned = NoFailure> { outcome: Outcome<T, E>, count: Nat }

// Returns a group for each different outcome. The counts cover every remaining scenario.
//
// Groups are in the order of their first remaining scenarios, where those are listed like the
// digits of a counter: options as they were declared, and the last choice changing fastest.
pub fn Varying.groups(self) -> List<Group<T, E>> {
  claim every group in result {
    group.count.value() > 0
      and group.count.value()
        == @space.scenarios().count(scenario => @at(scenario).is_outcome(group.outcome))
  }

  claim every scenario: List<Int> {
    if @remains(scenario) {
      any group in result { @at(scenario).is_outcome(group.outcome) }
    }
  }

  claim every i in 0..result.size {
    every j in 0..i { not result[i].outcome.is_same_as(result[j].outcome) }
  }

  counts = @diagram.scenario_counts()
  prove every end in 0..counts.size {
    counts[end].value() > 0
      and counts[end].value()
        == @space.scenarios().count(scenario => @at(scenario).is_same_as(@outcomes[end]))
  } by {
    ends_count_outcomes(self, end)
  }

  var groups = List<Group<T, E>>()
  groups.reserve(counts.size)
  spec var group_ends = List<Size>()
  for end, status in @outcomes {
    invariant group_ends.size == groups.size
    invariant every i, group in groups {
      group_ends[i] < end
        and group.count == counts[group_ends[i]]
        and @outcomes[group_ends[i]].stores(group.outcome)
        and every j in 0..i { group_ends[j] < group_ends[i] }
    }

    invariant every earlier in 0..end {
      @outcomes[earlier] is :ruled_out or group_ends.has(earlier)
    }

    if status.outcome() is some(outcome) {
      groups.push(Group { outcome, count: counts[end] })
      spec group_ends += [end]
    }
  }

  prove every i, group in groups {
    @space.scenarios().count(scenario => @at(scenario).is_outcome(group.outcome))
      == @space.scenarios().count(scenario => @at(scenario).is_same_as(@outcomes[group_ends[i]]))
  }

  groups
}

// Returns how many scenarios remain, which may be none.
pub fn Varying.scenario_count(self) -> Nat {
  claim result.value() == @space.scenarios().count(scenario => @at(scenario) is not :ruled_out)

  all = @space.scenario_count()
  end = @ruled_out else return all
  proof ends_count_outcomes(self, end)
  prove every scenario in @space.scenarios() {
    @at(scenario).is_same_as(@outcomes[end]) == (@at(scenario) is :ruled_out)
  }

  all.checked_sub(@diagram.scenario_counts()[end]) else panic("they're some of the space's")
}

// Returns each choice for which two remaining scenarios differ in it alone, and have different
// outcomes. They're in the order that they were declared.
//
// So if narrowing has left choices that can only change together, none of those is listed. A value
// can then have several outcomes, and no relevant choice.
pub fn Varying.relevant_choices(self) -> List<Text> {
  claim result == range_list(0, @space.choice_count())
    .filter(choice => @depends_on(choice))
    .map(choice => @space.choice_name(choice))

  prove every choice in 0..@space.choice_count() {
    @depends_on(choice) == @diagram.turns_on(choice, @ruled_out)
  } by {
    relevant_if_ends_differ(self, choice)
  }

  relevance = @diagram.relevance(@ruled_out)
  var names = List<Text>()
  for done, matters in relevance {
    invariant names == range_list(0, done)
      .filter(choice => @depends_on(choice))
      .map(choice => @space.choice_name(choice))

    prove matters == @depends_on(done)
    if matters { names.push(@space.choices.by_name.key_at(done)) }
  }

  names
}

// Options for some choices, as `pick` takes them, and how many scenarios have them all.
pub data Description { options: List<(Text, Text)>, count: Nat }

pub data Descriptions { listed: List<Description>, has_more: Bool }

// Says which remaining scenarios have an outcome, in up to `limit` descriptions. Every scenario
// that fits one remains and has that outcome, and none fits two. They're in the order of their
// first scenarios.
//
// Going through the choices as they were declared, a description names one if, given the options
// named so far, changing it alone can change whether a scenario remains with that outcome.
pub fn Varying.describe(self, outcome: Outcome<T, E>, limit: Int) -> Descriptions {
  require limit >= 0

  claim result.listed.size <= limit and (result.listed.size == limit or not result.has_more)
  claim every description in result.listed { @space.is_counted(description) }
  claim every scenario: List<Int> {
    every description in result.listed {
      if @space.matches(scenario, description.options) { @at(scenario).is_outcome(outcome) }
    }
  }

  claim every scenario: List<Int> {
    every i in 0..result.listed.size {
      every j in 0..i {
        not (@space.matches(scenario, result.listed[i].options)
          and @space.matches(scenario, result.listed[j].options))
      }
    }
  }

  claim every scenario: List<Int> {
    if @is_scenario(scenario) and @at(scenario).is_outcome(outcome) and not result.has_more {
      any description in result.listed { @space.matches(scenario, description.options) }
    }
  }

  end = @end_with(outcome) else return Descriptions { listed: [], has_more: false }
  trails = @diagram.describe(end, limit)
  listed = trails[..min(limit, trails.size)].map(trail => @space.description(trail))
  prove every scenario: List<Int> {
    if @is_scenario(scenario) {
      diagram.is_described(trails, scenario, @at(scenario).is_outcome(outcome), limit)
        and every at, description in listed {
          @space.matches(scenario, description.options) == trails[at].covers(scenario)
        }
    }
  }

  Descriptions { listed, has_more: trails.size > limit }
}

fn Varying.end_with(self, outcome: Outcome<T, E>) -> Size? {
  claim if result is some(end) { end < @outcomes.size }
  claim every end in 0..@outcomes.size { @outcomes[end].is_outcome(outcome) == (result == end) }

  key = outcome_key(outcome.status())
  for end, own in @outcomes {
    invariant every earlier in 0..end { not @outcomes[earlier].is_outcome(outcome) }

    if outcome_key(own) == key { return end }
  }

  none
}

fn Space.description(self, trail: diagram.Trail) -> Description {
  claim @is_counted(result)
  claim every scenario: List<Int> {
    if @is_scenario(scenario) { @matches(scenario, result.options) == trail.covers(scenario) }
  }

  given = trail.options(@choices.by_name.size)
  options = @names_of(given)
  prove every scenario: List<Int> {
    if @is_scenario(scenario) { @matches(scenario, options) == has_options(scenario, given) }
  } by {
    positions_match_names(self, given, options, scenario)
  }

  prove every scenario in @scenarios() {
    @matches(scenario, options) == has_options(scenario, given)
  } by {
    positions_match_names(self, given, options, scenario)
  }

  Description { options, count: @count_with(given) }
}

fn attempt<T: Owned, E: Owned>(f: fn() -> T fails E) -> Status<T, E> {
  Status<T, E>.ok(f()) catch failure { :failed(failure) }
}

// Gives each scenario the outcome that it has in `inners[its end in the diagram]`.
fn substitute<T: Identifiable + Copy + Owned, E: Key + Copy + Owned>(
  space: Space<E>,
  diagram: Diagram,
  inners: [Varying<T, E>],
) -> Varying<T, E> {
  proved require space.fits(diagram) and inners.size == diagram.end_count()

  claim identical(result.space, space) and every inner in inners { space.has_names_of(inner.space) }
  claim every scenario: List<Int> {
    if space.is_scenario(scenario) {
      result.at(scenario).is_same_as(inners[diagram.end(scenario)].at(scenario))
    }
  }

  for inner in inners { space.panic_unless_same(inner.space) }
  fingerprints = inners.map(inner => inner.fingerprint)
  nested = nesting.nest(diagram, inners.map(inner => inner.diagram), fingerprints)
  var ends = Ends<T, E>()
  for done, (outer, inner) in nested.ends {
    invariant ends.size() == done
    invariant every end, (i, j) in nested.ends[..done] {
      i < inners.size
        and j < inners[i].outcomes.size
        and ends.at(end).is_same_as(inners[i].outcomes[j])
    }

    ends.push(inners[outer].outcomes[inner])
  }

  collapse(space, nested.diagram, ends)
}
