// This file is only here for its proofs, and the package's users can't import it.

import big

import ./varying { BadName, Group, Identifiable, Space, Status, Varying, have_one_identity }

// The other claims only say that values have one identity. For these types, that makes them the
// very same value.

pub proof fn ints_are_exact(a: Int, b: Int) {
  claim if have_one_identity(a, b) { a == b }
}

pub proof fn floats_are_exact(a: F64, b: F64) {
  claim if have_one_identity(a, b) { a.bits() == b.bits() }
}

pub proof fn texts_are_exact(a: Text, b: Text) {
  claim if have_one_identity(a, b) { a == b }
}

pub type Problem = by_zero(Int) | negative

// Picks after a calculation, and before it. It only fails if a name is wrong or missing, or if no
// scenario with those options remains in both values.
pub fn pick_after_and_before(
  a: Varying<Int, Problem>,
  b: Varying<Int, Problem>,
  f: fn(Int, Int) -> Int fails Problem,
  named: [(Text, Text)],
) -> (Status<Int, Problem>, Status<Int, Problem>) fails BadName {
  claim succeeds
    == (a.is_settled_by(named)
      and b.is_settled_by(named)
      and any scenario: List<Int> { a.is_match(scenario, named) and b.is_match(scenario, named) })

  // The two are the same value, or the same failure.
  claim if succeeds { result.0 == result.1 }

  total = a.combine(b, f)
  prove every scenario: List<Int> {
    total.is_match(scenario, named) == (a.is_match(scenario, named) and b.is_match(scenario, named))
  }

  left = picked(a, named)
  right = picked(b, named)
  prove every scenario: List<Int> {
    if total.is_match(scenario, named) { total.at(scenario).is_combined(left, right, f) }
  }

  prove total.space().accepts(named) and total.is_settled_by(named) == total.has_match(named)
  after = picked(total, named)
  before: Status<Int, Problem> = match left {
    :ok(x) => match right {
      :ok(y) => Status<Int, Problem>.ok(f(x, y)) catch problem { :failed(problem) }
      else => right
    }
    else => left
  }

  proof if after is :ok(x) and before is :ok(y) { ints_are_exact(x, y) }
  (after, before)
}

fn picked(a: Varying<Int, Problem>, named: [(Text, Text)]) -> Status<Int, Problem> fails BadName {
  claim succeeds == a.is_settled_by(named)
  claim (fails BadName.ruled_out) == (a.space().accepts(named) and not a.has_match(named))
  claim every scenario: List<Int> {
    if succeeds and a.is_match(scenario, named) { result == a.at(scenario) }
  }

  Status<Int, Problem>.ok(a.pick(named)) catch Problem(problem) { :failed(problem) }
}

// A scenario's own failure is passed on unchanged even if it's a BadName. So for this type, a
// caller can't tell from `BadName.ruled_out` that no scenario remains.
pub fn pick_with_bad_names(a: Varying<Int, BadName>, named: [(Text, Text)]) -> Int fails BadName {
  claim every scenario: List<Int> {
    if a.is_settled_by(named) and a.is_match(scenario, named) and a.at(scenario) is :failed(own) {
      fails BadName(given) and given == own
    }
  }

  a.pick(named)
}

// Narrows both inputs of a calculation, and then just its result.
pub fn narrow_before_and_after(
  a: Varying<Int, Problem>,
  b: Varying<Int, Problem>,
  f: fn(Int, Int) -> Int fails Problem,
  condition: Varying<Bool, Problem>,
) -> (Varying<Int, Problem>, Varying<Int, Problem>) {
  // The two have the same scenarios left, with the same value or failure in each.
  claim every scenario: List<Int> {
    if a.is_scenario(scenario) {
      result.0.is_scenario(scenario)
        and result.1.is_scenario(scenario)
        and result.0.at(scenario) == result.1.at(scenario)
    }
  }

  before = narrowed(a, condition).combine(narrowed(b, condition), f)
  after = narrowed(a.combine(b, f), condition)
  prove every scenario: List<Int> {
    if a.is_scenario(scenario) { before.at(scenario) == after.at(scenario) }
  } by {
    if before.at(scenario) is :ok(x) and after.at(scenario) is :ok(y) { ints_are_exact(x, y) }
  }

  (before, after)
}

fn narrowed(a: Varying<Int, Problem>, condition: Varying<Bool, Problem>) -> Varying<Int, Problem> {
  claim identical(result.space(), a.space()) and a.space().has_names_of(condition.space())
  claim every scenario: List<Int> {
    if a.is_scenario(scenario) {
      result.at(scenario)
        == if varying.allows(condition.at(scenario)) { a.at(scenario) } else { :ruled_out }
    }
  }

  narrow = a.narrow(condition)
  prove every scenario: List<Int> {
    if a.is_scenario(scenario) and narrow.at(scenario) is :ok(x) and a.at(scenario) is :ok(y) {
      x == y
    }
  } by {
    if narrow.at(scenario) is :ok(x) and a.at(scenario) is :ok(y) { ints_are_exact(x, y) }
  }

  narrow
}

// Adds up whole numbers. Where none of them failed or is ruled out, the total is their exact sum.
pub fn int_sum(space: Space<Problem>, lines: [Varying<Int, Problem>]) -> Varying<Int, Problem> {
  claim every scenario: List<Int> {
    if space.is_scenario(scenario) and every line in lines { line.at(scenario) is :ok(_) } {
      result.at(scenario) is :ok(total)
        and total == lines.sum(line => if line.at(scenario) is :ok(amount) { amount } else { 0 })
    }
  }

  space.sum(lines)
}

// Adds up two lists. If they have the same lines, in any order, the same scenarios remain and the
// same ones fail.
pub fn sum_in_two_orders(
  space: Space<Problem>,
  first: [Varying<Int, Problem>],
  second: [Varying<Int, Problem>],
) -> (Varying<Int, Problem>, Varying<Int, Problem>) {
  spec have_same_lines = (every a in first {
    any b in second { identical(a, b) }
  })
    and every b in second {
      any a in first { identical(a, b) }
    }

  claim every scenario: List<Int> {
    if have_same_lines and space.is_scenario(scenario) {
      result.0.remains(scenario) == result.1.remains(scenario)
        and (result.0.at(scenario) is :failed(_)) == (result.1.at(scenario) is :failed(_))
    }
  }

  (space.sum(first), space.sum(second))
}

// A generic function's claims are proved for the uses that the package makes of it. Without these,
// that would be just the types and functions in the demo and the script.

pub fn any_constant<T: Identifiable + Copy + Owned, E: Key + Copy + Owned>(
  space: Space<E>,
  value: T,
) -> Varying<T, E> {
  space.constant(value)
}

pub fn any_branch<T: Identifiable + Copy + Owned, E: Key + Copy + Owned>(
  space: Space<E>,
  choice: Str,
  branches: [(Text, T)],
) -> Varying<T, E> fails BadName {
  space.branch(choice, branches)
}

pub fn any_map<T: Identifiable + Copy + Owned, E: Key + Copy + Owned, U: Identifiable + Copy + Owned>(
  a: Varying<T, E>,
  f: fn(T) -> U fails E,
) -> Varying<U, E> {
  a.map(f)
}

pub fn any_combine<T: Identifiable + Copy + Owned, E: Key + Copy + Owned, U: Identifiable + Copy + Owned, R: Identifiable + Copy + Owned>(
  a: Varying<T, E>,
  b: Varying<U, E>,
  f: fn(T, U) -> R fails E,
) -> Varying<R, E> {
  a.combine(b, f)
}

pub fn any_recover<T: Identifiable + Copy + Owned, E: Key + Copy + Owned>(
  a: Varying<T, E>,
  f: fn(E) -> T fails E,
) -> Varying<T, E> {
  a.recover(f)
}

pub fn any_narrow<T: Identifiable + Copy + Owned, E: Key + Copy + Owned>(
  a: Varying<T, E>,
  condition: Varying<Bool, E>,
) -> Varying<T, E> {
  a.narrow(condition)
}

pub fn any_settle<T: Identifiable + Copy + Owned, E: Key + Copy + Owned>(
  a: Varying<T, E>,
  options: [(Text, Text)],
) -> Varying<T, E> fails BadName {
  a.settle(options)
}

pub fn any_scenario_count<T: Identifiable + Copy + Owned, E: Key + Copy + Owned>(
  a: Varying<T, E>,
) -> big.Nat {
  a.scenario_count()
}

pub fn any_relevant_choices<T: Identifiable + Copy + Owned, E: Key + Copy + Owned>(
  a: Varying<T, E>,
) -> List<Text> {
  a.relevant_choices()
}

pub fn any_pick<T: Identifiable + Copy + Owned, E: Key + Copy + Owned>(
  a: Varying<T, E>,
  scenario: [(Text, Text)],
) -> T fails E | BadName {
  a.pick(scenario)
}

pub fn any_nest<T: Identifiable + Copy + Owned, E: Key + Copy + Owned>(
  space: Space<E>,
  choice: Str,
  branches: [(Text, Varying<T, E>)],
) -> Varying<T, E> fails BadName {
  space.nest(choice, branches)
}

pub fn any_flat_map<T: Identifiable + Copy + Owned, E: Key + Copy + Owned, U: Identifiable + Copy + Owned>(
  a: Varying<T, E>,
  f: fn(T) -> Varying<U, E> fails E,
) -> Varying<U, E> {
  a.flat_map(f)
}

pub fn any_describe<T: Identifiable + Copy + Owned, E: Key + Copy + Owned>(
  a: Varying<T, E>,
  outcome: varying.Outcome<T, E>,
  limit: Size,
) -> varying.Descriptions {
  a.describe(outcome, limit)
}

pub fn any_groups<T: Identifiable + Copy + Owned, E: Key + Copy + Owned>(
  a: Varying<T, E>,
) -> List<Group<T, E>> {
  a.groups()
}

pub fn any_int_sum<E: Key + Copy + Owned>(
  space: Space<E>,
  lines: [Varying<Int, E>],
) -> Varying<Int, E> {
  space.sum(lines)
}

pub fn any_float_sum<E: Key + Copy + Owned>(
  space: Space<E>,
  lines: [Varying<F64, E>],
) -> Varying<F64, E> {
  space.sum(lines)
}
