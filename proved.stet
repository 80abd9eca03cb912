// This file is only here for its proofs, and the package's users can't import it.

import ./varying { BadName, Group, Identifiable, Space, Varying }

// A generic function's claims are proved for the uses that the package makes of it. Without these,
// that would be just the types and functions in the demo and the script.

pub fn any_constant<T: Identifiable + Copy + Owned, E: Key + Copy + Owned>(
  space: Space<E>,
  value: T,
) -> Varying<T, E> {
  space.constant(value)
}

pub fn any_branch<T: Identifiable + Copy + Owned, E: Key + Copy + Owned>(
  space: Space<E>,
  choice: Str,
  branches: [(Text, T)],
) -> Varying<T, E> fails BadName {
  space.branch(choice, branches)
}

pub fn any_map<T: Identifiable + Copy + Owned, E: Key + Copy + Owned, U: Identifiable + Copy + Owned>(
  a: Varying<T, E>,
  f: fn(T) -> U fails E,
) -> Varying<U, E> {
  a.map(f)
}

pub fn any_combine<T: Identifiable + Copy + Owned, E: Key + Copy + Owned, U: Identifiable + Copy + Owned, R: Identifiable + Copy + Owned>(
  a: Varying<T, E>,
  b: Varying<U, E>,
  f: fn(T, U) -> R fails E,
) -> Varying<R, E> {
  a.combine(b, f)
}

pub fn any_recover<T: Identifiable + Copy + Owned, E: Key + Copy + Owned>(
  a: Varying<T, E>,
  f: fn(E) -> T fails E,
) -> Varying<T, E> {
  a.recover(f)
}

// The steps in a function's body are only proved if something builds it.
pub fn recover_with_zero(a: Varying<Int>) -> Varying<Int> { a.recover(_ => 0) }

pub fn any_relevant_choices<T: Identifiable + Copy + Owned, E: Key + Copy + Owned>(
  a: Varying<T, E>,
) -> List<Text> {
  a.relevant_choices()
}

pub fn any_pick<T: Identifiable + Copy + Owned, E: Key + Copy + Owned>(
  a: Varying<T, E>,
  scenario: [(Text, Text)],
) -> T fails E | BadName {
  a.pick(scenario)
}

pub fn any_nest<T: Identifiable + Copy + Owned, E: Key + Copy + Owned>(
  space: Space<E>,
  choice: Str,
  branches: [(Text, Varying<T, E>)],
) -> Varying<T, E> fails BadName {
  space.nest(choice, branches)
}

pub fn any_flat_map<T: Identifiable + Copy + Owned, E: Key + Copy + Owned, U: Identifiable + Copy + Owned>(
  a: Varying<T, E>,
  f: fn(T) -> Varying<U, E> fails E,
) -> Varying<U, E> {
  a.flat_map(f)
}

pub fn any_groups<T: Identifiable + Copy + Owned, E: Key + Copy + Owned>(
  a: Varying<T, E>,
) -> List<Group<T, E>> {
  a.groups()
}
