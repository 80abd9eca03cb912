// The lemmas and loop invariants behind the claims in operations.stet and questions.stet.

part of varying

// Whether this is what `f` returns for an outcome, or else has the failure in every scenario.
spec fn Varying.stands_for<T, E, A: Owned>(
  self,
  input: Status<A, E>,
  f: fn(A) -> Varying<T, E> fails E,
  space: Space<E>,
) -> Bool {
  match input {
    :ok(value) => identical(self, f(value)) catch failure { @always_fails(failure, space) }
    :failed(failure) => @always_fails(failure, space)
    :ruled_out => identical(@space, space) and every scenario: List<Int> { not @remains(scenario) }
  }
}

spec fn Status.stores<T: Owned, E: Owned>(self, outcome: Outcome<T, E>) -> Bool {
  match outcome {
    :ok(value) => self is :ok(own) and identical(own, value)
    :failed(failure) => self is :failed(own) and identical(own, failure)
  }
}

spec fn Varying.always_fails(self, failure: E, space: Space<E>) -> Bool {
  identical(@space, space) and every scenario: List<Int> {
    if @is_scenario(scenario) { @at(scenario).is_failure(failure) }
  }
}

proof fn relevant_if_ends_differ<T: Identifiable + Copy + Owned, E: Key + Copy + Owned>(
  value: Varying<T, E>,
  choice: Size,
) {
  claim value.depends_on(choice) == value.diagram.turns_on(choice, value.ruled_out)

  prove every first: List<Int> {
    every second: List<Int> {
      value.diagram.are_parted_by(first, second, choice, value.ruled_out)
        == (value.remains(first)
          and value.remains(second)
          and differ_only_at(first, second, choice)
          and not value.at(first).is_same_as(value.at(second)))
    }
  }
}

proof fn ends_count_outcomes<T: Identifiable + Copy + Owned, E: Key + Copy + Owned>(
  value: Varying<T, E>,
  end: Size,
) {
  require end < value.outcomes.size

  spec count = value.diagram.scenarios().count(scenario => value.diagram.end(scenario) == end)

  claim count > 0
  claim count
    == value.space.scenarios().count(scenario => value.at(scenario).is_same_as(value.outcomes[end]))

  diagram.every_end_is_counted(value.diagram, end)
  prove value.diagram.option_counts() == value.space.all_option_counts()

  // No two outcomes are the same, so counting by outcome is counting by end.
  prove every scenario in value.space.scenarios() {
    value.at(scenario).is_same_as(value.outcomes[end]) == (value.diagram.end(scenario) == end)
  }
}

proof fn positions_match_names<E: Key + Copy + Owned>(
  space: Space<E>,
  given: [Size?],
  named: [(Text, Text)],
  scenario: [Int],
) {
  require space.accepts(named), space.are_positions_in(given, named), space.is_scenario(scenario)

  claim space.matches(scenario, named) == has_options(scenario, given)

  if space.matches(scenario, named) {
    prove every at in 0..given.size {
      if given[at] is some(option) { scenario[at] == option }
    }
  }

  if has_options(scenario, given) {
    prove every (choice, option) in named { space.takes(scenario, choice, option) }
  }
}

proof fn matches_are_candidates<T: Identifiable + Copy + Owned, E: Key + Copy + Owned>(
  value: Varying<T, E>,
  given: [Size?],
  named: [(Text, Text)],
) {
  require value.space.accepts(named), value.space.are_positions_in(given, named)

  claim every scenario: List<Int> {
    value.is_match(scenario, named) == value.diagram.is_candidate(scenario, given, value.ruled_out)
  } by {
    if value.is_scenario(scenario) { positions_match_names(value.space, given, named, scenario) }
  }
}
