// The terms that the package's claims use.
//
// Choices, and each one's options, are numbered from 0 in the order that they were declared.

part of varying

pub spec fn Space.choice_count(self) -> Int { @choices.by_name.size }

pub spec fn Space.choice_name(self, choice: Int) -> Text {
  require 0 <= choice < @choice_count()

  @choices.by_name.entry_list()[choice].key
}

pub spec fn Space.option_count(self, choice: Int) -> Int {
  require 0 <= choice < @choice_count()

  @choices.by_name.entry_list()[choice].value.option_positions.size
}

pub spec fn Space.option_name(self, choice: Int, option: Int) -> Text {
  require 0 <= choice < @choice_count(), 0 <= option < @option_count(choice)

  @choices.by_name.entry_list()[choice].value.option_positions.entry_list()[option].key
}

// Whether a space has just these choices and options, in this order.
pub spec fn Space.is_declared_by(self, choices: [(Text, List<Text>)]) -> Bool {
  @choice_count() == choices.size and every choice, (name, options) in choices {
    @choice_name(choice) == name
      and @option_count(choice) == options.size
      and every option in 0..options.size { @option_name(choice, option) == options[option] }
  }
}

// Whether two spaces have the same choices and options, in the same order.
pub spec fn Space.has_names_of(self, other: Space<E>) -> Bool {
  @choice_count() == other.choice_count() and every choice in 0..@choice_count() {
    @choice_name(choice) == other.choice_name(choice)
      and @option_count(choice) == other.option_count(choice)
      and every option in 0..@option_count(choice) {
        @option_name(choice, option) == other.option_name(choice, option)
      }
  }
}

// A scenario is a list with an option for each choice.
pub spec fn Space.is_scenario(self, options: [Int]) -> Bool {
  options.size == @choice_count()
    and every choice in 0..options.size { 0 <= options[choice] < @option_count(choice) }
}

// Lists all the scenarios. `each_scenario_is_listed_once` shows that it has each just once.
pub spec fn Space.scenarios(self) -> [List<Int>] {
  claim every scenario in result { @is_scenario(scenario) }

  all_scenarios(@all_option_counts(), @choice_count())
}

spec fn Space.all_option_counts(self) -> [Int] {
  range_list(0, @choice_count()).map(choice => @option_count(choice))
}

// Whether a scenario has the named option for the named choice.
pub spec fn Space.takes(self, scenario: [Int], choice: Str, option: Str) -> Bool {
  require @is_scenario(scenario)

  any at in 0..@choice_count() {
    @choice_name(at) == choice and @option_name(at, scenario[at]) == option
  }
}

pub spec fn Space.has_choice(self, choice: Str) -> Bool {
  any at in 0..@choice_count() { @choice_name(at) == choice }
}

pub spec fn Space.has_option(self, choice: Str, option: Str) -> Bool {
  any at in 0..@choice_count() {
    @choice_name(at) == choice
      and any other in 0..@option_count(at) { @option_name(at, other) == option }
  }
}

// Whether each name is one of the space's, and no choice is given twice.
pub spec fn Space.accepts(self, named: [(Text, Text)]) -> Bool {
  every at, (choice, option) in named {
    @has_option(choice, option) and every earlier in 0..at { named[earlier].0 != choice }
  }
}

// Whether a scenario has each of the named options. It may have any option for the other choices.
pub spec fn Space.matches(self, scenario: [Int], named: [(Text, Text)]) -> Bool {
  @is_scenario(scenario) and every (choice, option) in named { @takes(scenario, choice, option) }
}

// Whether a description has good names, and counts the scenarios that have them. Some do.
pub spec fn Space.is_counted(self, description: Description) -> Bool {
  @accepts(description.options)
    and description.count.value() > 0
    and description.count.value()
      == @scenarios().count(scenario => @matches(scenario, description.options))
}

// Whether a list names each of a choice's options once, and nothing else.
pub spec fn Space.are_options_of(self, choice: Str, names: [Str]) -> Bool {
  @has_choice(choice)
    and numbering.has_no_repeats(names)
    and (every name in names { @has_option(choice, name) })
    and every at in 0..@choice_count() {
      @choice_name(at) != choice
        or every option in 0..@option_count(at) { names.has(@option_name(at, option)) }
    }
}

// Whether a diagram has a layer for each of the space's choices.
spec fn Space.fits(self, diagram: Diagram) -> Bool {
  diagram.choice_count() == @choice_count()
    and every choice in 0..@choice_count() { diagram.option_count(choice) == @option_count(choice) }
}

pub spec fn Varying.space(self) -> Space<E> { @space }

pub spec fn Varying.is_scenario(self, options: [Int]) -> Bool { @space.is_scenario(options) }

// A value's outcome in a scenario, or that it's ruled out.
pub spec fn Varying.at(self, scenario: [Int]) -> Status<T, E> {
  require @is_scenario(scenario)

  @outcomes[@diagram.end(scenario)]
}

pub spec fn Varying.remains(self, scenario: [Int]) -> Bool {
  @is_scenario(scenario) and @at(scenario) is not :ruled_out
}

// Whether two remaining scenarios differ in just this choice, and have different outcomes.
pub spec fn Varying.depends_on(self, choice: Int) -> Bool {
  any first: List<Int> {
    any second: List<Int> {
      @remains(first)
        and @remains(second)
        and differ_only_at(first, second, choice)
        and not @at(first).is_same_as(@at(second))
    }
  }
}

// Whether a scenario remains, and has each of the named options.
pub spec fn Varying.is_match(self, scenario: [Int], named: [(Text, Text)]) -> Bool {
  @remains(scenario) and @space.matches(scenario, named)
}

pub spec fn Varying.has_match(self, named: [(Text, Text)]) -> Bool {
  any scenario: List<Int> { @is_match(scenario, named) }
}

// Whether the names are right, and the remaining scenarios that have them have just one outcome.
pub spec fn Varying.is_settled_by(self, named: [(Text, Text)]) -> Bool {
  @space.accepts(named) and @has_match(named) and every first: List<Int> {
    every second: List<Int> {
      if @is_match(first, named) and @is_match(second, named) { @at(first).is_same_as(@at(second)) }
    }
  }
}

// Whether two outcomes are values with one identity, or are equal failures.
pub spec fn Outcome.is_same_as<T: Identifiable + Owned, E: Key + Copy + Owned>(
  self,
  other: Outcome<T, E>,
) -> Bool {
  match other {
    :ok(value) => self is :ok(own) and have_one_identity(own, value)
    :failed(failure) => self is :failed(own) and own == failure
  }
}

// Whether a scenario remains, with an outcome that's the same as this one.
pub spec fn Status.is_outcome<T: Identifiable + Owned, E: Key + Copy + Owned>(
  self,
  outcome: Outcome<T, E>,
) -> Bool {
  match outcome {
    :ok(value) => @is_value(value)
    :failed(failure) => @is_failure(failure)
  }
}

// Whether two scenarios have the same outcome, or are both ruled out.
pub spec fn Status.is_same_as<T: Identifiable + Owned, E: Key + Copy + Owned>(
  self,
  other: Status<T, E>,
) -> Bool {
  match other {
    :ok(value) => @is_value(value)
    :failed(failure) => @is_failure(failure)
    :ruled_out => self is :ruled_out
  }
}

// These four say what `map`, `combine`, `recover` and `flat_map` would give if there were only one
// scenario.
pub spec fn Status.is_mapped<T: Identifiable + Owned, E: Key + Copy + Owned, A: Owned>(
  self,
  input: Status<A, E>,
  f: fn(A) -> T fails E,
) -> Bool {
  match input {
    :ok(value) => @is_end_of(() => f(value))
    :failed(failure) => @is_failure(failure)
    :ruled_out => self is :ruled_out
  }
}

pub spec fn Status.is_combined<T: Identifiable + Owned, E: Key + Copy + Owned, A: Owned, B: Owned>(
  self,
  left: Status<A, E>,
  right: Status<B, E>,
  f: fn(A, B) -> T fails E,
) -> Bool {
  match left {
    :ok(a) => match right {
      :ok(b) => @is_end_of(() => f(a, b))
      :failed(failure) => @is_failure(failure)
      :ruled_out => self is :ruled_out
    }
    :failed(failure) => if right is :ruled_out { self is :ruled_out } else { @is_failure(failure) }
    :ruled_out => self is :ruled_out
  }
}

pub spec fn Status.is_recovered<T: Identifiable + Owned, E: Key + Copy + Owned>(
  self,
  input: Status<T, E>,
  f: fn(E) -> T fails E,
) -> Bool {
  match input {
    :ok(value) => @is_value(value)
    :failed(failure) => @is_end_of(() => f(failure))
    :ruled_out => self is :ruled_out
  }
}

pub spec fn Status.is_flat_mapped<T: Identifiable + Copy + Owned, E: Key + Copy + Owned, A: Owned>(
  self,
  input: Status<A, E>,
  f: fn(A) -> Varying<T, E> fails E,
  space: Space<E>,
  scenario: [Int],
) -> Bool {
  require space.is_scenario(scenario)

  match input {
    :ok(value) => {
      inner = f(value) catch failure { return @is_failure(failure) }
      space.has_names_of(inner.space) and @is_same_as(inner.at(scenario))
    }
    :failed(failure) => @is_failure(failure)
    :ruled_out => self is :ruled_out
  }
}

pub spec fn Status.is_narrowed<T: Identifiable + Owned, E: Key + Copy + Owned>(
  self,
  input: Status<T, E>,
  is_allowed: Bool,
) -> Bool {
  if is_allowed { @is_same_as(input) } else { self is :ruled_out }
}

// Whether each line is from this space, or one that was declared in the same way.
pub spec fn Space.holds<E, T: Identifiable + Copy + Owned>(self, lines: [Varying<T, E>]) -> Bool {
  every line in lines { @has_names_of(line.space) }
}

// Whether this is the total of some lines, in each of a space's scenarios.
pub spec fn Varying.adds_up<T: Term, E>(self, lines: [Varying<T, E>], space: Space<E>) -> Bool {
  require space.holds(lines)

  space.has_names_of(@space) and every scenario: List<Int> {
    if space.is_scenario(scenario) { @at(scenario).is_total_of(lines, scenario) }
  }
}

// Whether this is the total of some lines in one scenario.
pub spec fn Status.is_total_of<T: Term, E: Key + Copy + Owned>(
  self,
  lines: [Varying<T, E>],
  scenario: [Int],
) -> Bool {
  require every line in lines { line.is_scenario(scenario) }

  @has_gap_of(lines, scenario)
    and if self is :ok(total) { total.whole() == lines.sum(line => line.whole_at(scenario)) }
}

// Whether a scenario is ruled out just if it's ruled out of some line, and otherwise has the
// failure of the first line that failed there, or a value if none did.
pub spec fn Status.has_gap_of<T: Identifiable + Copy + Owned, E: Key + Copy + Owned>(
  self,
  lines: [Varying<T, E>],
  scenario: [Int],
) -> Bool {
  require every line in lines { line.is_scenario(scenario) }

  match self {
    :ok(_) => every line in lines { line.at(scenario) is :ok(_) }
    :failed(failure) => (every line in lines { line.at(scenario) is not :ruled_out })
      and any first in 0..lines.size {
        lines[first].at(scenario).is_failure(failure)
          and every earlier in 0..first { lines[earlier].at(scenario) is :ok(_) }
      }
    :ruled_out => any line in lines { line.at(scenario) is :ruled_out }
  }
}

// A line's whole number in a scenario, or 0 if it has none.
pub spec fn Varying.whole_at<T: Term, E>(self, scenario: [Int]) -> Int {
  if @is_scenario(scenario) and @at(scenario) is :ok(amount) { amount.whole() } else { 0 }
}

// Whether a condition leaves a scenario as it was.
pub spec fn allows<E: Owned>(condition: Status<Bool, E>) -> Bool {
  condition is not :ok(false) and condition is not :ruled_out
}

// Whether this is how a call ends: with the value that it returns, or else with its failure.
pub spec fn Status.is_end_of<T: Identifiable + Owned, E: Key + Copy + Owned>(
  self,
  call: fn() -> T fails E,
) -> Bool {
  value = call() catch failure { return @is_failure(failure) }
  @is_value(value)
}

pub spec fn Status.is_value<T: Identifiable + Owned, E>(self, value: T) -> Bool {
  self is :ok(own) and have_one_identity(own, value)
}

pub spec fn Status.is_failure<T, E: Key + Copy + Owned>(self, failure: E) -> Bool {
  self is :failed(own) and own == failure
}

pub spec fn have_one_identity<T: Identifiable>(a: T, b: T) -> Bool {
  known_identity(a) is some(identity) and known_identity(b) == identity
}

// To a proof, this is none if working out the identity would panic or run out of room.
fn known_identity<T: Identifiable>(value: T) -> Identity? { identity_of(value) }

pub proof fn each_scenario_is_listed_once<E: Key + Copy + Owned>(space: Space<E>, scenario: [Int]) {
  require space.is_scenario(scenario)

  claim space.scenarios().count(listed => listed == scenario) == 1

  diagram.listed_once(space.all_option_counts(), scenario)
}
