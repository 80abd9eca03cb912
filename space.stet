// The named choices, and the values that branch on them.

part of varying

// A list of open choices. A scenario is one option for each of them.
//
// E is what a calculation may fail with in a scenario, as in `Space<BudgetError>.new(…)`.
pub type Space<E: Key + Copy + Owned = NoFailure> { choices: Frozen<Choices> }

// The failure type of a space whose calculations don't fail.
pub data NoFailure {}

type Choices { by_name: Map<Text, Choice> }
  claim every at, entry in @by_name.entry_list() { entry.value.position == at }

// The names are kept twice: to look one up, and to compare them all without reading each.
type Choice { position: Size, option_positions: Map<Text, Size>, option_names: Packed<u8> }
  claim @option_positions.size > 0 and @option_names.size() == @option_positions.size
  claim every at, entry in @option_positions.entry_list() {
    entry.value == at and @option_names.at(at) == entry.key.bytes
  }

// Names that don't fit the space, or that a value has no one outcome for. This is about what the
// caller asked for. To fail a scenario with one, wrap it in your own type, or `pick` gives the two
// alike.
pub type BadName =
  | unknown_choice(Text)
  | repeated_choice(Text)
  | missing_choice(Text)
  | no_options(Text)
  | unknown_option(choice: Text, option: Text)
  | repeated_option(choice: Text, option: Text)
  | missing_option(choice: Text, option: Text)
  | ruled_out

BadName is Shown {
  fn text(self) -> Text {
    match self {
      :unknown_choice(choice) => "there's no choice named '{choice}'"
      :repeated_choice(choice) => "the choice '{choice}' is given twice"
      :missing_choice(choice) => "the value depends on '{choice}', which the scenario leaves out"
      :no_options(choice) => "the choice '{choice}' has no options"
      :unknown_option(choice, option) => "the choice '{choice}' has no option '{option}'"
      :repeated_option(choice, option) => "the option '{option}' of '{choice}' is given twice"
      :missing_option(choice, option) => "there's no value for the option '{option}' of '{choice}'"
      :ruled_out => "every scenario with those options is ruled out"
    }
  }
}

// Declares each choice with its options. Values are smallest when a choice comes before those that
// only matter under one of its options, and related choices are next to each other.
pub fn Space.new(choices: [(Text, List<Text>)]) -> Space<E> fails BadName {
  claim if succeeds { result.is_declared_by(choices) }
  claim succeeds == every at, (name, options) in choices {
    options.size > 0
      and numbering.has_no_repeats(options)
      and every earlier in 0..at { choices[earlier].0 != name }
  }

  var by_name = Map<Text, Choice>()
  for position, (name, options) in choices {
    invariant by_name.size == position
    invariant every at, entry in by_name.entry_list() {
      entry.key == choices[at].0
        and entry.value.position == at
        and lists_options(entry.value.option_positions, choices[at].1)
    }

    if by_name.has(name) { fail :repeated_choice(name) }
    if options.is_empty() { fail :no_options(name) }

    var option_positions = Map<Text, Size>(), option_names = Packed<u8>()
    for at, option in options {
      invariant lists_options(option_positions, options[..at]) and option_names.size() == at

      if option_positions.put(option, at) is not none { fail :repeated_option(name, option) }
      option_names.push(option)
    }

    by_name[name] = Choice { position, option_positions, option_names }
  }

  Space { choices: Frozen.of(Choices { by_name }) }
}

spec fn lists_options(positions: Map<Text, Size>, options: [Text]) -> Bool {
  positions.size == options.size
    and every at, entry in positions.entry_list() { entry.key == options[at] and entry.value == at }
}

pub fn Space.scenario_count(self) -> Nat {
  claim result.value() == @scenarios().size

  @count_with(List<Size?>.filled(@choices.by_name.size, none))
}

// Values can only be combined if their spaces have the same choices and options, in the same order.
pub fn Space.is_same_as(self, other: Space<E>) -> Bool {
  claim result == @has_names_of(other)

  ours = @choices.by_name
  theirs = other.choices.by_name
  if ours.size != theirs.size { return false }
  for at in 0..ours.size {
    proof packed.same_lists_are_equal(
      ours.value_at(at).option_names,
      theirs.value_at(at).option_names,
    )
    if ours.key_at(at) != theirs.key_at(at) { return false }
    if ours.value_at(at).option_names != theirs.value_at(at).option_names { return false }
  }

  true
}

// As a `require`, this would give a slow-guard warning at each of a user's calls.
fn Space.panic_unless_same(self, other: Space<E>) {
  if not @is_same_as(other) { panic("values from different spaces can't be combined") }
}

// Returns a value that's the same in every scenario.
pub fn Space.constant<E, T: Identifiable + Copy + Owned>(self, take value: T) -> Varying<T, E> {
  claim identical(result.space, self)
  claim every scenario: List<Int> {
    if @is_scenario(scenario) { result.at(scenario).is_value(value) }
  }

  @everywhere(Status<T, E>.ok(value))
}

fn Space.everywhere<E, T: Identifiable + Copy + Owned>(
  self,
  take outcome: Status<T, E>,
) -> Varying<T, E> {
  claim identical(result.space, self)
  claim every scenario: List<Int> {
    if @is_scenario(scenario) { result.at(scenario).is_same_as(outcome) }
  }

  var ends = Ends<T, E>()
  ends.push(outcome)
  collapse(self, Diagram.constant(@option_counts()), ends)
}

// Returns a value that depends on one choice. Give each of its options once, in any order.
pub fn Space.branch<E, T: Identifiable + Copy + Owned>(
  self,
  choice: Str,
  branches: [(Text, T)],
) -> Varying<T, E> fails BadName {
  claim succeeds == @are_options_of(choice, branches.map(branch => branch.0[..]))
  claim if succeeds { identical(result.space, self) }
  claim every scenario: List<Int> {
    if succeeds and @is_scenario(scenario) {
      every (option, value) in branches {
        if @takes(scenario, choice, option) { result.at(scenario).is_value(value) }
      }
    }
  }

  position = @position_of(choice)
  order = @branch_order(choice, branches.map(branch => branch.0[..]))
  prove every scenario: List<Int> {
    every at in 0..branches.size {
      if @is_scenario(scenario) and @takes(scenario, choice, branches[at].0) {
        order[scenario[position]] == at
      }
    }
  }

  var ends = Ends<T, E>()
  for done, at in order {
    invariant ends.size() == done
    invariant every option in 0..done { ends.at(option).is_value(branches[order[option]].1) }

    ends.push(:ok(branches[at].1))
  }

  collapse(self, @diagram_of(position), ends)
}

// Like `branch`, for branches that vary too. They may depend on any choice, even this one.
//
// It panics if a branch is from a different space.
pub fn Space.nest<E, T: Identifiable + Copy + Owned>(
  self,
  choice: Str,
  branches: [(Text, Varying<T, E>)],
) -> Varying<T, E> fails BadName {
  claim succeeds == @are_options_of(choice, branches.map(branch => branch.0[..]))
  claim if succeeds {
    identical(result.space, self) and every (_, value) in branches { @has_names_of(value.space) }
  }

  claim every scenario: List<Int> {
    if succeeds and @is_scenario(scenario) {
      every (option, value) in branches {
        if @takes(scenario, choice, option) { result.at(scenario).is_same_as(value.at(scenario)) }
      }
    }
  }

  position = @position_of(choice)
  order = @branch_order(choice, branches.map(branch => branch.0[..]))
  prove every at in 0..branches.size { order.has(at) }
  prove every scenario: List<Int> {
    every at in 0..branches.size {
      if @is_scenario(scenario) and @takes(scenario, choice, branches[at].0) {
        order[scenario[position]] == at
      }
    }
  }

  substitute(self, @diagram_of(position), order.map(at => branches[at].1))
}

fn Space.diagram_of(self, position: Size) -> Diagram {
  claim position < @choice_count()
    and @fits(result)
    and result.end_count() == @option_count(position)
  claim every scenario: List<Int> {
    if @is_scenario(scenario) { result.end(scenario) == scenario[position] }
  }

  Diagram.of_choice(@option_counts(), position)
}

// Returns where each of a choice's options is among the names of the branches. It takes just the
// names because the prover can't follow this loop over branches of any type.
fn Space.branch_order(self, choice: Str, names: [Str]) -> List<Size> fails BadName {
  claim succeeds == @are_options_of(choice, names)
  claim every position in 0..@choice_count() {
    every option in 0..@option_count(position) {
      every at, name in names {
        if succeeds
            and @choice_name(position) == choice
            and @option_name(position, option) == name {
          option < result.size and result[option] == at
        }
      }
    }
  }

  claim every position in 0..@choice_count() {
    if succeeds and @choice_name(position) == choice {
      result.size == @option_count(position) and every option, at in result {
        at < names.size and names[at] == @option_name(position, option)
      }
    }
  }

  options = @find(choice).option_positions
  var branch_of_option = List<Size?>.filled(options.size, none)
  for at, option in names {
    invariant branch_of_option.size == options.size
    invariant every position, branch in branch_of_option {
      if branch is some(earlier) {
        earlier < at and names[earlier] == options.entry_list()[position].key
      }
    }

    invariant every earlier in 0..at {
      options.get(names[earlier]) is some(position)
        and position < options.size
        and branch_of_option[position] == some(earlier)
    }

    edit branch = branch_of_option[@option_position(choice, option)]
    if branch is not none { fail :repeated_option(choice, option) }
    branch = at
  }

  var order = List<Size>()
  for option, position in options {
    order.push(branch_of_option[position] else fail :missing_option(choice, option))
  }

  order
}

fn Space.option_counts(self) -> List<Size> {
  claim result.size == @choice_count()
  claim every choice, count in result { count == @option_count(choice) }

  @choices.by_name.map((_, choice) => choice.option_positions.size)
}

fn Space.find(self, name: Str) -> read Choice fails BadName {
  from self

  @choices.by_name.get(name) else fail :unknown_choice(name)
}

fn Space.position_of(self, choice: Str) -> Size fails BadName {
  claim succeeds == @has_choice(choice)
  claim if succeeds { result < @choice_count() and @choice_name(result) == choice }

  @find(choice).position
}

fn Space.option_position(self, choice: Str, option: Str) -> Size fails BadName {
  claim succeeds == @has_option(choice, option)
  claim every at in 0..@choice_count() {
    if succeeds and @choice_name(at) == choice {
      result < @option_count(at) and @option_name(at, result) == option
    }
  }

  @find(choice).option_positions.get(option) else fail :unknown_option(choice, option)
}

// Returns the position of the option that a scenario gives each choice, if it gives one.
fn Space.positions_in(self, scenario: [(Text, Text)]) -> List<Size?> fails BadName {
  claim succeeds == @accepts(scenario)
  claim if succeeds { @are_positions_in(result, scenario) }

  var positions = List<Size?>.filled(@choices.by_name.size, none)
  for done, (choice, option) in scenario {
    invariant @accepts(scenario[..done]) and @are_positions_in(positions, scenario[..done])

    edit position = positions[@position_of(choice)]
    if position is not none { fail :repeated_choice(choice) }
    position = @option_position(choice, option)
  }

  positions
}

// The reverse of `positions_in`, with the choices in the order that they were declared.
fn Space.names_of(self, positions: [Size?]) -> List<(Text, Text)> {
  proved require positions.size == @choice_count()

  claim @accepts(result) and @are_positions_in(positions, result)

  var names = List<(Text, Text)>()
  for at, position in positions {
    invariant @accepts(names)
    invariant every pair in names {
      any choice in 0..at {
        positions[choice] is not none and pair.0 == @choice_name(choice)
      }
    }

    invariant every choice in 0..at {
      if positions[choice] is some(option) {
        option < @option_count(choice) and any pair in names {
          pair.0 == @choice_name(choice) and pair.1 == @option_name(choice, option)
        }
      }
    }

    option = position else continue
    choices = @choices.by_name
    names.push((choices.key_at(at), choices.value_at(at).option_positions.key_at(option)))
  }

  names
}

// Returns how many scenarios have the options at these positions.
fn Space.count_with(self, positions: [Size?]) -> Nat {
  proved require positions.size == @choice_count()
  proved require every choice, position in positions {
    if position is some(option) { option < @option_count(choice) }
  }

  claim result.value() > 0
  claim result.value() == @scenarios().count(scenario => has_options(scenario, positions))

  var count = Nat.from_u64(1)
  for choice, position in positions {
    invariant count.value() > 0
    invariant count.value() == diagram.fitting(@all_option_counts(), positions, choice)

    proof diagram.one_more_fitting(@all_option_counts(), positions, choice)
    if position is none {
      option_count = @choices.by_name.value_at(choice).option_positions.size
      count = count.mul(Nat.from_u64(u64(option_count)))
    }
  }

  count
}

spec fn Space.are_positions_in(self, positions: [Size?], named: [(Text, Text)]) -> Bool {
  positions.size == @choice_count() and every choice, position in positions {
    match position {
      some(option) => option < @option_count(choice) and any pair in named {
        pair.0 == @choice_name(choice) and pair.1 == @option_name(choice, option)
      }
      none => every pair in named { pair.0 != @choice_name(choice) }
    }
  }
}
