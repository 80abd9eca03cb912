// The terms that the package's claims use.
//
// Choices, and each one's options, are numbered from 0 in the order that they were declared.

part of varying

pub spec fn Space.choice_count(self) -> Int { @choices.by_name.size }

pub spec fn Space.choice_name(self, choice: Int) -> Text {
  require 0 <= choice < @choice_count()

  @choices.by_name.entry_list()[choice].key
}

pub spec fn Space.option_count(self, choice: Int) -> Int {
  require 0 <= choice < @choice_count()

  @choices.by_name.entry_list()[choice].value.option_positions.size
}

pub spec fn Space.option_name(self, choice: Int, option: Int) -> Text {
  require 0 <= choice < @choice_count(), 0 <= option < @option_count(choice)

  @choices.by_name.entry_list()[choice].value.option_positions.entry_list()[option].key
}

// Whether a space has just these choices and options, in this order.
pub spec fn Space.is_declared_by(self, choices: [(Text, List<Text>)]) -> Bool {
  @choice_count() == choices.size and every choice, (name, options) in choices {
    @choice_name(choice) == name
      and @option_count(choice) == options.size
      and every option in 0..options.size { @option_name(choice, option) == options[option] }
  }
}

// Whether two spaces have the same choices and options, in the same order.
pub spec fn Space.has_names_of(self, other: Space<E>) -> Bool {
  @choice_count() == other.choice_count() and every choice in 0..@choice_count() {
    @choice_name(choice) == other.choice_name(choice)
      and @option_count(choice) == other.option_count(choice)
      and every option in 0..@option_count(choice) {
        @option_name(choice, option) == other.option_name(choice, option)
      }
  }
}

// A scenario is a list with an option for each choice.
pub spec fn Space.is_scenario(self, options: [Int]) -> Bool {
  options.size == @choice_count()
    and every choice in 0..options.size { 0 <= options[choice] < @option_count(choice) }
}

// Whether a diagram has a layer for each of the space's choices.
spec fn Space.fits(self, diagram: Diagram) -> Bool {
  diagram.choice_count() == @choice_count()
    and every choice in 0..@choice_count() { diagram.option_count(choice) == @option_count(choice) }
}

pub spec fn Varying.is_scenario(self, options: [Int]) -> Bool { @space.is_scenario(options) }

// A value's outcome in a scenario.
pub spec fn Varying.at(self, scenario: [Int]) -> Outcome<T, E> {
  require @is_scenario(scenario)

  @outcomes[@diagram.end(scenario)]
}

// Whether two outcomes are values with one identity, or are equal failures.
pub spec fn Outcome.is_same_as<T: Identifiable + Owned, E: Key + Copy + Owned>(
  self,
  other: Outcome<T, E>,
) -> Bool {
  match self {
    :ok(a) => other is :ok(b) and have_one_identity(a, b)
    :failed(a) => other is :failed(b) and a == b
  }
}

pub spec fn have_one_identity<T: Identifiable>(a: T, b: T) -> Bool {
  known_identity(a) is some(identity) and known_identity(b) == identity
}

// To a proof, this is none if working out the identity would panic or run out of room.
fn known_identity<T: Identifiable>(value: T) -> Identity? { identity_of(value) }
