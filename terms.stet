// The terms that the package's claims use.
//
// Choices, and each one's options, are numbered from 0 in the order that they were declared.

part of varying

pub spec fn Space.choice_count(self) -> Int { @choices.by_name.size }

pub spec fn Space.choice_name(self, choice: Int) -> Text {
  require 0 <= choice < @choice_count()

  @choices.by_name.entry_list()[choice].key
}

pub spec fn Space.option_count(self, choice: Int) -> Int {
  require 0 <= choice < @choice_count()

  @choices.by_name.entry_list()[choice].value.option_positions.size
}

pub spec fn Space.option_name(self, choice: Int, option: Int) -> Text {
  require 0 <= choice < @choice_count(), 0 <= option < @option_count(choice)

  @choices.by_name.entry_list()[choice].value.option_positions.entry_list()[option].key
}

// Whether a space has just these choices and options, in this order.
pub spec fn Space.is_declared_by(self, choices: [(Text, List<Text>)]) -> Bool {
  @choice_count() == choices.size and every choice, (name, options) in choices {
    @choice_name(choice) == name
      and @option_count(choice) == options.size
      and every option in 0..options.size { @option_name(choice, option) == options[option] }
  }
}

// Whether two spaces have the same choices and options, in the same order.
pub spec fn Space.has_names_of(self, other: Space<E>) -> Bool {
  @choice_count() == other.choice_count() and every choice in 0..@choice_count() {
    @choice_name(choice) == other.choice_name(choice)
      and @option_count(choice) == other.option_count(choice)
      and every option in 0..@option_count(choice) {
        @option_name(choice, option) == other.option_name(choice, option)
      }
  }
}
