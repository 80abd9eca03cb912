// Spaces of any size, and lines in them, for the scripts and the tests. Choices and options are
// named by their positions, as in "c2" and "o0". A bad name is a mistake in the test, so it panics.

import varying { Identifiable, Space, Varying }

pub fn choice_name(choice: Int) -> Text { "c{choice}" }

pub fn option_name(option: Int) -> Text { "o{option}" }

// Returns the names of some choices' options, as `pick` and `settle` take them.
pub fn named(options: [(Int, Int)]) -> List<(Text, Text)> {
  options.map(((choice, option)) => (choice_name(choice), option_name(option)))
}

// Names the same option for each of the first few choices.
pub fn all_take(option: Int, choice_count: Size) -> List<(Text, Text)> {
  named(List.filled_by(choice_count, choice => (choice, option)))
}

pub fn numbered_space<E: Key + Copy + Owned>(option_counts: [Int]) -> Space<E> {
  Space<E>.new(List.filled_by(option_counts.size, choice => {
    (choice_name(choice), List.filled_by(option_counts[choice], option => option_name(option)))
  })) catch bad {
    panic("{bad}")
  }
}

// Returns a line that depends on one choice, given its cost under each option.
pub fn line_on<T: Identifiable + Copy + Owned, E: Key + Copy + Owned>(
  space: Space<E>,
  choice: Int,
  option_count: Size,
  cost: fn(Int) -> T,
) -> Varying<T, E> {
  branches = List.filled_by(option_count, option => (option_name(option), cost(option)))
  space.branch(choice_name(choice), branches) catch bad { panic("{bad}") }
}

// These costs are scattered, so that few of their sums are equal.
pub fn department_cost(line: Int, option: Int) -> Int {
  7919 * (line + 1).pow(2) * (option + 1).pow(3) % 20011
}

// A budget for a space of 14 choices with 3 options each. Its total has 292,930 groups. The lines
// take the choices by turns, so adding them in order takes over half a minute.
pub fn hundred_lines<E: Key + Copy + Owned>(space: Space<E>) -> List<Varying<Int, E>> {
  List.filled_by(100, line => line_on(space, line % 14, 3, option => department_cost(line, option)))
}
