// The inductions behind the claims in subtotals.stet.

part of subtotals

// A part is added for one choice, or for none if that's -1.
proof fn one_part_changes(
  before: Subtotals,
  after: Subtotals,
  changed: Int,
  added: Part,
  scenario: [Int],
  first: Int,
) {
  require first >= 0, changed < before.by_choice.size, after.by_choice.size == before.by_choice.size
  require every choice in 0..before.by_choice.size {
    choice == changed or after.by_choice[choice] == before.by_choice[choice]
  }

  require changed < 0
    or after.part_in(scenario, changed).is_sum_of(before.part_in(scenario, changed), added)
  decreases before.by_choice.size - first

  spec extra = if first <= changed { added } else { Part.nothing }

  claim after.rank_from(scenario, first)
    == min(before.rank_from(scenario, first), extra.failure_rank())
  claim if after.rank_from(scenario, first) == infinite_rank {
    after.amount_from(scenario, first) == before.amount_from(scenario, first) + extra.amount()
  }

  if first < before.by_choice.size {
    one_part_changes(before, after, changed, added, scenario, first + 1)
  }
}

// A failure that a later choice brings is marked as still to come.
pub proof fn later_ranks_are_marked(
  subtotals: Subtotals,
  last_choices: [Size],
  scenario: [Int],
  first: Int,
) {
  require first >= 0, subtotals.are_last_choices(last_choices, scenario, subtotals.by_choice.size)
  decreases subtotals.by_choice.size - first

  spec rank = subtotals.rank_from(scenario, first)

  claim rank == infinite_rank or (rank < last_choices.size and last_choices[rank] >= first)

  if first < subtotals.by_choice.size {
    later_ranks_are_marked(subtotals, last_choices, scenario, first + 1)
  }
}
