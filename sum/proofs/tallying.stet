// Why dropping a hidden total, or lowering a failure's rank, changes no scenario's result.

part of diagram

spec fn Diagram.are_ceilings(
  self,
  ceilings: [Int],
  ruled_out: Size?,
  subtotals: Subtotals,
  depth: Int,
) -> Bool {
  0 <= depth <= @layers.size
    and ceilings.size == width(@layers, depth)
    and every scenario: List<Int> {
      if @remains(scenario, ruled_out) {
        subtotals.rank_from(scenario, depth) <= ceilings[walk(@layers, scenario[..depth])]
      }
    }
}

// Whether the first few states' ceilings hold for each of their options.
spec fn bound_rows(layer: Layer, parts: [Part], before: [Int], after: [Int], count: Int) -> Bool {
  count <= before.size and every state in 0..count {
    every option in 0..layer.option_count {
      0 <= leads(layer, state, option) < after.size
        and min(part_at(parts, option).failure_rank(), after[leads(layer, state, option)])
          <= before[state]
    }
  }
}

proof fn one_more_ceiling(
  diagram: Diagram,
  ruled_out: Size?,
  subtotals: Subtotals,
  choice: Size,
  before: [Int],
  after: [Int],
) {
  require choice < diagram.layers.size, subtotals.by_choice.size == diagram.layers.size
  require before.size == diagram.layers[choice].state_count
  require diagram.are_ceilings(after, ruled_out, subtotals, choice + 1)
  require bound_rows(
    diagram.layers[choice],
    subtotals.by_choice[choice],
    before,
    after,
    before.size,
  )

  claim diagram.are_ceilings(before, ruled_out, subtotals, choice)
}

spec fn Layer.lives_on(self, state: Int, option: Int, ceilings: [Int]) -> Bool {
  0 <= state < @state_count
    and 0 <= option < @option_count
    and ceilings.get(leads(self, state, option)) is some(ceiling)
    and ceiling > ruled_out_ceiling
}

// Whether a scenario never comes to a state whose ceiling says that no way remains.
spec fn Diagram.stays_live(self, scenario: [Int], ceilings: [Frozen<List<Int>>]) -> Bool {
  @is_scenario(scenario) and ceilings.size == @layers.size + 1 and every choice, layer in @layers {
    layer.lives_on(walk(@layers, scenario[..choice]), scenario[choice], ceilings[choice + 1])
  }
}

spec fn Layer.has_live_ranks(
  self,
  ranks: [Size],
  parts: [Part],
  ceilings: [Int],
  count: Int,
) -> Bool {
  every option in 0..count {
    every state in 0..@state_count {
      if part_at(parts, option) is :failed(rank) and @lives_on(state, option, ceilings) {
        ranks.has(rank)
      }
    }
  }
}

spec fn are_stand_ins(stand_ins: [Size], choice: Int, last_choices: [Size], kinds: [Size]) -> Bool {
  stand_ins.size <= kinds.size
    and stand_ins.size <= last_choices.size
    and every rank in 0..stand_ins.size {
      stand_ins[rank] <= rank
        and kinds[stand_ins[rank]] == kinds[rank]
        and every other in stand_ins[rank]..rank {
          last_choices[other] <= choice or kinds[other] == kinds[rank]
        }
    }
}

// The next total is the sum, or nothing if a failure is sure to beat that, or a failure's stand-in.
spec fn is_next_tally(
  layer: Layer,
  outlook: Outlook,
  tally: Tally,
  option: Int,
  next: Tally,
) -> Bool {
  part = part_at(outlook.parts, option)
  rank = min(tally.total.failure_rank(), part.failure_rank())
  next.state == leads(layer, tally.state, option)
    and (next.total.is_sum_of(tally.total, part)
      or (next.total is :nothing
        and next.state < outlook.ceilings.size
        and outlook.ceilings[next.state] < rank)
      or (next.total is :failed(own)
        and rank < infinite_rank
        and rank < outlook.stand_ins.size
        and own == outlook.stand_ins[rank]))
}

spec fn is_tallying(
  layer: Layer,
  outlook: Outlook,
  tallied: Layer,
  before: [Tally],
  after: [Tally],
) -> Bool {
  tallied.option_count == layer.option_count
    and follows(tallied, before, after, (tally, option, next) => {
      is_next_tally(layer, outlook, tally, option, next)
    })
}

proof fn walk_ignores_later_layers(layers: [Layer], later: Layer, path: [Int]) {
  require path.size <= layers.size
  decreases path.size

  claim walk(layers + [later], path) == walk(layers, path)

  if path.size > 0 {
    walk_ignores_later_layers(layers, later, path[..path.size - 1])
  }
}

proof fn one_more_part(
  diagram: Diagram,
  ruled_out: Size?,
  subtotals: Subtotals,
  kinds: [Size],
  last_choices: [Size],
  sure_rank: Int,
  scenario: [Int],
  choice: Size,
  outlook: Outlook,
  tallied: Layer,
  before: [Tally],
  after: [Tally],
  at: Int,
) {
  require diagram.is_scenario(scenario), choice < diagram.layers.size
  require subtotals.by_choice.size == diagram.layers.size
  require outlook.parts == subtotals.by_choice[choice]
    or (outlook.parts.size == 0 and subtotals.part_in(scenario, choice).is_hidden_by(sure_rank))
  require if diagram.remains(scenario, ruled_out) { subtotals.rank_in(scenario) <= sure_rank }
  require diagram.are_ceilings(outlook.ceilings, ruled_out, subtotals, choice + 1)
  require subtotals.are_last_choices(last_choices, scenario, subtotals.by_choice.size)
  require are_stand_ins(outlook.stand_ins, choice, last_choices, kinds)
  require is_tallying(diagram.layers[choice], outlook, tallied, before, after)
  require diagram.is_tallied(ruled_out, subtotals, kinds, scenario, choice, before, at)

  claim diagram.is_tallied(
    ruled_out,
    subtotals,
    kinds,
    scenario,
    choice + 1,
    after,
    leads(tallied, at, scenario[choice]),
  )

  later_ranks_are_marked(subtotals, last_choices, scenario, choice + 1)
  next = after[leads(tallied, at, scenario[choice])]
  prove is_next_tally(diagram.layers[choice], outlook, before[at], scenario[choice], next)
  if diagram.remains(scenario, ruled_out) {
    // So a total that the ceiling hides is beaten by one of this scenario's later parts.
    prove subtotals.rank_from(scenario, choice + 1) <= outlook.ceilings[next.state]
  }
}
