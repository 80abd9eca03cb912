// Works out which partial totals can still show in a sum, so that tallying.stet keeps no others.
//
// A part's rank says what it wins over, and the lowest wins. Failures are ranked from 0, in the
// order of their lines. After them come `infinite_rank`, for an infinity or a NaN, and
// `finite_rank`, for any other amount. So a total is hidden once it meets a part with a lower rank.
//
// A state's ceiling is the highest rank that can still show from there. Every remaining way on
// meets a part that's ranked no higher, so a total that's ranked above it is dropped.
//
// A failure's kind is a number that equal failures share, whichever lines they came from.
//
// A rank's stand-in is an earlier rank of its kind, which can take its place because no other kind
// can still come between them. The two then share a state.
//
// Say that the office is chosen first, and then the supplier. One line costs 100 if the office is
// in Leeds, and five others fail:
//
//   rank  failure    where  kind
//   0     no quote   York   0
//   1     no quote   Hull   0
//   2     no permit  Acme   1
//   3     no quote   Bath   0
//   4     no staff   Bolt   2
//
// Each supplier brings a failure, so once the office is chosen the ceiling is 4, and the 100 for
// Leeds is dropped. Rank 0 stands in for 1, so York and Hull share a state. It can't stand in for 3
// yet, since Acme's failure may still come, and that wins over Bath's but not over York's.

part of diagram

// The ceiling of a state from which no scenario remains. It's below every rank, so it hides any
// total, and `min` and `max` need no case for it.
const ruled_out_ceiling = -1

// Returns the ceiling of each state at each depth.
fn Diagram.ceilings(self, ruled_out: Size?, subtotals: Subtotals) -> List<Frozen<List<Int>>> {
  proved require subtotals.by_choice.size == @layers.size
  proved require every choice, parts in subtotals.by_choice {
    parts.size == 0 or parts.size == @layers[choice].option_count
  }

  claim result.size == @layers.size + 1
  claim every depth in 0..result.size { @are_ceilings(result[depth], ruled_out, subtotals, depth) }

  at_ends = List.filled_by(@end_count(), end => if ruled_out == end {
    ruled_out_ceiling
  } else {
    finite_rank
  })

  var ceilings = List.filled(@layers.size + 1, Frozen.of(at_ends))
  for choice, layer in reverse @layers {
    invariant every depth in choice..ceilings.size {
      @are_ceilings(ceilings[depth], ruled_out, subtotals, depth)
    }

    before = layer.ceilings_before(subtotals.by_choice[choice], ceilings[choice + 1])
    proof one_more_ceiling(self, ruled_out, subtotals, choice, before, ceilings[choice + 1])
    ceilings[choice] = before
  }

  ceilings
}

fn Layer.ceilings_before(self, parts: [Part], after: Frozen<List<Int>>) -> Frozen<List<Int>> {
  proved require after.size == @next_state_count
  proved require parts.size == 0 or parts.size == @option_count

  claim result.size == @state_count and bound_rows(self, parts, result, after, @state_count)

  if @is_skipped() {
    highest = parts.map(part => part.rank()).max() else finite_rank
    if highest == finite_rank or after.all(ceiling => ceiling <= highest) { return after }
    return Frozen.of(after.map(ceiling => min(ceiling, highest)))
  }

  var before = List.filled(@state_count, ruled_out_ceiling)
  for state in 0..@state_count {
    for option in 0..@option_count {
      invariant every earlier in 0..option {
        min(part_at(parts, earlier).failure_rank(), after[leads(self, state, earlier)])
          <= before[state]
      }

      ceiling = min(part_for(parts, option).rank(), after[@step(state, option)])
      before[state] = max(before[state], ceiling)
    }
  }

  Frozen.of(before)
}

// Returns the last choice that brings each rank of failure to a remaining scenario, or else 0.
fn Diagram.last_choices(
  self,
  subtotals: Subtotals,
  ceilings: [Frozen<List<Int>>],
  rank_count: Size,
) -> List<Size> {
  proved require subtotals.by_choice.size == @layers.size and ceilings.size == @layers.size + 1

  claim every scenario: List<Int> {
    if @stays_live(scenario, ceilings) {
      subtotals.are_last_choices(result, scenario, @layers.size)
    }
  }

  var last_choices = List<Size>.filled(rank_count, 0)
  for choice, layer in @layers {
    spec before = last_choices
    ranks = layer.live_ranks(subtotals.by_choice[choice], ceilings[choice + 1])
    for done, rank in ranks {
      invariant every at, last in last_choices { before[at] <= last <= choice }
      invariant every at in 0..done {
        ranks[at] < before.size and last_choices[ranks[at]] == choice
      }

      last_choices[rank] = choice
    }
  }

  last_choices
}

// Returns the ranks of a choice's failures, apart from those under options that are ruled out.
fn Layer.live_ranks(self, parts: [Part], ceilings: [Int]) -> List<Size> {
  claim @has_live_ranks(result, parts, ceilings, parts.size)

  var ranks = List<Size>()
  for option, part in parts {
    if part is :failed(rank) and @is_live(option, ceilings) { ranks.push(rank) }
  }

  ranks
}

// Whether some remaining scenario takes an option.
fn Layer.is_live(self, option: Size, ceilings: [Int]) -> Bool {
  claim result or every state in 0..@state_count { not @lives_on(state, option, ceilings) }

  for state in 0..@state_count {
    if ceilings[@step(state, option)] > ruled_out_ceiling { return true }
  }

  false
}

// Returns the lowest rank that can stand in for each one, once a choice has been made. It has the
// same kind of failure, and so has every rank between them that a later choice can still bring.
// Otherwise each line that fails would need its own state, even if they all fail alike.
fn stand_ins_after(choice: Size, last_choices: [Size], kinds: [Size]) -> List<Size> {
  claim are_stand_ins(result, choice, last_choices, kinds)

  var stand_ins = List<Size>()
  var last_of_kind = List<Size?>.filled(kinds.size, none)
  var last_to_come = 0
  for rank, kind in kinds {
    invariant every other in 0..rank { other <= last_to_come or last_choices[other] <= choice }
    invariant every own, last in last_of_kind {
      if last is some(like) { like < rank and kinds[like] == own }
    }

    earlier = replace(edit last_of_kind[kind], rank)
    stand_ins.push(
      if earlier is some(like) and like >= last_to_come { stand_ins[like] } else { rank }
    )
    if last_choices[rank] > choice { last_to_come = rank }
  }

  stand_ins
}
