// Adds up subtotals in one pass over the choices, following a diagram that says which scenarios
// remain. It only keeps the partial totals that can still show in the result, so it costs about as
// much as the result's own size.

part of diagram

// A state of the diagram that's being followed, and what the choices so far add up to.
pub data Tally { state: Size, total: Part }

pub data Added { diagram: Diagram, ends: List<Tally> }

// An end's total means nothing if its state is the one that's ruled out.
//
// `kinds` has a number for each rank, and failures with the same number count as the same.
pub fn Diagram.add_up(self, ruled_out: Size?, subtotals: Subtotals, kinds: [Size]) -> Added {
  ceilings = @ceilings(ruled_out, subtotals)
  last_choices = subtotals.last_choices(kinds.size)
  var layers = List<Layer>(), tallies: List<Tally> = [Tally { state: 0, total: subtotals.fixed }]
  for choice, layer in @layers {
    parts = subtotals.by_choice[choice]
    first = part_for(parts, 0)
    if layer.is_skipped() and parts.all(part => part == first) {
      if first is not :nothing {
        for edit tally in tallies { tally.total = tally.total.plus(first) }
      }

      layers.push(skipped_layer(layer.option_count, tallies.size))
      continue
    }

    stand_ins = stand_ins_after(choice, last_choices, kinds)
    (new_layer, later) =
      layer.add(Outlook { parts, ceilings: ceilings[choice + 1], stand_ins }, tallies)
    layers.push(new_layer)
    tallies = later
  }

  Added { diagram: Diagram { layers }, ends: tallies }
}

// Returns a ceiling for each state at each depth: every way on from it that remains meets a part
// whose rank is no higher. It's -1 if no way remains.
fn Diagram.ceilings(self, ruled_out: Size?, subtotals: Subtotals) -> List<Frozen<List<Int>>> {
  at_ends = List.filled_by(@end_count(), end => if ruled_out == end { -1 } else { finite_rank })
  var ceilings = List.filled(@layers.size + 1, Frozen.of(at_ends))
  for choice, layer in reverse @layers {
    ceilings[choice] = layer.ceilings_before(subtotals.by_choice[choice], ceilings[choice + 1])
  }

  ceilings
}

fn Layer.ceilings_before(self, parts: [Part], after: Frozen<List<Int>>) -> Frozen<List<Int>> {
  if @is_skipped() and parts.all(part => part.rank() == finite_rank) { return after }

  var before = List.filled(@state_count, -1)
  for state in 0..@state_count {
    for option in 0..@option_count {
      ceiling = min(part_for(parts, option).rank(), after[@step(state, option)])
      before[state] = max(before[state], ceiling)
    }
  }

  Frozen.of(before)
}

// One choice's subtotal, and what's known of the choices after it.
data Outlook { parts: List<Part>, ceilings: Frozen<List<Int>>, stand_ins: List<Size> }

// Given the tallies before this layer, returns one that adds its choice's parts to them, and the
// tallies after that.
fn Layer.add(self, outlook: Outlook, tallies: [Tally]) -> (Layer, List<Tally>) {
  var later = Numbering<Tally>(), rows = List<List<Size>>()
  for tally in tallies { rows.push(@added_row(outlook, tally, edit later)) }

  layer = Layer {
    option_count: @option_count,
    state_count: tallies.size,
    table: Packed.of(rows),
    next_state_count: later.size(),
  }

  (layer, later.into_list())
}

fn Layer.added_row(
  self,
  outlook: Outlook,
  tally: Tally,
  edit later: Numbering<Tally>,
) -> List<Size> {
  var row = List<Size>()
  for option in 0..@option_count { row.push(later.number(@tally_after(outlook, tally, option))) }

  row
}

fn Layer.tally_after(self, outlook: Outlook, tally: Tally, option: Size) -> Tally {
  state = @step(tally.state, option)
  total = tally.total.plus(part_for(outlook.parts, option))
  if total.is_hidden_by(outlook.ceilings[state]) { return Tally { state, total: :nothing } }
  Tally {
    state,
    total: if total is :failed(rank) { :failed(outlook.stand_ins[rank]) } else { total },
  }
}
