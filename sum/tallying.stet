// Adds up subtotals in one pass over the choices, following a diagram that says which scenarios
// remain. It only keeps the partial totals that can still show in the result, so it costs about as
// much as the result's own size. ranks.stet explains how it tells which those are.

part of diagram

// A state of the diagram that's being followed, and what the choices so far add up to.
pub data Tally { state: Size, total: Part }

pub data Tallied { diagram: Diagram, ends: List<Tally> }

// An end's total means nothing if its state is the one that's ruled out.
//
// `kinds` has a number for each rank, and failures with the same number count as the same.
pub fn Diagram.tally(self, ruled_out: Size?, subtotals: Subtotals, kinds: [Size]) -> Tallied {
  require subtotals.by_choice.size == @layers.size
  require every choice, parts in subtotals.by_choice {
    parts.size == 0 or parts.size == @layers[choice].option_count
  }

  claim result.diagram.has_choices_of(self) and result.diagram.end_count() == result.ends.size
  claim every scenario: List<Int> {
    if @is_scenario(scenario) {
      @is_tallied(
        ruled_out,
        subtotals,
        kinds,
        scenario,
        @layers.size,
        result.ends,
        result.diagram.end(scenario),
      )
    }
  }

  ceilings = @ceilings(ruled_out, subtotals)
  last_choices = @last_choices(subtotals, ceilings, kinds.size)

  // Every remaining scenario meets a part whose rank is no higher than this.
  sure_rank = min(subtotals.fixed.rank(), ceilings[0][0])
  var layers = List<Layer>(), tallies: List<Tally> = [Tally { state: 0, total: subtotals.fixed }]
  for choice, layer in @layers {
    invariant layers.size == choice and is_chain(layers)
    invariant tallies.size == width(layers, choice) and tallies.size > 0
    invariant every at in 0..choice { layers[at].option_count == @layers[at].option_count }
    invariant every scenario: List<Int> {
      if @is_scenario(scenario) {
        @is_tallied(
          ruled_out,
          subtotals,
          kinds,
          scenario,
          choice,
          tallies,
          walk(layers, scenario[..choice]),
        )
      }
    }

    own = subtotals.by_choice[choice]
    parts: List<Part> = if own.all(part => part.is_hidden_by(sure_rank)) { [] } else { own }
    stand_ins: List<Size> = if layer.is_skipped() and parts.is_empty() {
      []
    } else {
      stand_ins_after(choice, last_choices, kinds)
    }

    outlook = Outlook { parts, ceilings: ceilings[choice + 1], stand_ins }
    spec before = tallies
    (new_layer, later) = layer.tally(outlook, tallies)
    prove every scenario: List<Int> {
      if @is_scenario(scenario) {
        @is_tallied(
          ruled_out,
          subtotals,
          kinds,
          scenario,
          choice + 1,
          later,
          walk(layers + [new_layer], scenario[..choice + 1]),
        )
      }
    } by {
      walk_ignores_later_layers(layers, new_layer, scenario[..choice])
      one_more_part(
        self,
        ruled_out,
        subtotals,
        kinds,
        last_choices,
        sure_rank,
        scenario,
        choice,
        outlook,
        new_layer,
        before,
        later,
        walk(layers, scenario[..choice]),
      )
    }

    layers.push(new_layer)
    tallies = later
  }

  Tallied { diagram: Diagram { layers }, ends: tallies }
}

// Whether one of some tallies is right for a scenario's first few choices.
pub spec fn Diagram.is_tallied(
  self,
  ruled_out: Size?,
  subtotals: Subtotals,
  kinds: [Size],
  scenario: [Int],
  depth: Int,
  tallies: [Tally],
  at: Int,
) -> Bool {
  require 0 <= depth <= scenario.size

  0 <= at < tallies.size
    and tallies[at].state == walk(@layers, scenario[..depth])
    and (is_exactly(ruled_out, @end(scenario))
      or subtotals.is_completed(tallies[at].total, kinds, scenario, depth))
}

// One choice's subtotal, and what's known of the choices after it.
data Outlook { parts: List<Part>, ceilings: Frozen<List<Int>>, stand_ins: List<Size> }

// Whether this choice makes no difference, either to what remains or to a total that can show.
fn Layer.passes_over(self, outlook: Outlook, tallies: [Tally]) -> Bool {
  claim if result {
    @is_skipped() and every tally in tallies {
      outlook.is_unmoved(tally.total, outlook.ceilings[tally.state])
    }
  }

  if not @is_skipped() { return false }

  // Many tallies can share a total and a ceiling, and the options are only tried once for those.
  var tried = Set<(Part, Int)>()
  for tally in tallies {
    ceiling = outlook.ceilings[tally.state]
    if tried.has((tally.total, ceiling)) { continue }
    if not outlook.is_unmoved(tally.total, ceiling) { return false }
    tried.add((tally.total, ceiling))
  }

  true
}

// Whether every option takes a total to the same one.
fn Outlook.is_unmoved(self, total: Part, ceiling: Int) -> Bool {
  first = @reduced(total.plus(part_for(@parts, 0)), ceiling)
  @parts.all(part => @reduced(total.plus(part), ceiling) == first)
}

// Returns as much of a total as can still show in the result.
fn Outlook.reduced(self, total: Part, ceiling: Int) -> Part {
  if total.is_hidden_by(ceiling) { return :nothing }
  if total is :failed(rank) { :failed(@stand_ins[rank]) } else { total }
}

// Given the tallies before this layer, returns one that adds its choice's parts to them, and the
// tallies after that.
fn Layer.tally(self, outlook: Outlook, take tallies: List<Tally>) -> (Layer, List<Tally>) {
  proved require tallies.size > 0
  proved require outlook.parts.size == 0 or outlook.parts.size == @option_count

  claim result.0.option_count == @option_count and result.0.state_count == (old tallies).size
  claim result.0.next_state_count == result.1.size and result.1.size > 0
  claim is_tallying(self, outlook, result.0, old tallies, result.1)

  skipped = skipped_layer(@option_count, tallies.size)
  if @is_skipped() and outlook.parts.is_empty() { return (skipped, tallies) }
  if @passes_over(outlook, tallies) {
    return (skipped, tallies.map(tally => @tally_after(outlook, tally, 0)))
  }

  build_layer(@option_count, tallies, (tally, option) => @tally_after(outlook, tally, option))
}

fn Layer.tally_after(self, outlook: Outlook, tally: Tally, option: Size) -> Tally {
  claim is_next_tally(self, outlook, tally, option, result)

  state = @step(tally.state, option)
  total = tally.total.plus(part_for(outlook.parts, option))
  Tally { state, total: outlook.reduced(total, outlook.ceilings[state]) }
}
