// A decision diagram, which sorts scenarios into numbered ends. It knows nothing of names or
// values.
//
// A scenario is a list with an option's position for each choice. It starts in state 0 and passes
// through one layer for each choice, which moves it to a new state. The last state is its end.
// Scenarios that reach the same state share all that follows, so a diagram can be far smaller than
// the number of its scenarios.
//
// States are numbered in the order that scenarios first reach them, so two minimal diagrams that
// sort the scenarios in the same way are `==`.

part dead_states
part describing
part labeling
part picking
part proofs/counting
part proofs/describing
part proofs/diagram
part proofs/relevance
part proofs/restricting
part relevance
part restricting
part sum/proofs/tallying
part sum/ranks
part sum/shapes
part sum/tallying

import big { Nat }
import splitmix

import ./numbering { Numbering, has_no_repeats, uses_all_below }
import ./packed { Packed }
import ./sum/subtotals {
  Part, Subtotals, finite_rank, infinite_rank, later_ranks_are_marked, option_in, part_at, part_for,
}

pub type Diagram { layers: List<Layer> }
  claim is_chain(@layers)

// An option leads from a state to `table.at(state)[option]`. If the choice makes no difference,
// there are no rows, and every scenario keeps its state.
type Layer { option_count: Size, state_count: Size, table: Packed<Size>, next_state_count: Size }
  claim @option_count > 0
  claim if @rows().size == 0 {
    @state_count == @next_state_count
  } else {
    @rows().size == @state_count
  }
  claim every row in @rows() { row.size == @option_count }
  claim every row in @rows() {
    every next in row { next < @next_state_count }
  }
  // Something leads to each of the next states.
  claim @rows().size == 0 or every next in 0..@next_state_count {
    any row in @rows() { row.has(next) }
  }

pub spec fn Diagram.choice_count(self) -> Int { @layers.size }

pub spec fn Diagram.option_count(self, choice: Int) -> Int {
  require 0 <= choice < @choice_count()

  @layers[choice].option_count
}

pub spec fn Diagram.has_option_counts(self, counts: [Size]) -> Bool {
  @choice_count() == counts.size
    and every choice, count in counts { @option_count(choice) == count }
}

// Whether a list has one option for each choice.
pub spec fn Diagram.is_scenario(self, options: [Int]) -> Bool {
  options.size == @layers.size and is_path(@layers, options)
}

pub spec fn Diagram.end(self, scenario: [Int]) -> Int {
  claim if @is_scenario(scenario) { 0 <= result < @end_count() }

  walk(@layers, scenario)
}

// Whether an optional state, option or end is this number. A claim can't use `==` for that, since
// its own numbers have no limit, and it would have to prove that each fits a Size.
pub spec fn is_exactly(optional: Size?, number: Int) -> Bool {
  optional is some(own) and own == number
}

pub spec fn Diagram.remains(self, scenario: [Int], ruled_out: Size?) -> Bool {
  @is_scenario(scenario) and not is_exactly(ruled_out, @end(scenario))
}

// Lists every way to take an option for each of the first few choices.
pub spec fn all_scenarios(option_counts: [Int], depth: Int) -> [List<Int>] {
  require 0 <= depth <= option_counts.size
  decreases depth

  claim every scenario in result {
    scenario.size == depth and every at in 0..depth { 0 <= scenario[at] < option_counts[at] }
  }

  if depth == 0 { return [[]] }
  all_scenarios(option_counts, depth - 1)
    .flat_map(start => extensions(start, option_counts[depth - 1]))
}

pub spec fn extensions(start: [Int], option_count: Int) -> [List<Int>] {
  range_list(0, option_count).map(option => start + [option])
}

pub spec fn Diagram.option_counts(self) -> [Int] { @layers.map(layer => Int(layer.option_count)) }

pub spec fn Diagram.scenarios(self) -> [List<Int>] { all_scenarios(@option_counts(), @layers.size) }

pub spec fn differ_only_at(first: [Int], second: [Int], choice: Int) -> Bool {
  first.size == second.size
    and every at in 0..first.size { at == choice or first[at] == second[at] }
}

// No two states could be merged, and no layer that has rows could be skipped.
pub spec fn Diagram.is_minimal(self) -> Bool {
  every layer in @layers { is_minimal_layer(layer) }
}

pub fn Diagram.has_choices_of(self, other: Diagram) -> Bool {
  claim result
    == (@layers.size == other.layers.size
      and every at in 0..@layers.size { @layers[at].option_count == other.layers[at].option_count })

  if @layers.size != other.layers.size { return false }
  for at, layer in @layers {
    if layer.option_count != other.layers[at].option_count { return false }
  }

  true
}

// Some scenario has each end. So `pair` only lists two ends if one scenario has both.
pub proof fn every_end_is_reached(diagram: Diagram, end: Size) {
  require end < diagram.end_count()

  spec found = path_to(diagram.layers, diagram.layers.size, end)

  claim diagram.is_scenario(found) and diagram.end(found) == end
}

pub proof fn every_end_is_counted(diagram: Diagram, end: Size) {
  require end < diagram.end_count()

  claim diagram.scenarios().count(scenario => diagram.end(scenario) == end) > 0

  found = path_to(diagram.layers, diagram.layers.size, end)
  listed_once(diagram.option_counts(), found)
  prove diagram.scenarios().has(found)
}

// Changing a choice that isn't consulted never changes a scenario's end.
pub proof fn other_choices_never_matter(
  diagram: Diagram,
  choice: Size,
  first: [Int],
  second: [Int],
) {
  require diagram.is_scenario(first), diagram.is_scenario(second), choice < first.size
  require differ_only_at(first, second, choice), not diagram.consults(choice)

  claim diagram.end(first) == diagram.end(second)
}

// Two scenarios have the same end if they agree on the choices that are consulted.
pub proof fn only_consulted_choices_matter(diagram: Diagram, first: [Int], second: [Int]) {
  require diagram.is_scenario(first), diagram.is_scenario(second)
  require every choice in 0..first.size {
    first[choice] == second[choice] or not diagram.consults(choice)
  }

  claim diagram.end(first) == diagram.end(second)
}

// For each choice that's consulted, two scenarios differ in nothing else and have different ends.
pub proof fn consulted_choices_matter(diagram: Diagram, choice: Size) {
  require diagram.is_minimal(), choice < diagram.layers.size, diagram.consults(choice)

  spec found = diagram.fork(choice)

  claim diagram.is_scenario(found.first) and diagram.is_scenario(found.second)
  claim differ_only_at(found.first, found.second, choice)
  claim diagram.end(found.first) != diagram.end(found.second)
}

fn Layer.is_skipped(self) -> Bool { @table.size() == 0 }

fn Layer.step(self, state: Size, option: Size) -> Size {
  if @is_skipped() { state } else { @table.at(state)[option] }
}

fn skipped_layer(option_count: Size, state_count: Size) -> Layer {
  require option_count > 0

  Layer { option_count, state_count, table: Packed(), next_state_count: state_count }
}

// Builds a layer from states that stand for values, such as pairs of other diagrams' states. `step`
// says which value an option leads to. Returns the layer, and the values of the states after it.
//
// It's `inline` so that it's as quick as a loop written for each step.
inline fn build_layer<S: Key + Copy + Owned>(
  option_count: Size,
  states: [S],
  step: fn(S, Size) -> S,
) -> (Layer, List<S>) {
  proved require option_count > 0 and states.size > 0

  claim result.0.option_count == option_count and result.0.state_count == states.size
  claim result.0.next_state_count == result.1.size and result.1.size > 0
  claim has_no_repeats(result.1)
  claim follows(result.0, states, result.1, (state, option, next) => {
    is_result_of(step, state, option, next)
  })

  var later = Numbering<S>(), rows = List<List<Size>>()
  for done, state in states {
    invariant rows.size == done
    invariant every at in 0..done {
      is_row_of(states[at], step, rows[at], later.list()) and rows[at].size == option_count
    }

    invariant every next in 0..later.list().size {
      any row in rows { row.has(next) }
    }

    rows.push(build_row(option_count, state, step, edit later))
  }

  layer = Layer {
    option_count,
    state_count: states.size,
    table: Packed.of(rows),
    next_state_count: later.size(),
  }

  (layer, later.into_list())
}

fn build_row<S: Key + Copy + Owned>(
  option_count: Size,
  state: S,
  step: fn(S, Size) -> S,
  edit later: Numbering<S>,
) -> List<Size> {
  spec known = (old later).list()

  claim result.size == option_count and is_row_of(state, step, result, later.list())
  claim known.size <= later.list().size
    and every at in 0..known.size { later.list()[at] == known[at] }
  claim every next in known.size..later.list().size { result.has(next) }

  var row = List<Size>()
  for option in 0..option_count { row.push(later.number(step(state, option))) }

  row
}

// Returns the diagram in which every scenario has end 0.
pub fn Diagram.constant(option_counts: [Size]) -> Diagram {
  claim result.has_option_counts(option_counts) and result.end_count() == 1

  Diagram { layers: option_counts.map(option_count => skipped_layer(option_count, 1)) }
}

// Returns the diagram in which a scenario's end is its option for one choice.
pub fn Diagram.of_choice(option_counts: [Size], choice: Size) -> Diagram {
  claim result.has_option_counts(option_counts) and result.end_count() == option_counts[choice]
  claim every scenario: List<Int> {
    if result.is_scenario(scenario) {
      choice < scenario.size and result.end(scenario) == scenario[choice]
    }
  }

  end_count = option_counts[choice]
  row = List<Size>.filled_by(end_count, option => option)
  var layers = List.filled_by(option_counts.size, at => {
    skipped_layer(option_counts[at], if at <= choice { 1 } else { end_count })
  })

  layers[choice] = Layer { ..layers[choice], table: Packed.of([row]), next_state_count: end_count }
  prove every scenario: List<Int> {
    if is_path(layers, scenario) and choice < scenario.size {
      walk(layers, scenario) == scenario[choice]
    }
  }

  Diagram { layers }
}

pub fn Diagram.end_count(self) -> Size {
  claim result == width(@layers, @layers.size)

  @layers.last()?.next_state_count else 1
}

pub fn Diagram.end_of(self, scenario: [Size]) -> Size {
  claim if @is_scenario(scenario) { result == @end(scenario) }

  var state: Size = 0
  for choice, layer in @layers { state = layer.step(state, scenario[choice]) }

  state
}

// In a minimal diagram, this is true only if the choice alone can change a scenario's end.
pub fn Diagram.consults(self, choice: Size) -> Bool { not @layers[choice].is_skipped() }

// Mixes the whole diagram into a hash.
pub fn Diagram.add_to_hash(self, edit hash: u64) {
  for layer in @layers {
    hash = splitmix.mix(hash +% splitmix.increment)
    for next in layer.table.items { hash = splitmix.mix(hash +% u64(next)) }
  }
}

// Returns how many scenarios reach each end.
pub fn Diagram.scenario_counts(self) -> List<Nat> {
  claim result.size == @end_count()
  claim every end, count in result {
    count.value() == @scenarios().count(scenario => @end(scenario) == end)
  }

  // A skipped layer multiplies every count alike, so that's done once, at the start.
  var start = Nat.from_u64(1)
  for choice, layer in reverse @layers {
    invariant start.value() == skipped_factor(@layers, choice)

    if layer.is_skipped() { start = start.mul(Nat.from_u64(u64(layer.option_count))) }
  }

  var counts: List<Nat> = [start]
  for choice, layer in @layers {
    invariant counts.size == width(@layers, choice)
    invariant every state, count in counts {
      count.value() == reaching(@layers, choice, state) * skipped_factor(@layers, choice)
    }

    if layer.is_skipped() {
      prove every state in 0..counts.size {
        reaching(@layers, choice + 1, state)
          == reaching(@layers, choice, state) * layer.option_count
      } by {
        skipping_multiplies(@layers, choice, state)
      }

      continue
    }

    later = layer.counts_after(counts)
    prove every next, count in later {
      count.value() == reaching(@layers, choice + 1, next) * skipped_factor(@layers, choice + 1)
    } by {
      rows_add_up(@layers, choice, counts, next)
    }

    counts = later
  }

  counts
}

// Given how many scenarios reach each state before this layer, returns the same for those after it.
fn Layer.counts_after(self, counts: [Nat]) -> List<Nat> {
  proved require counts.size == @rows().size

  claim result.size == @next_state_count
  claim every next, count in result { count.value() == inflow(self, counts, counts.size, next) }

  var later = List.filled(@next_state_count, Nat.zero())
  for state in 0..@table.size() {
    invariant every next, count in later { count.value() == inflow(self, counts, state, next) }

    for option, target in @table.at(state) {
      invariant every next, count in later {
        count.value()
          == inflow(self, counts, state, next)
            + counts[state].value() * ways(self, state, option, next)
      }

      later[target] = later[target].add(counts[state])
    }
  }

  later
}

// Returns the minimal diagram that gives a scenario the end `new_ends[its old end]`.
//
// If this were `pub`, each importer would have to prove its `proved require` again at its own
// types.
internal fn Diagram.merge_ends(self, new_ends: [Size], end_count: Size) -> Diagram {
  proved require uses_all_below(new_ends, end_count)
  require new_ends.size == @end_count()

  claim result.has_choices_of(self) and result.end_count() == end_count and result.is_minimal()
  claim every scenario: List<Int> {
    if @is_scenario(scenario) {
      0 <= @end(scenario) < new_ends.size and result.end(scenario) == new_ends[@end(scenario)]
    }
  }

  var layers = @layers, merged = Merged { new_states: copy new_ends, count: end_count }
  spec var history: List<List<Size>> = [merged.new_states]
  for choice in reverse 0..@layers.size {
    invariant history[0] == new_ends and history[@layers.size - choice] == merged.new_states
    invariant merged.new_states.size == width(@layers, choice)
    invariant merged.count
      == if choice < layers.size { layers[choice].state_count } else { end_count }
    invariant every at in choice..layers.size {
      layers[at].next_state_count
        == if at + 1 < layers.size { layers[at + 1].state_count } else { end_count }
    }

    // Each finished layer does what the old one did, in terms of the merged states.
    invariant every at in choice..layers.size {
      is_merge(@layers[at], layers[at], history[layers.size - at], history[layers.size - at - 1])
    }

    (new_layer, earlier) = @layers[choice].merge(merged)
    layers[choice] = new_layer
    merged = earlier
    spec history += [merged.new_states]
  }

  prove merged.new_states.size == 1 and merged.new_states.has(0) and merged.new_states[0] == 0
  prove merged.count == 1
  prove every scenario: List<Int> {
    if @is_scenario(scenario) {
      0 <= walk(@layers, scenario) < new_ends.size
        and walk(layers, scenario) == new_ends[walk(@layers, scenario)]
    }
  } by {
    merge_follows(@layers, layers, history, scenario)
  }

  Diagram { layers }
}

// What became of the states between two layers.
type Merged { new_states: List<Size>, count: Size }
  claim uses_all_below(@new_states, @count)

// Given how the states after this layer were merged, merges those before it that now lead to the
// same places.
fn Layer.merge(self, after: Merged) -> (Layer, Merged) {
  proved require after.new_states.size == @next_state_count

  claim result.0.option_count == @option_count and result.1.new_states.size == @state_count
  claim result.0.state_count == result.1.count and result.0.next_state_count == after.count
  claim is_merge(self, result.0, result.1.new_states, after.new_states)
  claim is_minimal_layer(result.0)

  skipped = skipped_layer(@option_count, after.count)
  if @is_skipped() { return (skipped, after) }

  rows = @renamed_rows(after)
  if rows.all(row => row.all(next => next == row[0])) {
    // Every option now leads to the same place, so the choice no longer makes a difference.
    return (skipped, Merged { new_states: rows.map(row => row[0]), count: after.count })
  }

  numbered = numbering.number_all(rows)
  before = Merged { new_states: numbered.numbers, count: numbered.keys.size }
  (Layer { ..skipped, state_count: before.count, table: Packed.of(numbered.keys) }, before)
}

fn Layer.renamed_rows(self, after: Merged) -> List<List<Size>> {
  proved require after.new_states.size == @next_state_count and @rows().size > 0

  claim result.size == @rows().size and every row in result { row.size == @option_count }
  claim every state in 0..@rows().size {
    every option in 0..@option_count {
      result[state][option] == after.new_states[@rows()[state][option]]
    }
  }

  claim every row in result {
    every next in row { next < after.count }
  }

  claim every next in 0..after.count {
    any row in result { row.has(next) }
  }

  rows =
    List.filled_by(@table.size(), state => @table.at(state).map(next => after.new_states[next]))
  prove every next in 0..after.count {
    any row in rows { row.has(next) }
  } by {
    old_next = after.new_states.find(next) else 0
    state = @rows().find_where(row => row.has(old_next)) else 0
    option = @rows()[state].find(old_next) else 0
    prove rows[state][option] == next
  }

  rows
}

// A diagram that follows two others at once. Each of its ends stands for a pair of theirs that some
// scenario reaches together.
pub data Paired { diagram: Diagram, ends: List<(Size, Size)> }

pub fn Diagram.pair(self, other: Diagram) -> Paired {
  require @has_choices_of(other)

  claim result.diagram.has_choices_of(self) and result.diagram.end_count() == result.ends.size
  claim every scenario: List<Int> {
    if @is_scenario(scenario) {
      0 <= result.diagram.end(scenario) < result.ends.size
        and result.ends[result.diagram.end(scenario)].0 == @end(scenario)
        and result.ends[result.diagram.end(scenario)].1 == other.end(scenario)
    }
  }

  claim has_no_repeats(result.ends)

  var layers = List<Layer>(), pairs: List<(Size, Size)> = [(0, 0)]
  spec var history: List<List<(Size, Size)>> = [pairs]
  for choice, layer in @layers {
    invariant layers.size == choice and history.size == choice + 1
    invariant history[0] == [(0, 0)] and history[choice] == pairs
    invariant is_chain(layers) and pairs.size == width(layers, choice) and pairs.size > 0

    // Each finished layer follows the two that it was made from.
    invariant every at in 0..choice {
      is_pairing(@layers[at], other.layers[at], layers[at], history[at], history[at + 1])
    }

    (new_layer, later) = layer.pair(other.layers[choice], pairs)
    layers.push(new_layer)
    pairs = later
    spec history += [pairs]
  }

  prove every scenario: List<Int> {
    if @is_scenario(scenario) {
      0 <= walk(layers, scenario) < pairs.size
        and pairs[walk(layers, scenario)].0 == walk(@layers, scenario)
        and pairs[walk(layers, scenario)].1 == walk(other.layers, scenario)
    }
  } by {
    pair_follows(@layers, other.layers, layers, history, scenario)
  }

  Paired { diagram: Diagram { layers }, ends: pairs }
}

// Given the pairs of states before two layers, returns a layer that takes the same option in both,
// and the pairs of states after it.
fn Layer.pair(self, other: Layer, take pairs: List<(Size, Size)>) -> (Layer, List<(Size, Size)>) {
  proved require pairs.size > 0 and has_no_repeats(pairs)

  claim result.0.option_count == @option_count and result.0.state_count == (old pairs).size
  claim result.0.next_state_count == result.1.size and result.1.size > 0
  claim is_pairing(self, other, result.0, old pairs, result.1)
  claim has_no_repeats(result.1)

  if @is_skipped() and other.is_skipped() {
    return (skipped_layer(@option_count, pairs.size), pairs)
  }

  build_layer(@option_count, pairs, (pair, option) => {
    (@step(pair.0, option), other.step(pair.1, option))
  })
}
