// A decision diagram, which sorts scenarios into numbered ends. It knows nothing of names or
// values.
//
// A scenario is a list with an option's position for each choice. It starts in state 0 and passes
// through one layer for each choice, which moves it to a new state. The last state is its end.
// Scenarios that reach the same state share all that follows, so a diagram can be far smaller than
// the number of its scenarios.
//
// States are numbered in the order that scenarios first reach them, so two minimal diagrams that
// sort the scenarios in the same way are `==`.

import big { Nat }

import ./numbering { Numbering }

pub type Diagram { layers: List<Layer> }

// An option leads from a state to `rows[state][option]`. If the choice makes no difference, there
// are no rows, and every scenario keeps its state.
type Layer { option_count: Size, rows: List<List<Size>>, next_state_count: Size }

fn Layer.is_skipped(self) -> Bool { @rows.is_empty() }

fn Layer.step(self, state: Size, option: Size) -> Size {
  if @is_skipped() { state } else { @rows[state][option] }
}

fn skipped_layer(option_count: Size, state_count: Size) -> Layer {
  Layer { option_count, rows: [], next_state_count: state_count }
}

// Returns the diagram in which every scenario has end 0.
pub fn Diagram.constant(option_counts: [Size]) -> Diagram {
  Diagram { layers: option_counts.map(option_count => skipped_layer(option_count, 1)) }
}

// Returns the diagram in which a scenario's end is its option for one choice.
pub fn Diagram.of_choice(option_counts: [Size], choice: Size) -> Diagram {
  end_count = option_counts[choice]
  var layers = List<Layer>()
  for at, option_count in option_counts {
    layers.push(
      if at == choice {
        row = List<Size>.filled_by(option_count, option => option)
        Layer { option_count, rows: [row], next_state_count: end_count }
      } else {
        skipped_layer(option_count, if at < choice { 1 } else { end_count })
      }
    )
  }

  Diagram { layers }
}

pub fn Diagram.end_count(self) -> Size { @layers.last()?.next_state_count else 1 }

pub fn Diagram.end_of(self, scenario: [Size]) -> Size {
  var state: Size = 0
  for choice, layer in @layers { state = layer.step(state, scenario[choice]) }
  state
}

// In a minimal diagram, this is true only if the choice alone can change a scenario's end.
pub fn Diagram.consults(self, choice: Size) -> Bool { not @layers[choice].is_skipped() }

// Returns how many scenarios reach each end.
pub fn Diagram.scenario_counts(self) -> List<Nat> {
  // A skipped layer multiplies every count alike, so that's done once, at the start.
  var start = Nat.from_u64(1)
  for layer in @layers {
    if layer.is_skipped() { start = start.mul(Nat.from_u64(u64(layer.option_count))) }
  }

  var counts: List<Nat> = [start]
  for layer in @layers {
    if layer.is_skipped() { continue }
    var later = List.filled(layer.next_state_count, Nat.zero())
    for state, row in layer.rows {
      for next in row { later[next] = later[next].add(counts[state]) }
    }

    counts = later
  }

  counts
}

// Returns the minimal diagram that gives a scenario the end `new_ends[its old end]`. Each number
// below `end_count` has to be in `new_ends`.
pub fn Diagram.merge_ends(self, new_ends: [Size], end_count: Size) -> Diagram {
  var layers = List<Layer>(), merged = Merged { new_states: copy new_ends, count: end_count }
  for layer in reverse @layers {
    (new_layer, earlier) = layer.merge(merged)
    layers.push(new_layer)
    merged = earlier
  }

  layers.reverse()
  Diagram { layers }
}

// What became of the states between two layers.
type Merged { new_states: List<Size>, count: Size }

// Given how the states after this layer were merged, merges those before it that now lead to the
// same places.
fn Layer.merge(self, after: Merged) -> (Layer, Merged) {
  skipped = skipped_layer(@option_count, after.count)
  if @is_skipped() { return (skipped, after) }

  rows = @rows.map(row => row.map(next => after.new_states[next]))
  if rows.all(row => row.all(next => next == row[0])) {
    return (skipped, Merged { new_states: rows.map(row => row[0]), count: after.count })
  }

  var distinct = Numbering<List<Size>>(), new_states = List<Size>()
  for row in take rows { new_states.push(distinct.number(row)) }
  before = Merged { new_states, count: distinct.size() }
  (Layer { ..skipped, rows: distinct.into_list() }, before)
}

// A diagram that follows two others at once. Each of its ends stands for a pair of theirs that some
// scenario reaches together.
pub data Paired { diagram: Diagram, ends: List<(Size, Size)> }

// The two have to be over the same choices.
pub fn Diagram.pair(self, other: Diagram) -> Paired {
  var layers = List<Layer>(), pairs: List<(Size, Size)> = [(0, 0)]
  for choice, layer in @layers {
    (new_layer, later) = layer.pair(other.layers[choice], pairs)
    layers.push(new_layer)
    pairs = later
  }

  Paired { diagram: Diagram { layers }, ends: pairs }
}

// Given the pairs of states before two layers, returns a layer that takes the same option in both,
// and the pairs of states after it.
fn Layer.pair(self, other: Layer, take pairs: List<(Size, Size)>) -> (Layer, List<(Size, Size)>) {
  if @is_skipped() and other.is_skipped() {
    return (skipped_layer(@option_count, pairs.size), pairs)
  }

  var later = Numbering<(Size, Size)>(), rows = List<List<Size>>()
  for (left, right) in pairs {
    var row = List<Size>()
    for option in 0..@option_count {
      row.push(later.number((@step(left, option), other.step(right, option))))
    }

    rows.push(row)
  }

  (Layer { option_count: @option_count, rows, next_state_count: later.size() }, later.into_list())
}
