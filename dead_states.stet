// Finds the states from which no scenario remains. Relevance and describing both skip them.

part of diagram

// A state is dead exactly when all of its options lead to a dead one.
spec fn marks_dead(layer: Layer, before: Size?, after: Size?) -> Bool {
  (layer.rows().size > 0 or before == after) and every state in 0..layer.state_count {
    is_exactly(before, state)
      == every option in 0..layer.option_count { is_exactly(after, leads(layer, state, option)) }
  }
}

spec fn are_dead(layers: [Layer], dead: [Size?]) -> Bool {
  dead.size == layers.size + 1
    and every at in 0..layers.size { marks_dead(layers[at], dead[at], dead[at + 1]) }
}

// Returns the state at each depth, if there is one, from which every way leads to a dead end. A
// minimal diagram can't have two.
fn Diagram.dead_states(self, dead_end: Size?) -> List<Size?> {
  proved require @is_minimal()

  claim are_dead(@layers, result) and result[@layers.size] == dead_end

  var dead = List<Size?>.filled(@layers.size + 1, dead_end)
  for choice, layer in reverse @layers { dead[choice] = layer.dead_state(dead[choice + 1]) }

  dead
}

fn Layer.dead_state(self, dead_after: Size?) -> Size? {
  proved require is_minimal_layer(self)

  claim marks_dead(self, result, dead_after)

  prove every state in 0..@state_count { leads(self, state, 0) >= 0 }
  dead = try dead_after
  if @is_skipped() { return dead }
  for state in 0..@table.size() {
    invariant every earlier in 0..state {
      any option in 0..@option_count { leads(self, earlier, option) != dead }
    }

    if @table.at(state).all(next => next == dead) {
      prove every other in 0..@state_count {
        if other != state {
          any option in 0..@option_count { leads(self, other, option) != dead }
        }
      } by {
        option = separating_option(self, other, state)
        prove leads(self, other, option) != dead
      }

      return state
    }
  }

  none
}
