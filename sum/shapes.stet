// What the sum asks about a diagram's shape, to tell how it can be added and what that would cost.

part of diagram

// Returns the number of entries in all of the tables.
pub fn Diagram.size(self) -> Int { @layers.sum(layer => layer.table.items.size) }

// Returns the most states that there are at any depth.
pub fn Diagram.widest(self) -> Size { @layers.map(layer => layer.next_state_count).max() else 1 }

// Returns the choice that's consulted, if there's just one.
pub fn Diagram.only_consulted(self) -> Size? {
  if @layers.count(layer => not layer.is_skipped()) != 1 { return none }
  @layers.find_where(layer => not layer.is_skipped())
}

// The end that each of a choice's options leads to, or none where no scenario remains. If there's
// no choice, there's just one end.
pub data Decided { choice: Size?, ends: List<Size?> }

// Looks for a choice whose option is enough to tell a scenario's end, unless that's ruled out.
pub fn Diagram.deciding_choice(self, ruled_out: Size?) -> Decided? {
  claim every scenario: List<Int> {
    if result is some(decided) and @remains(scenario, ruled_out) {
      0 <= option_in(scenario, decided.choice) < decided.ends.size
        and is_exactly(decided.ends[option_in(scenario, decided.choice)], @end(scenario))
    }
  }

  // The one end that's left to each state after the layer, or none if all its ways are ruled out.
  var ends = List<Size?>.filled_by(@end_count(), end => if ruled_out == end { none } else { end })
  for choice, layer in reverse @layers {
    invariant ends.size == width(@layers, choice)
    invariant every scenario: List<Int> {
      if @remains(scenario, ruled_out) {
        is_exactly(ends[walk(@layers, scenario[..choice])], @end(scenario))
      }
    }

    if layer.is_skipped() { continue }
    (by_option, by_state) = layer.ends_left(ends)
    if by_option is some(found) { return Decided { choice, ends: found } }
    ends = try by_state
  }

  Decided { choice: none, ends }
}

// Given the end that's left to each state after this layer, returns the one that's left to each
// option, and to each state before it. Either is none if that isn't enough to tell the end.
fn Layer.ends_left(self, ends: [Size?]) -> (List<Size?>?, List<Size?>?) {
  proved require @rows().size > 0 and ends.size == @next_state_count

  claim if result.0 is some(by_option) { by_option.size == @option_count }
  claim if result.1 is some(by_state) { by_state.size == @state_count }
  claim every state in 0..@state_count {
    every option in 0..@option_count {
      if ends[leads(self, state, option)] is some(end) {
        (if result.0 is some(by_option) { is_exactly(by_option[option], end) })
          and if result.1 is some(by_state) { is_exactly(by_state[state], end) }
      }
    }
  }

  var by_option = List<Size?>.filled(@option_count, none), does_option_decide = true
  var by_state = List<Size?>.filled(@state_count, none), does_state_decide = true
  for state in 0..@state_count {
    for done, next in @table.at(state) {
      invariant every earlier in 0..state + 1 {
        every option in 0..@option_count {
          if (earlier < state or option < done)
              and ends[leads(self, earlier, option)] is some(end) {
            (not does_option_decide or is_exactly(by_option[option], end))
              and (not does_state_decide or is_exactly(by_state[earlier], end))
          }
        }
      }

      end = ends[next] else continue
      if replace(edit by_option[done], end) is some(other) and other != end {
        does_option_decide = false
      }

      if replace(edit by_state[state], end) is some(other) and other != end {
        does_state_decide = false
      }
    }
  }

  (
    if does_option_decide { by_option } else { none },
    if does_state_decide { by_state } else { none },
  )
}
