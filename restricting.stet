// Sets apart the scenarios that lack some given options.

part of diagram

// Whether a path has the option that's given for each of its choices, if one is.
pub spec fn has_options(path: [Int], given: [Size?]) -> Bool {
  path.size <= given.size
    and every at in 0..path.size { given[at] is none or is_state(given[at], path[at]) }
}

// Each end stands for one of another diagram's, or is none for the scenarios that were set apart.
pub data Restricted { diagram: Diagram, ends: List<Size?> }

// This only visits the states that scenarios with the given options reach.
pub fn Diagram.restrict(self, given: [Size?]) -> Restricted {
  require given.size == @layers.size

  claim result.diagram.has_choices_of(self) and result.diagram.end_count() == result.ends.size
  claim every scenario: List<Int> {
    if @is_scenario(scenario) {
      0 <= result.diagram.end(scenario) < result.ends.size
        and if has_options(scenario, given) {
          is_state(result.ends[result.diagram.end(scenario)], @end(scenario))
        } else {
          result.ends[result.diagram.end(scenario)] is none
        }
    }
  }

  claim has_no_repeats(result.ends)

  var layers = List<Layer>(), states: List<Size?> = [some(0)]
  for choice, layer in @layers {
    (new_layer, later) = layer.restrict(given[choice], states)
    layers.push(new_layer)
    states = later
  }

  Restricted { diagram: Diagram { layers }, ends: states }
}

// Given the states before this layer, returns one that only follows it for the given option, if
// there is one, and the states after that.
fn Layer.restrict(self, given: Size?, take states: List<Size?>) -> (Layer, List<Size?>) {
  if @is_skipped() and given is none { return (skipped_layer(@option_count, states.size), states) }

  var later = Numbering<Size?>(), rows = List<List<Size>>()
  for state in states { rows.push(@restricted_row(given, state, edit later)) }

  layer = Layer {
    option_count: @option_count,
    state_count: states.size,
    table: Packed.of(rows),
    next_state_count: later.size(),
  }

  (layer, later.into_list())
}

fn Layer.restricted_row(
  self,
  given: Size?,
  state: Size?,
  edit later: Numbering<Size?>,
) -> List<Size> {
  var row = List<Size>()
  for option in 0..@option_count {
    is_allowed = given is none or given == option
    row.push(
      later.number(if is_allowed and state is some(own) { @step(own, option) } else { none })
    )
  }

  row
}
