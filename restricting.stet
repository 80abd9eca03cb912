// Sets apart the scenarios that lack some given options.

part of diagram

// Whether a path has the option that's given for each of its choices, if one is.
pub spec fn has_options(path: [Int], given: [Size?]) -> Bool {
  path.size <= given.size
    and every at in 0..path.size { given[at] is none or is_exactly(given[at], path[at]) }
}

// Each end stands for one of another diagram's, or is none for the scenarios that were set apart.
pub data Restricted { diagram: Diagram, ends: List<Size?> }

// This only visits the states that scenarios with the given options reach.
pub fn Diagram.restrict(self, given: [Size?]) -> Restricted {
  require given.size == @layers.size

  claim result.diagram.has_choices_of(self) and result.diagram.end_count() == result.ends.size
  claim every scenario: List<Int> {
    if @is_scenario(scenario) {
      @restricts_to(scenario, given, result.ends, result.diagram.end(scenario))
    }
  }

  var layers = List<Layer>(), states: List<Size?> = [some(0)]
  spec var history: List<List<Size?>> = [states]
  for choice, layer in @layers {
    invariant layers.size == choice and history.size == choice + 1
    invariant history[0].size == 1 and is_exactly(history[0][0], 0) and history[choice] == states
    invariant is_chain(layers) and states.size == width(layers, choice) and states.size > 0

    // Each finished layer follows the one that it was made from.
    invariant every at in 0..choice {
      is_restriction(@layers[at], given[at], layers[at], history[at], history[at + 1])
    }

    (new_layer, later) = layer.restrict(given[choice], states)
    layers.push(new_layer)
    states = later
    spec history += [states]
  }

  prove every scenario: List<Int> {
    if @is_scenario(scenario) {
      @restricts_to(scenario, given, states, walk(layers, scenario))
    }
  } by {
    restriction_follows(@layers, given, layers, history, scenario)
  }

  Restricted { diagram: Diagram { layers }, ends: states }
}

// Whether one of some ends stands for a scenario's own, or is none if it lacks a given option.
pub spec fn Diagram.restricts_to(
  self,
  scenario: [Int],
  given: [Size?],
  ends: [Size?],
  end: Int,
) -> Bool {
  0 <= end < ends.size
    and if has_options(scenario, given) {
      is_exactly(ends[end], @end(scenario))
    } else {
      ends[end] is none
    }
}

// Given the states before this layer, returns one that only follows it for the given option, if
// there is one, and the states after that.
fn Layer.restrict(self, given: Size?, take states: List<Size?>) -> (Layer, List<Size?>) {
  proved require states.size > 0

  claim result.0.option_count == @option_count and result.0.state_count == (old states).size
  claim result.0.next_state_count == result.1.size and result.1.size > 0
  claim is_restriction(self, given, result.0, old states, result.1)

  if @is_skipped() and given is none { return (skipped_layer(@option_count, states.size), states) }

  build_layer(@option_count, states, (state, option) => {
    is_allowed = given is none or given == option
    if is_allowed and state is some(own) { @step(own, option) } else { none }
  })
}
