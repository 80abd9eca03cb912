// Why the starts of the descriptions keep covering each live scenario once.

part of diagram

spec fn Layer.is_uniform(self, state: Int) -> Bool {
  every option in 0..@option_count { leads(self, state, option) == leads(self, state, 0) }
}

spec fn Layer.is_way_on(self, state: Int, dead: Size?, way: Size?) -> Bool {
  match way {
    some(option) => {
      not @is_uniform(state)
        and option < @option_count
        and not is_exactly(dead, leads(self, state, option))
    }
    none => @is_uniform(state)
  }
}

spec fn Layer.are_forks(self, starts: [Start], dead: Size?, forks: [(Size, Size?)]) -> Bool {
  has_no_repeats(forks) and every fork in forks {
    fork.0 < starts.size and @is_way_on(starts[fork.0].state, dead, fork.1)
  }
}

spec fn Layer.has_forks_of(
  self,
  starts: [Start],
  at: Int,
  dead: Size?,
  forks: [(Size, Size?)],
) -> Bool {
  require 0 <= at < starts.size

  every way: Size? {
    if @is_way_on(starts[at].state, dead, way) {
      any fork in forks { fork.0 == at and fork.1 == way }
    }
  }
}

// Whether a start is at a state that isn't dead, and only names choices that come before it.
spec fn Start.is_live(self, depth: Int, state_count: Int, dead: Size?) -> Bool {
  @state < state_count
    and not is_exactly(dead, @state)
    and every choice: Size { choice < depth or @trail.option_for(choice) is none }
}

// Whether a scenario that has reached some state fits at most one start, which is at that state. It
// has to fit one if it isn't dead, unless some were dropped.
spec fn is_sorted_into(
  starts: [Start],
  scenario: [Int],
  state: Int,
  dead: Size?,
  limit: Int,
) -> Bool {
  (every start in starts { start.state == state or not start.trail.covers(scenario) })
    and (every i in 0..starts.size {
      every j in 0..i {
        not (starts[i].trail.covers(scenario) and starts[j].trail.covers(scenario))
      }
    })
    and (starts.size > limit
      or is_exactly(dead, state)
      or any start in starts { start.trail.covers(scenario) })
}

spec fn Layer.is_extension(self, choice: Size, start: Start, way: Size?, next: Start) -> Bool {
  next.state == leads(self, start.state, way else 0) and every other: Size {
    next.trail.option_for(other)
      == if other == choice { way } else { start.trail.option_for(other) }
  }
}

proof fn extension_covers(
  layer: Layer,
  choice: Size,
  start: Start,
  way: Size?,
  next: Start,
  scenario: [Int],
) {
  require layer.is_extension(choice, start, way, next), start.trail.option_for(choice) is none
  require choice < scenario.size

  claim next.trail.covers(scenario)
    == (start.trail.covers(scenario) and (way is none or is_exactly(way, scenario[choice])))
}

proof fn extending_keeps_sorted(
  layer: Layer,
  choice: Size,
  starts: [Start],
  forks: [(Size, Size?)],
  later: [Start],
  dead_before: Size?,
  dead: Size?,
  limit: Int,
  scenario: [Int],
  state: Int,
) {
  require marks_dead(layer, dead_before, dead), layer.are_forks(starts, dead, forks)
  require forks.size > limit
    or (starts.size <= limit
      and every at in 0..starts.size { layer.has_forks_of(starts, at, dead, forks) })
  require later.size == forks.size,
    every at, fork in forks {
      layer.is_extension(choice, starts[fork.0], fork.1, later[at])
    }

  require every start in starts { start.trail.option_for(choice) is none }
  require choice < scenario.size,
    0 <= scenario[choice] < layer.option_count,
    0 <= state < layer.state_count
  require is_sorted_into(starts, scenario, state, dead_before, limit)

  spec next = leads(layer, state, scenario[choice])

  claim is_sorted_into(later, scenario, next, dead, limit)

  // A fork keeps those of its start's scenarios that take its option.
  prove every at, fork in forks {
    later[at].trail.covers(scenario)
      == (starts[fork.0].trail.covers(scenario)
        and (fork.1 is none or is_exactly(fork.1, scenario[choice])))
  } by {
    // Without this, the prover takes half a minute.
    extension_covers(layer, choice, starts[fork.0], fork.1, later[at], scenario)
  }

  if later.size <= limit and not is_exactly(dead, next) {
    at = starts.find_where(start => start.trail.covers(scenario)) else 0
    way: Size? = if layer.is_uniform(state) { none } else { Size(scenario[choice]) }

    // The scenario's own start has a fork for the option that it takes.
    prove layer.is_way_on(state, dead, way) and layer.has_forks_of(starts, at, dead, forks)
  }
}
