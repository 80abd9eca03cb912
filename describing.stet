// Splits the scenarios that reach one end into sets, which each fix the options of some choices.

part of diagram

// The options that are named so far, the latest first. Descriptions share how they start, so that
// one takes no longer to extend as it grows.
pub type Trail { last: Frozen<Named>? }

type Named { before: Trail, choice: Size, option: Size }

pub spec fn Trail.option_for(self, choice: Int) -> Size? {
  named = try @last
  named.before.option_for(choice)
    else if named.choice == choice { some(named.option) } else { none }
}

// Whether a scenario has each option that's named.
pub spec fn Trail.covers(self, scenario: [Int]) -> Bool {
  every choice in 0..scenario.size {
    @option_for(choice) is none or is_exactly(@option_for(choice), scenario[choice])
  }
}

// Returns the option for each choice, where one is named.
pub fn Trail.options(self, choice_count: Size) -> List<Size?> {
  claim result.size == choice_count
  claim every choice in 0..choice_count { result[choice] == @option_for(choice) }

  var options = List<Size?>.filled(choice_count, none), rest = self
  while rest.last is some(named) {
    invariant every choice in 0..choice_count {
      @option_for(choice) == (rest.option_for(choice) else options[choice])
    }

    options[named.choice] = named.option
    rest = named.before
  }

  options
}

fn Trail.then(self, choice: Size, option: Size?) -> Trail {
  claim every other: Size {
    result.option_for(other)
      == (@option_for(other) else if other == choice { option } else { none })
  }

  Trail { last: Frozen.of(Named { before: self, choice, option: option else return self }) }
}

// The start of one or more descriptions, and the state that its scenarios reach.
data Start { trail: Trail, state: Size }

// Whether a scenario fits just one trail if it's wanted, and none if it isn't. If there are more
// trails than the limit, a wanted one may fit none.
pub spec fn is_described(trails: [Trail], scenario: [Int], is_wanted: Bool, limit: Int) -> Bool {
  (every trail in trails { is_wanted or not trail.covers(scenario) })
    and (every i in 0..trails.size {
      every j in 0..i {
        not (trails[i].covers(scenario) and trails[j].covers(scenario))
      }
    })
    and (trails.size > limit or not is_wanted or any trail in trails { trail.covers(scenario) })
}

// Returns an end's descriptions, in the order of their first scenarios. It stops once it has one
// more than the limit.
pub fn Diagram.describe(self, end: Size, limit: Int) -> List<Trail> {
  require end < @end_count(), limit >= 0

  claim every scenario: List<Int> {
    if @is_scenario(scenario) { is_described(result, scenario, @end(scenario) == end, limit) }
  }

  // Once the other ends are merged, a choice can only change whether a scenario reaches this one.
  merged = @label(List.filled_by(@end_count(), other => other == end))
  merged.diagram.live_trails(merged.labels.find(false), limit)
}

fn Diagram.live_trails(self, dead_end: Size?, limit: Int) -> List<Trail> {
  proved require @is_minimal()

  claim every scenario: List<Int> {
    if @is_scenario(scenario) {
      is_described(result, scenario, not is_exactly(dead_end, @end(scenario)), limit)
    }
  }

  dead = @dead_states(dead_end)
  var starts = List<Start>()
  if dead[0] != 0 { starts.push(Start { trail: Trail { last: none }, state: 0 }) }

  for choice, layer in @layers {
    invariant every start in starts { start.is_live(choice, width(@layers, choice), dead[choice]) }
    invariant every scenario: List<Int> {
      if @is_scenario(scenario) {
        is_sorted_into(starts, scenario, walk(@layers, scenario[..choice]), dead[choice], limit)
      }
    }

    if not layer.is_skipped() { starts = layer.extend(choice, starts, dead, limit) }
  }

  starts.map(start => start.trail)
}

// Takes each start through this layer, which is the one for `choice`.
fn Layer.extend(self, choice: Size, starts: [Start], dead: [Size?], limit: Int) -> List<Start> {
  proved require choice + 1 < dead.size and marks_dead(self, dead[choice], dead[choice + 1])
  proved require @rows().size > 0
  proved require every start in starts { start.is_live(choice, @state_count, dead[choice]) }

  claim every start in result {
    start.is_live(choice + 1, @next_state_count, dead[choice + 1])
  }

  claim every scenario: List<Int> {
    every state in 0..@state_count {
      if choice < scenario.size
          and 0 <= scenario[choice] < @option_count
          and is_sorted_into(starts, scenario, state, dead[choice], limit) {
        is_sorted_into(
          result,
          scenario,
          leads(self, state, scenario[choice]),
          dead[choice + 1],
          limit,
        )
      }
    }
  }

  forks = @forks(starts, dead[choice + 1], limit)
  later = forks.map(((at, option)) => {
    Start {
      trail: starts[at].trail.then(choice, option),
      state: @step(starts[at].state, option else 0),
    }
  })

  prove every scenario: List<Int> {
    every state in 0..@state_count {
      if choice < scenario.size
          and 0 <= scenario[choice] < @option_count
          and is_sorted_into(starts, scenario, state, dead[choice], limit) {
        is_sorted_into(
          later,
          scenario,
          leads(self, state, scenario[choice]),
          dead[choice + 1],
          limit,
        )
      }
    }
  } by {
    extending_keeps_sorted(
      self,
      choice,
      starts,
      forks,
      later,
      dead[choice],
      dead[choice + 1],
      limit,
      scenario,
      state,
    )
  }

  later
}

// Lists the ways to go on from each start, as its position and what it names. Each leads to at
// least one description, so those past the limit can be dropped.
fn Layer.forks(self, starts: [Start], dead: Size?, limit: Int) -> List<(Size, Size?)> {
  proved require @rows().size > 0

  claim @are_forks(starts, dead, result)
  claim result.size > limit
    or (starts.size <= limit
      and every at in 0..starts.size { @has_forks_of(starts, at, dead, result) })

  ways_on = List.filled_by(@state_count, state => @ways_on(state, dead))
  var forks = List<(Size, Size?)>()
  for at, start in starts {
    invariant @are_forks(starts, dead, forks) and forks.size >= at
    invariant every fork in forks { fork.0 < at }

    ways = ways_on[start.state]
    spec before = forks
    for done, option in ways {
      invariant forks.size == before.size + done
      invariant every i in 0..before.size { forks[i] == before[i] }
      invariant every i in before.size..forks.size {
        forks[i].0 == at and forks[i].1 == ways[i - before.size]
      }

      invariant @are_forks(starts, dead, forks)

      if forks.size > limit { return forks }
      forks.push((at, option))
    }

    prove @has_forks_of(starts, at, dead, forks)
  }

  forks
}

// Returns the options that don't lead to the dead state, or just none if they all lead to one
// place.
fn Layer.ways_on(self, state: Size, dead: Size?) -> List<Size?> {
  proved require state < @rows().size

  claim result.size > 0 and has_no_repeats(result)
  claim every way in result { @is_way_on(state, dead, way) }
  claim every way: Size? {
    if @is_way_on(state, dead, way) { result.has(way) }
  }

  row = @table.at(state)
  if row.all(next => next == row[0]) { return [none] }

  prove not @is_uniform(state)
  var ways = List<Size?>()
  for option, next in row {
    invariant every way in ways {
      way is some(earlier) and earlier < option and @is_way_on(state, dead, way)
    }

    invariant every earlier in 0..option { dead == row[earlier] or ways.has(some(earlier)) }

    if dead != next { ways.push(option) }
  }

  ways
}
