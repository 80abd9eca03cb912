// Splits the scenarios that reach one end into sets, which each fix the options of some choices.

part of diagram

// The options that are named so far, the latest first. Descriptions share how they start, so that
// one takes no longer to extend as it grows.
pub type Trail { last: Frozen<Named>? }

type Named { before: Trail, choice: Size, option: Size }

// Returns the option for each choice, where one is named.
pub fn Trail.options(self, choice_count: Size) -> List<Size?> {
  var options = List<Size?>.filled(choice_count, none), rest = self
  while rest.last is some(named) {
    options[named.choice] = named.option
    rest = named.before
  }

  options
}

fn Trail.then(self, choice: Size, option: Size?) -> Trail {
  Trail { last: Frozen.of(Named { before: self, choice, option: option else return self }) }
}

// The start of one or more descriptions, and the state that its scenarios reach.
data Start { trail: Trail, state: Size }

// Returns an end's descriptions, in the order of their first scenarios. It stops once it has one
// more than the limit.
pub fn Diagram.describe(self, end: Size, limit: Int) -> List<Trail> {
  require end < @end_count(), limit >= 0

  // Once the other ends are merged, a choice can only change whether a scenario reaches this one.
  numbered = numbering.number_all(List.filled_by(@end_count(), other => other == end))
  merged = @merge_ends(numbered.numbers, numbered.keys.size)
  merged.live_trails(numbered.keys.find(false), limit)
}

fn Diagram.live_trails(self, dead_end: Size?, limit: Int) -> List<Trail> {
  proved require @is_minimal()

  dead = @dead_states(dead_end)
  var starts: List<Start> = [Start { trail: Trail { last: none }, state: 0 }]
  for choice, layer in @layers {
    if layer.is_skipped() { continue }
    starts = layer.forks(starts, dead[choice + 1], limit).map(((at, option)) => {
      Start {
        trail: starts[at].trail.then(choice, option),
        state: layer.step(starts[at].state, option else 0),
      }
    })
  }

  starts.map(start => start.trail)
}

// Lists the ways to go on from each start, as its position and what it names. Each leads to at
// least one description, so those past the limit can be dropped.
fn Layer.forks(self, starts: [Start], dead: Size?, limit: Int) -> List<(Size, Size?)> {
  ways_on = List.filled_by(@state_count, state => @ways_on(state, dead))
  var forks = List<(Size, Size?)>()
  for at, start in starts {
    for option in ways_on[start.state] {
      if forks.size > limit { return forks }
      forks.push((at, option))
    }
  }

  forks
}

// Returns the options that don't lead to the dead state, or just none if they all lead to one
// place.
fn Layer.ways_on(self, state: Size, dead: Size?) -> List<Size?> {
  row = @table.at(state)
  if row.all(next => next == row[0]) { return [none] }

  var ways = List<Size?>()
  for option, next in row {
    if dead != next { ways.push(option) }
  }

  ways
}
