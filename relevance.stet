// Finds the choices that matter, when the scenarios at one end are ruled out.
//
// A diagram may then consult a choice only to see whether a scenario remains. For the choice to
// matter, two of its options have to lead to states that clash: some way on from there takes them
// to different ends, and neither is ruled out.

part of diagram

// Whether two scenarios differ in just this choice, and have different ends that aren't ruled out.
pub spec fn Diagram.turns_on(self, choice: Int, ruled_out: Size?) -> Bool {
  any first: List<Int> {
    any second: List<Int> { @are_parted_by(first, second, choice, ruled_out) }
  }
}

pub spec fn Diagram.are_parted_by(
  self,
  first: [Int],
  second: [Int],
  choice: Int,
  ruled_out: Size?,
) -> Bool {
  @is_scenario(first)
    and @is_scenario(second)
    and differ_only_at(first, second, choice)
    and @end(first) != @end(second)
    and not is_state(ruled_out, @end(first))
    and not is_state(ruled_out, @end(second))
}

pub spec fn is_state(state: Size?, number: Int) -> Bool { state is some(own) and own == number }

// Returns whether each choice matters.
internal fn Diagram.relevance(self, ruled_out: Size?) -> List<Bool> {
  proved require @is_minimal()

  claim result.size == @choice_count()
  claim every choice, matters in result { matters == @turns_on(choice, ruled_out) }

  if ruled_out is none {
    return List.filled_by(@layers.size, choice => @consults(choice))
  }

  dead = @dead_states(ruled_out)
  var relevance = List<Bool>(), agreeing = Set<Bundle>()
  for choice in 0..@layers.size {
    relevance.push(@has_clashing_row(choice, dead, edit agreeing))
  }

  relevance
}

// Returns the state at each depth, if there is one, from which every way leads to a dead end. A
// minimal diagram can't have two.
fn Diagram.dead_states(self, dead_end: Size?) -> List<Size?> {
  var dead = List<Size?>.filled(@layers.size + 1, dead_end)
  for choice, layer in reverse @layers { dead[choice] = layer.dead_state(dead[choice + 1]) }
  dead
}

fn Layer.dead_state(self, dead_after: Size?) -> Size? {
  dead = try dead_after
  if @is_skipped() { return dead }
  for state in 0..@table.size() {
    if @table.at(state).all(next => next == dead) { return state }
  }

  none
}

// Some states that aren't dead, in rising order, after the first few layers.
data Bundle { depth: Size, states: List<Size> }

fn Diagram.bundle(self, depth: Size, take states: List<Size>, dead: [Size?]) -> Bundle {
  states.retain(state => dead[depth] != state)
  states.sort()
  states.dedup()
  Bundle { depth, states }
}

// `agreeing` has the bundles that are known to have no clash.
fn Diagram.has_clashing_row(self, choice: Size, dead: [Size?], edit agreeing: Set<Bundle>) -> Bool {
  table = @layers[choice].table
  for state in 0..table.size() {
    row = @bundle(choice + 1, copy table.at(state), dead)
    if @has_clash(row, dead, edit agreeing) { return true }
  }

  false
}

// Following a bundle as a whole suits a choice with many options, but can meet exponentially many
// others. Following each pair in it can't. So this does that, once it has spent what that would.
fn Diagram.has_clash(self, bundle: Bundle, dead: [Size?], edit agreeing: Set<Bundle>) -> Bool {
  if @search(bundle, dead, edit agreeing) is some(answer) { return answer }
  for at, first in bundle.states {
    for second in bundle.states[at + 1..] {
      pair = Bundle { depth: bundle.depth, states: [first, second] }
      if @search(pair, dead, edit agreeing) else panic("a pair costs nothing") { return true }
    }
  }

  false
}

// Goes depth first, since a clash is usually on the first way down. Returns none if it gives up.
fn Diagram.search(self, start: Bundle, dead: [Size?], edit agreeing: Set<Bundle>) -> Bool? {
  if start.states.size < 2 { return false }

  var pending: List<Bundle> = [start], budget = start.states.size * start.states.size
  while pending.last() is some(bundle) {
    if agreeing.has(bundle) {
      _ = pending.pop()
      continue
    }

    if bundle.states.size > 2 { budget -= bundle.states.size }
    if budget < 0 { return none }

    choice = @next_consulted(bundle.depth)
    if choice == @layers.size { return true }

    // A bundle stays pending until all that it leads to are known to agree.
    open = @open_after(choice, bundle.states, dead, agreeing)
    if open.is_empty() { agreeing.add(bundle) } else { pending.append(open) }
  }

  false
}

fn Diagram.next_consulted(self, first: Size) -> Size {
  var choice = first
  while choice < @layers.size and not @consults(choice) { choice += 1 }
  choice
}

// Returns the bundles that a choice's options lead to, where those might still have a clash.
fn Diagram.open_after(
  self,
  choice: Size,
  states: [Size],
  dead: [Size?],
  agreeing: Set<Bundle>,
) -> List<Bundle> {
  layer = @layers[choice]
  var open = List<Bundle>()
  for option in 0..layer.option_count {
    next = @bundle(choice + 1, states.map(state => layer.step(state, option)), dead)
    if next.states.size >= 2 and not agreeing.has(next) { open.push(next) }
  }

  open
}
