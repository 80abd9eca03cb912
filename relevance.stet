// Finds the choices that matter, when the scenarios at one end are ruled out.
//
// A diagram may then consult a choice only to see whether a scenario remains. For the choice to
// matter, two of its options have to lead to states that clash: some way on from there takes them
// to different ends, and neither is ruled out.

part of diagram

// Whether two scenarios differ in just this choice, and have different ends that aren't ruled out.
pub spec fn Diagram.turns_on(self, choice: Int, ruled_out: Size?) -> Bool {
  any first: List<Int> {
    any second: List<Int> { @are_parted_by(first, second, choice, ruled_out) }
  }
}

pub spec fn Diagram.are_parted_by(
  self,
  first: [Int],
  second: [Int],
  choice: Int,
  ruled_out: Size?,
) -> Bool {
  @is_scenario(first)
    and @is_scenario(second)
    and differ_only_at(first, second, choice)
    and @end(first) != @end(second)
    and not is_exactly(ruled_out, @end(first))
    and not is_exactly(ruled_out, @end(second))
}

// Returns whether each choice matters. With `stops_at_first`, it needn't go on past one that does,
// since showing that a choice doesn't matter takes a whole search.
internal fn Diagram.relevance(self, ruled_out: Size?, stops_at_first: Bool = false) -> List<Bool> {
  proved require @is_minimal()

  claim result.size == @choice_count() or (stops_at_first and result.has(true))
  claim every choice, matters in result { matters == @turns_on(choice, ruled_out) }

  if ruled_out is none {
    prove every choice in 0..@layers.size { @turns_on(choice, none) == @consults(choice) } by {
      matters_if_consulted(self, choice)
    }

    return List.filled_by(@layers.size, choice => @consults(choice))
  }

  dead = @dead_states(ruled_out)
  var relevance = List<Bool>(), agreeing = Set<Bundle>()
  for choice in 0..@layers.size {
    // What one choice's search found to agree still holds for the next.
    invariant relevance.size == choice and all_agree(@layers, dead, agreeing)

    proof matters_if_a_row_clashes(self, dead, choice)
    relevance.push(@has_clashing_row(choice, dead, edit agreeing))
    if stops_at_first and relevance[choice] { break }
  }

  relevance
}

// Some states that aren't dead, in rising order, after the first few layers.
data Bundle { depth: Size, states: List<Size> }

fn Diagram.bundle(self, depth: Size, take states: List<Size>, dead: [Size?]) -> Bundle {
  require depth < dead.size

  claim result.depth == depth and result.is_live(dead)
  claim result.clashes(@layers, dead) == any_clash(@layers, dead, depth, old states)

  spec all = states
  states.retain(state => dead[depth] != state)
  states.sort()
  states.dedup()
  prove every state in states { all.has(state) and not is_exactly(dead[depth], state) }
  prove every state in all { is_exactly(dead[depth], state) or states.has(state) }
  Bundle { depth, states }
}

// `agreeing` has the bundles that are known to have no clash.
fn Diagram.has_clashing_row(self, choice: Size, dead: [Size?], edit agreeing: Set<Bundle>) -> Bool {
  proved require choice < @layers.size and are_dead(@layers, dead)
  proved require all_agree(@layers, dead, agreeing)

  claim result == any_row_clashes(@layers, dead, choice) and all_agree(@layers, dead, agreeing)

  table = @layers[choice].table
  for state in 0..table.size() {
    row = @bundle(choice + 1, copy table.at(state), dead)
    if @has_clash(row, dead, edit agreeing) { return true }
  }

  false
}

// Following a pair one step takes about as long as this many states of a large bundle do.
const pair_cost = 16

// Following a bundle as a whole suits a choice with many options, but can meet exponentially many
// others. Following each pair in it can't, but meets each state once for every other. There's no
// telling which is quicker, so the two take turns, and the whole gets as long as the pairs have
// had. It picks up where it stopped, since `agreeing` keeps what it found.
fn Diagram.has_clash(self, bundle: Bundle, dead: [Size?], edit agreeing: Set<Bundle>) -> Bool {
  proved require are_dead(@layers, dead) and bundle.is_live(dead)
  proved require all_agree(@layers, dead, agreeing)

  claim result == bundle.clashes(@layers, dead) and all_agree(@layers, dead, agreeing)

  states = bundle.states
  var budget = states.size * states.size, spent_on_pairs = 0
  if @search(bundle, budget, dead, edit agreeing) is some(answer) { return answer }
  for first in 0..states.size {
    for second in 0..first {
      invariant every j in 0..second {
        not clash(@layers, dead, bundle.depth, states[first], states[j])
          and not clash(@layers, dead, bundle.depth, states[j], states[first])
      }

      pair = Bundle { depth: bundle.depth, states: [states[second], states[first]] }
      known = agreeing.size
      if @search(pair, 0, dead, edit agreeing) else panic("a pair costs nothing") { return true }
      spent_on_pairs += (agreeing.size - known) * pair_cost
      if spent_on_pairs > 2 * budget {
        budget = spent_on_pairs
        if @search(bundle, budget, dead, edit agreeing) is some(answer) { return answer }
      }
    }
  }

  false
}

// Goes depth first, since a clash is usually on the first way down. It gives up, and returns none,
// once it has met more than `budget` states in bundles that are larger than a pair.
fn Diagram.search(
  self,
  start: Bundle,
  budget: Int,
  dead: [Size?],
  edit agreeing: Set<Bundle>,
) -> Bool? {
  proved require are_dead(@layers, dead) and start.is_live(dead)
  proved require all_agree(@layers, dead, agreeing)

  claim all_agree(@layers, dead, agreeing)
  claim if result is some(answer) { answer == start.clashes(@layers, dead) }

  if start.states.size < 2 { return false }

  var pending: List<Bundle> = [start], spent = 0
  while pending.last() is some(bundle) {
    invariant all_agree(@layers, dead, agreeing)
    invariant if pending.size > 0 { pending[0] == start } else { not start.clashes(@layers, dead) }
    invariant every other in pending {
      other.is_live(dead)
        and other.states.size >= 2
        and (start.clashes(@layers, dead) or not other.clashes(@layers, dead))
    }

    if agreeing.has(bundle) {
      _ = pending.pop()
      continue
    }

    if bundle.states.size > 2 { spent += bundle.states.size }
    if spent > budget { return none }

    choice = @next_consulted(bundle.depth, dead)
    if choice == @layers.size {
      prove clash(@layers, dead, choice, bundle.states[0], bundle.states[1])
      return true
    }

    // A bundle stays pending until all that it leads to are known to agree.
    open = @open_after(choice, bundle.states, dead, agreeing)
    if open.is_empty() { agreeing.add(bundle) } else { pending.append(open) }
  }

  false
}

fn Diagram.next_consulted(self, first: Size, dead: [Size?]) -> Size {
  proved require are_dead(@layers, dead) and first <= @layers.size

  claim result <= @layers.size and dead[result] == dead[first]
  claim every a: Size {
    every b: Size {
      clash(@layers, dead, result, a, b) == clash(@layers, dead, first, a, b)
    }
  }

  var choice = first
  while choice < @layers.size and not @consults(choice) {
    proof skipping_keeps_clashes(@layers, dead, choice)
    choice += 1
  }

  choice
}

// Returns the bundles that a choice's options lead to, where those might still have a clash.
fn Diagram.open_after(
  self,
  choice: Size,
  states: [Size],
  dead: [Size?],
  agreeing: Set<Bundle>,
) -> List<Bundle> {
  proved require are_dead(@layers, dead) and choice < @layers.size
  proved require all_agree(@layers, dead, agreeing)
  proved require every state in states { not is_exactly(dead[choice], state) }

  claim every next in result { next.is_live(dead) and next.states.size >= 2 }
  claim any_clash(@layers, dead, choice, states)
    == any next in result { next.clashes(@layers, dead) }

  layer = @layers[choice]
  var open = List<Bundle>()
  for option in 0..layer.option_count {
    invariant (any next in open { next.clashes(@layers, dead) })
      == any earlier in 0..option { clash_by(@layers, dead, choice, states, earlier) }

    stepped = states.map(state => layer.step(state, option))
    prove every at in 0..states.size { stepped[at] == leads(layer, states[at], option) }
    prove any_clash(@layers, dead, choice + 1, stepped)
      == clash_by(@layers, dead, choice, states, option)
    next = @bundle(choice + 1, stepped, dead)
    if next.states.size >= 2 and not agreeing.has(next) { open.push(next) }
  }

  proof some_option_clashes(@layers, dead, choice, states)
  open
}
