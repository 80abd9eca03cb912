// The terms that diagram.stet's claims use, and the inductions over its layers.

part of diagram

spec fn Layer.rows(self) -> [List<Size>] { @table.lists() }

// The number of states after the first few layers.
spec fn width(layers: [Layer], count: Int) -> Int {
  if 0 < count <= layers.size { layers[count - 1].next_state_count } else { 1 }
}

// Each layer starts from the states that the one before it leads to.
spec fn is_chain(layers: [Layer]) -> Bool {
  every at in 0..layers.size { layers[at].state_count == width(layers, at) }
}

// A path has an option for each of the first few choices.
spec fn is_path(layers: [Layer], path: [Int]) -> Bool {
  path.size <= layers.size and every at in 0..path.size { 0 <= path[at] < layers[at].option_count }
}

spec fn leads(layer: Layer, state: Int, option: Int) -> Int {
  if 0 <= state < layer.rows().size and 0 <= option < layer.rows()[state].size {
    layer.rows()[state][option]
  } else {
    state
  }
}

// The state that a path leads to.
spec fn walk(layers: [Layer], path: [Int]) -> Int {
  claim if is_chain(layers) and is_path(layers, path) { 0 <= result < width(layers, path.size) }

  if path.size == 0 or path.size > layers.size { return 0 }
  last = path.size - 1
  leads(layers[last], walk(layers, path[..last]), path[last])
}

spec fn is_minimal_layer(layer: Layer) -> Bool {
  has_no_repeats(layer.rows())
    and (layer.rows().size == 0 or any row in layer.rows() {
      any next in row { next != row[0] }
    })
}

// Taking an option and then renaming the state is the same as renaming it first.
spec fn is_merge(layer: Layer, merged: Layer, before: [Size], after: [Size]) -> Bool {
  every state in 0..before.size {
    every option in 0..layer.option_count {
      0 <= leads(layer, state, option) < after.size
        and leads(merged, before[state], option) == after[leads(layer, state, option)]
    }
  }
}

// `history` has what became of the states at each depth, starting from the ends.
proof fn merge_follows(layers: [Layer], merged: [Layer], history: [List<Size>], path: [Int]) {
  require merged.size == layers.size, history.size == layers.size + 1, is_path(layers, path)
  require history[layers.size].size == 1, history[layers.size][0] == 0
  require every at in 0..layers.size {
    is_merge(layers[at], merged[at], history[layers.size - at], history[layers.size - at - 1])
  }

  decreases path.size

  claim 0 <= walk(layers, path) < history[layers.size - path.size].size
  claim walk(merged, path) == history[layers.size - path.size][walk(layers, path)]

  if path.size > 0 {
    last = path.size - 1
    merge_follows(layers, merged, history, path[..last])
  }
}

// Whether `step` returns, and with this value. A plain `==` wouldn't say that it returns, and then
// a caller could learn nothing from a step that might panic. `returns` only names the result in the
// condition of an `if`, which is why this is negated twice.
spec fn is_result_of<S: Key + Copy + Owned>(
  step: fn(S, Size) -> S,
  state: S,
  option: Size,
  next: S,
) -> Bool {
  not (if step(state, option) returns own { own != next })
}

// Whether a row leads to the value that `step` gives for each option.
spec fn is_row_of<S: Key + Copy + Owned>(
  state: S,
  step: fn(S, Size) -> S,
  row: [Size],
  after: [S],
) -> Bool {
  every option in 0..row.size {
    row[option] < after.size and is_result_of(step, state, option, after[row[option]])
  }
}

// Whether each state and option of a layer leads to a value that `is_step` allows, given the values
// that the states before it and after it stand for.
spec fn follows<S: Key + Copy + Owned>(
  layer: Layer,
  before: [S],
  after: [S],
  is_step: fn(S, Size, S) -> Bool,
) -> Bool {
  every state in 0..before.size {
    every option in 0..layer.option_count {
      0 <= leads(layer, state, option) < after.size
        and is_step(before[state], option, after[leads(layer, state, option)])
    }
  }
}

// Each option leads to the pair of states that it leads to in the two layers.
spec fn is_pairing(
  left: Layer,
  right: Layer,
  paired: Layer,
  before: [(Size, Size)],
  after: [(Size, Size)],
) -> Bool {
  paired.option_count == left.option_count
    and follows(paired, before, after, (pair, option, next) => {
      next.0 == leads(left, pair.0, option) and next.1 == leads(right, pair.1, option)
    })
}

// `history` has the pairs of states at each depth.
proof fn pair_follows(
  left: [Layer],
  right: [Layer],
  paired: [Layer],
  history: [List<(Size, Size)>],
  path: [Int],
) {
  require right.size == left.size, paired.size == left.size, history.size == left.size + 1
  require history[0] == [(0, 0)], is_path(left, path)
  require every at in 0..left.size {
    is_pairing(left[at], right[at], paired[at], history[at], history[at + 1])
  }

  decreases path.size

  claim 0 <= walk(paired, path) < history[path.size].size
  claim history[path.size][walk(paired, path)].0 == walk(left, path)
  claim history[path.size][walk(paired, path)].1 == walk(right, path)

  if path.size > 0 {
    last = path.size - 1
    pair_follows(left, right, paired, history, path[..last])
  }
}

// Returns a path through the first `depth` layers that leads to a state.
spec fn path_to(layers: [Layer], depth: Int, state: Int) -> [Int] {
  require is_chain(layers), 0 <= depth <= layers.size, 0 <= state < width(layers, depth)
  decreases depth

  claim result.size == depth and is_path(layers, result) and walk(layers, result) == state

  if depth == 0 { return [] }
  rows = layers[depth - 1].rows()
  earlier =
    rows.find_where(row => row.has(state)) else return path_to(layers, depth - 1, state) + [0]
  path_to(layers, depth - 1, earlier) + [rows[earlier].find(state) else 0]
}

pub spec data Fork { first: List<Int>, second: List<Int> }

pub spec fn Diagram.fork(self, choice: Size) -> Fork {
  require @is_minimal(), choice < @layers.size, @consults(choice)

  fork_at(@layers, choice, @layers.size)
}

// Returns two paths through the first `depth` layers that part at one choice and never meet again.
spec fn fork_at(layers: [Layer], choice: Int, depth: Int) -> Fork {
  require is_chain(layers), every layer in layers { is_minimal_layer(layer) }
  require 0 <= choice < depth <= layers.size, layers[choice].rows().size > 0
  decreases depth

  claim result.first.size == depth and differ_only_at(result.first, result.second, choice)
  claim is_path(layers, result.first) and is_path(layers, result.second)
  claim 0 <= walk(layers, result.first) < width(layers, depth)
  claim 0 <= walk(layers, result.second) < width(layers, depth)
  claim walk(layers, result.first) != walk(layers, result.second)

  layer = layers[depth - 1]
  if depth - 1 == choice {
    (state, option) = parting(layer)
    start = path_to(layers, choice, state)
    return Fork { first: start + [0], second: start + [option] }
  }

  so_far = fork_at(layers, choice, depth - 1)
  option = separating_option(layer, walk(layers, so_far.first), walk(layers, so_far.second))
  Fork { first: so_far.first + [option], second: so_far.second + [option] }
}

// Returns a state, and an option that leads from it to somewhere that option 0 doesn't.
spec fn parting(layer: Layer) -> (Int, Int) {
  require is_minimal_layer(layer), layer.rows().size > 0

  claim 0 <= result.0 < layer.state_count and 0 <= result.1 < layer.option_count
  claim leads(layer, result.0, result.1) != leads(layer, result.0, 0)

  state = layer.rows().find_where(row => row.any(next => next != row[0])) else 0
  row = layer.rows()[state]
  (state, row.find_where(next => next != row[0]) else 0)
}

// Returns an option that keeps two different states apart.
spec fn separating_option(layer: Layer, a: Int, b: Int) -> Int {
  require is_minimal_layer(layer), 0 <= a < layer.state_count, 0 <= b < layer.state_count, a != b

  claim 0 <= result < layer.option_count and leads(layer, a, result) != leads(layer, b, result)

  if layer.rows().size == 0 { return 0 }
  prove layer.rows()[a] != layer.rows()[b]
  for option in 0..layer.option_count {
    invariant every earlier in 0..option { layer.rows()[a][earlier] == layer.rows()[b][earlier] }

    if layer.rows()[a][option] != layer.rows()[b][option] { return option }
  }

  0
}
