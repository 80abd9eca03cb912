// Why adding up a count for each state gives the number of scenarios at each end.

part of diagram

spec fn paths(layers: [Layer], depth: Int) -> [List<Int>] {
  require 0 <= depth <= layers.size

  all_scenarios(layers.map(layer => Int(layer.option_count)), depth)
}

// The number of paths through the first few layers that lead to a state.
spec fn reaching(layers: [Layer], depth: Int, state: Int) -> Int {
  require 0 <= depth <= layers.size

  paths(layers, depth).count(path => walk(layers, path) == state)
}

// The product of the option counts of the skipped layers from `first` on.
spec fn skipped_factor(layers: [Layer], first: Int) -> Int {
  decreases layers.size - first

  if first < 0 or first >= layers.size { return 1 }
  later = skipped_factor(layers, first + 1)
  if layers[first].rows().size == 0 { later * layers[first].option_count } else { later }
}

// How many of the first few options lead from one state to another.
spec fn ways(layer: Layer, state: Int, option_limit: Int, next: Int) -> Int {
  range_list(0, option_limit).count(option => leads(layer, state, option) == next)
}

// What the first few states add to the count of one that comes after them.
spec fn inflow(layer: Layer, counts: [Nat], state_limit: Int, next: Int) -> Int {
  require 0 <= state_limit <= counts.size
  decreases state_limit

  if state_limit == 0 { return 0 }
  state = state_limit - 1
  inflow(layer, counts, state, next)
    + counts[state].value() * ways(layer, state, layer.option_count, next)
}

// The same, where each state's count is how many of `starts` lead to it.
spec fn path_inflow(
  layers: [Layer],
  layer: Layer,
  starts: [List<Int>],
  state_limit: Int,
  next: Int,
) -> Int {
  decreases state_limit

  if state_limit <= 0 { return 0 }
  state = state_limit - 1
  path_inflow(layers, layer, starts, state, next)
    + starts.count(path => walk(layers, path) == state) * ways(
      layer, state, layer.option_count, next,
    )
}

proof fn one_more_start(
  layers: [Layer],
  layer: Layer,
  starts: [List<Int>],
  state_limit: Int,
  next: Int,
) {
  require starts.size > 0
  decreases state_limit

  spec last = starts.size - 1
  spec state = walk(layers, starts[last])

  claim path_inflow(layers, layer, starts, state_limit, next)
    == path_inflow(layers, layer, starts[..last], state_limit, next)
      + if 0 <= state < state_limit { ways(layer, state, layer.option_count, next) } else { 0 }

  if state_limit > 0 { one_more_start(layers, layer, starts, state_limit - 1, next) }
}

proof fn extensions_take_each_way(layers: [Layer], start: [Int], option_limit: Int, next: Int) {
  require start.size < layers.size, option_limit >= 0
  decreases option_limit

  claim extensions(start, option_limit).count(path => walk(layers, path) == next)
    == ways(layers[start.size], walk(layers, start), option_limit, next)

  if option_limit > 0 {
    extensions_take_each_way(layers, start, option_limit - 1, next)
  }
}

// Paths can be counted one by one, or by the state that they passed through.
proof fn count_by_state(layers: [Layer], depth: Int, starts: [List<Int>], next: Int) {
  require is_chain(layers), 0 <= depth < layers.size
  require every start in starts { start.size == depth and is_path(layers, start) }
  decreases starts.size

  claim starts
      .flat_map(start => extensions(start, layers[depth].option_count))
      .count(path => walk(layers, path) == next)
    == path_inflow(layers, layers[depth], starts, width(layers, depth), next)

  if starts.size > 0 {
    last = starts.size - 1
    count_by_state(layers, depth, starts[..last], next)
    one_more_start(layers, layers[depth], starts, width(layers, depth), next)
    extensions_take_each_way(layers, starts[last], layers[depth].option_count, next)
  }
}

proof fn reaching_is_inflow(layers: [Layer], depth: Int, next: Int) {
  require is_chain(layers), 0 <= depth < layers.size

  claim reaching(layers, depth + 1, next)
    == path_inflow(layers, layers[depth], paths(layers, depth), width(layers, depth), next)

  count_by_state(layers, depth, paths(layers, depth), next)
}

proof fn skipped_inflow(
  layers: [Layer],
  layer: Layer,
  starts: [List<Int>],
  state_limit: Int,
  next: Int,
) {
  require layer.rows().size == 0, 0 <= next
  decreases state_limit

  claim path_inflow(layers, layer, starts, state_limit, next)
    == if next < state_limit {
      starts.count(path => walk(layers, path) == next) * layer.option_count
    } else {
      0
    }

  if state_limit > 0 {
    skipped_inflow(layers, layer, starts, state_limit - 1, next)
    prove ways(layer, state_limit - 1, layer.option_count, next)
      == if state_limit - 1 == next { layer.option_count } else { 0 }
  }
}

proof fn skipping_multiplies(layers: [Layer], depth: Int, state: Int) {
  require is_chain(layers), 0 <= depth < layers.size, layers[depth].rows().size == 0
  require 0 <= state < width(layers, depth)

  claim reaching(layers, depth + 1, state)
    == reaching(layers, depth, state) * layers[depth].option_count

  reaching_is_inflow(layers, depth, state)
  skipped_inflow(layers, layers[depth], paths(layers, depth), width(layers, depth), state)
}

proof fn scaled_inflow(
  layers: [Layer],
  layer: Layer,
  starts: [List<Int>],
  counts: [Nat],
  factor: Int,
  state_limit: Int,
  next: Int,
) {
  require 0 <= state_limit <= counts.size
  require every state, count in counts {
    count.value() == starts.count(path => walk(layers, path) == state) * factor
  }

  decreases state_limit

  claim inflow(layer, counts, state_limit, next)
    == path_inflow(layers, layer, starts, state_limit, next) * factor

  if state_limit > 0 {
    scaled_inflow(layers, layer, starts, counts, factor, state_limit - 1, next)
  }
}

proof fn rows_add_up(layers: [Layer], depth: Int, counts: [Nat], next: Int) {
  require is_chain(layers), 0 <= depth < layers.size, counts.size == width(layers, depth)
  require every state, count in counts {
    count.value() == reaching(layers, depth, state) * skipped_factor(layers, depth)
  }

  claim inflow(layers[depth], counts, counts.size, next)
    == reaching(layers, depth + 1, next) * skipped_factor(layers, depth)

  reaching_is_inflow(layers, depth, next)
  scaled_inflow(
    layers,
    layers[depth],
    paths(layers, depth),
    counts,
    skipped_factor(layers, depth),
    counts.size,
    next,
  )
}

pub proof fn listed_once(option_counts: [Int], path: [Int]) {
  require path.size <= option_counts.size,
    every at, option in path { 0 <= option < option_counts[at] }
  decreases path.size

  claim all_scenarios(option_counts, path.size).count(listed => listed == path) == 1

  if path.size > 0 {
    last = path.size - 1
    listed_once(option_counts, path[..last])
    extended_as_often(all_scenarios(option_counts, last), option_counts[last], path)
  }
}

proof fn extended_as_often(starts: [List<Int>], option_count: Int, path: [Int]) {
  require path.size > 0, 0 <= path[path.size - 1] < option_count
  decreases starts.size

  claim starts.flat_map(start => extensions(start, option_count)).count(listed => listed == path)
    == starts.count(start => start == path[..path.size - 1])

  if starts.size > 0 {
    extended_as_often(starts[..starts.size - 1], option_count, path)
    extended_once(starts[starts.size - 1], option_count, path)
  }
}

proof fn extended_once(start: [Int], option_limit: Int, path: [Int]) {
  require path.size > 0, option_limit >= 0
  decreases option_limit

  spec last = path.size - 1

  claim extensions(start, option_limit).count(listed => listed == path)
    == if start == path[..last] and 0 <= path[last] < option_limit { 1 } else { 0 }

  if option_limit > 0 { extended_once(start, option_limit - 1, path) }
}

// The number of ways to take an option for each of the first few choices, where some are given.
pub spec fn fitting(option_counts: [Int], given: [Size?], depth: Int) -> Int {
  require 0 <= depth <= option_counts.size

  all_scenarios(option_counts, depth).count(path => has_options(path, given))
}

pub proof fn one_more_fitting(option_counts: [Int], given: [Size?], depth: Int) {
  require 0 <= depth < option_counts.size, depth < given.size, option_counts[depth] >= 0
  require if given[depth] is some(option) { option < option_counts[depth] }

  claim fitting(option_counts, given, depth + 1)
    == fitting(option_counts, given, depth)
      * if given[depth] is none { option_counts[depth] } else { 1 }

  fitting_multiplies(all_scenarios(option_counts, depth), given, depth, option_counts[depth])
}

proof fn fitting_multiplies(starts: [List<Int>], given: [Size?], depth: Int, option_count: Int) {
  require 0 <= depth < given.size, option_count >= 0, every start in starts { start.size == depth }
  require if given[depth] is some(option) { option < option_count }
  decreases starts.size

  claim starts
      .flat_map(start => extensions(start, option_count))
      .count(path => has_options(path, given))
    == starts.count(start => has_options(start, given))
      * if given[depth] is none { option_count } else { 1 }

  if starts.size > 0 {
    fitting_multiplies(starts[..starts.size - 1], given, depth, option_count)
    fitting_extensions(starts[starts.size - 1], given, option_count)
  }
}

proof fn fitting_extensions(start: [Int], given: [Size?], option_limit: Int) {
  require start.size < given.size, option_limit >= 0
  decreases option_limit

  spec allowed = match given[start.size] {
    some(option) => if option < option_limit { 1 } else { 0 }
    none => option_limit
  }

  claim extensions(start, option_limit).count(path => has_options(path, given))
    == if has_options(start, given) { allowed } else { 0 }

  if option_limit > 0 { fitting_extensions(start, given, option_limit - 1) }
}
