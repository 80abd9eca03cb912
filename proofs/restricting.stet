// Why a restricted diagram follows the one that it was made from.

part of diagram

// Whether an option leads from one state to another, where none is for the scenarios set apart.
spec fn is_restricted_step(
  layer: Layer,
  given: Size?,
  state: Size?,
  option: Int,
  next: Size?,
) -> Bool {
  if state is some(own) and (given is none or is_exactly(given, option)) {
    is_exactly(next, leads(layer, own, option))
  } else {
    next is none
  }
}

spec fn is_restriction(
  layer: Layer,
  given: Size?,
  restricted: Layer,
  before: [Size?],
  after: [Size?],
) -> Bool {
  restricted.option_count == layer.option_count
    and follows(restricted, before, after, (state, option, next) => {
      is_restricted_step(layer, given, state, option, next)
    })
}

// `history` has what the states at each depth stand for.
proof fn restriction_follows(
  layers: [Layer],
  given: [Size?],
  restricted: [Layer],
  history: [List<Size?>],
  path: [Int],
) {
  require given.size == layers.size, restricted.size == layers.size, history.size == layers.size + 1
  require history[0].size == 1, is_exactly(history[0][0], 0), is_path(layers, path)
  require every at in 0..layers.size {
    is_restriction(layers[at], given[at], restricted[at], history[at], history[at + 1])
  }

  decreases path.size

  claim 0 <= walk(restricted, path) < history[path.size].size
  claim if has_options(path, given) {
    is_exactly(history[path.size][walk(restricted, path)], walk(layers, path))
  } else {
    history[path.size][walk(restricted, path)] is none
  }

  if path.size > 0 {
    last = path.size - 1
    restriction_follows(layers, given, restricted, history, path[..last])
  }
}
