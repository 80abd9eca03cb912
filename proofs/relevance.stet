// Why a choice matters exactly when one of its rows has two states that clash.

part of diagram

// Whether some way on from two states keeps them apart to the end, and never kills either.
spec fn clash(layers: [Layer], dead: [Size?], depth: Int, a: Int, b: Int) -> Bool {
  decreases layers.size - depth

  if depth < 0 or depth > layers.size or depth >= dead.size { return false }
  if a == b or is_exactly(dead[depth], a) or is_exactly(dead[depth], b) { return false }
  depth == layers.size or any option in 0..layers[depth].option_count {
    clash(layers, dead, depth + 1, leads(layers[depth], a, option), leads(layers[depth], b, option))
  }
}

spec fn any_clash(layers: [Layer], dead: [Size?], depth: Int, states: [Size]) -> Bool {
  any a in states {
    any b in states { clash(layers, dead, depth, a, b) }
  }
}

spec fn Bundle.clashes(self, layers: [Layer], dead: [Size?]) -> Bool {
  any_clash(layers, dead, @depth, @states)
}

spec fn Bundle.is_live(self, dead: [Size?]) -> Bool {
  @depth < dead.size
    and has_no_repeats(@states)
    and every state in @states { not is_exactly(dead[@depth], state) }
}

spec fn all_agree(layers: [Layer], dead: [Size?], bundles: Set<Bundle>) -> Bool {
  every bundle in bundles { not bundle.clashes(layers, dead) }
}

spec fn any_row_clashes(layers: [Layer], dead: [Size?], choice: Int) -> Bool {
  require 0 <= choice < layers.size

  any row in layers[choice].rows() { any_clash(layers, dead, choice + 1, row) }
}

// Whether two of the states clash after taking an option.
spec fn clash_by(layers: [Layer], dead: [Size?], choice: Int, states: [Size], option: Int) -> Bool {
  require 0 <= choice < layers.size

  any a in states {
    any b in states {
      clash(
        layers,
        dead,
        choice + 1,
        leads(layers[choice], a, option),
        leads(layers[choice], b, option),
      )
    }
  }
}

proof fn some_option_clashes(layers: [Layer], dead: [Size?], choice: Int, states: [Size]) {
  require 0 <= choice < layers.size, dead.size == layers.size + 1
  require every state in states { not is_exactly(dead[choice], state) }

  claim any_clash(layers, dead, choice, states) == any option in 0..layers[choice].option_count {
    clash_by(layers, dead, choice, states, option)
  }
}

proof fn skipping_keeps_clashes(layers: [Layer], dead: [Size?], choice: Int) {
  require 0 <= choice < layers.size, are_dead(layers, dead), layers[choice].rows().size == 0

  claim every a: Size {
    every b: Size {
      clash(layers, dead, choice + 1, a, b) == clash(layers, dead, choice, a, b)
    }
  }
}

proof fn parted_states_clash(
  diagram: Diagram,
  dead: [Size?],
  first: [Int],
  second: [Int],
  choice: Int,
  depth: Int,
) {
  require are_dead(diagram.layers, dead), 0 <= choice < depth <= diagram.layers.size
  require diagram.are_parted_by(first, second, choice, dead[diagram.layers.size])
  decreases diagram.layers.size - depth

  spec a = walk(diagram.layers, first[..depth])
  spec b = walk(diagram.layers, second[..depth])

  claim clash(diagram.layers, dead, depth, a, b)

  if depth < diagram.layers.size {
    parted_states_clash(diagram, dead, first, second, choice, depth + 1)
  }
}

proof fn clashing_paths_part(
  diagram: Diagram,
  dead: [Size?],
  first: [Int],
  second: [Int],
  choice: Int,
) {
  require are_dead(diagram.layers, dead), 0 <= choice < first.size
  require is_path(diagram.layers, first), is_path(diagram.layers, second)
  require differ_only_at(first, second, choice)
  require clash(
    diagram.layers,
    dead,
    first.size,
    walk(diagram.layers, first),
    walk(diagram.layers, second),
  )
  decreases diagram.layers.size - first.size

  claim diagram.turns_on(choice, dead[diagram.layers.size])

  layers = diagram.layers
  if first.size < layers.size {
    layer = layers[first.size]
    a = walk(layers, first)
    b = walk(layers, second)
    prove every option in 0..layer.option_count {
      if clash(layers, dead, first.size + 1, leads(layer, a, option), leads(layer, b, option)) {
        diagram.turns_on(choice, dead[layers.size])
      }
    } by {
      clashing_paths_part(diagram, dead, first + [option], second + [option], choice)
    }
  }
}

proof fn parted_scenarios_share_a_row(
  diagram: Diagram,
  dead: [Size?],
  first: [Int],
  second: [Int],
  choice: Int,
) {
  require are_dead(diagram.layers, dead), 0 <= choice < diagram.layers.size
  require diagram.are_parted_by(first, second, choice, dead[diagram.layers.size])

  claim any_row_clashes(diagram.layers, dead, choice)

  parted_states_clash(diagram, dead, first, second, choice, choice + 1)
}

proof fn clashing_row_parts_scenarios(diagram: Diagram, dead: [Size?], choice: Int, state: Int) {
  require are_dead(diagram.layers, dead), 0 <= choice < diagram.layers.size
  require 0 <= state < diagram.layers[choice].rows().size

  spec row = diagram.layers[choice].rows()[state]

  claim if any_clash(diagram.layers, dead, choice + 1, row) {
    diagram.turns_on(choice, dead[diagram.layers.size])
  }

  layers = diagram.layers
  start = path_to(layers, choice, state)
  prove every i in 0..row.size {
    every j in 0..row.size {
      if clash(layers, dead, choice + 1, row[i], row[j]) {
        diagram.turns_on(choice, dead[layers.size])
      }
    }
  } by {
    clashing_paths_part(diagram, dead, start + [i], start + [j], choice)
  }
}

proof fn matters_if_a_row_clashes(diagram: Diagram, dead: [Size?], choice: Int) {
  require are_dead(diagram.layers, dead), 0 <= choice < diagram.layers.size

  spec ruled_out = dead[diagram.layers.size]

  claim diagram.turns_on(choice, ruled_out) == any_row_clashes(diagram.layers, dead, choice)

  prove every first: List<Int> {
    every second: List<Int> {
      if diagram.are_parted_by(first, second, choice, ruled_out) {
        any_row_clashes(diagram.layers, dead, choice)
      }
    }
  } by {
    parted_scenarios_share_a_row(diagram, dead, first, second, choice)
  }

  prove every state, row in diagram.layers[choice].rows() {
    if any_clash(diagram.layers, dead, choice + 1, row) { diagram.turns_on(choice, ruled_out) }
  } by {
    clashing_row_parts_scenarios(diagram, dead, choice, state)
  }
}

proof fn matters_if_consulted(diagram: Diagram, choice: Size) {
  require diagram.is_minimal(), choice < diagram.layers.size

  claim diagram.turns_on(choice, none) == diagram.consults(choice)

  if diagram.consults(choice) {
    consulted_choices_matter(diagram, choice)
    found = diagram.fork(choice)
    prove diagram.are_parted_by(found.first, found.second, choice, none)
  } else {
    prove every first: List<Int> {
      every second: List<Int> { not diagram.are_parted_by(first, second, choice, none) }
    } by {
      if diagram.are_parted_by(first, second, choice, none) {
        other_choices_never_matter(diagram, choice, first, second)
      }
    }
  }
}
