// Finds the one end of the remaining scenarios that have some given options.

part of diagram

// If they have several ends, `undecided` holds a choice that parts them.
pub type Picked = end(Size) | undecided(Size) | ruled_out

// Whether a scenario has the given options, and remains.
pub spec fn Diagram.is_candidate(self, scenario: [Int], given: [Size?], ruled_out: Size?) -> Bool {
  @is_scenario(scenario)
    and has_options(scenario, given)
    and not is_exactly(ruled_out, @end(scenario))
}

pub spec fn Diagram.has_candidate(self, given: [Size?], ruled_out: Size?, end: Int) -> Bool {
  any scenario: List<Int> {
    @is_candidate(scenario, given, ruled_out) and @end(scenario) == end
  }
}

pub spec fn Diagram.is_picked(self, picked: Picked, given: [Size?], ruled_out: Size?) -> Bool {
  match picked {
    :end(end) => @has_candidate(given, ruled_out, end) and every scenario: List<Int> {
      if @is_candidate(scenario, given, ruled_out) { @end(scenario) == end }
    }
    :undecided(_) => any first: Size {
      any second: Size {
        first != second
          and @has_candidate(given, ruled_out, first)
          and @has_candidate(given, ruled_out, second)
      }
    }
    :ruled_out => every scenario: List<Int> { not @is_candidate(scenario, given, ruled_out) }
  }
}

// It's `internal` for the same reason as `merge_ends`.
internal fn Diagram.pick(self, given: [Size?], ruled_out: Size?) -> Picked {
  proved require given.size == @choice_count()
  proved require every choice, position in given {
    if position is some(option) { option < @option_count(choice) }
  }

  claim @is_picked(result, given, ruled_out)

  // Most picks are answered by one or two scenarios, however large the diagram is.
  var scenario = given.map(option => option else 0)
  first = @end_of(scenario)
  prove @is_scenario(scenario) and has_options(scenario, given)
  choice = @first_left_out(given) else {
    prove every other: List<Int> {
      if @is_scenario(other) and has_options(other, given) { @end(other) == first }
    } by {
      only_consulted_choices_matter(self, other, scenario)
    }

    return if ruled_out == first { :ruled_out } else { :end(first) }
  }

  // No earlier choice can matter, so this is the one to ask for if it does.
  scenario[choice] = @layers[choice].option_count - 1
  second = @end_of(scenario)
  if first != second and ruled_out != first and ruled_out != second { return :undecided(choice) }

  @pick_among_all(given, ruled_out)
}

// Returns the first choice that's consulted, and isn't given.
fn Diagram.first_left_out(self, given: [Size?]) -> Size? {
  proved require given.size == @layers.size

  claim match result {
    some(choice) => choice < given.size and given[choice] is none
    none => every choice in 0..given.size { given[choice] is not none or not @consults(choice) }
  }

  for choice, option in given {
    if option is none and @consults(choice) { return choice }
  }

  none
}

fn Diagram.pick_among_all(self, given: [Size?], ruled_out: Size?) -> Picked {
  claim @is_picked(result, given, ruled_out)

  restricted = @restrict(given)
  ends = restricted.ends.map(end => if end == ruled_out { none } else { end })
  prove every scenario: List<Int> {
    if @is_candidate(scenario, given, ruled_out) {
      0 <= restricted.diagram.end(scenario) < ends.size
        and is_exactly(ends[restricted.diagram.end(scenario)], @end(scenario))
    }
  }

  prove every at in 0..ends.size {
    if ends[at] is some(end) { @has_candidate(given, ruled_out, end) }
  } by {
    scenario = path_to(restricted.diagram.layers, @layers.size, at)
    prove @is_scenario(scenario) and restricted.diagram.end(scenario) == at
    prove @is_candidate(scenario, given, ruled_out)
  }

  end = ends.first_where(end => end is not none) else return :ruled_out
  if end is some(only) and ends.all(other => other is none or other == end) { return :end(only) }

  merged = restricted.diagram.label(ends)
  :undecided(merged.diagram.choice_to_ask_for(merged.labels.find(none)))
}

// Returns the first choice that matters. If none does, it returns the first in which the first
// remaining scenario differs from the first with another end. There have to be two such ends.
fn Diagram.choice_to_ask_for(self, ruled_out: Size?) -> Size {
  proved require @is_minimal()

  if @relevance(ruled_out, stops_at_first: true).find(true) is some(choice) { return choice }

  // Ends are numbered in the order of their first scenarios. Two of those are followed back until
  // they meet.
  var first: Size = if ruled_out == 0 { 1 } else { 0 }
  var second: Size = if ruled_out == 0 or ruled_out == 1 { 2 } else { 1 }
  for choice, layer in reverse @layers {
    first = layer.first_state_before(first)
    second = layer.first_state_before(second)
    if first == second { return choice }
  }

  panic("every scenario starts in the same state")
}

fn Layer.first_state_before(self, next: Size) -> Size {
  if @is_skipped() { return next }
  position = @table.items.find(next) else panic("something leads to each state")
  position / @option_count
}
