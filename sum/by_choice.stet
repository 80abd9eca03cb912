// Adds up lines that each depend on one choice, in three steps. The lines become a subtotal for
// each choice, remaining.stet finds the scenarios that remain in them all, and tallying.stet builds
// the total from those two in one pass.

part of varying

// Adds up a subtotal for each choice, and then builds the total just once. It returns none if a
// line depends on several choices. Such a list has to stay in its order, since one line may cancel
// its neighbors, and moving it could make a partial total exponentially larger.
fn add_by_choice<T: Term, E: Key + Copy + Owned>(
  space: Space<E>,
  lines: [Varying<T, E>],
  to_part: fn(T) -> Part,
  from_part: fn(Part) -> T,
) -> Varying<T, E>? {
  proved require space.holds(lines)

  claim if result is some(total) { total.adds_up(lines, space) }

  proof one_identity_is_one_number<T>()
  (by_choice, failures) = try subtotals_of(space, lines, to_part)
  remaining = remaining_in_all(space, lines)
  kinds = numbering.number_all(failures).numbers
  tallied = remaining.diagram.tally(remaining.left_out, by_choice, kinds)
  var ends = Ends<T, E>()
  for done, tally in tallied.ends {
    invariant ends.size() == done
    invariant every end in 0..done {
      if remaining.left_out == tallied.ends[end].state {
        ends.at(end) is :ruled_out
      } else {
        ends.at(end).is_part(tallied.ends[end].total, failures)
      }
    }

    ends.push(match tally.total {
      _ if remaining.left_out == tally.state => :ruled_out
      :failed(rank) => :failed(failures[rank])
      else => :ok(from_part(tally.total))
    })
  }

  total = collapse(space, tallied.diagram, ends)

  // After the last choice no part is left to add, so a remaining scenario's tally is its total.
  prove every scenario: List<Int> {
    if space.is_scenario(scenario) { total.at(scenario).is_total_of(lines, scenario) }
  } by {
    end = tallied.diagram.end(scenario)
    prove scenario[..scenario.size] == scenario
    prove remaining.diagram.is_scenario(scenario)
      and tallied.ends[end].state == remaining.diagram.end(scenario)
    if remaining.has(scenario) {
      completed_parts_add_up(
        total.at(scenario),
        tallied.ends[end].total,
        by_choice,
        failures,
        kinds,
        lines,
        scenario,
      )
    }
  }

  total
}

// Returns the lines' subtotals, and their failures by rank, if each line depends on one choice.
fn subtotals_of<T: Term, E: Key + Copy + Owned>(
  space: Space<E>,
  lines: [Varying<T, E>],
  to_part: fn(T) -> Part,
) -> (Subtotals, List<E>)? {
  proved require space.holds(lines)

  claim if result is some(found) { found.0.by_choice.size == space.choice_count() }
  claim every scenario: List<Int> {
    if result is some(found) and space.is_scenario(scenario) {
      are_subtotals_of(found.0, found.1, lines, scenario)
    }
  }

  var by_choice = Subtotals(space.choices.by_name.size), failures = List<E>()
  for done, line in lines {
    invariant by_choice.by_choice.size == space.choice_count()
    invariant every scenario: List<Int> {
      if space.is_scenario(scenario) {
        are_subtotals_of(by_choice, failures, lines[..done], scenario)
      }
    }

    spec before = by_choice
    spec known = failures
    decided = try line.diagram.deciding_choice(line.ruled_out)
    by_end = line.parts(to_part, edit failures)
    parts = decided.ends.map(end => if end is some(own) { by_end[own] } else { Part.nothing })
    by_choice.add(decided.choice, parts)
    prove every scenario: List<Int> {
      if space.is_scenario(scenario) {
        are_subtotals_of(by_choice, failures, lines[..done + 1], scenario)
      }
    } by {
      if line.at(scenario) is not :ruled_out {
        prove line.diagram.remains(scenario, line.ruled_out)
        part = by_end[line.diagram.end(scenario)]
        prove parts[subtotals.option_in(scenario, decided.choice)] == part
        one_more_line(before, known, by_choice, failures, part, lines, done, scenario)
      }
    }
  }

  (by_choice, failures)
}

// Returns a part for each end. This line's failures rank after those that are already listed.
fn Varying.parts<T: Term, E>(self, to_part: fn(T) -> Part, edit failures: List<E>) -> List<Part> {
  spec known = old failures

  claim result.size == @outcomes.size and known.size <= failures.size
  claim every rank in 0..known.size { failures[rank] == known[rank] }
  claim every end, part in result {
    @outcomes[end] is :ruled_out
      or (@outcomes[end].is_part(part, failures) and part.failure_rank() >= known.size)
  }

  var parts = List<Part>()
  for done, status in @outcomes {
    invariant parts.size == done and known.size <= failures.size

    match status {
      :ok(amount) => parts.push(to_part(amount))
      :failed(failure) => {
        parts.push(:failed(failures.size))
        failures.push(failure)
      }
      :ruled_out => parts.push(:nothing)
    }
  }

  parts
}
