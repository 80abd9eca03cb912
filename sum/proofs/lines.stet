// The lemmas and loop invariants behind the claims about adding up lines. A value's gaps are the
// scenarios where it failed or is ruled out.

part of varying

spec fn Status.joins_gaps<T, E: Key + Copy + Owned, A: Owned>(
  self,
  left: Status<A, E>,
  right: Status<A, E>,
) -> Bool {
  if left is :ruled_out or right is :ruled_out { return self is :ruled_out }
  if left is :failed(failure) { return @is_failure(failure) }
  if right is :failed(failure) { return @is_failure(failure) }
  self is :ok(_)
}

// Whether two values have the same gaps and the same whole numbers, whatever their types.
spec fn Varying.is_like<T: Term, E, U: Term>(self, other: Varying<U, E>) -> Bool {
  identical(@space, other.space) and every scenario: List<Int> {
    if @is_scenario(scenario) {
      @at(scenario).joins_gaps(other.at(scenario), other.at(scenario))
        and @whole_at(scenario) == other.whole_at(scenario)
    }
  }
}

proof fn one_identity_is_one_number<T: Term>() {
  claim every a: T {
    every b: T {
      if have_one_identity(a, b) { a.whole() == b.whole() }
    }
  }
}

// Whether a part has this amount, or the rank of this failure.
spec fn Status.is_part<T: Term, E: Key + Copy + Owned>(self, part: Part, failures: [E]) -> Bool {
  if part is :failed(rank) { return rank < failures.size and @is_failure(failures[rank]) }
  self is :ok(amount) and amount.whole() == part.amount()
}

// Whether subtotals have some lines' total or their first failure, if a scenario remains in them
// all.
spec fn are_subtotals_of<T: Term, E: Key + Copy + Owned>(
  by_choice: Subtotals,
  failures: [E],
  lines: [Varying<T, E>],
  scenario: [Int],
) -> Bool {
  require every line in lines { line.is_scenario(scenario) }

  if any line in lines { line.at(scenario) is :ruled_out } { return true }
  rank = by_choice.rank_in(scenario)
  if rank == subtotals.infinite_rank {
    (every line in lines { line.at(scenario) is :ok(_) })
      and by_choice.amount_in(scenario) == lines.sum(line => line.whole_at(scenario))
  } else {
    0 <= rank < failures.size and any first in 0..lines.size {
      lines[first].at(scenario).is_failure(failures[rank])
        and every earlier in 0..first { lines[earlier].at(scenario) is :ok(_) }
    }
  }
}

proof fn one_more_line<T: Term, E: Key + Copy + Owned>(
  before: Subtotals,
  known: [E],
  after: Subtotals,
  failures: [E],
  part: Part,
  lines: [Varying<T, E>],
  at: Size,
  scenario: [Int],
) {
  require at < lines.size, every line in lines { line.is_scenario(scenario) }
  require known.size <= failures.size, every rank in 0..known.size { failures[rank] == known[rank] }
  require lines[at].at(scenario).is_part(part, failures), part.failure_rank() >= known.size
  require are_subtotals_of(before, known, lines[..at], scenario), after.adds(before, part, scenario)

  claim are_subtotals_of(after, failures, lines[..at + 1], scenario)
}

proof fn completed_parts_add_up<T: Term, E: Key + Copy + Owned>(
  status: Status<T, E>,
  total: Part,
  by_choice: Subtotals,
  failures: [E],
  kinds: [Size],
  lines: [Varying<T, E>],
  scenario: [Int],
) {
  require every line in lines { line.remains(scenario) }
  require kinds.size == failures.size,
    every a in 0..kinds.size {
      every b in 0..kinds.size { kinds[a] != kinds[b] or failures[a] == failures[b] }
    }

  require are_subtotals_of(by_choice, failures, lines, scenario), status.is_part(total, failures)
  require by_choice.is_completed(total, kinds, scenario, by_choice.by_choice.size)

  claim status.is_total_of(lines, scenario)
}

proof fn like_lines_add_up<T: Term, U: Term, E: Key + Copy + Owned>(
  total: Varying<T, E>,
  lines: [Varying<T, E>],
  like_total: Varying<U, E>,
  like_lines: [Varying<U, E>],
  space: Space<E>,
) {
  require space.holds(lines), space.holds(like_lines), like_lines.size == lines.size
  require every at, line in lines { like_lines[at].is_like(line) }
  require like_total.adds_up(like_lines, space), total.is_like(like_total)

  claim total.adds_up(lines, space)

  prove every scenario: List<Int> {
    if space.is_scenario(scenario) {
      lines.map(line => line.whole_at(scenario)) == like_lines.map(line => line.whole_at(scenario))
    }
  }
}
