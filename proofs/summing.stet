// The lemmas and loop invariants behind the claims in summing.stet.

part of varying

spec fn Status.joins_gaps<T, E: Key + Copy + Owned, A: Owned>(
  self,
  left: Status<A, E>,
  right: Status<A, E>,
) -> Bool {
  if left is :ruled_out or right is :ruled_out { return self is :ruled_out }
  if left is :failed(failure) { return @is_failure(failure) }
  if right is :failed(failure) { return @is_failure(failure) }
  self is :ok(_)
}

// Whether two values have the same gaps and the same whole numbers, whatever their types.
spec fn Varying.is_like<T: Term, E, U: Term>(self, other: Varying<U, E>) -> Bool {
  identical(@space, other.space) and every scenario: List<Int> {
    if @is_scenario(scenario) {
      @at(scenario).joins_gaps(other.at(scenario), other.at(scenario))
        and @whole_at(scenario) == other.whole_at(scenario)
    }
  }
}

proof fn one_identity_is_one_number<T: Term>() {
  claim every a: T {
    every b: T {
      if have_one_identity(a, b) { a.whole() == b.whole() }
    }
  }
}

proof fn one_more_gap<T: Term, E: Key + Copy + Owned>(
  before: Status<T, E>,
  after: Status<T, E>,
  lines: [Varying<T, E>],
  at: Size,
  scenario: [Int],
) {
  require at < lines.size, every line in lines { line.is_scenario(scenario) }
  require before.has_gap_of(lines[..at], scenario), after.joins_gaps(before, lines[at].at(scenario))

  claim after.has_gap_of(lines[..at + 1], scenario)
}

proof fn like_lines_add_up<T: Term, U: Term, E: Key + Copy + Owned>(
  total: Varying<T, E>,
  lines: [Varying<T, E>],
  like_total: Varying<U, E>,
  like_lines: [Varying<U, E>],
  space: Space<E>,
) {
  require space.holds(lines), space.holds(like_lines), like_lines.size == lines.size
  require every at, line in lines { like_lines[at].is_like(line) }
  require like_total.adds_up(like_lines, space), total.is_like(like_total)

  claim total.adds_up(lines, space)

  prove every scenario: List<Int> {
    if space.is_scenario(scenario) {
      lines.map(line => line.whole_at(scenario)) == like_lines.map(line => line.whole_at(scenario))
    }
  }
}
