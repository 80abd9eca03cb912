// Adds up any lines, one after another, as a caller's loop would.

part of varying

fn add_in_order<T: Term, E: Key + Copy + Owned>(
  space: Space<E>,
  lines: [Varying<T, E>],
) -> Varying<T, E> {
  proved require space.holds(lines)

  claim result.adds_up(lines, space)

  var total = lines[0]
  for at in 1..lines.size {
    invariant total.adds_up(lines[..at], space)

    total = total.plus(lines[at])
  }

  total
}

fn Varying.plus<T: Term, E>(self, other: Varying<T, E>) -> Varying<T, E> {
  claim identical(result.space, @space)
  claim every scenario: List<Int> {
    if @is_scenario(scenario) {
      result.at(scenario).joins_gaps(@at(scenario), other.at(scenario))
        and if result.at(scenario) is :ok(_) {
          result.whole_at(scenario) == @whole_at(scenario) + other.whole_at(scenario)
        }
    }
  }

  @combine_terms(other, (a, b) => a + b)
}

// This is `combine` for a function that can't fail. Generic code can only call `combine` itself if
// it's given a function that fails with E, and `sum` isn't. The two share `Status.combine`, but not
// their loop, since `combine`'s claim then can't be proved for a caller's function that may panic.
fn Varying.combine_terms<T, E, R: Term>(
  self,
  other: Varying<T, E>,
  f: fn(T, T) -> R,
) -> Varying<R, E> {
  claim identical(result.space, @space)
  claim every scenario: List<Int> {
    if @is_scenario(scenario) {
      other.is_scenario(scenario)
        and result.at(scenario).joins_gaps(@at(scenario), other.at(scenario))
        and if @at(scenario) is :ok(a) and other.at(scenario) is :ok(b) {
          result.whole_at(scenario) == f(a, b).whole()
        }
    }
  }

  proof one_identity_is_one_number<R>()
  paired = @diagram.pair(other.diagram)
  var ends = Ends<R, E>()
  for done, (left, right) in paired.ends {
    invariant ends.size() == done
    invariant every end in 0..done {
      paired.ends[end].0 < @outcomes.size
        and paired.ends[end].1 < other.outcomes.size
        and ends.at(end)
          .joins_gaps(@outcomes[paired.ends[end].0], other.outcomes[paired.ends[end].1])
        and if @outcomes[paired.ends[end].0] is :ok(a)
            and other.outcomes[paired.ends[end].1] is :ok(b) {
              ends.at(end) is :ok(own) and own.whole() == f(a, b).whole()
            }
    }

    ends.push(@outcomes[left].combine(other.outcomes[right], (a, b) => Status<R, E>.ok(f(a, b))))
  }

  collapse(@space, paired.diagram, ends)
}

// This is `map`, for the same reason.
fn Varying.map_terms<T, E, R: Term>(self, f: fn(T) -> R) -> Varying<R, E> {
  claim identical(result.space, @space)
  claim every scenario: List<Int> {
    if @is_scenario(scenario) {
      result.at(scenario).joins_gaps(@at(scenario), @at(scenario))
        and if @at(scenario) is :ok(a) { result.whole_at(scenario) == f(a).whole() }
    }
  }

  @combine_terms(self, (value, _) => f(value))
}
