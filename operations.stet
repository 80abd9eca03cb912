// The operations that make a new value from others. Each scenario is worked out on its own.

part of varying

// Applies a function in every remaining scenario, calling it once for each different value. Where
// it fails, that's the outcome of just those scenarios. One that had already failed stays as it
// was.
pub fn Varying.map<T, E, U: Identifiable + Copy + Owned>(
  self,
  f: fn(T) -> U fails E,
) -> Varying<U, E> {
  claim identical(result.space, @space)
  claim every scenario: List<Int> {
    if @is_scenario(scenario) { result.at(scenario).is_mapped(@at(scenario), f) }
  }

  var ends = Ends<U, E>()
  for done, outcome in @outcomes {
    invariant ends.size() == done
    invariant every end in 0..done { ends.at(end).is_mapped(@outcomes[end], f) }

    ends.push(match outcome {
      :ok(value) => attempt(() => f(value))
      :failed(failure) => :failed(failure)
      :ruled_out => :ruled_out
    })
  }

  collapse(@space, @diagram, ends)
}

// Applies a function to two values in every scenario, calling it once for each different pair that
// some scenario has. A scenario that's ruled out of either is ruled out of the result. Where both
// had already failed, the outcome is this one's failure.
//
// It panics if the two are from different spaces.
pub fn Varying.combine<T, E, U: Identifiable + Copy + Owned, R: Identifiable + Copy + Owned>(
  self,
  other: Varying<U, E>,
  f: fn(T, U) -> R fails E,
) -> Varying<R, E> {
  claim identical(result.space, @space) and @space.has_names_of(other.space)
  claim every scenario: List<Int> {
    if @is_scenario(scenario) {
      result.at(scenario).is_combined(@at(scenario), other.at(scenario), f)
    }
  }

  @space.panic_unless_same(other.space)
  paired = @diagram.pair(other.diagram)
  var ends = Ends<R, E>()
  for done, (left, right) in paired.ends {
    invariant ends.size() == done
    invariant every end in 0..done {
      paired.ends[end].0 < @outcomes.size
        and paired.ends[end].1 < other.outcomes.size
        and ends.at(end)
          .is_combined(@outcomes[paired.ends[end].0], other.outcomes[paired.ends[end].1], f)
    }

    ends.push(@outcomes[left].combine(other.outcomes[right], (a, b) => attempt(() => f(a, b))))
  }

  collapse(@space, paired.diagram, ends)
}

// Like `map`, for a function whose result varies too. A scenario gets what that result is in the
// same scenario, so it doesn't matter whether the result failed or is ruled out in any other.
//
// Each result is still worked out for all of its own scenarios. So in
// `a.flat_map(x => b.map(y => f(x, y)))`, f is given pairs that no scenario has. `combine` avoids
// that.
//
// It panics if a result is from a different space.
pub fn Varying.flat_map<T, E, U: Identifiable + Copy + Owned>(
  self,
  f: fn(T) -> Varying<U, E> fails E,
) -> Varying<U, E> {
  claim identical(result.space, @space)
  claim every scenario: List<Int> {
    if @is_scenario(scenario) {
      result.at(scenario).is_flat_mapped(@at(scenario), f, @space, scenario)
    }
  }

  var results = List<Varying<U, E>>()
  for done, outcome in @outcomes {
    invariant results.size == done
    invariant every end in 0..done { results[end].stands_for(@outcomes[end], f, @space) }

    results.push(match outcome {
      :ok(value) => f(value) catch failure { @space.everywhere(Status<U, E>.failed(failure)) }
      :failed(failure) => @space.everywhere(Status<U, E>.failed(failure))
      :ruled_out => @space.everywhere(Status<U, E>.ruled_out)
    })
  }

  substitute(@space, @diagram, results)
}

// Gives the scenarios that failed a value, calling the function once for each different failure.
// Those that are ruled out stay so.
pub fn Varying.recover(self, f: fn(E) -> T fails E) -> Varying<T, E> {
  claim identical(result.space, @space)
  claim every scenario: List<Int> {
    if @is_scenario(scenario) { result.at(scenario).is_recovered(@at(scenario), f) }
  }

  var ends = Ends<T, E>()
  for done, outcome in @outcomes {
    invariant ends.size() == done
    invariant every end in 0..done { ends.at(end).is_recovered(@outcomes[end], f) }

    ends.push(if outcome is :failed(failure) { attempt(() => f(failure)) } else { outcome })
  }

  collapse(@space, @diagram, ends)
}

// Rules out the scenarios that lack any of the named options. Its names are checked as `pick`'s
// are.
pub fn Varying.settle(self, options: [(Text, Text)]) -> Varying<T, E> fails BadName {
  claim succeeds == @space.accepts(options)
  claim if succeeds { identical(result.space, @space) }
  claim every scenario: List<Int> {
    if succeeds and @is_scenario(scenario) {
      result.at(scenario).is_narrowed(@at(scenario), @space.matches(scenario, options))
    }
  }

  given = @space.positions_in(options)
  prove every scenario: List<Int> {
    if @is_scenario(scenario) {
      @space.matches(scenario, options) == has_options(scenario, given)
    }
  } by {
    positions_match_names(@space, given, options, scenario)
  }

  restricted = @diagram.restrict(given)
  var ends = Ends<T, E>()
  for done, end in restricted.ends {
    invariant ends.size() == done
    invariant every at in 0..done {
      match restricted.ends[at] {
        some(own) => own < @outcomes.size and ends.at(at).is_same_as(@outcomes[own])
        none => ends.at(at) is :ruled_out
      }
    }

    ends.push(if end is some(own) { @outcomes[own] } else { :ruled_out })
  }

  collapse(@space, restricted.diagram, ends)
}

// Rules out the scenarios where a condition is false, or is itself ruled out. Where the condition
// failed, a scenario is left as it was.
//
// It panics if the condition is from a different space.
pub fn Varying.narrow(self, condition: Varying<Bool, E>) -> Varying<T, E> {
  claim identical(result.space, @space) and @space.has_names_of(condition.space)
  claim every scenario: List<Int> {
    if @is_scenario(scenario) {
      result.at(scenario).is_narrowed(@at(scenario), allows(condition.at(scenario)))
    }
  }

  @space.panic_unless_same(condition.space)
  paired = @diagram.pair(condition.diagram)
  var ends = Ends<T, E>()
  for done, (own, answer) in paired.ends {
    invariant ends.size() == done
    invariant every end in 0..done {
      paired.ends[end].0 < @outcomes.size and paired.ends[end].1 < condition.outcomes.size
    }

    invariant every end in 0..done {
      ends.at(end)
        .is_narrowed(@outcomes[paired.ends[end].0], allows(condition.outcomes[paired.ends[end].1]))
    }

    status = @outcomes[own]
    ends.push(match condition.outcomes[answer] {
      :ok(true) | :failed(_) => status
      :ok(false) | :ruled_out => :ruled_out
    })
  }

  collapse(@space, paired.diagram, ends)
}

// Gives each scenario the outcome that it has in `inners[its end in the diagram]`.
fn substitute<T: Identifiable + Copy + Owned, E: Key + Copy + Owned>(
  space: Space<E>,
  diagram: Diagram,
  inners: [Varying<T, E>],
) -> Varying<T, E> {
  proved require space.fits(diagram) and inners.size == diagram.end_count()

  claim identical(result.space, space) and every inner in inners { space.has_names_of(inner.space) }
  claim every scenario: List<Int> {
    if space.is_scenario(scenario) {
      result.at(scenario).is_same_as(inners[diagram.end(scenario)].at(scenario))
    }
  }

  for inner in inners { space.panic_unless_same(inner.space) }
  fingerprints = inners.map(inner => inner.fingerprint)
  nested = nesting.nest(diagram, inners.map(inner => inner.diagram), fingerprints)
  var ends = Ends<T, E>()
  for done, (outer, inner) in nested.ends {
    invariant ends.size() == done
    invariant every end, (i, j) in nested.ends[..done] {
      i < inners.size
        and j < inners[i].outcomes.size
        and ends.at(end).is_same_as(inners[i].outcomes[j])
    }

    ends.push(inners[outer].outcomes[inner])
  }

  collapse(space, nested.diagram, ends)
}
