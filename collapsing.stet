// Makes a Varying from a diagram and the outcome at each of its ends.

part of varying

// The outcomes at a diagram's first few ends. Those that are the same are only stored once.
type Ends<T: Identifiable + Copy + Owned, E: Key + Copy + Owned> {
  keys: Numbering<Outcome<Identity, E>>,
  outcomes: List<Outcome<T, E>>,
  // Each end's position in `outcomes`.
  new_ends: List<Size>,
}
  claim @outcomes.size == @keys.list().size and numbering.uses_all_below(@new_ends, @outcomes.size)
  claim every at in 0..@outcomes.size { is_key_of(@keys.list()[at], @outcomes[at]) }

spec fn Ends.size(self) -> Int { @new_ends.size }

spec fn Ends.at(self, end: Int) -> Outcome<T, E> {
  require 0 <= end < @size()

  @outcomes[@new_ends[end]]
}

fn Ends.new() -> Ends<T, E> {
  claim result.size() == 0

  Ends { keys: Numbering(), outcomes: [], new_ends: [] }
}

// Gives the next end its outcome.
fn Ends.push(edit self, take outcome: Outcome<T, E>) {
  spec before = old self

  claim @size() == before.size() + 1 and @at(before.size()).is_same_as(outcome)
  claim every end in 0..before.size() { identical(@at(end), before.at(end)) }

  new_end = @keys.number(outcome_key(outcome))
  if new_end == @outcomes.size { @outcomes.push(outcome) }
  @new_ends.push(new_end)
}

// Merges the ends whose outcomes are the same. Every Varying is made here.
fn collapse<T: Identifiable + Copy + Owned, E: Key + Copy + Owned>(
  space: Space<E>,
  diagram: Diagram,
  take ends: Ends<T, E>,
) -> Varying<T, E> {
  proved require space.fits(diagram) and ends.size() == diagram.end_count()

  claim identical(result.space, space)
  claim every scenario: List<Int> {
    if space.is_scenario(scenario) {
      identical(result.at(scenario), ends.at(diagram.end(scenario)))
    }
  }

  // This frees the keys, which would otherwise add to the memory that merging takes.
  Ends { outcomes, new_ends, .. } = take ends
  merged = diagram.merge_ends(new_ends, outcomes.size)
  Varying { space, diagram: Frozen.of(merged), outcomes: Frozen.of(outcomes) }
}

fn outcome_key<T: Identifiable + Owned, E: Key + Copy + Owned>(
  outcome: Outcome<T, E>,
) -> Outcome<Identity, E> {
  claim is_key_of(result, outcome)

  match outcome {
    :ok(value) => :ok(identity_of(value))
    :failed(failure) => :failed(failure)
  }
}

spec fn is_key_of<T: Identifiable + Owned, E: Key + Copy + Owned>(
  key: Outcome<Identity, E>,
  outcome: Outcome<T, E>,
) -> Bool {
  match outcome {
    :ok(value) => key is :ok(identity) and known_identity(value) == identity
    :failed(failure) => key is :failed(own) and own == failure
  }
}
