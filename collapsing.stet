// Makes a Varying from a diagram and the outcome at each of its ends.

part of varying

// The outcomes at a diagram's first few ends. Those that are the same are only stored once.
type Ends<T: Identifiable + Copy + Owned, E: Key + Copy + Owned> {
  outcomes: List<Status<T, E>>,
  // The positions of the outcomes that have each hash. Their identities aren't kept, since each has
  // its own copy of whatever the outcomes share through a Frozen.
  by_hash: Map<Status<u64, E>, List<Size>>,
  // Each end's position in `outcomes`.
  new_ends: List<Size>,
}
  claim numbering.uses_all_below(@new_ends, @outcomes.size)
  claim every i in 0..@outcomes.size {
    every j in 0..@outcomes.size { @outcomes[i].is_same_as(@outcomes[j]) == (i == j) }
  }

  claim every at, outcome in @outcomes {
    known_hash(outcome) is some(hash) and @by_hash.get(hash) is some(alike) and alike.has(at)
  }

spec fn Ends.size(self) -> Int { @new_ends.size }

spec fn Ends.at(self, end: Int) -> Status<T, E> {
  require 0 <= end < @size()

  @outcomes[@new_ends[end]]
}

fn Ends.new() -> Ends<T, E> {
  claim result.size() == 0

  Ends { outcomes: [], by_hash: Map(), new_ends: [] }
}

// Gives the next end its outcome.
fn Ends.push(edit self, take outcome: Status<T, E>) {
  spec before = old self

  claim @size() == before.size() + 1 and @at(before.size()).is_same_as(outcome)
  claim every end in 0..before.size() { identical(@at(end), before.at(end)) }

  key = outcome_key(outcome)
  edit alike = @by_hash.get_or_insert(hash_of(key), [])
  if alike.first_where(at => outcome_key(@outcomes[at]) == key) is some(known) {
    @new_ends.push(known)
    return
  }

  alike.push(@outcomes.size)
  @new_ends.push(@outcomes.size)
  @outcomes.push(outcome)
}

// Merges the ends whose outcomes are the same. Every Varying is made here. It can't use
// `Diagram.label`, since outcomes are compared by their identities, and needn't be keys.
fn collapse<T: Identifiable + Copy + Owned, E: Key + Copy + Owned>(
  space: Space<E>,
  diagram: Diagram,
  take ends: Ends<T, E>,
) -> Varying<T, E> {
  proved require space.fits(diagram) and ends.size() == diagram.end_count()

  claim identical(result.space, space)
  claim every scenario: List<Int> {
    if space.is_scenario(scenario) {
      identical(result.at(scenario), ends.at(diagram.end(scenario)))
    }
  }

  var fingerprint: u64 = 0
  for key, _ in ends.by_hash {
    if key is :ok(hash) { fingerprint = splitmix.mix(fingerprint +% hash) }
  }

  // This frees the hashes, which would otherwise add to the memory that merging takes.
  Ends { outcomes, new_ends, .. } = take ends
  merged = diagram.merge_ends(new_ends, outcomes.size)
  merged.add_to_hash(edit fingerprint)
  ruled_out = outcomes.find_where(outcome => outcome is :ruled_out)
  Varying {
    space,
    diagram: Frozen.of(merged),
    outcomes: Frozen.of(outcomes),
    ruled_out,
    fingerprint,
  }
}

fn outcome_key<T: Identifiable + Owned, E: Key + Copy + Owned>(
  outcome: Status<T, E>,
) -> Status<Identity, E> {
  claim is_key_of(result, outcome)

  match outcome {
    :ok(value) => :ok(identity_of(value))
    :failed(failure) => :failed(failure)
    :ruled_out => :ruled_out
  }
}

spec fn is_key_of<T: Identifiable + Owned, E: Key + Copy + Owned>(
  key: Status<Identity, E>,
  outcome: Status<T, E>,
) -> Bool {
  match outcome {
    :ok(value) => key is :ok(identity) and known_identity(value) == identity
    :failed(failure) => key is :failed(own) and own == failure
    :ruled_out => key is :ruled_out
  }
}

// Outcomes with one hash are still compared, so SipHash's key needn't be secret.
fn hash_of<E: Key + Copy + Owned>(key: Status<Identity, E>) -> Status<u64, E> {
  match key {
    :ok(identity) => :ok(siphash.siphash13([0; 16], 0, identity.bytes))
    :failed(failure) => :failed(failure)
    :ruled_out => :ruled_out
  }
}

fn known_hash<T: Identifiable + Owned, E: Key + Copy + Owned>(
  outcome: Status<T, E>,
) -> Status<u64, E>? {
  hash_of(outcome_key(outcome))
}
