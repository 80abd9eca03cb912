// Finds the scenarios that remain in every line of a sum.

part of varying

// Returns 0 in the scenarios that remain in every line.
//
// Rules are applied in the list's order, so this never meets more than the loop does. Some of them
// on their own can be exponentially larger. It's only safe to take a rule early, with a like one,
// if it's the same rule or they're both on just one choice.
fn remaining_in_all<T: Term, E: Key + Copy + Owned>(
  space: Space<E>,
  lines: [Varying<T, E>],
) -> Varying<Int, E> {
  proved require space.holds(lines)

  claim identical(result.space, space)
  claim every scenario: List<Int> {
    if space.is_scenario(scenario) {
      result.remains(scenario) == every line in lines { line.remains(scenario) }
    }
  }

  var rules = List<Varying<Int, E>>(), choices = List<Size?>(), keys = numbering.Numbering<u64>()
  for done, line in lines {
    invariant every scenario: List<Int> {
      if space.is_scenario(scenario) {
        (every rule in rules { rule.remains(scenario) })
          == every earlier in 0..done { lines[earlier].remains(scenario) }
      }
    }

    if line.ruled_out is none { continue }
    rule = line.remaining()
    key = if rule.diagram.only_consulted() is some(choice) { u64(choice) } else { rule.fingerprint }
    at = keys.number(key)
    if at < rules.size {
      rules[at] = rules[at].plus(rule)
    } else {
      rules.push(rule)
      choices.push(line.diagram.deciding_choice(line.ruled_out)?.choice)
    }
  }

  apply_in_order(space, rules, choices)
}

// Some rules are remembered for each choice, but only while their diagram is this small.
const max_remembered_size = 10_000

// `choices` has the choice of each rule's line. Lines on one choice often have like rules, and one
// that adds nothing to those before it is skipped, since what remains may be far larger.
fn apply_in_order<E: Key + Copy + Owned>(
  space: Space<E>,
  rules: [Varying<Int, E>],
  choices: [Size?],
) -> Varying<Int, E> {
  claim identical(result.space, space)
  claim every scenario: List<Int> {
    if space.is_scenario(scenario) {
      result.remains(scenario) == every rule in rules { rule.remains(scenario) }
    }
  }

  everything = space.constant(0)
  var remaining = everything, remembered = Map<Size?, Varying<Int, E>>()
  for done, rule in rules {
    invariant identical(remaining.space, space)
    invariant every scenario: List<Int> {
      if space.is_scenario(scenario) {
        remaining.remains(scenario) == every earlier in 0..done { rules[earlier].remains(scenario) }
      }
    }

    invariant every choice: Size? {
      if remembered.get(choice) is some(looser) { remaining.is_within(looser) }
    }

    known = remembered.get(choices[done]) else everything
    is_cheap = i128(known.diagram.widest()) * rule.diagram.widest() < remaining.diagram.widest()
    if is_cheap and known.implies(rule) { continue }

    remaining = remaining.plus(rule)
    both = if is_cheap { known.plus(rule) } else { remaining }
    if both.diagram.size() <= max_remembered_size { remembered[choices[done]] = both }
  }

  remaining
}

// Whether every scenario that remains here also remains in the other.
spec fn Varying.is_within(self, other: Varying<T, E>) -> Bool {
  every scenario: List<Int> {
    if @remains(scenario) { other.remains(scenario) }
  }
}

fn Varying.implies(self, other: Varying<T, E>) -> Bool {
  claim if result { @is_within(other) }

  ends = @diagram.pair(other.diagram).ends
  ends.all(((own, theirs)) => @ruled_out == own or other.ruled_out != theirs)
}

// Returns 0 in the scenarios that remain.
fn Varying.remaining(self) -> Varying<Int, E> {
  claim identical(result.space, @space)
  claim every scenario: List<Int> { result.remains(scenario) == @remains(scenario) }

  var ends = Ends<Int, E>()
  for done, status in @outcomes {
    invariant ends.size() == done
    invariant every end in 0..done {
      (ends.at(end) is :ruled_out) == (@outcomes[end] is :ruled_out)
    }

    ends.push(if status is :ruled_out { :ruled_out } else { :ok(0) })
  }

  collapse(@space, @diagram, ends)
}
