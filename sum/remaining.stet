// Finds the scenarios that remain in every line of a sum. A narrowed line's rule is the set of the
// scenarios that remain in it.
//
// Rules are applied in the list's order, so this never meets more than the loop does. Some of them
// on their own can be exponentially larger than they are after the earlier ones.

part of varying

fn remaining_in_all<T: Term, E: Key + Copy + Owned>(
  space: Space<E>,
  lines: [Varying<T, E>],
) -> ScenarioSet {
  proved require space.holds(lines)

  claim space.fits(result.diagram)
  claim every scenario: List<Int> {
    if space.is_scenario(scenario) {
      result.has(scenario) == every line in lines { line.remains(scenario) }
    }
  }

  var rules = List<ScenarioSet>(), choices = List<Size?>(), batches = numbering.Numbering<Batch>()
  for done, line in lines {
    invariant every scenario: List<Int> {
      if space.is_scenario(scenario) {
        (every rule in rules { rule.has(scenario) })
          == every earlier in 0..done { lines[earlier].remains(scenario) }
      }
    }

    if line.ruled_out is none { continue }
    rule = ScenarioSet.without(line.diagram, line.ruled_out)
    at = batches.number(batch_of(rule))
    if at < rules.size {
      rules[at] = rules[at].intersection(rule)
    } else {
      rules.push(rule)
      choices.push(line.diagram.deciding_choice(line.ruled_out)?.choice)
    }
  }

  apply_in_order(space, rules, choices)
}

// The rules of one batch are applied together, when the first of them is due. That's only safe if
// it can't make that one larger, so they're all on just one choice, or they have the same diagram.
// A hash stands for the diagram, since putting other rules together could only cost time.
type Batch = on_choice(Size) | with_hash(u64)

fn batch_of(rule: ScenarioSet) -> Batch {
  if rule.diagram.only_consulted() is some(choice) { return :on_choice(choice) }

  var hash: u64 = 0
  rule.diagram.add_to_hash(edit hash)
  :with_hash(hash)
}

// A set is remembered for each choice, so their diagrams have to be small, or together they could
// take far more memory than the loop does.
const max_remembered_size = 10_000

// `choices` has the choice of each rule's line. Lines on one choice often have like rules. So for
// each choice this remembers a set that's known to hold all that remains, and skips a rule which
// that set implies. What remains may be far larger, and so slower to apply the rule to.
fn apply_in_order<E: Key + Copy + Owned>(
  space: Space<E>,
  rules: [ScenarioSet],
  choices: [Size?],
) -> ScenarioSet {
  claim space.fits(result.diagram)
  claim every scenario: List<Int> {
    if space.is_scenario(scenario) {
      result.has(scenario) == every rule in rules { rule.has(scenario) }
    }
  }

  everything = ScenarioSet.all(space.option_counts())
  var remaining = everything, remembered = Map<Size?, ScenarioSet>()
  for done, rule in rules {
    invariant space.fits(remaining.diagram)
    invariant every scenario: List<Int> {
      if space.is_scenario(scenario) {
        remaining.has(scenario) == every earlier in 0..done { rules[earlier].has(scenario) }
      }
    }

    invariant every choice: Size? {
      if remembered.get(choice) is some(looser) { remaining.is_within(looser) }
    }

    known = remembered.get(choices[done]) else everything
    is_cheap = is_cheaper_to_check(rule, known, remaining)
    if is_cheap and known.implies(rule) { continue }

    remaining = remaining.intersection(rule)

    // If the remembered set was no cheaper to work with, what remains takes its place.
    both = if is_cheap { known.intersection(rule) } else { remaining }
    if both.diagram.size() <= max_remembered_size { remembered[choices[done]] = both }
  }

  remaining
}

// Whether checking a rule against a remembered set is sure to meet fewer states, at its widest,
// than applying it would. The check meets at most each pair of the two's states, and applying the
// rule meets at least each state of what remains.
fn is_cheaper_to_check(rule: ScenarioSet, known: ScenarioSet, remaining: ScenarioSet) -> Bool {
  i128(known.diagram.widest()) * rule.diagram.widest() < remaining.diagram.widest()
}
