// Adds up a list of lines. A value's gaps are the scenarios where it failed or is ruled out.

part of varying

// A number that a partial total can be.
trait Term: Addable + Identifiable + Copy + Owned {
  // A whole number's value. It's 0 for every float, so the claims say nothing of their amounts.
  spec whole(self) -> Int
}

pub Int is Term {
  spec fn whole(self) -> Int { self }
}

pub i128 is Term {
  spec fn whole(self) -> Int { self }
}

pub F64 is Term {
  spec fn whole(self) -> Int { 0 }
}

// A number that lines can hold.
trait Amount: Term {
  // Adds up one line or more.
  add_up<E: Key + Copy + Owned>(space: Space<E>, lines: [Varying<Self, E>]) -> Varying<Self, E>
    proved require space.holds(lines)
    claim result.adds_up(lines, space)
}

pub Int is Amount {
  fn add_up<E: Key + Copy + Owned>(space: Space<E>, lines: [Varying<Int, E>]) -> Varying<Int, E> {
    by_choice = add_by_choice(space, lines, amount => :whole(amount), part => part.int())
    if by_choice is some(found) { return found }
    if never_overflows(lines) { return add_in_order(space, lines) }

    // Otherwise it would depend on the order whether a partial total overflowed.
    wide = lines.map(line => line.convert(amount => i128(amount)))
    wide_total = add_in_order(space, wide)
    total = wide_total.convert(amount => Int(amount))
    proof like_lines_add_up(total, lines, wide_total, wide, space)
    total
  }
}

pub F64 is Amount {
  fn add_up<E: Key + Copy + Owned>(space: Space<E>, lines: [Varying<F64, E>]) -> Varying<F64, E> {
    if not never_rounds(lines) { return add_in_order(space, lines) }
    by_choice = add_by_choice(space, lines, amount => :float(amount.bits()), part => part.f64())
    by_choice else add_in_order(space, lines)
  }
}

// Adds up some lines, which are all Ints or all F64s. A scenario that's ruled out of any line is
// ruled out of the total. Otherwise, where lines have failed, it has the first one's failure.
//
// Floats give just what adding them in the list's order does. So lines that each depend on one
// choice are quick to add up in any order, unless they're floats whose sums may round. If lines are
// narrowed by other choices than their own, list first the one that rules out the most.
//
// It panics if a line is from a different space, or if a remaining scenario's total doesn't fit an
// Int.
pub fn Space.sum<E, T: Amount>(self, lines: [Varying<T, E>]) -> Varying<T, E> {
  claim @holds(lines) and result.adds_up(lines, self)

  for line in lines { @panic_unless_same(line.space) }
  zero: T = 0
  if lines.is_empty() { return @constant(zero) }

  // There's only one way to add up two lines.
  if lines.size <= 2 { add_in_order(self, lines) } else { T.add_up(self, lines) }
}

// Whether every sum of some of the lines fits an Int.
fn never_overflows<E: Key + Copy + Owned>(lines: [Varying<Int, E>]) -> Bool {
  var least: i128 = 0, greatest: i128 = 0
  for line in lines {
    amounts = line.values() + [0]
    least += amounts.min() else panic("it has 0")
    greatest += amounts.max() else panic("it has 0")
  }

  least >= Int.min_value() and greatest <= Int.max_value()
}

// Whether every sum of some of the lines is exact, so that their order can't change the total. It
// is if the amounts are all multiples of some power of two, and add up to less than 2^53 of it.
fn never_rounds<E: Key + Copy + Owned>(lines: [Varying<F64, E>]) -> Bool {
  var unit = F64.infinity(), greatest = 0.0
  for line in lines {
    // An infinity or a NaN has the same effect in any order.
    sizes = line.values().filter(x => x.is_finite() and x != 0.0).map(x => x.abs())
    for size in sizes { unit = min(unit, lowest_bit(size)) }
    greatest += sizes.max() else 0.0
  }

  greatest < unit.ldexp(53)
}

// Returns the largest power of two that divides a positive, finite float.
fn lowest_bit(x: F64) -> F64 {
  (fraction, exponent) = x.frexp()
  F64(1).ldexp(exponent - 53 + Int(fraction.ldexp(53)).trailing_zeros())
}

// Adds up a subtotal for each choice, and then builds the total just once. It returns none if a
// line depends on several choices. Such a list has to stay in its order, since one line may cancel
// its neighbors, and moving it could make a partial total exponentially larger.
fn add_by_choice<T: Term, E: Key + Copy + Owned>(
  space: Space<E>,
  lines: [Varying<T, E>],
  to_part: fn(T) -> Part,
  from_part: fn(Part) -> T,
) -> Varying<T, E>? {
  proved require space.holds(lines)

  claim if result is some(total) { total.adds_up(lines, space) }

  proof one_identity_is_one_number<T>()
  (by_choice, failures) = try subtotals_of(space, lines, to_part)
  remaining = remaining_in_all(space, lines)
  kinds = numbering.number_all(failures).numbers
  added = remaining.diagram.add_up(remaining.ruled_out, by_choice, kinds)
  var ends = Ends<T, E>()
  for done, tally in added.ends {
    invariant ends.size() == done
    invariant every end in 0..done {
      if remaining.ruled_out == added.ends[end].state {
        ends.at(end) is :ruled_out
      } else {
        ends.at(end).is_part(added.ends[end].total, failures)
      }
    }

    ends.push(match tally.total {
      _ if remaining.ruled_out == tally.state => :ruled_out
      :failed(rank) => :failed(failures[rank])
      else => :ok(from_part(tally.total))
    })
  }

  total = collapse(space, added.diagram, ends)
  prove every scenario: List<Int> {
    if space.is_scenario(scenario) { total.at(scenario).is_total_of(lines, scenario) }
  } by {
    end = added.diagram.end(scenario)
    prove scenario[..scenario.size] == scenario
    prove remaining.diagram.is_scenario(scenario)
      and added.ends[end].state == remaining.diagram.end(scenario)
    if remaining.at(scenario) is not :ruled_out {
      completed_parts_add_up(
        total.at(scenario),
        added.ends[end].total,
        by_choice,
        failures,
        kinds,
        lines,
        scenario,
      )
    }
  }

  total
}

// Returns the lines' subtotals, and their failures by rank, if each line depends on one choice.
fn subtotals_of<T: Term, E: Key + Copy + Owned>(
  space: Space<E>,
  lines: [Varying<T, E>],
  to_part: fn(T) -> Part,
) -> (Subtotals, List<E>)? {
  proved require space.holds(lines)

  claim if result is some(found) { found.0.by_choice.size == space.choice_count() }
  claim every scenario: List<Int> {
    if result is some(found) and space.is_scenario(scenario) {
      are_subtotals_of(found.0, found.1, lines, scenario)
    }
  }

  var by_choice = Subtotals(space.choices.by_name.size), failures = List<E>()
  for done, line in lines {
    invariant by_choice.by_choice.size == space.choice_count()
    invariant every scenario: List<Int> {
      if space.is_scenario(scenario) {
        are_subtotals_of(by_choice, failures, lines[..done], scenario)
      }
    }

    spec before = by_choice
    spec known = failures
    decided = try line.diagram.deciding_choice(line.ruled_out)
    by_end = line.parts(to_part, edit failures)
    parts = decided.ends.map(end => if end is some(own) { by_end[own] } else { Part.nothing })
    by_choice.add(decided.choice, parts)
    prove every scenario: List<Int> {
      if space.is_scenario(scenario) {
        are_subtotals_of(by_choice, failures, lines[..done + 1], scenario)
      }
    } by {
      if line.at(scenario) is not :ruled_out {
        prove line.diagram.remains(scenario, line.ruled_out)
        part = by_end[line.diagram.end(scenario)]
        prove parts[subtotals.option_in(scenario, decided.choice)] == part
        one_more_line(before, known, by_choice, failures, part, lines, done, scenario)
      }
    }
  }

  (by_choice, failures)
}

// Returns a part for each end. This line's failures rank after those that are already listed.
fn Varying.parts<T: Term, E>(self, to_part: fn(T) -> Part, edit failures: List<E>) -> List<Part> {
  spec known = old failures

  claim result.size == @outcomes.size and known.size <= failures.size
  claim every rank in 0..known.size { failures[rank] == known[rank] }
  claim every end, part in result {
    @outcomes[end] is :ruled_out
      or (@outcomes[end].is_part(part, failures) and part.failure_rank() >= known.size)
  }

  var parts = List<Part>()
  for done, status in @outcomes {
    invariant parts.size == done and known.size <= failures.size

    match status {
      :ok(amount) => parts.push(to_part(amount))
      :failed(failure) => {
        parts.push(:failed(failures.size))
        failures.push(failure)
      }
      :ruled_out => parts.push(:nothing)
    }
  }

  parts
}

// Returns 0 in the scenarios that remain in every line.
//
// Rules are applied in the list's order, so this never meets more than the loop does. Some of them
// on their own can be exponentially larger. It's only safe to take a rule early, with a like one,
// if it's the same rule or they're both on just one choice.
fn remaining_in_all<T: Term, E: Key + Copy + Owned>(
  space: Space<E>,
  lines: [Varying<T, E>],
) -> Varying<Int, E> {
  proved require space.holds(lines)

  claim identical(result.space, space)
  claim every scenario: List<Int> {
    if space.is_scenario(scenario) {
      result.remains(scenario) == every line in lines { line.remains(scenario) }
    }
  }

  var rules = List<Varying<Int, E>>(), choices = List<Size?>(), keys = numbering.Numbering<u64>()
  for done, line in lines {
    invariant every scenario: List<Int> {
      if space.is_scenario(scenario) {
        (every rule in rules { rule.remains(scenario) })
          == every earlier in 0..done { lines[earlier].remains(scenario) }
      }
    }

    if line.ruled_out is none { continue }
    rule = line.remaining()
    key = if rule.diagram.only_consulted() is some(choice) { u64(choice) } else { rule.fingerprint }
    at = keys.number(key)
    if at < rules.size {
      rules[at] = rules[at].plus(rule)
    } else {
      rules.push(rule)
      choices.push(line.diagram.deciding_choice(line.ruled_out)?.choice)
    }
  }

  apply_in_order(space, rules, choices)
}

// Some rules are remembered for each choice, but only while their diagram is this small.
const max_remembered_size = 10_000

// `choices` has the choice of each rule's line. Lines on one choice often have like rules, and one
// that adds nothing to those before it is skipped, since what remains may be far larger.
fn apply_in_order<E: Key + Copy + Owned>(
  space: Space<E>,
  rules: [Varying<Int, E>],
  choices: [Size?],
) -> Varying<Int, E> {
  claim identical(result.space, space)
  claim every scenario: List<Int> {
    if space.is_scenario(scenario) {
      result.remains(scenario) == every rule in rules { rule.remains(scenario) }
    }
  }

  everything = space.constant(0)
  var remaining = everything, remembered = Map<Size?, Varying<Int, E>>()
  for done, rule in rules {
    invariant identical(remaining.space, space)
    invariant every scenario: List<Int> {
      if space.is_scenario(scenario) {
        remaining.remains(scenario) == every earlier in 0..done { rules[earlier].remains(scenario) }
      }
    }

    invariant every choice: Size? {
      if remembered.get(choice) is some(looser) { remaining.is_within(looser) }
    }

    known = remembered.get(choices[done]) else everything
    is_cheap = i128(known.diagram.widest()) * rule.diagram.widest() < remaining.diagram.widest()
    if is_cheap and known.implies(rule) { continue }

    remaining = remaining.plus(rule)
    both = if is_cheap { known.plus(rule) } else { remaining }
    if both.diagram.size() <= max_remembered_size { remembered[choices[done]] = both }
  }

  remaining
}

// Whether every scenario that remains here also remains in the other.
spec fn Varying.is_within(self, other: Varying<T, E>) -> Bool {
  every scenario: List<Int> {
    if @remains(scenario) { other.remains(scenario) }
  }
}

fn Varying.implies(self, other: Varying<T, E>) -> Bool {
  claim if result { @is_within(other) }

  ends = @diagram.pair(other.diagram).ends
  ends.all(((own, theirs)) => @ruled_out == own or other.ruled_out != theirs)
}

// Returns 0 in the scenarios that remain.
fn Varying.remaining(self) -> Varying<Int, E> {
  claim identical(result.space, @space)
  claim every scenario: List<Int> { result.remains(scenario) == @remains(scenario) }

  var ends = Ends<Int, E>()
  for done, status in @outcomes {
    invariant ends.size() == done
    invariant every end in 0..done {
      (ends.at(end) is :ruled_out) == (@outcomes[end] is :ruled_out)
    }

    ends.push(if status is :ruled_out { :ruled_out } else { :ok(0) })
  }

  collapse(@space, @diagram, ends)
}

fn add_in_order<T: Term, E: Key + Copy + Owned>(
  space: Space<E>,
  lines: [Varying<T, E>],
) -> Varying<T, E> {
  proved require space.holds(lines)

  claim result.adds_up(lines, space)

  var total = lines[0]
  for at in 1..lines.size {
    invariant total.adds_up(lines[..at], space)

    total = total.plus(lines[at])
  }

  total
}

fn Varying.plus<T: Term, E>(self, other: Varying<T, E>) -> Varying<T, E> {
  claim identical(result.space, @space)
  claim every scenario: List<Int> {
    if @is_scenario(scenario) {
      result.at(scenario).joins_gaps(@at(scenario), other.at(scenario))
        and if result.at(scenario) is :ok(_) {
          result.whole_at(scenario) == @whole_at(scenario) + other.whole_at(scenario)
        }
    }
  }

  @join(other, (a, b) => a + b)
}

// This is `combine` for a function that can't fail. Generic code can only call `combine` itself if
// it's given a function that fails with E, and `sum` isn't.
fn Varying.join<T, E, R: Term>(self, other: Varying<T, E>, f: fn(T, T) -> R) -> Varying<R, E> {
  claim identical(result.space, @space)
  claim every scenario: List<Int> {
    if @is_scenario(scenario) {
      other.is_scenario(scenario)
        and result.at(scenario).joins_gaps(@at(scenario), other.at(scenario))
        and if @at(scenario) is :ok(a) and other.at(scenario) is :ok(b) {
          result.whole_at(scenario) == f(a, b).whole()
        }
    }
  }

  proof one_identity_is_one_number<R>()
  paired = @diagram.pair(other.diagram)
  var ends = Ends<R, E>()
  for done, (left, right) in paired.ends {
    invariant ends.size() == done
    invariant every end in 0..done {
      paired.ends[end].0 < @outcomes.size
        and paired.ends[end].1 < other.outcomes.size
        and ends.at(end)
          .joins_gaps(@outcomes[paired.ends[end].0], other.outcomes[paired.ends[end].1])
        and if @outcomes[paired.ends[end].0] is :ok(a)
            and other.outcomes[paired.ends[end].1] is :ok(b) {
              ends.at(end) is :ok(own) and own.whole() == f(a, b).whole()
            }
    }

    ends.push(@outcomes[left].combine(other.outcomes[right], (a, b) => Status<R, E>.ok(f(a, b))))
  }

  collapse(@space, paired.diagram, ends)
}

// This is `map`, for the same reason.
fn Varying.convert<T, E, R: Term>(self, f: fn(T) -> R) -> Varying<R, E> {
  claim identical(result.space, @space)
  claim every scenario: List<Int> {
    if @is_scenario(scenario) {
      result.at(scenario).joins_gaps(@at(scenario), @at(scenario))
        and if @at(scenario) is :ok(a) { result.whole_at(scenario) == f(a).whole() }
    }
  }

  @join(self, (value, _) => f(value))
}

fn Varying.values(self) -> List<T> {
  @outcomes.filter_map(status => if status is :ok(value) { value } else { none })
}
