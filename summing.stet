// Adds up a list of lines. A value's gaps are the scenarios where it failed or is ruled out.

part of varying

// A number that a partial total can be.
trait Term: Addable + Identifiable + Copy + Owned {
  // A whole number's value. It's 0 for every float, so the claims say nothing of their amounts.
  spec whole(self) -> Int
}

pub Int is Term {
  spec fn whole(self) -> Int { self }
}

pub i128 is Term {
  spec fn whole(self) -> Int { self }
}

pub F64 is Term {
  spec fn whole(self) -> Int { 0 }
}

// A number that lines can hold.
trait Amount: Term {
  // Adds up one line or more.
  add_up<E: Key + Copy + Owned>(space: Space<E>, lines: [Varying<Self, E>]) -> Varying<Self, E>
    proved require space.holds(lines)
    claim result.adds_up(lines, space)
}

pub Int is Amount {
  fn add_up<E: Key + Copy + Owned>(space: Space<E>, lines: [Varying<Int, E>]) -> Varying<Int, E> {
    if never_overflows(lines) { return add_in_any_order(space, lines, 0) }

    // Otherwise it would depend on the order whether a partial total overflowed.
    wide = lines.map(line => line.convert(amount => i128(amount)))
    wide_total = add_in_any_order(space, wide, 0)
    total = wide_total.convert(amount => Int(amount))
    proof like_lines_add_up(total, lines, wide_total, wide, space)
    total
  }
}

pub F64 is Amount {
  fn add_up<E: Key + Copy + Owned>(space: Space<E>, lines: [Varying<F64, E>]) -> Varying<F64, E> {
    // Adding -0.0 changes no float, where adding 0.0 would change -0.0.
    if never_rounds(lines) {
      add_in_any_order(space, lines, -0.0)
    } else {
      add_in_order(space, lines)
    }
  }
}

// Adds up some lines, which are all Ints or all F64s. A scenario that's ruled out of any line is
// ruled out of the total. Otherwise, where lines have failed, it has the first one's failure.
//
// Floats give just what adding them in the list's order does. So lines that each depend on one
// choice are quick to add up in any order, unless they're floats whose sums may round.
//
// It panics if a line is from a different space, or if a remaining scenario's total doesn't fit an
// Int.
pub fn Space.sum<E, T: Amount>(self, lines: [Varying<T, E>]) -> Varying<T, E> {
  claim @holds(lines) and result.adds_up(lines, self)

  for line in lines { @panic_unless_same(line.space) }
  zero: T = 0
  if lines.is_empty() { return @constant(zero) }

  // There's only one way to add up two lines.
  if lines.size <= 2 { add_in_order(self, lines) } else { T.add_up(self, lines) }
}

// Whether every sum of some of the lines fits an Int.
fn never_overflows<E: Key + Copy + Owned>(lines: [Varying<Int, E>]) -> Bool {
  var least: i128 = 0, greatest: i128 = 0
  for line in lines {
    amounts = line.values() + [0]
    least += amounts.min() else panic("it has 0")
    greatest += amounts.max() else panic("it has 0")
  }

  least >= Int.min_value() and greatest <= Int.max_value()
}

// Whether every sum of some of the lines is exact, so that their order can't change the total. It
// is if the amounts are all multiples of some power of two, and add up to less than 2^53 of it.
fn never_rounds<E: Key + Copy + Owned>(lines: [Varying<F64, E>]) -> Bool {
  var unit = F64.infinity(), greatest = 0.0
  for line in lines {
    // An infinity or a NaN has the same effect in any order.
    sizes = line.values().filter(x => x.is_finite() and x != 0.0).map(x => x.abs())
    for size in sizes { unit = min(unit, lowest_bit(size)) }
    greatest += sizes.max() else 0.0
  }

  greatest < unit.ldexp(53)
}

// Returns the largest power of two that divides a positive, finite float.
fn lowest_bit(x: F64) -> F64 {
  (fraction, exponent) = x.frexp()
  F64(1).ldexp(exponent - 53 + Int(fraction.ldexp(53)).trailing_zeros())
}

// If each line depends on one choice, this adds up a subtotal for each choice, so that the large
// total is only rebuilt once for each. Other lists stay in their order, since one line may cancel
// its neighbors, and moving it could make a partial total exponentially larger.
fn add_in_any_order<T: Term, E: Key + Copy + Owned>(
  space: Space<E>,
  lines: [Varying<T, E>],
  zero: T,
) -> Varying<T, E> {
  proved require space.holds(lines) and zero.whole() == 0

  claim result.adds_up(lines, space)

  var choices = List<Size>()
  for line in lines {
    decided = line.diagram.deciding_choice(line.ruled_out) else return add_in_order(space, lines)
    choices.push(decided.choice else 0)
  }

  // The total gets its gaps first, in the list's order, so no subtotal can replace a failure, and
  // no amounts are kept for scenarios that will be ruled out.
  var total = space.constant(zero)
  var subtotals = List<Varying<T, E>?>.filled(max(space.choices.by_name.size, 1), none)
  for at, line in lines {
    invariant total.has_just_gaps_of(lines[..at], space)
    invariant are_subtotals_of(subtotals, lines[..at], total)

    spec before = total
    earlier = subtotals[choices[at]]
    is_covered = if earlier is some(subtotal) {
      subtotal.has_gaps_of(line)
    } else {
      line.has_no_gaps()
    }

    if not is_covered { total = total.with_gaps_of(line) }
    subtotals[choices[at]] = if earlier is some(subtotal) { subtotal.plus(line) } else { line }
    prove every scenario: List<Int> {
      if space.is_scenario(scenario) {
        total.at(scenario).joins_gaps(before.at(scenario), line.at(scenario))
          and total.whole_at(scenario) == 0
      }
    }

    prove every scenario: List<Int> {
      if space.is_scenario(scenario) { total.at(scenario).has_gap_of(lines[..at + 1], scenario) }
    } by {
      one_more_gap(before.at(scenario), total.at(scenario), lines, at, scenario)
    }
  }

  spec gaps = total
  for done, entry in subtotals {
    invariant identical(total.space, space)
    invariant every scenario: List<Int> {
      if space.is_scenario(scenario) {
        if gaps.at(scenario) is :ok(_) {
          total.at(scenario) is :ok(_)
            and total.whole_at(scenario) == whole_of(subtotals[..done], scenario)
        } else {
          identical(total.at(scenario), gaps.at(scenario))
        }
      }
    }

    if entry is some(subtotal) { total = total.plus(subtotal) }
  }

  total
}

fn add_in_order<T: Term, E: Key + Copy + Owned>(
  space: Space<E>,
  lines: [Varying<T, E>],
) -> Varying<T, E> {
  proved require space.holds(lines)

  claim result.adds_up(lines, space)

  var total = lines[0]
  for at in 1..lines.size {
    invariant total.adds_up(lines[..at], space)

    total = total.plus(lines[at])
  }

  total
}

fn Varying.plus<T: Term, E>(self, other: Varying<T, E>) -> Varying<T, E> {
  claim identical(result.space, @space)
  claim every scenario: List<Int> {
    if @is_scenario(scenario) {
      result.at(scenario).joins_gaps(@at(scenario), other.at(scenario))
        and if result.at(scenario) is :ok(_) {
          result.whole_at(scenario) == @whole_at(scenario) + other.whole_at(scenario)
        }
    }
  }

  @join(other, (a, b) => a + b)
}

// Gives this a line's gaps, and leaves its other amounts as they are.
fn Varying.with_gaps_of<T: Term, E>(self, line: Varying<T, E>) -> Varying<T, E> {
  claim identical(result.space, @space)
  claim every scenario: List<Int> {
    if @is_scenario(scenario) {
      result.at(scenario).joins_gaps(@at(scenario), line.at(scenario))
        and if result.at(scenario) is :ok(_) { result.whole_at(scenario) == @whole_at(scenario) }
    }
  }

  @join(line, (a, _) => a)
}

fn Varying.has_no_gaps(self) -> Bool { @outcomes.all(status => status is :ok(_)) }

// Whether adding a line to this would leave its gaps just as they are.
fn Varying.has_gaps_of(self, line: Varying<T, E>) -> Bool {
  claim every scenario: List<Int> {
    if result and @is_scenario(scenario) and line.is_scenario(scenario) {
      @at(scenario).covers(line.at(scenario))
    }
  }

  line.has_no_gaps() or @diagram.pair(line.diagram).ends.all(((own, other)) => {
    match line.outcomes[other] {
      :ok(_) => true
      :failed(_) => @outcomes[own] is not :ok(_)
      :ruled_out => @outcomes[own] is :ruled_out
    }
  })
}

// This is `combine` for a function that can't fail. Generic code can only call `combine` itself if
// it's given a function that fails with E, and `sum` isn't.
fn Varying.join<T, E, R: Term>(self, other: Varying<T, E>, f: fn(T, T) -> R) -> Varying<R, E> {
  claim identical(result.space, @space)
  claim every scenario: List<Int> {
    if @is_scenario(scenario) {
      other.is_scenario(scenario)
        and result.at(scenario).joins_gaps(@at(scenario), other.at(scenario))
        and if @at(scenario) is :ok(a) and other.at(scenario) is :ok(b) {
          result.whole_at(scenario) == f(a, b).whole()
        }
    }
  }

  proof one_identity_is_one_number<R>()
  paired = @diagram.pair(other.diagram)
  var ends = Ends<R, E>()
  for done, (left, right) in paired.ends {
    invariant ends.size() == done
    invariant every end in 0..done {
      paired.ends[end].0 < @outcomes.size
        and paired.ends[end].1 < other.outcomes.size
        and ends.at(end)
          .joins_gaps(@outcomes[paired.ends[end].0], other.outcomes[paired.ends[end].1])
        and if @outcomes[paired.ends[end].0] is :ok(a)
            and other.outcomes[paired.ends[end].1] is :ok(b) {
              ends.at(end) is :ok(own) and own.whole() == f(a, b).whole()
            }
    }

    first = @outcomes[left]
    second = other.outcomes[right]
    ends.push(match first {
      :ok(a) => match second {
        :ok(b) => :ok(f(a, b))
        :failed(failure) => :failed(failure)
        :ruled_out => :ruled_out
      }
      :failed(failure) if second is not :ruled_out => :failed(failure)
      else => :ruled_out
    })
  }

  collapse(@space, paired.diagram, ends)
}

// This is `map`, for the same reason.
fn Varying.convert<T, E, R: Term>(self, f: fn(T) -> R) -> Varying<R, E> {
  claim identical(result.space, @space)
  claim every scenario: List<Int> {
    if @is_scenario(scenario) {
      result.at(scenario).joins_gaps(@at(scenario), @at(scenario))
        and if @at(scenario) is :ok(a) { result.whole_at(scenario) == f(a).whole() }
    }
  }

  @join(self, (value, _) => f(value))
}

fn Varying.values(self) -> List<T> {
  @outcomes.filter_map(status => if status is :ok(value) { value } else { none })
}
