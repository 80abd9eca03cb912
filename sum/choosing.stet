// `Space.sum`, which chooses how to add up a list of lines. by_choice.stet is quick, but it only
// takes lines that each depend on one choice, and it changes their order. in_order.stet takes any.

part of varying

// A number that a partial total can be.
trait Term: Addable + Identifiable + Copy + Owned {
  // A whole number's value. It's 0 for every float, so the claims say nothing of their amounts.
  spec whole(self) -> Int
}

pub Int is Term {
  spec fn whole(self) -> Int { self }
}

pub i128 is Term {
  spec fn whole(self) -> Int { self }
}

pub F64 is Term {
  spec fn whole(self) -> Int { 0 }
}

// A number that lines can hold.
trait Amount: Term {
  // Adds up one line or more.
  add_up<E: Key + Copy + Owned>(space: Space<E>, lines: [Varying<Self, E>]) -> Varying<Self, E>
    proved require space.holds(lines)
    claim result.adds_up(lines, space)
}

pub Int is Amount {
  fn add_up<E: Key + Copy + Owned>(space: Space<E>, lines: [Varying<Int, E>]) -> Varying<Int, E> {
    by_choice = add_by_choice(space, lines, amount => :whole(amount), part => part.int())
    if by_choice is some(found) { return found }
    if never_overflows(lines) { return add_in_order(space, lines) }

    // Otherwise it would depend on the order whether a partial total overflowed.
    wide = lines.map(line => line.map_terms(amount => i128(amount)))
    wide_total = add_in_order(space, wide)
    total = wide_total.map_terms(amount => Int(amount))
    proof like_lines_add_up(total, lines, wide_total, wide, space)
    total
  }
}

pub F64 is Amount {
  fn add_up<E: Key + Copy + Owned>(space: Space<E>, lines: [Varying<F64, E>]) -> Varying<F64, E> {
    if not never_rounds(lines) { return add_in_order(space, lines) }
    by_choice = add_by_choice(space, lines, amount => :float(amount.bits()), part => part.f64())
    by_choice else add_in_order(space, lines)
  }
}

// Adds up some lines, which are all Ints or all F64s. A scenario that's ruled out of any line is
// ruled out of the total. Otherwise, where lines have failed, it has the first one's failure.
//
// Floats give just what adding them in the list's order does. So lines that each depend on one
// choice are quick to add up in any order, unless they're floats whose sums may round. If lines are
// narrowed by other choices than their own, list first the one that rules out the most.
//
// It panics if a line is from a different space, or if a remaining scenario's total doesn't fit an
// Int.
pub fn Space.sum<E, T: Amount>(self, lines: [Varying<T, E>]) -> Varying<T, E> {
  claim @holds(lines) and result.adds_up(lines, self)

  for line in lines { @panic_unless_same(line.space) }
  zero: T = 0
  if lines.is_empty() { return @constant(zero) }

  // There's only one way to add up two lines.
  if lines.size <= 2 { add_in_order(self, lines) } else { T.add_up(self, lines) }
}

// Whether every sum of some of the lines fits an Int.
fn never_overflows<E: Key + Copy + Owned>(lines: [Varying<Int, E>]) -> Bool {
  var least: i128 = 0, greatest: i128 = 0
  for line in lines {
    amounts = line.values() + [0]
    least += amounts.min() else panic("it has 0")
    greatest += amounts.max() else panic("it has 0")
  }

  least >= Int.min_value() and greatest <= Int.max_value()
}

// Whether every sum of some of the lines is exact, so that their order can't change the total. It
// is if the amounts are all multiples of some power of two, and add up to less than 2^53 of it.
fn never_rounds<E: Key + Copy + Owned>(lines: [Varying<F64, E>]) -> Bool {
  var unit = F64.infinity(), greatest = 0.0
  for line in lines {
    // An infinity or a NaN has the same effect in any order.
    sizes = line.values().filter(x => x.is_finite() and x != 0.0).map(x => x.abs())
    for size in sizes { unit = min(unit, lowest_bit(size)) }
    greatest += sizes.max() else 0.0
  }

  greatest < unit.ldexp(53)
}

// Returns the largest power of two that divides a positive, finite float.
fn lowest_bit(x: F64) -> F64 {
  (fraction, exponent) = x.frexp()
  F64(1).ldexp(exponent - 53 + Int(fraction.ldexp(53)).trailing_zeros())
}

fn Varying.values(self) -> List<T> {
  @outcomes.filter_map(status => if status is :ok(value) { value } else { none })
}
