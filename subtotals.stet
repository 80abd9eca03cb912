// What some lines add up to under each option of each choice. It knows nothing of names, or of
// which scenarios remain.

// An amount, or a failure. A float is kept as its bits, so that a part can be a key. Failures are
// ranked in the order of their lines, and the lowest rank wins.
pub type Part = nothing | whole(i128) | float(u64) | failed(rank: Size)

pub fn Part.plus(self, other: Part) -> Part {
  match (self, other) {
    (:failed(a), :failed(b)) => :failed(min(a, b))
    (:failed(_), _) | (_, :nothing) => self
    (_, :failed(_)) | (:nothing, _) => other
    (:whole(a), :whole(b)) => :whole(a + b)
    (:float(a), :float(b)) => :float((F64.from_bits(a) + F64.from_bits(b)).bits())
    else => panic("a sum's lines are all of one type")
  }
}

// It panics if the amount doesn't fit.
pub fn Part.int(self) -> Int {
  :whole(amount) = self else panic("the lines are Ints")
  Int(amount)
}

pub fn Part.f64(self) -> F64 {
  :float(bits) = self else panic("the lines are floats")
  F64.from_bits(bits)
}

// Amounts rank after every failure. An infinity or a NaN hides a finite amount, as a failure does.
pub const infinite_rank = Size.max_items() + 1
pub const finite_rank = infinite_rank + 1

pub fn Part.rank(self) -> Int {
  match self {
    :failed(rank) => rank
    :float(bits) if not F64.from_bits(bits).is_finite() => infinite_rank
    else => finite_rank
  }
}

// Whether this makes no difference to a total that has a part of some rank, or of a lower one.
pub fn Part.is_hidden_by(self, rank: Int) -> Bool {
  if self is :whole(_) { rank < infinite_rank } else { rank < @rank() }
}

pub type Subtotals {
  // The total of the lines that depend on no choice.
  pub readonly fixed: Part,
  // For each choice, a part for each option, or no parts if it has no lines.
  pub readonly by_choice: List<List<Part>>,
}

pub fn Subtotals.new(choice_count: Size) -> Subtotals {
  Subtotals { fixed: :nothing, by_choice: List.filled(choice_count, List<Part>()) }
}

// Adds a line, which has a part for each of a choice's options, or just one if it has no choice.
pub fn Subtotals.add(edit self, choice: Size?, parts: [Part]) {
  if choice is some(at) {
    earlier = @by_choice[at]
    @by_choice[at] =
      List.filled_by(parts.size, option => part_for(earlier, option).plus(parts[option]))
  } else {
    @fixed = @fixed.plus(parts[0])
  }
}

// Returns an option's part, among one choice's.
pub fn part_for(parts: [Part], option: Size) -> Part {
  if parts.is_empty() { :nothing } else { parts[option] }
}
