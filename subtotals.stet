// What some lines add up to under each option of each choice. It knows nothing of names, or of
// which scenarios remain.

// An amount, or a failure. A float is kept as its bits, so that a part can be a key. Failures are
// ranked in the order of their lines, and the lowest rank wins.
pub type Part = nothing | whole(i128) | float(u64) | failed(rank: Size)

pub fn Part.plus(self, other: Part) -> Part {
  match (self, other) {
    (:failed(a), :failed(b)) => :failed(min(a, b))
    (:failed(_), _) | (_, :nothing) => self
    (_, :failed(_)) | (:nothing, _) => other
    (:whole(a), :whole(b)) => :whole(a + b)
    (:float(a), :float(b)) => :float((F64.from_bits(a) + F64.from_bits(b)).bits())
    else => panic("a sum's lines are all of one type")
  }
}

// It panics if the amount doesn't fit.
pub fn Part.int(self) -> Int {
  :whole(amount) = self else panic("the lines are Ints")
  Int(amount)
}

pub fn Part.f64(self) -> F64 {
  :float(bits) = self else panic("the lines are floats")
  F64.from_bits(bits)
}

// Amounts rank after every failure. An infinity or a NaN hides a finite amount, as a failure does.
pub const infinite_rank = Size.max_items() + 1
pub const finite_rank = infinite_rank + 1

pub fn Part.rank(self) -> Int {
  match self {
    :failed(rank) => rank
    :float(bits) if not F64.from_bits(bits).is_finite() => infinite_rank
    else => finite_rank
  }
}

// Whether this makes no difference to a total that has a part of some rank, or of a lower one.
pub fn Part.is_hidden_by(self, rank: Int) -> Bool {
  if self is :whole(_) { rank < infinite_rank } else { rank < @rank() }
}

pub type Subtotals {
  // The total of the lines that depend on no choice.
  pub readonly fixed: Part,
  // For each choice, a part for each option, or no parts if it has no lines.
  pub readonly by_choice: List<List<Part>>,
}

pub fn Subtotals.new(choice_count: Size) -> Subtotals {
  Subtotals { fixed: :nothing, by_choice: List.filled(choice_count, List<Part>()) }
}

// Adds a line, which has a part for each of a choice's options, or just one if it has no choice.
pub fn Subtotals.add(edit self, choice: Size?, parts: [Part]) {
  if choice is some(at) {
    earlier = @by_choice[at]
    @by_choice[at] =
      List.filled_by(parts.size, option => part_for(earlier, option).plus(parts[option]))
  } else {
    @fixed = @fixed.plus(parts[0])
  }
}

// Returns an option's part, among one choice's.
pub fn part_for(parts: [Part], option: Size) -> Part {
  if parts.is_empty() { :nothing } else { parts[option] }
}

// Returns the last choice whose subtotal has each rank of failure, or 0 if none does.
pub fn Subtotals.last_choices(self, rank_count: Size) -> List<Size> {
  var last_choices = List<Size>.filled(rank_count, 0)
  for choice, parts in @by_choice {
    for part in parts {
      if part is :failed(rank) { last_choices[rank] = choice }
    }
  }

  last_choices
}

// Returns the lowest rank that can stand in for each one, once a choice has been made. It has the
// same kind of failure, and so has every rank between them that a later choice can still bring.
// Otherwise each line that fails would need its own state, even if they all fail alike.
pub fn stand_ins_after(choice: Size, last_choices: [Size], kinds: [Size]) -> List<Size> {
  var stand_ins = List<Size>()
  var last_of_kind = List<Size?>.filled(kinds.size, none)
  var last_to_come = 0
  for rank, kind in kinds {
    earlier = replace(edit last_of_kind[kind], rank)
    stand_ins.push(
      if earlier is some(like) and like >= last_to_come { stand_ins[like] } else { rank }
    )
    if last_choices[rank] > choice { last_to_come = rank }
  }

  stand_ins
}
