// What some lines add up to under each option of each choice. It knows nothing of names, or of
// which scenarios remain.

part proofs/subtotals

// An amount, or a failure. A float is kept as its bits, so that a part can be a key. Of two
// failures, the one with the lower rank wins. ranks.stet explains ranks, with an example.
pub type Part = nothing | whole(i128) | float(u64) | failed(rank: Size)

// It's 0 for a float, so the claims say nothing of their amounts.
pub spec fn Part.amount(self) -> Int {
  if self is :whole(amount) { amount } else { 0 }
}

// It's `infinite_rank` for any amount.
pub spec fn Part.failure_rank(self) -> Int {
  if self is :failed(rank) { rank } else { infinite_rank }
}

pub spec fn Part.is_sum_of(self, a: Part, b: Part) -> Bool {
  @failure_rank() == min(a.failure_rank(), b.failure_rank())
    and (self is :failed(_) or @amount() == a.amount() + b.amount())
}

pub fn Part.plus(self, other: Part) -> Part {
  claim result.is_sum_of(self, other)

  match (self, other) {
    (:failed(a), :failed(b)) => :failed(min(a, b))
    (:failed(_), _) | (_, :nothing) => self
    (_, :failed(_)) | (:nothing, _) => other
    (:whole(a), :whole(b)) => :whole(a + b)
    (:float(a), :float(b)) => :float((F64.from_bits(a) + F64.from_bits(b)).bits())
    else => panic("a sum's lines are all of one type")
  }
}

// It panics if the amount doesn't fit.
pub fn Part.int(self) -> Int {
  :whole(amount) = self else panic("the lines are Ints")
  Int(amount)
}

pub fn Part.f64(self) -> F64 {
  :float(bits) = self else panic("the lines are floats")
  F64.from_bits(bits)
}

// Amounts rank after every failure. An infinity or a NaN hides a finite amount, as a failure does.
pub const infinite_rank = Size.largest() + 1
pub const finite_rank = infinite_rank + 1

pub fn Part.rank(self) -> Int {
  match self {
    :failed(rank) => rank
    :float(bits) if not F64.from_bits(bits).is_finite() => infinite_rank
    else => finite_rank
  }
}

// Whether this makes no difference to a total that has a part of some rank, or of a lower one.
pub fn Part.is_hidden_by(self, rank: Int) -> Bool {
  if self is :whole(_) { rank < infinite_rank } else { rank < @rank() }
}

pub type Subtotals {
  // The total of the lines that depend on no choice, alone or together.
  pub readonly fixed: Part,
  // For each choice, a part for each option, or no parts if they'd all be the same.
  pub readonly by_choice: List<List<Part>>,
}

// The lowest rank among a scenario's parts, or `infinite_rank` if none has failed.
pub spec fn Subtotals.rank_in(self, scenario: [Int]) -> Int {
  min(@fixed.failure_rank(), @rank_from(scenario, 0))
}

pub spec fn Subtotals.amount_in(self, scenario: [Int]) -> Int {
  @fixed.amount() + @amount_from(scenario, 0)
}

// These two are about the parts of one choice and those after it.
pub spec fn Subtotals.rank_from(self, scenario: [Int], choice: Int) -> Int {
  decreases @by_choice.size - choice

  claim 0 <= result <= infinite_rank

  if choice < 0 or choice >= @by_choice.size { return infinite_rank }
  min(@part_in(scenario, choice).failure_rank(), @rank_from(scenario, choice + 1))
}

pub spec fn Subtotals.amount_from(self, scenario: [Int], choice: Int) -> Int {
  decreases @by_choice.size - choice

  if choice < 0 or choice >= @by_choice.size { return 0 }
  @part_in(scenario, choice).amount() + @amount_from(scenario, choice + 1)
}

pub spec fn Subtotals.part_in(self, scenario: [Int], choice: Int) -> Part {
  require 0 <= choice < @by_choice.size

  if choice < scenario.size { part_at(@by_choice[choice], scenario[choice]) } else { :nothing }
}

pub spec fn part_at(parts: [Part], option: Int) -> Part {
  if 0 <= option < parts.size { parts[option] } else { :nothing }
}

// Whether a total, with the parts from one choice on, has a scenario's amount or its kind of
// failure.
pub spec fn Subtotals.is_completed(
  self,
  total: Part,
  kinds: [Size],
  scenario: [Int],
  choice: Int,
) -> Bool {
  rank = min(total.failure_rank(), @rank_from(scenario, choice))
  wanted = @rank_in(scenario)
  if wanted == infinite_rank {
    rank == infinite_rank
      and total.amount() + @amount_from(scenario, choice) == @amount_in(scenario)
  } else {
    rank <= wanted and kinds.get(rank) == kinds.get(wanted)
  }
}

// A scenario's option for a choice, or 0 if there's no choice.
pub spec fn option_in(scenario: [Int], choice: Size?) -> Int {
  if choice is some(at) { scenario.get(at) else -1 } else { 0 }
}

pub fn Subtotals.new(choice_count: Size) -> Subtotals {
  claim result.by_choice.size == choice_count
  claim every scenario: List<Int> {
    result.rank_in(scenario) == infinite_rank and result.amount_in(scenario) == 0
  }

  Subtotals { fixed: :nothing, by_choice: List.filled(choice_count, List<Part>()) }
}

// Adds a line, which has a part for each of a choice's options, or just one if it has no choice.
pub fn Subtotals.add(edit self, choice: Size?, parts: [Part]) {
  spec before = old self

  claim @by_choice.size == before.by_choice.size
  claim every scenario: List<Int> {
    if 0 <= option_in(scenario, choice) < parts.size {
      @adds(before, parts[option_in(scenario, choice)], scenario)
    }
  }

  at = choice else {
    @fixed = @fixed.plus(parts[0])
    return
  }

  sums = List.filled_by(parts.size, option => part_for(@by_choice[at], option).plus(parts[option]))
  @by_choice[at] = sums
  spec added = self
  prove every scenario: List<Int> {
    if 0 <= option_in(scenario, choice) < parts.size {
      @adds(before, parts[scenario[at]], scenario)
    }
  } by {
    one_part_changes(before, self, at, parts[scenario[at]], scenario, 0)
  }

  // If the choice's lines cancel out, the total needn't look at it.
  if sums.first() is some(first) and sums.all(part => part == first) {
    @by_choice[at] = []
    @fixed = @fixed.plus(first)
    prove every scenario: List<Int> {
      if 0 <= option_in(scenario, choice) < parts.size { @adds(added, :nothing, scenario) }
    } by {
      one_part_changes(self, added, at, first, scenario, 0)
    }
  }
}

pub spec fn Subtotals.adds(self, before: Subtotals, part: Part, scenario: [Int]) -> Bool {
  @rank_in(scenario) == min(before.rank_in(scenario), part.failure_rank())
    and if @rank_in(scenario) == infinite_rank {
      @amount_in(scenario) == before.amount_in(scenario) + part.amount()
    }
}

// Returns an option's part, among one choice's.
pub fn part_for(parts: [Part], option: Size) -> Part {
  claim result == part_at(parts, option)

  if parts.is_empty() { :nothing } else { parts[option] }
}

// Whether the failures that a scenario meets in its first few choices are marked as that late.
pub spec fn Subtotals.are_last_choices(
  self,
  last_choices: [Size],
  scenario: [Int],
  choice_count: Int,
) -> Bool {
  choice_count <= @by_choice.size and every choice in 0..choice_count {
    if @part_in(scenario, choice) is :failed(rank) {
      rank < last_choices.size and last_choices[rank] >= choice
    }
  }
}
