// Compares the package with a model that works out every scenario on its own.

import big { Nat }
import random
import varying { BadName, Description, Identifiable, Outcome, Space, Varying }

// Few choices, options and values, so that they often meet and collapse.
type OptionCount = Int where 1 <= it <= 3
type OptionCounts = List<OptionCount> where it.size <= 4
type Choice = Int where 0 <= it < 5
type Small = Int where 0 <= it <= 3
type Problem = by_zero(Int) | negative
type Operation = add | subtract | multiply | divide | larger | first

// A u8 picks one of the values that earlier steps made.
type Step =
  | constant(Small)
  | branch(Choice, [Small; 3])
  | map(u8, Operation, Small)
  | combine(u8, Operation, u8)
  | recover(u8)
  | flat_map(u8, [u8; 4])
  | nest(Choice, [u8; 3])
  | settle(u8, [Small; 5])
  | narrow(u8, u8, Small)
  | narrow_by_mask(u8, u32)

type Steps = List<Step> where it.size <= 12

// The names aren't in alphabetical order, and the choices have the same options in other orders.
const choice_names: List<Text> = ["size", "", "city", "Size", "area"]

fn option_name(choice: Int, option: Int) -> Text { "o{(choice + option) % 3}" }

// A space, and a list of all its scenarios, with the last choice changing fastest.
data World { space: Space<Problem>, option_counts: List<Int>, scenarios: List<List<Int>> }

fn World.new(option_counts: [Int]) -> World {
  space = Space<Problem>.new(List.filled_by(option_counts.size, choice => {
    (choice_names[choice], List.filled_by(option_counts[choice], at => option_name(choice, at)))
  }))

  var scenarios: List<List<Int>> = [[]]
  for count in option_counts {
    scenarios = scenarios.flat_map(start => List.filled_by(count, option => start + [option]))
  }

  World { space, option_counts, scenarios }
}

// An option for some of the choices.
type Given = List<Int?>

fn fits(scenario: [Int], given: Given) -> Bool {
  indexes(given.size).all(choice => given[choice] is none or given[choice] == scenario[choice])
}

fn names_of(given: Given) -> List<(Text, Text)> {
  indexes(given.size).filter_map(choice => {
    (choice_names[choice], option_name(choice, try given[choice]))
  })
}

fn indexes(count: Size) -> List<Int> { List.filled_by(count, at => at) }

// The model of a value is its outcome in each of a world's scenarios, or none if that's ruled out.
type Entry = Outcome<Int, Problem>?
type Table = List<Entry>

// The model only has the numbers 0 to 4. The package is given them in some other form, and goes
// wrong if it takes two of those to be the same, or one of them to be two.
trait Form: Identifiable + Copy + Owned {
  of_number(n: Int) -> Self
  number(self) -> Int
}

Int is Form {
  fn of_number(n: Int) -> Int { n }
  fn number(self) -> Int { self }
}

// Two of these are `==`, one isn't `==` to itself, and two differ only in the last bit.
F64 is Form {
  fn of_number(n: Int) -> F64 { [0.0, -0.0, 0.0 / 0.0, 1.0, 1.0 + F64.epsilon()][n] }

  fn number(self) -> Int {
    if @is_nan() { return 2 }
    if self == 0.0 {
      return if 1.0 / self > 0.0 { 0 } else { 1 }
    }

    if self == 1.0 { 3 } else { 4 }
  }
}

data Stock { counts: Map<Text, Int> }

// These differ only in an order, a key or a value.
const stocks: List<List<(Text, Int)>> = [
  [("a", 1), ("b", 2)],
  [("b", 2), ("a", 1)],
  [("a", 1), ("c", 2)],
  [("a", 1), ("b", 3)],
  [],
]

Stock is Form {
  fn of_number(n: Int) -> Stock { Stock { counts: Map.of_pairs(stocks[n]) } }

  fn number(self) -> Int {
    stocks.find(@counts.map((name, count) => (Text(name), count))) else panic("it's one of those")
  }
}

data Both<T: Form> { value: Varying<T, Problem>, table: Table }

test "any calculation agrees with working out each scenario on its own" (steps: Steps) {
  World.new([2, 3, 1, 2, 2]).expect_agreement_after<Int>(steps)
}

test "so does a calculation in any small space" (option_counts: OptionCounts, steps: Steps) {
  World.new(option_counts.map(count => Int(count))).expect_agreement_after<Int>(steps)
}

test "so does one on floats or Maps, where == can mislead" (
  option_counts: OptionCounts,
  steps: Steps,
) {
  world = World.new(option_counts.map(count => Int(count)))
  world.expect_agreement_after<F64>(steps)
  world.expect_agreement_after<Stock>(steps)
}

// Drawn calculations seldom tie choices together in every way that they can be.
test "so does every value of a tiny space, with any scenarios ruled out" {
  set_time_limit(120s)
  world = World.new(each([2, 2, 2].list(), [3, 2].list(), [2, 3].list()))
  positions = world.positions()
  for code in 0..3.pow(world.scenarios.size) {
    digits = indexes(world.scenarios.size).map(at => code / 3.pow(at) % 3)
    value = positions.map(at => digits[at]).narrow(positions.map(at => digits[at] != 0))
    world.expect_agreement(value, kept(digits.map(n => :ok(n)), at => digits[at] != 0))
  }
}

test "narrowing all of a calculation's inputs gives what narrowing its result does" (
  steps: Steps,
  mask: u32,
  n: Small,
) {
  world = World.new([2, 3, 2])

  // The condition is true, false, a failure or ruled out, depending on the scenario.
  positions = world.positions()
  condition = positions.narrow(positions.map(at => at != n))
    .map(at => if at == 2 * n { fail Problem.negative } else { has_bit(mask, at) })
  remains = indexes(12).map(at => at != n and (at == 2 * n or has_bit(mask, at)))

  var whole = List<Both<Int>>(), narrowed = List<Both<Int>>()
  for step in indexes(3).map(choice => Step.branch(choice, [1, 0, 2])) + steps {
    result = world.take_step(whole, step)
    after = Both {
      value: result.value.narrow(condition),
      table: kept(result.table, at => remains[at]),
    }

    is_input = step is :constant(_) | :branch(_, _)
    before = if is_input { after } else { world.take_step(narrowed, step) }
    expect before.value.groups() == after.value.groups()
    world.expect_agreement(before.value, after.table)
    whole.push(result)
    narrowed.push(before)
  }
}

test "a sum of any calculations agrees with adding up each scenario" (
  option_counts: OptionCounts,
  steps: Steps,
  picks: Picks,
) {
  world = World.new(option_counts.map(count => Int(count)))
  made = world.take_steps<Int>(steps)
  world.expect_sum(picks.map(pick => picked(made, pick)))
}

// A line on one choice. Each option has an amount, or now and then a failure or nothing.
data Line { choice: Choice, amounts: [Small; 3], gap: u8 }

type Lines = List<Line> where it.size <= 8
type Picks = List<u8> where it.size <= 6

test "so does a sum of lines that each depend on one choice, even if they're narrowed" (
  lines: Lines,
  mask: u32,
) {
  world = World.new([2, 3, 1, 2, 2])
  world.expect_sum(List.filled_by(lines.size, at => {
    line = lines[at]
    whole = world.take_step<Int>([], :branch(line.choice, line.amounts))
    n = Int(line.gap) / 8 % 4
    match line.gap % 8 {
      1 | 2 => Both {
        value: whole.value.map(a => if a == n { fail Problem.by_zero(at % 3) } else { a }),
        table: whole.table.map(a => if a == :ok(n) { :failed(:by_zero(at % 3)) } else { a }),
      }
      3 => world.take_step([whole], :narrow(0, 0, n))
      4 => world.take_step([whole], :narrow_by_mask(0, mask))
      else => whole
    }
  }))
}

// Drawn lines seldom have so many failures that they tie, hide each other or come between others.
test "so does a sum of lines that often fail, in a few ways" (seed: u64, mask: u32) {
  var rng = random.new(seed)
  world = World.new([3, 2, 3, 2])
  odds = 2 + rng.below(6)
  world.expect_sum(List.filled_by(3 + rng.below(8), _ => {
    whole = world.take_step<Int>([], :branch(rng.below(4), [0, 1, 2]))
    by_option = List<Outcome<Int, Problem>>.filled_by(3, _ => {
      if rng.below(odds) == 0 { :failed(:by_zero(rng.below(3))) } else { :ok(rng.below(3)) }
    })

    line = Both {
      value: whole.value.map(option => by_option[option].value()),
      table: whole.table.map(a => if a is :ok(option) { by_option[option] } else { a }),
    }

    if rng.below(8) == 0 { world.take_step([line], :narrow_by_mask(0, mask)) } else { line }
  }))
}

// Reversing the lines may change a failure, but not which scenarios fail or remain.
fn World.expect_sum(self, lines: [Both<Int>]) {
  table: Table = List.filled_by(@scenarios.size, at => added_up(lines.map(line => line.table[at])))
  values = lines.map(line => line.value)
  @expect_agreement(@space.sum(values), table)
  @expect_agreement(
    @space.sum(values.reversed()).recover(_ => -1),
    table.map(entry => if entry is :failed(_) { :ok(-1) } else { entry }),
  )
}

fn added_up(entries: [Entry]) -> Entry {
  if entries.any(entry => entry is none) { return none }
  if entries.find_where(entry => entry is :failed(_)) is some(first) { return entries[first] }
  :ok(entries.filter_map(entry => if entry is :ok(n) { n } else { none }).sum())
}

fn World.expect_agreement_after<T: Form>(self, steps: [Step]) {
  expect @space.scenario_count() == Nat.from_u64(u64(@scenarios.size))
  for both in @take_steps<T>(steps) { @expect_agreement(both.value, both.table) }
}

fn World.take_steps<T: Form>(self, steps: [Step]) -> List<Both<T>> {
  var made = [@take_step<T>([], :constant(1))].list()
  for choice in 0..@option_counts.size { made.push(@take_step(made, :branch(choice, [1, 0, 2]))) }
  for step in steps {
    if @option_counts.is_empty() and step is :branch(_, _) | :nest(_, _) { continue }
    made.push(@take_step(made, step))
  }

  made
}

fn World.take_step<T: Form>(self, made: [Both<T>], step: Step) -> Both<T> {
  match step {
    :constant(n) => {
      Both { value: @space.constant(T.of_number(n)), table: @scenarios.map(_ => :ok(Int(n))) }
    }
    :branch(drawn, values) => {
      choice = drawn % @option_counts.size
      branches = List.filled_by(
        @option_counts[choice],
        at => (option_name(choice, at), T.of_number(values[at])),
      )
      table: Table = @scenarios.map(scenario => :ok(Int(values[scenario[choice]])))
      Both { value: @space.branch(choice_names[choice], branches.reversed()), table }
    }
    :map(pick, operation, n) => {
      input = picked(made, pick)
      var calls = List<Int>()
      value = input.value.map(a => {
        calls.push(a.number())
        T.of_number(calculate(a.number(), operation, n))
      })

      expect is_each_once(calls, input.table.filter_map(a => if a is :ok(x) { x } else { none }))
      Both { value, table: input.table.map(a => plainly(a, operation, :ok(n))) }
    }
    :combine(left_pick, operation, right_pick) => {
      left = picked(made, left_pick)
      right = picked(made, right_pick)
      var calls = List<(Int, Int)>(), inputs = List<(Int, Int)>(), table = Table()
      value = left.value.combine(right.value, (a, b) => {
        calls.push((a.number(), b.number()))
        T.of_number(calculate(a.number(), operation, b.number()))
      })

      for at, a in left.table {
        table.push(plainly(a, operation, right.table[at]))
        if a is :ok(x) and right.table[at] is :ok(y) { inputs.push((x, y)) }
      }

      expect is_each_once(calls, inputs)
      Both { value, table }
    }
    :recover(pick) => {
      input = picked(made, pick)
      var calls = List<Problem>()
      value = input.value.recover(problem => {
        calls.push(problem)
        if problem is :by_zero(n) { T.of_number(n) } else { fail problem }
      })

      failures = input.table.filter_map(a => if a is :failed(problem) { problem } else { none })
      expect is_each_once(calls, failures)
      table = input.table.map(a => if a is :failed(:by_zero(n)) { :ok(n) } else { a })
      Both { value, table }
    }
    :flat_map(pick, inner_picks) => {
      input = picked(made, pick)
      var calls = List<Int>(), table = Table()
      value = input.value.flat_map(a => {
        calls.push(a.number())
        picked(made, inner_picks[calculate(a.number(), :subtract, 1)]).value
      })

      for at, a in input.table {
        index = plainly(a, :subtract, :ok(1))
        table.push(if index is :ok(n) { picked(made, inner_picks[n]).table[at] } else { index })
      }

      expect is_each_once(calls, input.table.filter_map(a => if a is :ok(x) { x } else { none }))
      Both { value, table }
    }
    :nest(drawn, picks) => {
      choice = drawn % @option_counts.size
      branches = List.filled_by(@option_counts[choice], at => {
        (option_name(choice, at), picked(made, picks[at]).value)
      })

      table = List.filled_by(@scenarios.size, at => {
        picked(made, picks[@scenarios[at][choice]]).table[at]
      })

      Both { value: @space.nest(choice_names[choice], branches.reversed()), table }
    }
    :settle(pick, options) => {
      input = picked(made, pick)
      given: Given = List.filled_by(@option_counts.size, choice => {
        if options[choice] < @option_counts[choice] - choice % 2 {
          Int(options[choice])
        } else {
          none
        }
      })

      table = kept(input.table, at => fits(@scenarios[at], given))
      Both { value: input.value.settle(names_of(given).reversed()), table }
    }
    :narrow(pick, condition_pick, n) => {
      input = picked(made, pick)
      source = picked(made, condition_pick)
      table = kept(input.table, at => source.table[at] is not none and source.table[at] != :ok(n))
      Both { value: input.value.narrow(source.value.map(a => a.number() != n)), table }
    }
    :narrow_by_mask(pick, mask) => {
      input = picked(made, pick)
      condition = @positions().map(at => has_bit(mask, at))
      Both {
        value: input.value.narrow(condition),
        table: kept(input.table, at => has_bit(mask, at)),
      }
    }
  }
}

fn kept(table: Table, remains: fn(Int) -> Bool) -> Table {
  List.filled_by(table.size, at => if remains(at) { table[at] } else { none })
}

// Any few scenarios can be kept, so that choices are often tied together.
fn has_bit(mask: u32, at: Int) -> Bool { ((mask *% 0x9e37_79b9) >> (at % 31)) % 2 == 1 }

// Returns the value that's each scenario's position in the list of them.
fn World.positions(self) -> Varying<Int, Problem> {
  var position = @space.constant(0)
  for choice, count in @option_counts {
    branches = indexes(count).map(at => (option_name(choice, at), at))
    position =
      position.combine(@space.branch(choice_names[choice], branches), (a, b) => a * count + b)
  }

  position
}

fn World.expect_agreement<T: Form>(self, value: Varying<T, Problem>, table: Table) {
  choices = indexes(@option_counts.size)
  relevant = choices.filter(choice => @matters_alone(choice, table))
  expect value.relevant_choices() == relevant.map(choice => choice_names[choice])

  var picks = Set<Given>()
  for at, scenario in @scenarios {
    // The last of these leaves out different choices in each scenario.
    for named in [choices, relevant, [], choices.filter(choice => (at >> choice) % 2 == 0)] {
      picks.add(choices.map(choice => if named.has(choice) { scenario[choice] } else { none }))
    }
  }

  for given in picks { @expect_pick(value, table, given) }

  var counts = Map<Outcome<Int, Problem>, Int>()
  for entry in table {
    if entry is some(outcome) { counts.increment(outcome) }
  }

  expect value.groups().map(group => (as_number(group.outcome), group.count))
    == counts.map((outcome, n) => (outcome, Nat.from_u64(u64(n))))
  expect value.scenario_count() == Nat.from_u64(u64(table.count(entry => entry is not none)))

  for n in 0..5 { @expect_descriptions(value, table, :ok(T.of_number(n))) }
  for problem in [Problem.negative, :by_zero(0), :by_zero(1), :by_zero(2)] {
    @expect_descriptions(value, table, :failed(problem))
  }
}

fn World.expect_descriptions<T: Form>(
  self,
  value: Varying<T, Problem>,
  table: Table,
  outcome: Outcome<T, Problem>,
) {
  wanted = as_number(outcome)
  described = @described(table.map(entry => :ok(if entry == wanted { 1 } else { 0 })), [])
  expected = described.map(given => Description {
    options: names_of(given),
    count: Nat.from_u64(u64(@scenarios.count(scenario => fits(scenario, given)))),
  })

  for limit in Set.of([0, 1, max(expected.size - 1, 0), expected.size, Int.max_value()]) {
    found = value.describe(outcome, limit)
    expect found.listed == expected[..min(limit, expected.size)]
    expect found.has_more == (expected.size > limit)
  }

  // Whatever they name, they have to cover each of the outcome's scenarios once, and no other.
  listed = value.describe(outcome, @scenarios.size).listed
  for at, scenario in @scenarios {
    names = names_of(scenario.map(option => some(option)))
    expect listed.count(description => description.options.all(pair => names.has(pair)))
      == if table[at] == wanted { 1 } else { 0 }
  }
}

// Lists the descriptions that start with some options, for a table with 1 in the wanted scenarios.
fn World.described(self, is_wanted: Table, start: Given) -> List<Given> {
  those = kept(is_wanted, at => fits(@scenarios[at], start))
  if not those.any(entry => entry is :ok(1)) { return [] }
  choice = start.size
  if choice == @option_counts.size { return [start] }
  if not @matters_alone(choice, those) { return @described(is_wanted, start + [none]) }
  indexes(@option_counts[choice]).flat_map(option => @described(is_wanted, start + [some(option)]))
}

fn World.expect_pick<T: Form>(self, value: Varying<T, Problem>, table: Table, given: Given) {
  named = names_of(given).reversed()
  those = kept(table, at => fits(@scenarios[at], given))
  first = those.find_where(entry => entry is not none) else {
    expect value.pick(named) fails BadName.ruled_out
    return
  }

  if those.find_where(entry => entry is not none and entry != those[first]) is some(other) {
    choices = indexes(given.size)
    missing = choices.find_where(choice => @matters_alone(choice, those))
      else choices.find_where(choice => @scenarios[first][choice] != @scenarios[other][choice])
      else panic("no scenario is listed twice")
    expect value.pick(named) fails BadName.missing_choice(name) and name == choice_names[missing]
    return
  }

  match those[first] else panic("it remains") {
    :ok(n) => expect value.pick(named).number() == n
    :failed(expected) => expect value.pick(named) fails Problem(found) and found == expected
  }
}

fn as_number<T: Form>(outcome: Outcome<T, Problem>) -> Outcome<Int, Problem> {
  match outcome {
    :ok(value) => :ok(value.number())
    :failed(problem) => :failed(problem)
  }
}

// Whether two remaining scenarios differ in just this choice, and have different outcomes.
fn World.matters_alone(self, choice: Int, table: Table) -> Bool {
  for at, scenario in @scenarios {
    if table[at] is none { continue }
    for option in 0..@option_counts[choice] {
      var changed = scenario
      changed[choice] = option
      other = table[@scenarios.find(changed) else panic("all are listed")]
      if other is not none and other != table[at] { return true }
    }
  }

  false
}

// The caller's own function, which both sides run.
fn calculate(a: Int, operation: Operation, b: Int) -> Int fails Problem {
  match operation {
    :add => (a + b) % 5
    :subtract => if a < b { fail :negative } else { a - b }
    :multiply => a * b % 5
    :divide => if b == 0 { fail :by_zero(a) } else { a / b }
    :larger => max(a, b)
    :first => a
  }
}

fn plainly(a: Entry, operation: Operation, b: Entry) -> Entry {
  if a is none or b is none { return none }
  :ok(x) = a else return a
  :ok(y) = b else return b
  Outcome<Int, Problem>.ok(calculate(x, operation, y)) catch problem { :failed(problem) }
}

// Small numbers pick the latest values, so that steps build on each other.
fn picked<T: Form>(made: [Both<T>], pick: u8) -> read Both<T> {
  made[made.size - 1 - Int(pick) % made.size]
}

fn is_each_once<T: Key + Copy>(calls: [T], inputs: [T]) -> Bool {
  Set.of(calls) == Set.of(inputs) and calls.size == Set.of(calls).size
}
