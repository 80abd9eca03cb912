// Compares the package with a model that works out every scenario on its own.

import big { Nat }
import varying { Group, Outcome, Space, Varying }

// Few choices, options and values, so that they often meet and collapse.
const option_counts = [2, 3, 1, 2, 2]

type Choice = Int where 0 <= it < 5
type Small = Int where 0 <= it <= 3
type Problem = by_zero(Int) | negative
type Operation = add | subtract | multiply | divide | larger | first

// A u8 picks one of the values that earlier steps made.
type Step =
  | constant(Small)
  | branch(Choice, [Small; 3])
  | map(u8, Operation, Small)
  | combine(u8, Operation, u8)
  | recover(u8)
  | flat_map(u8, [u8; 4])
  | nest(Choice, [u8; 3])

type Steps = List<Step> where it.size <= 12

// The model of a value is its outcome in each of `all_scenarios`.
type Table = List<Outcome<Int, Problem>>

data Both { value: Varying<Int, Problem>, table: Table }

test "any calculation agrees with working out each scenario on its own" (steps: Steps) {
  space = Space<Problem>.new(List.filled_by(option_counts.size, choice => {
    ("c{choice}", List.filled_by(option_counts[choice], option => "o{option}"))
  }))

  var made = List<Both>()
  for choice in [0, 1, 3, 4] {
    made.push(take_step(space, made, :branch(choice, [1, 0, 2])))
  }

  for step in steps { made.push(take_step(space, made, step)) }
  for both in made { expect_agreement(both.value, both.table) }
}

fn take_step(space: Space<Problem>, made: [Both], step: Step) -> Both {
  match step {
    :constant(n) => {
      Both { value: space.constant(Int(n)), table: all_scenarios.map(_ => :ok(Int(n))) }
    }
    :branch(choice, values) => {
      branches = List.filled_by(option_counts[choice], at => ("o{at}", Int(values[at])))
      table: Table = all_scenarios.map(scenario => :ok(Int(values[scenario[choice]])))
      Both { value: space.branch("c{choice}", branches.reversed()), table }
    }
    :map(pick, operation, n) => {
      input = picked(made, pick)
      var calls = List<Int>()
      value = input.value.map(a => {
        calls.push(a)
        calculate(a, operation, n)
      })

      expect is_each_once(calls, input.table.filter_map(a => if a is :ok(x) { x } else { none }))
      Both { value, table: input.table.map(a => plainly(a, operation, :ok(n))) }
    }
    :combine(left_pick, operation, right_pick) => {
      left = picked(made, left_pick)
      right = picked(made, right_pick)
      var calls = List<(Int, Int)>(), inputs = List<(Int, Int)>(), table = Table()
      value = left.value.combine(right.value, (a, b) => {
        calls.push((a, b))
        calculate(a, operation, b)
      })

      for at, a in left.table {
        table.push(plainly(a, operation, right.table[at]))
        if a is :ok(x) and right.table[at] is :ok(y) { inputs.push((x, y)) }
      }

      expect is_each_once(calls, inputs)
      Both { value, table }
    }
    :recover(pick) => {
      input = picked(made, pick)
      var calls = List<Problem>()
      value = input.value.recover(problem => {
        calls.push(problem)
        if problem is :by_zero(n) { n } else { fail problem }
      })

      failures = input.table.filter_map(a => if a is :failed(problem) { problem } else { none })
      expect is_each_once(calls, failures)
      table = input.table.map(a => if a is :failed(:by_zero(n)) { :ok(n) } else { a })
      Both { value, table }
    }
    :flat_map(pick, inner_picks) => {
      input = picked(made, pick)
      var calls = List<Int>(), table = Table()
      value = input.value.flat_map(a => {
        calls.push(a)
        picked(made, inner_picks[calculate(a, :subtract, 1)]).value
      })

      for at, a in input.table {
        table.push(match plainly(a, :subtract, :ok(1)) {
          :ok(n) => picked(made, inner_picks[n]).table[at]
          :failed(problem) => :failed(problem)
        })
      }

      expect is_each_once(calls, input.table.filter_map(a => if a is :ok(x) { x } else { none }))
      Both { value, table }
    }
    :nest(choice, picks) => {
      branches =
        List.filled_by(option_counts[choice], at => ("o{at}", picked(made, picks[at]).value))
      table = List.filled_by(all_scenarios.size, at => {
        picked(made, picks[all_scenarios[at][choice]]).table[at]
      })

      Both { value: space.nest("c{choice}", branches.reversed()), table }
    }
  }
}

fn expect_agreement(value: Varying<Int, Problem>, table: Table) {
  for at, scenario in all_scenarios {
    named = List.filled_by(scenario.size, choice => ("c{choice}", "o{scenario[choice]}"))
    match table[at] {
      :ok(n) => expect value.pick(named) == n
      :failed(expected) => expect value.pick(named) fails Problem(found) and found == expected
    }
  }

  var counts = Map<Outcome<Int, Problem>, Int>()
  for outcome in table { counts.increment(outcome) }
  expect value.groups()
    == counts.map((outcome, n) => Group { outcome, count: Nat.from_u64(u64(n)) })

  var relevant = List<Text>()
  for choice in 0..option_counts.size {
    if matters_alone(choice, table) { relevant.push("c{choice}") }
  }

  expect value.relevant_choices() == relevant
}

fn matters_alone(choice: Int, table: Table) -> Bool {
  for at, scenario in all_scenarios {
    for option in 0..option_counts[choice] {
      var changed = scenario
      changed[choice] = option
      if table[all_scenarios.find(changed) else panic("all are listed")] != table[at] {
        return true
      }
    }
  }

  false
}

const all_scenarios: List<List<Int>> = list_scenarios()

fn list_scenarios() -> List<List<Int>> {
  var scenarios: List<List<Int>> = [[]]
  for count in option_counts {
    scenarios = scenarios.flat_map(start => List.filled_by(count, option => start + [option]))
  }

  scenarios
}

// The caller's own function, which both sides run.
fn calculate(a: Int, operation: Operation, b: Int) -> Int fails Problem {
  match operation {
    :add => (a + b) % 5
    :subtract => if a < b { fail :negative } else { a - b }
    :multiply => a * b % 5
    :divide => if b == 0 { fail :by_zero(a) } else { a / b }
    :larger => max(a, b)
    :first => a
  }
}

fn plainly(
  a: Outcome<Int, Problem>,
  operation: Operation,
  b: Outcome<Int, Problem>,
) -> Outcome<Int, Problem> {
  :ok(x) = a else return a
  :ok(y) = b else return b
  Outcome<Int, Problem>.ok(calculate(x, operation, y)) catch problem { :failed(problem) }
}

// Small numbers pick the latest values, so that steps build on each other.
fn picked(made: [Both], pick: u8) -> read Both { made[made.size - 1 - Int(pick) % made.size] }

fn is_each_once<T: Key + Copy>(calls: [T], inputs: [T]) -> Bool {
  Set.of(calls) == Set.of(inputs) and calls.size == Set.of(calls).size
}
