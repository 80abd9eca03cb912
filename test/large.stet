// Times each operation on large values, and checks its answer. Sums are timed by pace.stet.

import varying { NoFailure, Space, Varying }

import ./helpers/numbered { all_take, line_on, numbered_space }
import ./helpers/timing { measure, measure_answer }

fn space_of(choice_count: Size, option_count: Int) -> Space {
  numbered_space<NoFailure>(List.filled(choice_count, option_count))
}

// Folds the position of each choice's option into a number.
fn fold(choice_count: Size, option_count: Size, f: fn(Int, Int) -> Int) -> Varying<Int> {
  space = space_of(choice_count, option_count)
  var total = space.constant(0)
  for choice in 0..choice_count {
    total = total.combine(line_on(space, choice, option_count, option => option), f)
  }

  total
}

fn main() {
  measure("14 choices of 2, all outcomes different", 16_384, () => fold(14, 2, (a, b) => a * 2 + b))
  measure("13 choices of 3, all different", 1_594_323, () => fold(13, 3, (a, b) => a * 3 + b))
  measure("a sum of 200 choices of 2", 201, () => fold(200, 2, (a, b) => a + b))
  measure("the largest of 1,000 choices of 3", 3, () => fold(1000, 3, (a, b) => max(a, b)))
  measure("1 choice of 200,000", 200_000, () => fold(1, 200_000, (a, b) => a + b))
  measure("flat_map to 512 different values of up to 512 outcomes", 512, () => {
    number = fold(18, 2, (a, b) => a * 2 + b)
    low = number.map(n => n % 512)
    number.map(n => n / 512).flat_map(high => low.map(n => max(n, high)))
  })

  measure("flat_map from 524,288 outcomes to one value of as many", 524_288, () => {
    number = fold(19, 2, (a, b) => a * 2 + b)
    number.flat_map(_ => number)
  })

  measure_space_checks()
  measure_repeats(1, 700_000)
  measure_repeats(2, 850)
  measure_repeats(18, 2)
  measure_narrowing()
  measure_ties()
  measure_picks()
}

// Each operation that checks its values' spaces, with many small values from one large space.
fn measure_space_checks() {
  size = 200_000
  space = space_of(1, size)
  measure("nest with 200,000 constant branches", size, () => {
    space.nest("c0", List.filled_by(size, option => ("o{option}", space.constant(option))))
  })

  position = line_on(space, 0, size, option => option)
  measure("flat_map to as many constants", size, () => position.flat_map(n => space.constant(n)))
  measure("flat_map that fails in all but one", 2, () => {
    position.flat_map(n => if n == 0 { space.constant(n) } else { fail NoFailure {} })
  })

  measure("as many combines of constants", 1, () => {
    var total = space.constant(0)
    for n in 0..size { total = total.combine(space.constant(n), (a, b) => a + b) }
    total
  })
}

// A function for `flat_map` that keeps returning a few large values, however alike those are.
fn measure_repeats(choice_count: Size, option_count: Size) {
  number = fold(choice_count, option_count, (a, b) => a * option_count + b)
  size = option_count.pow(choice_count)
  title = "flat_map from {choice_count} of {option_count} options, to two values by turns"

  negated = number.map(n => -n)
  measure("{title}, with other outcomes in the same places", size, () => {
    number.flat_map(n => if n % 2 == 0 { number } else { negated })
  })

  // These only part in their last scenarios, so telling them apart by reading them is slow.
  first = number.map(n => if n == size - 1 { 0 } else { n })
  second = number.map(n => if n == size - 1 { 1 } else { n })
  measure("{title}, with the same outcomes in other places", size - 1, () => {
    number.flat_map(n => if n % 2 == 0 { first } else { second })
  })
}

fn measure_narrowing() {
  measure_answer("200 coins, described and narrowed", 201, () => {
    heads = fold(200, 2, (a, b) => a + b)
    heads.describe(:ok(100), 1).listed.size
      + heads.narrow(heads.map(n => n == 100)).relevant_choices().size
      + heads.narrow(heads.map(n => n >= 199)).relevant_choices().size
  })

  measure_answer("10,000 descriptions of 200 coins", 10_000, () => {
    fold(200, 2, (a, b) => a + b).describe(:ok(100), 10_000).listed.size
  })

  number = fold(13, 3, (a, b) => a * 3 + b)
  measure("1,594,323 outcomes, narrowed to half", 797_162, () => {
    number.narrow(number.map(n => n % 2 == 0))
  })

  measure("the same, settled", 531_441, () => number.settle([("c12", "o1")]))
  measure_answer("the same, described", 13, () => {
    number.describe(:ok(1_594_322), 10).listed[0].options.size
  })

  measure_answer("200,000 options, narrowed and described", 100_001, () => {
    position = fold(1, 200_000, (a, b) => a + b)
    even = position.narrow(position.map(n => n % 2 == 0))
    even.relevant_choices().size + even.map(_ => 0).describe(:ok(0), 200_000).listed.size
  })

  measure_answer("200,000 choices, settled and described", 199_999, () => {
    settled = space_of(200_000, 2)
      .branch("c0", [("o0", 0), ("o1", 1)])
      .settle(List.filled_by(199_999, choice => ("c{choice + 1}", "o1")))
    settled.describe(:ok(1), 1).listed[0].options.size - settled.relevant_choices().size
  })
}

// Showing that a choice isn't relevant takes a whole search, where finding that it is seldom does.
fn measure_ties() {
  measure_answer("200 coins that only turn in pairs", 0, () => {
    heads = fold(200, 2, (a, b) => a + b)
    heads.narrow(heads.map(n => n % 2 == 0)).relevant_choices().size
  })

  measure_answer("12 choices of 3 that only change together, all different", 0, () => {
    sum = fold(12, 3, (a, b) => (a + b) % 3)
    fold(12, 3, (a, b) => a * 3 + b).narrow(sum.map(n => n == 0)).relevant_choices().size
  })

  measure_answer("1,500 options that are each tied to another choice's", 0, () => {
    number = fold(2, 1500, (a, b) => a * 1500 + b)
    number.narrow(number.map(n => n / 1500 == n % 1500)).relevant_choices().size
  })

  // The sets of options that remain together are as many as the scenarios, but their pairs are few.
  measure_answer("40 options that each need a different set of coins to be even", 1, () => {
    coins = List.filled_by(80, n => "coin {n}")
    rules = List.filled_by(40, n => "rule {n}")
    var choices: List<(Text, List<Text>)> = [("rule", rules)]
    for coin in coins + ["last"] { choices.push((coin, ["o0", "o1"])) }
    space = Space.new(choices)
    is_heads = coins.map(coin => space.branch(coin, [("o0", false), ("o1", true)]))
    is_even = space.nest("rule", List.filled_by(40, n => {
      (rules[n], is_heads[n].combine(is_heads[n + 40], (a, b) => a == b))
    }))

    space.branch("last", [("o0", 0), ("o1", 1)]).narrow(is_even).relevant_choices().size
  })
}

fn measure_picks() {
  number = fold(13, 3, (a, b) => a * 3 + b)
  measure_answer("100,000 whole picks of 1,594,323 outcomes", 100_000, () => {
    scenario = all_take(0, 13)
    var total = 0
    for _ in 0..100_000 { total += number.pick(scenario) + 1 }
    total
  })

  measure_answer("as many that leave choices out", 100_000, () => {
    var missing = 0
    for _ in 0..100_000 {
      missing += number.pick([("c5", "o1")]) catch varying.BadName.missing_choice(_) { 1 }
    }

    missing
  })

  measure_answer("a pick that leaves out 199 coins, which make no difference", 0, () => {
    heads = fold(200, 2, (a, b) => a + b)
    heads.combine(fold(200, 2, (_, b) => b), (n, last) => n * last).pick([("c199", "o0")])
  })
}
