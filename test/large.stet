// Times each operation on large values, and checks its answer.

import tasks
import varying { Space, Varying }

fn space_of(choice_count: Size, option_count: Size) -> Space {
  options = List.filled_by(option_count, option => "o{option}")
  Space.new(List.filled_by(choice_count, choice => ("c{choice}", options)))
}

// Folds the position of each choice's option into a number.
fn fold(choice_count: Size, option_count: Size, f: fn(Int, Int) -> Int) -> Varying<Int> {
  space = space_of(choice_count, option_count)
  branches = List.filled_by(option_count, option => ("o{option}", option))
  var total = space.constant(0)
  for choice in 0..choice_count {
    total = total.combine(space.branch("c{choice}", branches), f)
  }

  total
}

// Each takes a few seconds at most. Work that grew with the square of its size would take minutes.
const limits = tasks.Limits { cpu: :total(60s) }

fn measure(
  title: Str,
  group_count: Int,
  make: concurrent fn() -> Varying<Int> fails varying.BadName,
) {
  start = Clock.monotonic()
  found = tasks.isolated(limits, f: () => make().groups().size) catch tasks.StopReport(report) {
    panic("{title}: {report}")
  }

  if found != group_count { panic("{title}: {found} groups") }
  Console.print("{(Clock.monotonic() - start).ms()} ms: {title}")
}

fn main() {
  measure("14 choices of 2, all outcomes different", 16_384, () => fold(14, 2, (a, b) => a * 2 + b))
  measure("13 choices of 3, all different", 1_594_323, () => fold(13, 3, (a, b) => a * 3 + b))
  measure("a sum of 200 choices of 2", 201, () => fold(200, 2, (a, b) => a + b))
  measure("the largest of 1,000 choices of 3", 3, () => fold(1000, 3, (a, b) => max(a, b)))
  measure("1 choice of 200,000", 200_000, () => fold(1, 200_000, (a, b) => a + b))
  measure("flat_map to 512 different values of up to 512 outcomes", 512, () => {
    number = fold(18, 2, (a, b) => a * 2 + b)
    low = number.map(n => n % 512)
    number.map(n => n / 512).flat_map(high => low.map(n => max(n, high)))
  })

  measure("flat_map from 524,288 outcomes to one value of as many", 524_288, () => {
    number = fold(19, 2, (a, b) => a * 2 + b)
    number.flat_map(_ => number)
  })

  measure_space_checks()
  measure_repeats(1, 700_000)
  measure_repeats(2, 850)
  measure_repeats(18, 2)
}

// Each operation that checks its values' spaces, with many small values from one large space.
fn measure_space_checks() {
  size = 200_000
  space = space_of(1, size)
  measure("nest with 200,000 constant branches", size, () => {
    space.nest("c0", List.filled_by(size, option => ("o{option}", space.constant(option))))
  })

  position = space.branch("c0", List.filled_by(size, option => ("o{option}", option)))
  measure("flat_map to as many constants", size, () => position.flat_map(n => space.constant(n)))
  measure("flat_map that fails in all but one", 2, () => {
    position.flat_map(n => if n == 0 { space.constant(n) } else { fail varying.NoFailure {} })
  })

  measure("as many combines of constants", 1, () => {
    var total = space.constant(0)
    for n in 0..size { total = total.combine(space.constant(n), (a, b) => a + b) }
    total
  })
}

// A function for `flat_map` that keeps returning a few large values, however alike those are.
fn measure_repeats(choice_count: Size, option_count: Size) {
  number = fold(choice_count, option_count, (a, b) => a * option_count + b)
  size = option_count.pow(choice_count)
  title = "flat_map from {choice_count} of {option_count} options, to two values by turns"

  negated = number.map(n => -n)
  measure("{title}, with other outcomes in the same places", size, () => {
    number.flat_map(n => if n % 2 == 0 { number } else { negated })
  })

  // These only part in their last scenarios, so telling them apart by reading them is slow.
  first = number.map(n => if n == size - 1 { 0 } else { n })
  second = number.map(n => if n == size - 1 { 1 } else { n })
  measure("{title}, with the same outcomes in other places", size - 1, () => {
    number.flat_map(n => if n % 2 == 0 { first } else { second })
  })
}
