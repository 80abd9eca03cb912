// Outcomes can share a large Frozen value, and then it should only take memory once.

import tasks
import varying { BadName, Identifiable, Space, Varying }

type Prices = Frozen<List<Int>>
type Problem = unknown(Int)
type Operation = branch | nest | map | combine | flat_map | recover

// There's plenty of room for the results, but not for half of the outcomes to copy the prices.
const limits = tasks.Limits { memory: 8 << 20 }
const size_count = 300

fn prices() -> Prices { Frozen.of(List.filled(10_000, 1)) }

fn size_names() -> List<Text> { List.filled_by(size_count, size => "{size}") }

test "a table that every outcome shares isn't copied for each one" {
  group_count = tasks.isolated(limits, f: () => {
    table = prices()
    sizes = Space.new([("size", size_names())])
      .branch("size", List.filled_by(size_count, size => ("{size}", size)))
    sizes.map(size => (size, table)).groups().size
  })

  expect group_count == size_count
}

test "no operation needs memory for what its outcomes share, wherever that is in them" {
  set_time_limit(120s)
  operation = each(Operation.all)
  table = prices()
  expect_little_memory(operation, size => (size, table))
  expect_little_memory(operation, size => ([table], size))
}

fn expect_little_memory<T: Identifiable + Copy + Owned>(
  operation: Operation,
  make: concurrent fn(Int) -> T,
) {
  expect tasks.isolated(limits, f: () => by_size(operation, make).groups().size) == size_count
}

// Uses one operation to give each size its own outcome.
fn by_size<T: Identifiable + Copy + Owned>(
  operation: Operation,
  make: fn(Int) -> T,
) -> Varying<T, Problem> fails BadName {
  space = Space<Problem>.new([("size", size_names())])
  sizes = space.branch("size", List.filled_by(size_count, size => ("{size}", size)))
  match operation {
    :branch => space.branch("size", List.filled_by(size_count, size => ("{size}", make(size))))
    :nest => {
      space.nest("size", List.filled_by(size_count, size => ("{size}", space.constant(make(size)))))
    }
    :map => sizes.map(size => make(size))
    :combine => sizes.combine(sizes, (size, _) => make(size))
    :flat_map => sizes.flat_map(size => space.constant(make(size)))
    :recover => {
      sizes
        .map(size => if size == 0 { make(0) } else { fail Problem.unknown(size) })
        .recover(problem => match problem {
          :unknown(size) => make(size)
        })
    }
  }
}
