// Outcomes can share a large Frozen value, and then it should only take memory once.

import tasks
import varying { Space, Varying }

type Prices = Frozen<List<Int>>

// There's room for ten times what's needed, but not for a third of the outcomes to copy the prices.
const limits = tasks.Limits { memory: 8 << 20 }
const size_count = 300

fn prices() -> Prices { Frozen.of(List.filled(10_000, 1)) }

fn size_names() -> List<Text> { List.filled_by(size_count, size => "{size}") }

test "a table that every outcome shares isn't copied for each one" {
  group_count = tasks.isolated(limits, f: () => {
    table = prices()
    sizes = Space.new([("size", size_names())])
      .branch("size", List.filled_by(size_count, size => ("{size}", size)))
    sizes.map(size => (size, table)).groups().size
  })

  expect group_count == size_count
}
