// Sums in a space of eight scenarios, which are few enough to work out by hand.

import varying { BadName, Identifiable, Space, Varying }

data NoQuote {}

fn space() -> Space<NoQuote> {
  Space<NoQuote>.new([
    ("office", ["stay", "move"]),
    ("hiring", ["none", "one"]),
    ("logo", ["red", "blue"]),
  ])
}

fn summary<T: Identifiable + Copy + Owned + Shown>(total: Varying<T, NoQuote>) -> List<Text> {
  total.groups().map(group => match group.outcome {
    :ok(amount) => "{amount} in {group.count}"
    :failed(_) => "no quote in {group.count}"
  })
}

fn rent() -> Varying<Int, NoQuote> { space().branch("office", [("stay", 100), ("move", 80)]) }

test "floats add up with a failure and a settled line" {
  total = space().sum([
    space().branch("office", [("stay", 0.5), ("move", 1.25)]),
    space()
      .branch("hiring", [("none", false), ("one", true)])
      .map(is_quoted => if is_quoted { 2.0 } else { fail NoQuote {} }),
    space().branch("logo", [("red", 0.25), ("blue", 4.0)]).settle([("logo", "blue")]),
  ])

  expect summary(total) == ["no quote in 2", "6.5 in 1", "7.25 in 1"]
  expect total.relevant_choices() == ["office", "hiring"]
}

test "a choice's subtotal needn't fit an Int" {
  most = Int.max_value()
  cost = space().branch("office", [("stay", most), ("move", most - 1)])
  refund = space().branch("hiring", [("none", -most), ("one", 2 - most)])
  expect summary(space().sum([cost, cost, refund, refund]))
    == ["0 in 2", "4 in 2", "-2 in 2", "2 in 2"]
}

test "lines that share no scenario add up to nothing, however large they are" {
  total = space().sum([
    rent().settle([("office", "stay")]),
    space().constant(Int.max_value()),
    rent().settle([("office", "move")]),
  ])

  expect total.scenario_count().is_zero()
  expect total.groups().is_empty() and total.relevant_choices().is_empty()
  expect total.pick([]) fails BadName.ruled_out
}

test "a line on two choices can be added with the others, or to their total" {
  wages = space().branch("hiring", [("none", 200), ("one", 240)])
  signs = space().branch("logo", [("red", 5), ("blue", 7)])
  grant = rent().combine(wages, (a, b) => if a == 80 and b == 240 { -20 } else { 0 })
  total = each(
    space().sum([rent(), wages, signs, grant]),
    space().sum([space().sum([rent(), wages, signs]), grant]),
  )

  expect summary(total) == ["305 in 2", "307 in 2", "345 in 1", "347 in 1", "285 in 1", "287 in 1"]
}
