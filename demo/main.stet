// Next year's budget, with five choices still open.

import varying { Space, Varying }

type Problem = no_delivery

Problem is Shown {
  fn text(self) -> Text { "Bolt doesn't deliver to Hull" }
}

fn parts_cost(supplier: Str, city: Str) -> Int fails Problem {
  if supplier == "Bolt" and city == "Hull" { fail :no_delivery }
  if supplier == "Bolt" { 30 } else { 50 }
}

fn budget() -> Varying<Int, Problem> {
  space = Space<Problem>.new([
    ("office", ["stay", "move"]),
    ("new city", ["York", "Hull"]),
    ("supplier", ["Acme", "Bolt"]),
    ("hiring", ["none", "one"]),
    ("logo", ["red", "blue"]),
  ])

  // The new city only matters if the office moves.
  new_city = space.branch("new city", [("York", "York"), ("Hull", "Hull")])
  city = space.nest("office", [("stay", space.constant("Leeds")), ("move", new_city)])
  supplier = space.branch("supplier", [("Acme", "Acme"), ("Bolt", "Bolt")])

  rent = city.map(name => if name == "Leeds" { 100 } else { 80 })
  parts = supplier.combine(city, parts_cost)
  wages = space.branch("hiring", [("none", 200), ("one", 240)])
  signs = space.branch("logo", [("red", 5), ("blue", 5)])

  space.sum([rent, parts, wages, signs])
}

fn main() {
  total = budget()
  Console.print("The budget depends on: {total.relevant_choices().join(", ")}")
  for group in total.groups() {
    match group.outcome {
      :ok(amount) => Console.print("{group.count} scenarios cost {amount}k")
      :failed(problem) => Console.print("{group.count} scenarios fail: {problem}")
    }
  }

  plan =
    total.pick([("office", "move"), ("new city", "York"), ("supplier", "Bolt"), ("hiring", "one")])
  Console.print("Moving to York, with Bolt and one more person, costs {plan}k")
}
