import big { Nat }
import varying { Description, Descriptions, Space }

import ./budget { total }

// Writes out some descriptions, as in "stay Acme one (4); more".
fn shown(found: Descriptions) -> Text {
  var parts = found.listed.map(description => {
    "{description.options.map(pair => pair.1).join(" ")} ({description.count})"
  })

  if found.has_more { parts.push("more") }
  parts.join("; ")
}

test "a description names just the choices that lead to an outcome" {
  options: List<(Text, Text)> = [("office", "stay"), ("supplier", "Acme"), ("hiring", "one")]
  expect total().describe(:ok(395), 10)
    == Descriptions { listed: [Description { options, count: Nat.from_u64(4) }], has_more: false }
  expect shown(total().describe(:failed(:no_delivery), 10)) == "move Hull Bolt (4)"
  expect shown(total().describe(:ok(375), 10)) == "stay Bolt one (4); move Acme one (4)"
  expect shown(total().describe(:ok(1), 10)) == ""
}

test "there are only more if the limit left some out" {
  expect shown(total().describe(:ok(375), 0)) == "more"
  expect shown(total().describe(:ok(375), 1)) == "stay Bolt one (4); more"
  expect shown(total().describe(:ok(375), 2)) == "stay Bolt one (4); move Acme one (4)"
  expect shown(total().describe(:ok(1), 0)) == ""
}

test "only remaining scenarios are described" {
  moved = total().settle([("office", "move")])
  expect shown(moved.describe(:ok(375), 10)) == "move Acme one (4)"
  expect shown(moved.describe(:ok(395), 10)) == ""
}

test "an outcome that every scenario has needs no names" {
  expect shown(total().recover(_ => 0).map(_ => 7).describe(:ok(7), 1)) == " (32)"
  expect shown(Space.new([]).constant(7).describe(:ok(7), 1)) == " (1)"
}

test "the heads of 200 coins can be described and narrowed" {
  set_time_limit(120s)
  coins = List.filled_by(200, n => "coin {n}")
  space = Space.new(coins.map(coin => (coin, ["tails", "heads"].map(side => Text(side)))))
  var heads = space.constant(0)
  for coin in coins {
    heads = heads.combine(space.branch(coin, [("tails", 0), ("heads", 1)]), (a, b) => a + b)
  }

  options = List.filled_by(200, n => (coins[n], Text(if n < 100 { "tails" } else { "heads" })))
  expect heads.describe(:ok(100), 1)
    == Descriptions { listed: [Description { options, count: Nat.from_u64(1) }], has_more: true }

  half = heads.narrow(heads.map(n => n == 100))
  expect half.groups().map(group => "{group.outcome.value()} in {group.count}")
    == ["100 in 90548514656103281165404177077484163874504589675413336841320"]
  expect half.relevant_choices().is_empty()

  most = heads.narrow(heads.map(n => n >= 199))
  expect most.groups().map(group => "{group.outcome.value()} in {group.count}")
    == ["199 in 200", "200 in 1"]
  expect most.relevant_choices() == coins
}
