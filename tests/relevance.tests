import varying { Space, Varying }

import ./budget { can_deliver, summary, tied_total, total }

test "a choice that only decides whether a scenario remains isn't relevant" {
  expect total().narrow(can_deliver()).relevant_choices() == ["office", "supplier", "hiring"]
}

test "choices that can only change together aren't relevant" {
  expect summary(tied_total()) == "355 in 4, 395 in 2, 315 in 2"
  expect tied_total().relevant_choices() == ["hiring"]
}

// Each key opens its own doors, and a door gives the same prize to all the keys that open it.
test "one clash is found among many options that otherwise agree" {
  key_count = 6
  coin_count = 7
  keys = List.filled_by(key_count, key => "{key}")
  coins = List.filled_by(coin_count, coin => "coin {coin}")
  var choices: List<(Text, List<Text>)> = [("key", keys)]
  for coin in coins { choices.push((coin, ["tails", "heads"])) }
  space = Space.new(choices)

  var door = space.constant(0)
  for coin in coins {
    door = door.combine(space.branch(coin, [("tails", 0), ("heads", 1)]), (a, b) => a * 2 + b)
  }

  key = space.branch("key", List.filled_by(key_count, at => (keys[at], at)))
  opens = key.combine(door, (k, d) => (d >> k) % 2 == 1)
  expect door.narrow(opens).relevant_choices() == coins

  // Only two keys open these doors, and one of them gets another prize.
  first = each(0..key_count)
  second = each(0..key_count)
  odd_door = (1 << first) | (1 << second) | each(0, 64)
  prize = key.combine(door, (k, d) => if k == first and d == odd_door { -1 } else { d })
  expect prize.narrow(opens).relevant_choices().has("key") == (first != second)
}
