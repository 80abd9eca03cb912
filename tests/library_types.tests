// Library types with private fields, which a user can't give a line.

import time
import varying { Space }

data Delivery { due: time.Timestamp }

fn timestamp(text: Str) -> time.Timestamp { time.Timestamp.read(text) else panic("it's valid") }

test "a record that holds a timestamp can vary" {
  soon = Delivery { due: timestamp("2027-01-07T12:00:00Z") }
  later = Delivery { due: timestamp("2027-01-07T12:00:00.000000001Z") }
  delivery = Space.new([("supplier", ["acme", "bolt", "core"])])
    .branch("supplier", [("acme", soon), ("bolt", later), ("core", soon)])
  expect delivery.groups().size == 2 and delivery.pick([("supplier", "bolt")]) == later
}

// Saving one of these rounds it, which mustn't make two of them one outcome.
pub type Price { cents: Int }
pub Price is varying.Identifiable { may read }

pub Price is StandIn {
  fn stand_in(self) -> Int { @cents / 100 }
  fn from_stand_in(take whole: Int) -> Price? { Price { cents: whole * 100 } }
}

test "a type's own line comes before its stand-in" {
  price = Space.new([("shop", ["near", "far"])])
    .branch("shop", [("near", Price { cents: 199 }), ("far", Price { cents: 101 })])
  expect price.pick([("shop", "far")]).cents == 101
}
