#!/bin/sh
# A type's stand-in can only serve as its identity if it's lossless. Otherwise the build has to stop.
set -eu
mkdir -p tmp

write_program() {
  cat >tmp/lossy.stet <<END
import varying { Space }

pub type Price { cents: Int }

pub Price is StandIn {
  is_lossless = $1
  fn stand_in(self) -> Int { @cents / $2 }
  fn from_stand_in(take units: Int) -> Price? { Price { cents: units * $2 } }
}

fn main() {
  space = Space.new([("shop", ["near", "far"])])
  price = space.branch("shop", [("near", Price { cents: 199 }), ("far", Price { cents: 101 })])
  Console.print("{price.groups().size}")
}
END
}

write_program true 1
[ "$(stet run tmp/lossy.stet)" = 2 ]

write_program false 100
if stet check tmp/lossy.stet >tmp/lossy.log 2>&1; then exit 1; fi
grep -q "stand-in isn't lossless" tmp/lossy.log
rm tmp/lossy.stet tmp/lossy.log
