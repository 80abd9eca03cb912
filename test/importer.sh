#!/bin/sh
# Adds the package to a new program, runs README.md's examples, and proves claims of that program's
# from the package's own.
set -eu
package=$PWD
folder=$(mktemp -d)
trap 'rm -rf "$folder"' EXIT
stet new "$folder/user" tool empty >/dev/null
cd "$folder/user"
stet add "$package" acme/varying >/dev/null 2>&1

# Runs README.md's nth block of code.
run_example() {
  awk -v wanted="$1" '
    /^```stet/ { inside = ++count == wanted; next }
    /^```/ { inside = 0 }
    inside
  ' "$package/README.md" >src/main.stet
  stet run src/main.stet | paste -sd '|' -
}

# The first example has to print just what README.md says that it does.
shown=$(sed -n '/^```text/,/^```$/p' "$package/README.md" | grep -v '^```' | paste -sd '|' -)
[ "$(run_example 1)" = "$shown" ]
[ "$(run_example 2)" = "135|supplier|155 in 4|135 in 2" ]
[ "$(run_example 3)" = "305 in 2|345 in 2" ]
[ "$(run_example 4)" = "4|130|0|move and Acme in 1|move and Core in 1" ]
[ "$(run_example 5)" = "250|0" ]
[ "$(run_example 6)" = "2|0" ]

cat >src/main.stet <<'END'
import acme/varying { Space, Varying }

pub fn is_dear(cost: Varying<Int>) -> Varying<Bool> {
  claim every scenario: List<Int> {
    if cost.is_scenario(scenario) and cost.at(scenario) is :ok(amount) {
      result.at(scenario).is_value(amount > 100)
    }
  }

  cost.map(amount => amount > 100)
}

pub fn total(space: Space, lines: [Varying<Int>]) -> Varying<Int> {
  claim every scenario: List<Int> {
    every line in lines {
      if result.remains(scenario) { line.remains(scenario) }
    }
  }

  space.sum(lines)
}

fn main() {
  space = Space.new([])
  Console.print("{is_dear(total(space, [space.constant(5)])).pick([])}")
}
END
stet prove
