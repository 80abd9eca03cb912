import big
import time

fn is_same<T: Identifiable>(a: T, b: T) -> Bool { identity_of(a) == identity_of(b) }

type Usd = Decimal(2)
type Code = distinct Text
type Tree = leaf(Int) | bare | node(List<Tree>)

data Numbers { a: u8, b: u16, c: u32, d: u64, e: i8, f: i16, g: i32, h: i128, i: Int, j: Usd }
data Others { a: Bool, b: Char, c: Text?, d: Code, e: [u8; 2], f: Tree, g: Duration, h: Moment }

test "a value has its own identity, wherever it differs" (
  x: (Numbers, Others),
  y: (Numbers, Others),
) {
  (n, o) = x
  (m, p) = y
  for changed in [
    Numbers { ..n, a: m.a },
    Numbers { ..n, b: m.b },
    Numbers { ..n, c: m.c },
    Numbers { ..n, d: m.d },
    Numbers { ..n, e: m.e },
    Numbers { ..n, f: m.f },
    Numbers { ..n, g: m.g },
    Numbers { ..n, h: m.h },
    Numbers { ..n, i: m.i },
    Numbers { ..n, j: m.j },
  ] {
    expect is_same(n, changed) == (n == changed)
  }

  for changed in [
    Others { ..o, a: p.a },
    Others { ..o, b: p.b },
    Others { ..o, c: p.c },
    Others { ..o, d: p.d },
    Others { ..o, e: p.e },
    Others { ..o, f: p.f },
    Others { ..o, g: p.g },
    Others { ..o, h: p.h },
  ] {
    expect is_same(o, changed) == (o == changed)
  }
}

test "neighboring parts don't run together" {
  expect not is_same<(Text, Text)>(("ab", "c"), ("a", "bc"))
  expect not is_same<List<List<u8>>>([[1], []], [[], [1]])
  expect not is_same<(u8?, u8?)>((1, none), (none, 1))
  expect not is_same((Set.of([1]), Set<Int>()), (Set<Int>(), Set.of([1])))
  expect not is_same(
    (Map.of_pairs([(1, 1)]), Map<Int, Int>()),
    (Map<Int, Int>(), Map.of_pairs([(1, 1)])),
  )

  var one = Deque<Int>()
  one.push_back(1)
  expect not is_same((one, Deque<Int>()), (Deque<Int>(), one))
}

test "floats are compared by their bits" {
  expect not is_same(0.0, -0.0) and not is_same(F32(0.0), F32(-0.0))
  expect is_same(0.0 / 0.0, 0.0 / 0.0)
}

test "a Map's order counts, and a SortedMap has only one" {
  expect is_same(Map.of_pairs([(1, 2), (3, 4)]), Map.of_pairs([(1, 2), (3, 4)]))
  expect not is_same(Map.of_pairs([(1, 2), (3, 4)]), Map.of_pairs([(3, 4), (1, 2)]))
  expect not is_same(Map.of_pairs([(1, 2)]), Map.of_pairs([(1, 3)]))
  expect not is_same(Set.of([1, 2]), Set.of([2, 1]))

  var up = sorted.SortedMap<Int, Int>(), down = sorted.SortedMap<Int, Int>()
  for n in 0..3 {
    _ = up.put(n, 0)
    _ = down.put(2 - n, 0)
  }

  expect is_same(up, down)
  _ = down.put(1, 1)
  expect not is_same(up, down)
}

test "wide numbers, dates and shared values have identities" {
  expect not is_same(i128(1) << 64, i128(1) << 65)
  expect not is_same(big.Nat.from_u64(1), big.Nat.from_u64(2))
  expect not is_same(time.Date.of(2027, 1, 7), time.Date.of(2027, 1, 8))
  expect is_same(Frozen.of(1), Frozen.of(1)) and not is_same(Box.of(1), Box.of(2))
}
