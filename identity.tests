import big
import bitset { BitSet }
import idmap { IdMap }

fn is_same<T: Identifiable>(a: T, b: T) -> Bool { identity_of(a) == identity_of(b) }

type Usd = Decimal(2)
type Code = distinct Text
type Tree = leaf(Int) | bare | node(List<Tree>)

data Numbers { a: u8, b: u16, c: u32, d: u64, e: i8, f: i16, g: i32, h: i128, i: Int, j: Usd }
data Others { a: Bool, b: Char, c: Text?, d: Code, e: [u8; 2], f: Tree, g: Duration, h: Moment }

test "a value has its own identity, wherever it differs" (
  x: (Numbers, Others),
  y: (Numbers, Others),
) {
  (n, o) = x
  (m, p) = y
  for changed in [
    Numbers { ..n, a: m.a },
    Numbers { ..n, b: m.b },
    Numbers { ..n, c: m.c },
    Numbers { ..n, d: m.d },
    Numbers { ..n, e: m.e },
    Numbers { ..n, f: m.f },
    Numbers { ..n, g: m.g },
    Numbers { ..n, h: m.h },
    Numbers { ..n, i: m.i },
    Numbers { ..n, j: m.j },
  ] {
    expect is_same(n, changed) == (n == changed)
  }

  for changed in [
    Others { ..o, a: p.a },
    Others { ..o, b: p.b },
    Others { ..o, c: p.c },
    Others { ..o, d: p.d },
    Others { ..o, e: p.e },
    Others { ..o, f: p.f },
    Others { ..o, g: p.g },
    Others { ..o, h: p.h },
  ] {
    expect is_same(o, changed) == (o == changed)
  }
}

test "neighboring parts don't run together" {
  expect not is_same<(Text, Text)>(("ab", "c"), ("a", "bc"))
  expect not is_same<List<List<u8>>>([[1], []], [[], [1]])
  expect not is_same<(u8?, u8?)>((1, none), (none, 1))
  expect not is_same((Set.of([1]), Set<Int>()), (Set<Int>(), Set.of([1])))
  expect not is_same(
    (Map.of_pairs([(1, 1)]), Map<Int, Int>()),
    (Map<Int, Int>(), Map.of_pairs([(1, 1)])),
  )

  var one = Deque<Int>()
  one.push_back(1)
  expect not is_same((one, Deque<Int>()), (Deque<Int>(), one))
}

test "floats are compared by their bits" {
  expect not is_same(0.0, -0.0) and not is_same(F32(0.0), F32(-0.0))
  expect is_same(0.0 / 0.0, 0.0 / 0.0)
}

test "a Map's order counts, and a SortedMap has only one" {
  expect is_same(Map.of_pairs([(1, 2), (3, 4)]), Map.of_pairs([(1, 2), (3, 4)]))
  expect not is_same(Map.of_pairs([(1, 2), (3, 4)]), Map.of_pairs([(3, 4), (1, 2)]))
  expect not is_same(Map.of_pairs([(1, 2)]), Map.of_pairs([(1, 3)]))
  expect not is_same(Set.of([1, 2]), Set.of([2, 1]))

  var up = sorted.SortedMap<Int, Int>(), down = sorted.SortedMap<Int, Int>()
  for n in 0..3 {
    _ = up.put(n, 0)
    _ = down.put(2 - n, 0)
  }

  expect is_same(up, down)
  _ = down.put(1, 1)
  expect not is_same(up, down)
}

test "wide numbers, dates and shared values have identities" {
  expect not is_same(i128(1) << 64, i128(1) << 65)
  expect not is_same(big.Nat.from_u64(1), big.Nat.from_u64(2))
  expect not is_same(time.Date.of(2027, 1, 7), time.Date.of(2027, 1, 8))
  expect is_same(Frozen.of(1), Frozen.of(1)) and not is_same(Box.of(1), Box.of(2))
}

// No value's identity is another's, or the start of another's. So the values stay apart, whatever
// part comes after them.
fn expect_all_apart<T: Identifiable>(values: [T]) {
  identities = values.map(value => identity_of(value).bytes)
  for i, first in identities {
    for j, second in identities { expect second.starts_with(first) == (i == j) }
  }
}

// Makes a value from some bits, and from each way to flip one of them.
fn expect_each_bit_counts<T: Identifiable + Owned>(bits: u64, width: Size, make: fn(u64) -> T) {
  expect_all_apart(List.filled_by(width + 1, at => {
    make(if at == width { bits } else { bits ^ (u64(1) << at) })
  }))
}

data Graph { nodes: List<Text> }
type NodeId = index of Graph.nodes

test "every bit of a whole number counts" (bits: u64) {
  expect_each_bit_counts(bits, 8, n => u8.wrap(n))
  expect_each_bit_counts(bits, 16, n => u16.wrap(n))
  expect_each_bit_counts(bits, 32, n => u32.wrap(n))
  expect_each_bit_counts(bits, 64, n => n)
  expect_each_bit_counts(bits, 8, n => i8.wrap(n))
  expect_each_bit_counts(bits, 16, n => i16.wrap(n))
  expect_each_bit_counts(bits, 32, n => i32.wrap(n))
  expect_each_bit_counts(bits, 64, n => Int.wrap(n))
  expect_each_bit_counts(bits, 64, n => i128(n))
  expect_each_bit_counts(bits, 64, n => i128(Int.wrap(n)) << 64)
  expect_each_bit_counts(bits, 64, n => Usd.units(Int.wrap(n)))
  expect_each_bit_counts(bits, 32, n => NodeId(u32.wrap(n)))
}

test "every bit of a float counts" (bits: u64) {
  // With two bits of the exponent clear, no flip makes a NaN. Those are all one value.
  expect_each_bit_counts(bits & ~(u64(3) << 60), 64, n => F64.from_bits(n))
  expect_each_bit_counts(bits & ~(u64(3) << 28), 32, n => F32.from_bits(u32.wrap(n)))
}

test "every bit of a time or a character counts" {
  expect_each_bit_counts(0, 58, n => 1us * Int(n))
  expect_each_bit_counts(0, 58, n => Moment.epoch() + 1us * Int(n))
  expect_all_apart([-1us, 1us])
  expect_each_bit_counts(0, 21, n => Char.of(u32(n)) else panic("each power of two is a Char"))
}

// Returns every list of up to three of the items.
fn short_lists<T: Copy + Owned>(items: [T]) -> List<List<T>> {
  var lists: List<List<T>> = [[]]
  for at in 0..1 + items.size + items.size * items.size {
    for item in items { lists.push(lists[at] + [item]) }
  }

  lists
}

test "every item of a sequence counts, and so does its place" {
  lists = short_lists<u8>([0, 1, 2])
  expect_all_apart(lists)
  expect_all_apart(lists.map(list => Deque.of(list)))
  expect_all_apart(lists.filter_map(list => if list is [a, b, c] { [a, b, c] } else { none }))
  expect_all_apart(lists.filter_map(list => if list is [a, b, c] { (a, b, c) } else { none }))
  expect_all_apart(short_lists<Text>(["a", "A", " ", "é"]).map(letters => letters.join("")))
  expect_all_apart(short_lists<u8?>([none, 0, 1]))
  expect_all_apart(short_lists<Bool>([false, true]))
  expect_all_apart(short_lists<Tree>([:bare, :leaf(0), :leaf(1), :node([]), :node([:bare])]))
}

test "every key of a set counts" {
  lists = short_lists<u8>([0, 1, 2]).filter(keys => Set.of(keys).size == keys.size)
  expect_all_apart(lists.map(keys => Set.of(keys)))
  expect_all_apart(lists.filter(keys => keys.is_sorted()).map(keys => sorted.SortedSet.of(keys)))
}

test "every key and value of a map counts" {
  lists = short_lists<(u8, u8)>([(0, 0), (0, 1), (1, 0), (1, 1), (2, 0), (2, 1)])
    .filter(pairs => Map.of_pairs(pairs).size == pairs.size)
  expect_all_apart(lists.map(pairs => Map.of_pairs(pairs)))
  expect_all_apart(lists.filter(pairs => pairs.is_sorted()).map(pairs => {
    var map = sorted.SortedMap<u8, u8>()
    for (key, value) in pairs { _ = map.put(key, value) }
    map
  }))
}

test "how a collection was built doesn't count" {
  var deque = Deque.of([2, 3, 4])
  _ = deque.pop_back()
  deque.push_front(1)
  expect is_same(deque, Deque.of([1, 2, 3]))

  var map = Map.of_pairs([(1, 0), (5, 6), (3, 4)])
  _ = map.swap_remove(5)
  map[1] = 2
  expect is_same(map, Map.of_pairs([(1, 2), (3, 4)]))
  expect is_same(sorted.SortedSet.of([2, 1, 2]), sorted.SortedSet.of([1, 2]))
}

test "every bit of a library's number or generator counts" (bits: u64) {
  expect_each_bit_counts(bits, 16, n => half.F16.from_bits(u16.wrap(n)))
  expect_each_bit_counts(bits, 16, n => half.BF16.from_bits(u16.wrap(n)))
  expect_each_bit_counts(bits, 64, n => BitSet.of_words([n]))
  expect_each_bit_counts(bits, 64, n => random.new(i128(n)))
}

test "half-precision NaNs stay apart, since their bits show" {
  expect_all_apart([0x7c01, 0x7c02, 0xfe00].map(bits => half.F16.from_bits(u16(bits))))
  expect_all_apart([0x7f81, 0x7f82, 0xffc0].map(bits => half.BF16.from_bits(u16(bits))))
}

test "every part of a library's type counts" {
  expect_all_apart(
    [
      "2027-01-07T12:00:00Z",
      "2027-01-07T12:00:00.000000001Z",
      "2027-01-07T12:00:01Z",
      "1927-01-07T12:00:00Z",
    ].map(text => time.Timestamp.read(text) else panic("it's valid"))
  )

  expect_all_apart(
    [
      `{}`,
      `[]`,
      `{"a": 1}`,
      `{"b": 1}`,
      `{"a": 1.0}`,
      `{"a": "1"}`,
      `{"a": 1, "b": 2}`,
      `{"b": 2, "a": 1}`,
      `{"a": {"b": 2}}`,
    ].map(text => json.Tree.read_json(text) else panic("it's valid"))
  )

  urls: List<Url> = ["/a", "/a/", "/a?b", "/A"]
  expect_all_apart(urls)

  // Items that rank alike stay where they were pushed, and `unordered` shows that.
  expect_all_apart(short_lists<u8>([0, 1, 2]).map(items => {
    var heap = Heap<u8>()
    for item in items { heap.push(item, (_, _) => false) }
    heap
  }))

  // The first two only part once the 1 is taken away again.
  expect_all_apart([[1.0, 0.0], [1.0, 1e-30], [2.0, 0.0]].map(terms => {
    var sum = math.ExactSum()
    sum.add_all(terms)
    sum
  }))
}

test "an IdMap's ids count, and so does the next one that it would give" {
  var first = IdMap<u8>(), second = IdMap<u8>()
  _ = second.remove(second.add(7))
  expect not is_same(first, second)
  expect not is_same(first.add(7), second.add(7)) and not is_same(first, second)
}

test "IdMaps with one identity go on to give the same ids" {
  // Each of these starts with three values, and then removes some, or adds one for a 3.
  maps = short_lists<u8>([0, 1, 2, 3]).map(steps => {
    var map = IdMap<u8>()
    ids = List.filled_by(3, _ => map.add(0))
    for step in steps {
      if step == 3 { _ = map.add(0) } else { _ = map.remove(ids[step]) }
    }

    map
  })

  for first in maps {
    for second in maps {
      if is_same(first, second) { expect ids_after_adding(first) == ids_after_adding(second) }
    }
  }
}

fn ids_after_adding(take map: IdMap<u8>) -> List<u64> {
  for _ in 0..4 { _ = map.add(0) }
  map.ids().map(id => id.number())
}

test "how a library's type was built doesn't count" {
  var bits = BitSet.of([1, 500])
  bits.remove(500)
  expect is_same(bits, BitSet.of([1])) and bits.key() == BitSet.of([1]).key()
  expect is_same(
    time.Timestamp.read("2027-01-07T12:00:00Z"),
    time.Timestamp.read("2027-01-07T13:00:00.0+01:00"),
  )
}
