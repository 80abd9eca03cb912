// Numbers different keys from 0, in the order that they're first seen.

pub type Numbering<K: Key + Copy + Owned> { keys: Set<K> }

pub fn Numbering.new() -> Numbering<K> {
  claim result.list().size == 0

  Numbering { keys: Set() }
}

pub fn Numbering.size(self) -> Size {
  claim result == @list().size

  @keys.size
}

pub fn Numbering.number(edit self, take key: K) -> Size {
  spec before = (old self).list()

  claim result < @list().size and @list()[result] == old key
  claim if result < before.size { @list() == before } else { @list() == before + [old key] }

  if @keys.position(key) is some(number) { return number }
  @keys.put(key)
  @keys.size - 1
}

// Returns the keys, each at its number.
pub fn Numbering.into_list(take self) -> List<K> {
  claim result == (old self).list()
  claim has_no_repeats(result)

  (take @keys).into_list()
}

pub spec fn Numbering.list(self) -> [K] { @keys.keys() }

// A list's different items, and each item's position among those.
pub data Numbered<K: Owned> { keys: List<K>, numbers: List<Size> }

pub fn number_all<K: Key + Copy + Owned>(items: [K]) -> Numbered<K> {
  claim has_no_repeats(result.keys) and uses_all_below(result.numbers, result.keys.size)
  claim result.numbers.size == items.size
  claim every at in 0..items.size { result.keys[result.numbers[at]] == items[at] }
  claim every key in result.keys { items.has(key) }

  var numbering = Numbering<K>(), numbers = List<Size>()
  for done, item in items {
    invariant numbers.size == done and uses_all_below(numbers, numbering.list().size)
    invariant every at in 0..done { numbering.list()[numbers[at]] == items[at] }

    numbers.push(numbering.number(item))
  }

  Numbered { keys: numbering.into_list(), numbers }
}

// Like `number_all`, for large items that are slow to hash, but quick to compare with themselves.
// An item isn't hashed if it equals the last one that had its hint. Any hints give the right
// answer.
pub fn number_large<K: Key + Copy + Owned>(items: [K], hints: [u64]) -> Numbered<K> {
  require hints.size == items.size

  claim result.numbers.size == items.size
  claim every at in 0..items.size { result.keys[result.numbers[at]] == items[at] }
  claim every key in result.keys { items.has(key) }

  var numbering = Numbering<K>(), numbers = List<Size>(), last_with_hint = Map<u64, Size>()
  for done, item in items {
    invariant numbers.size == done and uses_all_below(numbers, numbering.list().size)
    invariant every at in 0..done { numbering.list()[numbers[at]] == items[at] }

    numbers.push(
      if last_with_hint.put(hints[done], done) is some(last) and items[last] == item {
        numbers[last]
      } else {
        numbering.number(item)
      }
    )
  }

  Numbered { keys: numbering.into_list(), numbers }
}

pub spec fn has_no_repeats<K: Exact + Equal>(keys: [K]) -> Bool {
  every i in 0..keys.size {
    every j in 0..i { keys[i] != keys[j] }
  }
}

// Whether a list has every number from 0 up to `limit`, and no other.
pub spec fn uses_all_below(numbers: [Size], limit: Int) -> Bool {
  (every number in numbers { number < limit }) and every number in 0..limit { numbers.has(number) }
}
