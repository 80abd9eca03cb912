// Numbers different keys from 0, in the order that they're first seen.

pub type Numbering<K: Key + Owned> { keys: Set<K> }

pub fn Numbering.new() -> Numbering<K> { Numbering { keys: Set() } }

pub fn Numbering.size(self) -> Size { @keys.size }

pub fn Numbering.number(edit self, take key: K) -> Size {
  if @keys.position(key) is some(number) { return number }
  @keys.put(key)
  @keys.size - 1
}

// Returns the keys, each at its number.
pub fn Numbering.into_list(take self) -> List<K> { (take @keys).into_list() }
