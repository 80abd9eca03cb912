// A list of lists, with their items laid end to end.
//
// `==` takes no time on two flat lists that share their memory, as they do when both are reached
// through copies of one Frozen. On nested lists or Maps, it would still go through every item.

pub type Packed<T: Key + Copy + Owned> {
  pub readonly items: List<T>,
  // Where each list starts among the items, and then where the last one ends.
  bounds: List<Size>,
}
  claim @bounds.size > 0 and @bounds[0] == 0 and @bounds[@bounds.size - 1] == @items.size
  claim every at in 0..@bounds.size - 1 { @bounds[at] <= @bounds[at + 1] <= @items.size }

pub fn Packed.new() -> Packed<T> {
  claim result.size() == 0

  Packed { items: [], bounds: [0] }
}

pub fn Packed.of(lists: [List<T>]) -> Packed<T> {
  claim result.lists() == lists

  var packed = Packed<T>()
  for done, list in lists {
    invariant packed.size() == done and every at in 0..done { packed.at(at) == lists[at] }

    packed.push(list)
  }

  packed
}

pub spec fn Packed.lists(self) -> [List<T>] {
  claim result.size == @size() and every at in 0..@size() { result[at] == @at(at) }

  range_list(0, @size()).map(at => @items[@bounds[at]..@bounds[at + 1]])
}

pub fn Packed.size(self) -> Size { @bounds.size - 1 }

pub fn Packed.at(self, at: Size) -> [T] {
  require at < @size()

  @items[@bounds[at]..@bounds[at + 1]]
}

pub fn Packed.push(edit self, list: [T]) {
  spec before = old self

  claim @size() == before.size() + 1 and @at(before.size()) == list
  claim every at in 0..before.size() { @at(at) == before.at(at) }

  @items.extend(list)
  @bounds.push(@items.size)
}

// There's only one way to pack some lists, so `==` says whether two have the same ones.
pub proof fn same_lists_are_equal<T: Key + Copy + Owned>(a: Packed<T>, b: Packed<T>) {
  spec are_same = a.size() == b.size() and (every at in 0..a.size() { a.at(at) == b.at(at) })

  claim are_same == (a == b)

  if are_same { same_start(a, b, a.size()) }
}

proof fn same_start<T: Key + Copy + Owned>(a: Packed<T>, b: Packed<T>, count: Size) {
  require count <= a.size(), count <= b.size(), every at in 0..count { a.at(at) == b.at(at) }
  decreases count

  claim every at in 0..count + 1 { a.bounds[at] == b.bounds[at] }
  claim a.items[..a.bounds[count]] == b.items[..b.bounds[count]]

  if count > 0 { same_start(a, b, count - 1) }
}
