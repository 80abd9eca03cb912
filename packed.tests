fn pack(lists: [List<u8>]) -> Packed<u8> {
  var packed = Packed<u8>()
  for list in lists { packed.push(list) }
  packed
}

test "each list is read back as it was pushed" (lists: List<List<u8>>) {
  packed = pack(lists)
  expect List.filled_by(packed.size(), at => copy packed.at(at)) == lists
}

test "it matters where one list ends and the next starts" {
  expect pack([[1, 2], [3]]) == pack([[1, 2], [3]])
  expect pack([[1, 2], [3]]) != pack([[1], [2, 3]]) and pack([[1], []]) != pack([[1]])
}
