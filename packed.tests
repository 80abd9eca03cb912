test "each list is read back as it was given" (lists: List<List<u8>>) {
  packed = Packed<u8>.of(lists)
  expect List.filled_by(packed.size(), at => copy packed.at(at)) == lists
}

test "it matters where one list ends and the next starts" {
  expect Packed<u8>.of([[1, 2], [3]]) == Packed<u8>.of([[1, 2], [3]])
  expect Packed<u8>.of([[1, 2], [3]]) != Packed<u8>.of([[1], [2, 3]])
    and Packed<u8>.of([[1], []]) != Packed<u8>.of([[1]])
}
