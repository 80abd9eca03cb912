test "hints never change the numbers, even if they mislead" (drawn: List<(u8, u8)>) {
  items = drawn.map(pair => pair.0 % 4)
  expect number_large(items, drawn.map(pair => u64(pair.1 % 3))) == number_all(items)
}
