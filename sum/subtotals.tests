test "amounts add up, and the first failure wins on either side" {
  expect Part.whole(2).plus(:whole(-5)) == :whole(-3)
  expect Part.float(F64(0.5).bits()).plus(:float(F64(2).bits())) == :float(F64(2.5).bits())

  later = each(Part.nothing, Part.whole(1), Part.failed(4))
  expect Part.failed(3).plus(later) == :failed(3) and later.plus(:failed(3)) == :failed(3)
}

test "nothing leaves even -0.0 as it is" {
  zero = Part.float((-0.0).bits())
  expect zero.plus(:nothing) == zero and Part.nothing.plus(zero) == zero
}

test "each line goes to its own choice's subtotal" {
  var subtotals = Subtotals(3)
  subtotals.add(2, [:whole(1), :failed(0)])
  subtotals.add(none, [:whole(100)])
  subtotals.add(0, [:whole(7), :whole(8), :nothing])
  subtotals.add(2, [:whole(10), :failed(1)])
  subtotals.add(none, [:whole(200)])
  expect subtotals.fixed == :whole(300)
  expect subtotals.by_choice == [[:whole(7), :whole(8), :nothing], [], [:whole(11), :failed(0)]]
}

test "a choice whose lines cancel out has no subtotal" {
  var subtotals = Subtotals(1)
  subtotals.add(0, [:whole(100), :whole(80)])
  subtotals.add(0, [:whole(5), :whole(25)])
  expect subtotals.fixed == :whole(105) and subtotals.by_choice[0].is_empty()
}
