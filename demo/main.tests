import system { FakeLog, FakeStdout }

test "the demo reports on the budget" {
  var stdout = FakeStdout.new()
  code = with Console = edit stdout, Log = FakeLog.new() { main() }
  expect code == 0
  expect stdout.out.utf8_lossy().lines() == [
    "The budget depends on: office, new city, supplier, hiring",
    "6 scenarios cost 355k",
    "4 scenarios cost 395k",
    "8 scenarios cost 335k",
    "8 scenarios cost 375k",
    "2 scenarios cost 315k",
    "4 scenarios fail: Bolt doesn't deliver to Hull",
    "Moving to York, with Bolt and one more person, costs 355k",
  ]
}
