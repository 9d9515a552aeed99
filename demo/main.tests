import system { FakeLog, FakeStdout }

test "the demo prints its matches, a rival and the leftovers" {
  var stdout = FakeStdout.new()
  _ = with Console = edit stdout, Log = FakeLog.new() { main() }
  expect stdout.out.utf8_lossy().lines() == [
    "Certain: P1 = B1 + B2 + B3",
    "Certain: P2 + P3 = B4 + B5 + B6 + B7 + B8, 2 cents short",
    "Contested: P4 = B10 + B11",
    "  or just as well: P4 = B9",
    "Left over: P5, B9",
  ]
}
