import system { FakeLog, FakeStdout }

test "the demo shares, copies, joins and compares" {
  var stdout = FakeStdout.new()
  code = with Console = edit stdout, Log = FakeLog.new() { main() }
  expect code == 0
  expect stdout.out.utf8_lossy().lines() == [
    "Groups for 1001 new elements: 2",
    "After setting the padding that they had: 2",
    "After setting another: 1002",
    "After joining: 3",
    "The menu's cursor changed. An item needs: nothing",
    "The menu's color changed. An item needs: repaint",
    "The menu's font-size changed. An item needs: geometry",
    "The menu's padding changed. An item needs: nothing",
  ]
}
