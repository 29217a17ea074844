import system { FakeLog, FakeStdout }

test "the demo finds the clash, and its delay clears it" {
  var stdout = FakeStdout.new()
  code = with Console = edit stdout, Log = FakeLog.new() { main() }
  expect code == 0
  expect stdout.out.utf8_lossy().lines() == [
    "As planned: unsafe",
    "  closest: left gripper and right gripper, 20.5 mm at 1.76 s",
    "  first unsafe: 1.68006 s to 1.91994 s",
    "  unresolved: 1.67979 s to 1.68006 s",
    "  unresolved: 1.91994 s to 1.92022 s",
    "With the second arm 0.25 s late: clear",
    "  closest: left gripper and right gripper, 25.6 mm at 1.93 s",
  ]
}
