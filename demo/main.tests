import system { FakeLog, FakeStdout }

test "the demo prints what README.md shows" {
  var stdout = FakeStdout.new()
  code = with Console = edit stdout, Log = FakeLog.new() { main() }
  expect code == 0
  expect stdout.out.utf8_lossy().lines() == [
    "Change debt from 12000 to 9999, job from temporary to permanent (cost 10001)",
    "Change income from 38000 to 50000, debt from 12000 to 9999 (cost 26001)",
    "Change job from temporary to permanent, home from rent to own (cost 68000)",
  ]
}
