import system { FakeLog, FakeStdout }

test "the demo catches the overdraft, and clears the mended program" {
  var stdout = FakeStdout.new()
  code = with Console = edit stdout, Log = FakeLog.new() { main() }
  printed = stdout.out.utf8_lossy()
  expect code == 0
  expect printed.contains("ann's withdraw did not act as one step")
    and printed.contains("leaves -40")
  expect printed.ends_with("All 2 schedules have a serial order.\n")
}
