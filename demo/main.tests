import system { FakeLog, FakeStdout }

test "the demo shows a phrase being deleted, and ends with the whole text" {
  var stdout = FakeStdout.new()
  code = with Console = edit stdout, Log = FakeLog.new() { main() }
  printed = stdout.out.utf8_lossy()
  expect code == 0
  expect printed.contains("dollars  Meet at 5:30.[ Bring $20]\n")
  expect printed.contains("that     Meet at 5:30.[]\n")
  expect printed.ends_with("\n\nMeet at 5:30. Lunch is on me :-)\n")
}
