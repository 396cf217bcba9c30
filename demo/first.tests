import system { FakeLog, FakeStdout }

test "the first program prints what README.md says" {
  var stdout = FakeStdout.new()
  code = with Console = edit stdout, Log = FakeLog.new() { main() }
  expect code == 0

  printed = stdout.out.utf8_lossy()
  expect printed.lines() == ["pushed to 10, 38", "at 60, 37", "on a slope of 0", "dug 56 pixels"]
}
