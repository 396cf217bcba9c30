import system { FakeLog, FakeStdout }

test "the miner gets through the cliff, and the shell stops at the roof" {
  var stdout = FakeStdout.new()
  code = with Console = edit stdout, Log = FakeLog.new() { main() }
  expect code == 0

  printed = stdout.out.utf8_lossy()
  expect printed.lines()[..3] == [
    "The miner dug out 74 pixels.",
    "The shell hit a slope of 0 degrees at (16, 1).",
    "It blew away 5 pixels.",
  ]
}
