import system { FakeLog, FakeStdout }

test "the demo finds each of the three mistakes, and passes the mended builder" {
  var stdout = FakeStdout.new()
  code = with Console = edit stdout, Log = FakeLog.new() { main() }
  expect code == 0
  printed = stdout.out.utf8_lossy()
  expect printed.lines().filter(line => line.contains(" with ")) == [
    `  missing escape with name = "'"`,
    `  double escape with city = "'"`,
    `  lost characters with note = ";"`,
  ]

  expect printed.count(": FAILED") == 3 and printed.count(": passed") == 3
}
