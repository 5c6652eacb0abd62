import system { FakeLog, FakeStdout }

test "all of the pipe's heat reaches the cold edge, and the disc is unsolvable" {
  var stdout = FakeStdout.new()
  code = with Console = edit stdout, Log = FakeLog.new() { main() }
  expect code == 0

  printed = stdout.out.utf8_lossy()
  expect printed.contains("An island of 37 cells is unsolvable: it gains 74 W/m")
  expect printed.ends_with("The pipe gives off 1805.73 W/m.\nThe right edge takes 1805.73 W/m.\n")
}
