import system { FakeLog, FakeStdout }

test "the example prints what README.md says" {
  var stdout = FakeStdout.new()
  code = with Console = edit stdout, Log = FakeLog.new() { main() }
  expect code == 0
  expect stdout.out.utf8_lossy().lines()
    == ["increments [0, 0, -1, 0, 0, 1]", "the sum begins at 1", "route 1", "route 3", "route 5"]
}
