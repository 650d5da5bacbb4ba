import system { FakeLog, FakeStdout }

test "the example prints what README.md says" {
  var stdout = FakeStdout.new()
  code = with Console = edit stdout, Log = FakeLog.new() { main() }
  expect code == 0
  expect stdout.out.utf8_lossy().lines() == [
    "increments [0, 0, 0, 1, 0, 2]",
    "route 1 of 6: [0, 1, 3, 4]",
    "route 3 of 6: [1, 2, 4]",
    "route 5 of 6: [5]",
  ]
}
