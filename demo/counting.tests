import system { FakeLog, FakeStdout }

test "the example prints what README.md says" {
  var stdout = FakeStdout.new()
  code = with Console = edit stdout, Log = FakeLog.new() { main() }
  expect code == 0
  expect stdout.out.utf8_lossy().lines()
    == ["count edges [2, 3, 5]", "readings [2, 1, 3]", "all counts [3, 3, 2, 1, 3, 3]"]
}
