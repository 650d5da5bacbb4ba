import system { FakeLog, FakeStdout }

test "the example prints what README.md says" {
  var stdout = FakeStdout.new()
  code = with Console = edit stdout, Log = FakeLog.new() { main() }
  expect code == 0
  expect stdout.out.utf8_lossy().lines() == [
    "56173 routes, with 186 edges cut",
    "route 0 takes 101 edges from node 0",
    "route 28435 takes 99 edges from node 101",
  ]
}
