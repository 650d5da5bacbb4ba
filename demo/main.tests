import system { FakeLog, FakeStdout }

test "the demo finds each route that was taken, and each step's count" {
  var stdout = FakeStdout.new()
  code = with Console = edit stdout, Log = FakeLog.new() { main() }
  expect code == 0
  expect stdout.out.utf8_lossy().lines() == [
    "The workflow has 5 routes:",
    "  #0  3x  draft > review > approved > published",
    "  #1  1x  draft > review > legal > approved > published",
    "  #2  0x  draft > review > legal > rejected",
    "  #3  3x  draft > review > draft",
    "  #4  1x  draft > review > rejected",
    "5 counters give the counts of all 8 steps:",
    "  rebuilt  8x  draft > review",
    "  counted  3x  review > approved",
    "  rebuilt  1x  review > legal",
    "  counted  3x  review > draft",
    "  counted  1x  review > rejected",
    "  counted  1x  legal > approved",
    "  counted  0x  legal > rejected",
    "  rebuilt  4x  approved > published",
  ]
}

test "the demo finds the same routes once increments suit the traffic, whichever step is busiest" {
  busiest = each(0..steps.size)
  traffic = List.filled_by(steps.size, step => if step == busiest { 1 } else { 0 })
  numbering = Numbering(workflow())
  expect count_hits(numbering.suited_to(traffic)) == count_hits(numbering)
}
