// Checks that a caller's mistake is a panic, and not a wrong answer.

import pathprofile { Numbering, Placement }
import sim
import tasks
import ../samples { while_loop }

// The sum after one more edge.
fn followed(sum: Int, edge: Int) -> Int {
  var next = sum
  _ = Numbering(while_loop()).follow(edit next, edge)
  next
}

test "an edge that isn't there is a panic" {
  sim.allow_panics(4)
  edge = each(-1, 6)
  numbering = Numbering(while_loop())
  placement = Placement(while_loop(), List.filled(6, 0))
  expect tasks.isolated(() => numbering.increment(edge)) fails tasks.StopReport { .. }
  expect tasks.isolated(() => numbering.is_cut(edge)) fails tasks.StopReport { .. }
  expect tasks.isolated(() => followed(0, edge)) fails tasks.StopReport { .. }
  expect tasks.isolated(() => placement.counter_on(edge)) fails tasks.StopReport { .. }
}

test "a misused sum never wraps around" {
  sim.allow_panics(1)
  expect followed(Int.max_value() - 1, 3) == Int.max_value()
  expect tasks.isolated(() => followed(Int.max_value(), 3)) fails tasks.StopReport { .. }
}
