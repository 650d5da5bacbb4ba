// Checks that fitting's cuts stay where they are.

import pathprofile { FlowGraph, Numbering }
import ../samples { row_traffic, skip_edges, skips, tree_and_row }

// The next three tests record the cuts that fitting chooses today, so that a change which isn't
// meant to move them can't. Users aren't promised these cuts, so a better rule may update them.
test "30 stages that can be skipped get the recorded cuts" {
  close = List.filled(30, 3) + List.filled(29, 1)
  numbering = Numbering.fitted(skips(30), 500, traffic: each(none, some(close)))
  expect numbering.route_count() == 435
  expect numbering.cut_edges() == [1, 10, 19, 30, 31, 39, 40, 48, 49]

  lopsided = Numbering.fitted(skips(30), 500, traffic: List.filled(30, 99) + List.filled(29, 1))
  expect lopsided.route_count() == 459
  expect lopsided.cut_edges() == List.filled_by(26, at => 30 + at)
}

test "30 stages with a loop and a named edge get the recorded cuts" {
  graph = FlowGraph(31, skip_edges(30, 2) + [(20, 8)], 0, [30])
  numbering = Numbering.fitted(graph, 500, cuts: [3])
  expect numbering.route_count() == 486
  expect numbering.cut_edges() == [3, 9, 19, 38, 39, 48, 49, 59]
}

test "a tree beside a row gets the recorded cuts" {
  blind = Numbering.fitted(tree_and_row(), 1024)
  expect blind.route_count() == 832 and blind.cut_edges() == [1033, 1034, 1047, 1048]

  traffic = List.filled(1023, 1) + row_traffic(20, 99, 1)
  guided = Numbering.fitted(tree_and_row(), 1024, traffic: traffic)
  expect guided.route_count() == 920
  expect guided.cut_edges() == List.filled_by(16, at => 1024 + 2 * at)
}
