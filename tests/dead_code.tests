// Checks that edges which the entry doesn't lead to make no difference to fitting.

import pathprofile { FlowGraph, Numbering, TrafficError }
import ../samples { choices, row, row_traffic }

test "a dead edge into a row doesn't move its cuts" {
  with_dead = FlowGraph(9, choices(7) + [(8, 2)], 0, [7])
  expect Numbering.fitted(with_dead, 16).cut_edges() == Numbering.fitted(row(7), 16).cut_edges()
}

test "dead edges into every node don't move the cuts, whatever their traffic" {
  traffic = row_traffic(100, 70, 30) + row_traffic(100, 99, 1)
  without = Numbering.fitted(row(200), 65_536, traffic: traffic)

  graph = FlowGraph(202, choices(200) + List.filled_by(201, node => (201, node)), 0, [200])
  numbering = Numbering.fitted(graph, 65_536, traffic: traffic + List.filled(201, each(0, 1000)))
  expect numbering.cut_edges() == without.cut_edges()
  expect numbering.route_count() == without.route_count()
}

test "a dead edge still needs traffic, which can't be negative" {
  graph = FlowGraph(9, choices(7) + [(8, 2)], 0, [7])
  live = row_traffic(7, 1, 1)
  expect Numbering.fitted(graph, 16, traffic: live) fails TrafficError.wrong_size
  expect Numbering.fitted(graph, 16, traffic: live + [-1]) fails TrafficError.negative(14)
}
