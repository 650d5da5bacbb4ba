// Checks that fitting doesn't refuse a graph that some cuts would fit.

import pathprofile { FlowGraph, Numbering }
import ../samples { choices }

// A decision tree with 512 exits, beside a row of 20 choices.
fn tree_and_row() -> FlowGraph {
  tree = List.filled_by(1022, edge => (edge / 2, edge + 1))
  row = choices(20).map(((from, to)) => (1023 + from, 1023 + to))
  exits = List.filled_by(512, leaf => 511 + leaf)
  FlowGraph(1044, tree + [(0, 1023)] + row, 0, exits + [1043])
}

test "a tree beside a row is fitted by a few cuts in the row" {
  graph = tree_and_row()
  limit = each(640, 1024, 1062)
  traffic: List<Int>? = each(none, some(graph.edges.map(_ => 1)))
  numbering = Numbering.fitted(graph, limit, traffic: traffic)
  expect numbering.route_count() <= limit
  expect numbering.cut_edges().size <= 12 and numbering.cut_edges().all(edge => edge > 1022)
}

test "two ways and then three are fitted to five routes" {
  graph = FlowGraph(4, [(0, 1), (1, 2), (1, 2), (2, 3), (2, 3), (2, 3)], 0, [3])
  expect Numbering.fitted(graph, 5).route_count() == 5
}
