import ./samples { choices, diamond, graph_with_most_routes, while_loop }

fn Numbering.increments(self) -> List<Int> {
  List.filled_by(@graph.edges.size, edge => @increment(edge))
}

fn Numbering.is_each_cut(self) -> List<Bool> {
  List.filled_by(@graph.edges.size, edge => @is_cut(edge))
}

test "the graph in Ball and Larus's paper has six routes" {
  edges = [(0, 2), (0, 1), (1, 2), (1, 3), (2, 3), (3, 5), (3, 4), (4, 5)]
  numbering = Numbering(FlowGraph(6, edges, 0, [5]))
  expect numbering.route_count() == 6
  expect numbering.increments() == [0, 2, 0, 2, 0, 0, 1, 0]
  expect not numbering.is_each_cut().has(true)
}

test "a loop is cut at the edge that goes back, and its head starts routes too" {
  numbering = Numbering(while_loop())
  expect numbering.is_each_cut() == [false, false, false, false, true, false]
  expect numbering.route_count() == 6
  expect numbering.start_value(0) == 0 and numbering.start_value(1) == 3
  expect numbering.start_value(each(-1, 2, 4, 5)) is none
}

test "a run's sum begins at 0, whichever node is the entry" {
  graph = FlowGraph(3, [(0, 1), (1, 2), (2, 0)], entry: each(0..3), exits: [1])
  expect Numbering(graph).initial_sum() == 0
  expect Numbering.with_cuts(graph, [0, 1]).initial_sum() == 0
  expect Numbering.fitted(graph, 4, traffic: [1, 2, 3]).initial_sum() == 0
}

test "a caller's limit is the most routes that are allowed" {
  expect Numbering(diamond(), max_routes: 2).route_count() == 2
  expect Numbering(diamond(), max_routes: 1) fails TooManyRoutes { limit: 1 }
  expect Numbering(while_loop(), max_routes: 5) fails TooManyRoutes { limit: 5 }
}

test "the order of the edges decides where a loop with two ways in is cut, and so a refusal" {
  rest = [(1, 2), (2, 1), (1, 3), (1, 3)]
  numbering = Numbering(FlowGraph(4, [(0, 1), (0, 2)] + rest, 0, [3]), max_routes: 8)
  expect numbering.cut_edges() == [3] and numbering.route_count() == 7

  swapped = FlowGraph(4, [(0, 2), (0, 1)] + rest, 0, [3])
  expect Numbering(swapped).cut_edges() == [2] and Numbering(swapped).route_count() == 9
  expect Numbering(swapped, max_routes: 8) fails TooManyRoutes { limit: 8 }
}

test "every graph has more routes than a negative limit, even one that has none" {
  limit = each(-1, Int.min_value())
  no_routes = FlowGraph(2, [], 0, [1])
  expect Numbering(no_routes, max_routes: 0).route_count() == 0
  expect Numbering(no_routes, max_routes: limit) fails TooManyRoutes { limit }
  expect Numbering(diamond(), max_routes: limit) fails TooManyRoutes { limit }
}

test "2^63 - 1 routes are numbered, and one more is refused" {
  expect Numbering(graph_with_most_routes()).route_count() == Int.max_value()
  expect Numbering(graph_with_most_routes(extra_edges: [(0, 62)])) fails TooManyRoutes { .. }
}

test "a count that would wrap round to a small one is refused" {
  length = each(63, 64, 200)
  expect Numbering(FlowGraph(length + 1, choices(length), 0, [length])) fails TooManyRoutes { .. }
}

test "too many routes are refused when no one start has too many" {
  // The entry and the loop's head each start 2^62 routes.
  edges = choices(61) + [(62, 0), (61, 0)]
  expect Numbering(FlowGraph(63, edges, 0, [61])).route_count() == 1 << 62
  expect Numbering(FlowGraph(63, edges, 62, [61])) fails TooManyRoutes { .. }
}

test "paths that are on no route don't count toward the limit" {
  unreached = FlowGraph(102, choices(100) + [(101, 100)], entry: 101, exits: [100])
  expect Numbering(unreached).route_count() == 1

  dead_end = FlowGraph(102, choices(100) + [(0, 101)], entry: 0, exits: [101])
  expect Numbering(dead_end).route_count() == 1
}
