// Checks numbering with named cuts.

import pathprofile { FlowGraph, NoSuchEdge, Numbering, Route, TooManyRoutes }
import random
import ../samples { random_edges, random_graph, random_run, row, tiny_graphs, while_loop }
import ./helpers { check_run, check_same_increments, routes_of }
import ./model { check_against_model }

test "a named edge is cut as well as the one that closes the loop" {
  numbering = Numbering.with_cuts(while_loop(), [1])
  expect numbering.cut_edges() == [1, 4] and numbering.route_count() == 6
  run = [0, 1, 3, 4, 1, 2, 4, 5]
  check_run(numbering, run)
  expect routes_of(numbering, run).map(route => route.edges) == [[0, 1], [3, 4], [1], [2, 4], [5]]
  check_same_increments(numbering, Numbering.with_cuts(while_loop(), [4, 1, 1]))
}

test "naming an edge that doesn't exist is an error, whatever the limit" {
  edge = each(6, -1, Int.min_value(), Int.max_value())
  limit = each(0, 100)
  expect Numbering.with_cuts(while_loop(), [edge], limit) fails NoSuchEdge { edge }
  expect Numbering.with_cuts(while_loop(), [1, edge, 7], limit) fails NoSuchEdge { edge }
}

test "cutting both ways through a choice splits a row in two" {
  numbering = Numbering.with_cuts(row(4), [2, 3])
  expect numbering.route_count() == 8
  run = [0, 2, 4, 6]
  check_run(numbering, run)
  expect routes_of(numbering, run).map(route => route.edges) == [[0, 2], [4, 6]]
  expect Numbering.with_cuts(row(4), [2, 3], max_routes: 7) fails TooManyRoutes { limit: 7 }
}

test "after a cut edge into an exit, a run's last route has no edges" {
  numbering = Numbering.with_cuts(row(4), [6, 7])
  expect numbering.route_count() == 17
  run = [0, 2, 4, 6]
  check_run(numbering, run)
  expect routes_of(numbering, run)
    == [Route { start: 0, edges: [0, 2, 4, 6] }, Route { start: 4, edges: [] }]
}

test "a named edge into a dead end is cut, and one that the entry doesn't lead to isn't" {
  numbering = Numbering.with_cuts(FlowGraph(4, [(0, 1), (0, 2), (3, 1)], 0, [1]), [1, 2])
  expect numbering.cut_edges() == [1] and numbering.route_count() == 2
  expect numbering.decode(0) == Route { start: 0, edges: [0] }
  expect numbering.decode(1) == Route { start: 0, edges: [1] }
}

test "named cuts can bring a count that overflows within the limit" {
  expect Numbering.with_cuts(row(122), [120, 121]).route_count() == 1 << 62
  expect Numbering.with_cuts(row(124), [122, 123]) fails TooManyRoutes { limit: Int.max_value() }
}

test "every tiny graph is numbered as the model says, with some edges named" {
  var rng = random.new(1)
  for graph in tiny_graphs() { check_against_model(graph, random_edges(edit rng, graph)) }
}

test "random graphs are numbered as the model says, and their runs decode" (seed: u32) {
  var rng = random.new(seed)
  for _ in 0..10 {
    graph = random_graph(edit rng, 9, 20)
    named = random_edges(edit rng, graph)
    check_against_model(graph, named)
    run = random_run(edit rng, graph) else continue
    check_run(Numbering.with_cuts(graph, named), run)
  }
}

test "naming no edges, or those that close loops, changes nothing" (seed: u32) {
  var rng = random.new(seed)
  graph = random_graph(edit rng, 60, 120)
  plain = Numbering(graph)
  check_same_increments(plain, Numbering.with_cuts(graph, []))
  check_same_increments(plain, Numbering.with_cuts(graph, plain.cut_edges()))
}
