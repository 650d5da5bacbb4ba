// Checks fitting a graph to a limit.

import pathprofile { FlowGraph, NoSuchEdge, Numbering, TooManyRoutes }
import random
import ../samples {
  edges_plus_exits, random_edges, random_graph, random_run, random_traffic, row, tiny_graphs,
  while_loop,
}
import ./helpers { check_run, check_same_increments, most_routes_in_a_run, routes_of }
import ./model { check_numbers }

test "a graph that already fits gets no more cuts" {
  numbering = Numbering.fitted(while_loop(), 6)
  expect numbering.cut_edges() == [4] and numbering.route_count() == 6
  expect numbering.encode_run([0, 1, 3, 4, 1, 2, 4, 5]) == [1, 3, 5]
  expect Numbering.fitted(row(62)).cut_edges().is_empty()
}

test "a limit that no cuts can meet is refused" {
  limit = each(0, -1, Int.min_value())
  expect Numbering.fitted(while_loop(), limit) fails TooManyRoutes { limit }
}

test "naming an edge that doesn't exist is an error when fitting too" {
  edge = each(6, -1)
  expect Numbering.fitted(while_loop(), each(0, 6), cuts: [1, edge]) fails NoSuchEdge { edge }
}

test "200 choices fit 65,536 routes, with at most 25 in a run" {
  expect Numbering(row(200)) fails TooManyRoutes { .. }
  expect Numbering.with_cuts(row(200), [10]) fails TooManyRoutes { .. }

  named = each(List<Int>(), [10])
  numbering = Numbering.fitted(row(200), 65_536, cuts: named)
  expect numbering.route_count() <= 65_536 and most_routes_in_a_run(numbering) <= 25
  expect named.all(edge => numbering.is_cut(edge))
}

expect Numbering.fitted(row(200), 401).route_count() <= 401

test "a count that overflows is fitted when the limit is left out" {
  numbering = Numbering.fitted(row(63))
  run = List.filled_by(63, node => 2 * node + 1)
  check_run(numbering, run)
  expect routes_of(numbering, run).size == 2
}

test "an edge isn't cut if only one route goes on from it, or none" {
  // Edges 20 and 21 lead on to the exit, and edge 22 to a dead end.
  edges = row(10).edges.map(edge => (edge.from, edge.to)) + [(10, 11), (11, 12), (0, 13)]
  numbering = Numbering.fitted(FlowGraph(14, edges, 0, [12]), 24)
  expect not numbering.is_cut(each(18..=22))
}

fn check_fitted(graph: FlowGraph, limit: Int, named: [Int], edit rng: random.Rng) {
  unfitted = Numbering.with_cuts(graph, named)
  traffic: List<Int>? = if rng.below(2) == 0 { random_traffic(edit rng, graph) } else { none }
  numbering = Numbering.fitted(graph, limit, named, traffic) catch TooManyRoutes(_) {
    expect limit < edges_plus_exits(graph)
    expect limit < unfitted.route_count()
    return
  }

  expect numbering.route_count() <= limit
  expect unfitted.cut_edges().all(edge => numbering.is_cut(edge))
  if unfitted.route_count() <= limit { check_same_increments(numbering, unfitted) }
  check_numbers(graph, numbering.cut_edges(), numbering)
  check_same_increments(numbering, Numbering.with_cuts(graph, numbering.cut_edges(), limit))
  check_same_increments(
    numbering,
    Numbering.fitted(graph, limit, named.reversed() + named, traffic),
  )
  if random_run(edit rng, graph) is some(run) { check_run(numbering, run) }
}

test "every tiny graph is fitted, or has a limit that's too low" {
  var rng = random.new(1)
  for graph in tiny_graphs() { check_fitted(graph, rng.below(13), [], edit rng) }
}

test "random graphs are fitted, or have a limit that's too low" (seed: u32) {
  var rng = random.new(seed)
  graph = random_graph(edit rng, 16, 50)
  named = random_edges(edit rng, graph).first_items(rng.below(4))
  enough = edges_plus_exits(graph)
  for limit in [rng.below(enough), enough, enough + rng.below(200)] {
    check_fitted(graph, limit, named, edit rng)
  }
}
