// Checks that fitting leaves runs in few routes, even if no node is on every run.

import pathprofile { FlowGraph, Numbering }
import ../samples { skip_edges, skips }

// The most routes that a run is made of, in a graph whose edges all lead to a higher node.
fn most_routes_in_a_run(numbering: Numbering) -> Int {
  edges = numbering.graph.edges
  var most = List.filled(numbering.graph.node_count, 1)
  for edge in List.filled_by(edges.size, edge => edge).sorted_by(edge => edges[edge].from) {
    routes = most[edges[edge].from] + if numbering.is_cut(edge) { 1 } else { 0 }
    most[edges[edge].to] = max(most[edges[edge].to], routes)
  }

  most.max() else panic("a graph has a node")
}

test "a run through 200 stages that can be skipped is a few routes, in either order of edges" {
  edges = each(skip_edges(200, 2), skip_edges(200, 2).reversed())
  graph = FlowGraph(201, edges, 0, [200])
  expect most_routes_in_a_run(Numbering.fitted(graph, 65_536)) <= 26
  expect most_routes_in_a_run(Numbering.fitted(graph, 1 << 31)) <= 12
}

test "a run through 1,000 stages is at most 24 routes when the limit is left out" {
  expect most_routes_in_a_run(Numbering.fitted(skips(1000))) <= 24
}

test "the cuts in 1,000 stages carry little traffic" {
  traffic = List.filled(1000, 3) + List.filled(999, 1)
  cuts = Numbering.fitted(skips(1000), traffic: traffic).cut_edges()
  expect cuts.sum(edge => traffic[edge]) <= 110
}

test "a run is at most 22 routes if two of 300 stages can be skipped at once" {
  graph = FlowGraph(301, skip_edges(300, 3), 0, [300])
  expect most_routes_in_a_run(Numbering.fitted(graph, 1 << 31)) <= 22
}
