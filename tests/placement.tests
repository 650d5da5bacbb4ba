// Checks where counters go against two models. One tries every set of edges, so it only suits small
// graphs. The other is Kruskal's method, which gives the exact edges in a graph of any size.

import pathprofile { FlowGraph, Placement }
import random
import ../samples { diamond, indexes, random_graph, set_bits, tiny_graphs, while_loop }

// Whether these edges make no cycle, whichever way they point, if the entry and exits are one node.
fn is_forest(graph: FlowGraph, edges: [Int]) -> Bool {
  var group = List.filled_by(graph.node_count, n => if graph.is_exit[n] { graph.entry } else { n })
  for edge in edges {
    (a, b) = (group[graph.edges[edge].from], group[graph.edges[edge].to])
    if a == b { return false }
    group = group.map(label => if label == a { b } else { label })
  }

  true
}

// Goes from the busiest edge to the quietest, and through ties in order. An edge gets a counter if
// it would close a cycle with those that didn't.
fn counters_by_kruskal(graph: FlowGraph, traffic: [Int]) -> List<Int> {
  var tree = List<Int>(), counters = List<Int>()
  for edge in indexes(traffic.size).sorted_by(edge => (-traffic[edge], edge)) {
    if is_forest(graph, tree + [edge]) { tree.push(edge) } else { counters.push(edge) }
  }

  counters.sorted()
}

fn check_tree(graph: FlowGraph, traffic: [Int]) {
  placement = Placement(graph, traffic)
  expect placement.counters == counters_by_kruskal(graph, traffic)
  edges = indexes(graph.edges.size)
  for edge in edges {
    expect placement.counter_on(edge) == placement.counters.find(edge)
  }

  tree = edges.filter(edge => not placement.counters.has(edge))
  expect is_forest(graph, tree) and tree.size + placement.counters.size == edges.size
  weight = tree.sum(edge => traffic[edge])
  for mask in 0..(1 << edges.size) {
    other = set_bits(mask, edges.size)
    if other.size > tree.size or other.sum(edge => traffic[edge]) > weight {
      expect not is_forest(graph, other)
    }
  }
}

test "no tree is heavier or larger in a tiny graph" {
  var rng = random.new(1)
  for graph in tiny_graphs() { check_tree(graph, graph.edges.map(_ => rng.below(4))) }
}

test "no tree is heavier or larger in a random graph" (seed: u32) {
  var rng = random.new(seed)
  for _ in 0..5 {
    graph = random_graph(edit rng, 8, 9)
    check_tree(graph, graph.edges.map(_ => rng.below(6)))
  }
}

test "a larger graph gets Kruskal's tree, however often traffic ties" (seed: u32) {
  var rng = random.new(seed)
  graph = random_graph(edit rng, 40, 80)
  most = Int.max_value()
  for (least, spread) in [(0, 1), (0, 3), (0, 1000), (0, most), (most - 2, 3)] {
    traffic = graph.edges.map(_ => least + rng.below(spread))
    expect Placement(graph, traffic).counters == counters_by_kruskal(graph, traffic)
  }
}

test "of many parallel edges, the first of the busiest goes without a counter" {
  graph = FlowGraph(3, List.filled(1000, (0, 1)) + [(1, 2)], 0, [2])
  first = each(0, 15, 16, 17, 255, 256, 999)
  traffic = List.filled_by(1000, edge => if edge >= first { 2 } else { 1 }) + [0]
  expect Placement(graph, traffic).counters == indexes(1001).filter(edge => edge != first)
}

test "the busy edges of a loop go without counters" {
  expect Placement(while_loop(), [1, 100, 90, 10, 100, 1]).counters == [2, 3, 5]
}

test "of edges that tie, the later ones get the counters" {
  expect Placement(diamond(), List.filled(4, each(0, Int.max_value()))).counters == [2, 3]
}

test "traffic that differs by 1 is told apart, however heavy it is" {
  most = Int.max_value()
  expect Placement(diamond(), [most - 1, most, most, most - 1]).counters == [0, 3]
}

expect Placement(diamond(), [1, 1, 1]) fails :wrong_size
expect Placement(diamond(), [1, 1, -1, 1]) fails :negative(2)
