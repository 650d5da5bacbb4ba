// Checks that fitting's cuts stay where they are, both when dead code is added to a graph and when
// the package is changed.

import pathprofile { FlowGraph, Numbering, TooManyRoutes }
import random
import ../samples {
  choices, indexes, random_graph, row, row_traffic, skip_edges, skips, tree_and_row,
}

test "a dead edge into a row doesn't move its cuts" {
  with_dead = FlowGraph(9, choices(7) + [(8, 2)], 0, [7])
  expect Numbering.fitted(with_dead, 16).cut_edges() == Numbering.fitted(row(7), 16).cut_edges()
}

test "dead edges into every node don't move the cuts, whatever their traffic" {
  traffic = row_traffic(100, 70, 30) + row_traffic(100, 99, 1)
  without = Numbering.fitted(row(200), 65_536, traffic: traffic)

  graph = FlowGraph(202, choices(200) + List.filled_by(201, node => (201, node)), 0, [200])
  numbering = Numbering.fitted(graph, 65_536, traffic: traffic + List.filled(201, each(0, 1000)))
  expect numbering.cut_edges() == without.cut_edges()
  expect numbering.route_count() == without.route_count()
}

// An edge with all that fitting is told of it. Its label stays the same wherever it's listed.
data Labeled { label: Int, from: Int, to: Int, traffic: Int, is_named: Bool }

fn random_labeled(edit rng: random.Rng, label: Int, from: Int, to: Int) -> Labeled {
  Labeled { label, from, to, traffic: rng.below(1 << rng.below(12)), is_named: rng.below(20) == 0 }
}

fn reached_nodes(graph: FlowGraph) -> Set<Int> {
  var reached = Set.of([graph.entry])
  for _ in 0..graph.node_count {
    for edge in graph.edges {
      if reached.has(edge.from) { reached.add(edge.to) }
    }
  }

  reached
}

// The cut edges' labels and the route count, or none for a refusal. The graph has these edges in
// place of its own, and one more node.
fn outcome(graph: FlowGraph, edges: [Labeled], limit: Int, has_traffic: Bool) -> (List<Int>, Int)? {
  exits = indexes(graph.node_count).filter(node => graph.is_exit[node])
  ends = edges.map(edge => (edge.from, edge.to))
  rebuilt = FlowGraph(graph.node_count + 1, ends, graph.entry, exits)
  named = indexes(edges.size).filter(edge => edges[edge].is_named)
  traffic: List<Int>? = if has_traffic { edges.map(edge => edge.traffic) } else { none }
  numbering = Numbering.fitted(rebuilt, limit, named, traffic) catch TooManyRoutes(_) {
    return none
  }

  (numbering.cut_edges().map(edge => edges[edge].label), numbering.route_count())
}

test "dead edges never change the cuts or a refusal, wherever they're listed" (seed: u32) {
  var rng = random.new(seed)
  graph = random_graph(edit rng, 40, 120)
  reached = reached_nodes(graph)
  dead_nodes = indexes(graph.node_count + 1).filter(n => not reached.has(n))

  var edges = List<Labeled>()
  for label, edge in graph.edges {
    edges.push(random_labeled(edit rng, label, edge.from, edge.to))
  }

  live = edges.filter(edge => reached.has(edge.from))
  for _ in 0..rng.below(100) {
    from = rng.choice(dead_nodes) else panic("the extra node is dead")
    dead = random_labeled(edit rng, edges.size, from, rng.below(graph.node_count + 1))
    edges.insert(rng.below(edges.size + 1), dead)
  }

  for limit in [rng.below(live.size + 1), live.size, live.size + rng.below(1000)] {
    for has_traffic in [false, true] {
      expect outcome(graph, edges, limit, has_traffic) == outcome(graph, live, limit, has_traffic)
    }
  }
}

// The next three tests record the cuts that fitting chooses today, so that a change which isn't
// meant to move them can't. Users aren't promised these cuts, so a better rule may update them.
test "30 stages that can be skipped get the recorded cuts" {
  close = List.filled(30, 3) + List.filled(29, 1)
  numbering = Numbering.fitted(skips(30), 500, traffic: each(none, some(close)))
  expect numbering.route_count() == 435
  expect numbering.cut_edges() == [1, 10, 19, 30, 31, 39, 40, 48, 49]

  lopsided = Numbering.fitted(skips(30), 500, traffic: List.filled(30, 99) + List.filled(29, 1))
  expect lopsided.route_count() == 459
  expect lopsided.cut_edges() == List.filled_by(26, at => 30 + at)
}

test "30 stages with a loop and a named edge get the recorded cuts" {
  graph = FlowGraph(31, skip_edges(30, 2) + [(20, 8)], 0, [30])
  numbering = Numbering.fitted(graph, 500, cuts: [3])
  expect numbering.route_count() == 486
  expect numbering.cut_edges() == [3, 9, 19, 38, 39, 48, 49, 59]
}

test "a tree beside a row gets the recorded cuts" {
  blind = Numbering.fitted(tree_and_row(), 1024)
  expect blind.route_count() == 832 and blind.cut_edges() == [1033, 1034, 1047, 1048]

  traffic = List.filled(1023, 1) + row_traffic(20, 99, 1)
  guided = Numbering.fitted(tree_and_row(), 1024, traffic: traffic)
  expect guided.route_count() == 920
  expect guided.cut_edges() == List.filled_by(16, at => 1024 + 2 * at)
}
