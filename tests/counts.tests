// Checks rebuilt counts against counting every edge of every run.

import pathprofile { FlowGraph, Placement }
import random
import ../samples { random_graph, random_run, tiny_graphs, while_loop }

fn check_random_runs(edit rng: random.Rng, graph: FlowGraph) {
  placement = Placement(graph, graph.edges.map(_ => rng.below(9)))
  var counts = List.filled(graph.edges.size, 0), readings = List.filled(placement.counters.size, 0)
  for _ in 0..rng.below(8) {
    run = random_run(edit rng, graph) else continue
    for edge in run {
      counts[edge] += 1
      if placement.counter_on(edge) is some(counter) { readings[counter] += 1 }
    }
  }

  expect placement.reconstruct(readings) == counts
}

test "counts are exact in every tiny graph" {
  var rng = random.new(1)
  for graph in tiny_graphs() { check_random_runs(edit rng, graph) }
}

test "counts are exact in random graphs" (seed: u32) {
  var rng = random.new(seed)
  for _ in 0..20 { check_random_runs(edit rng, random_graph(edit rng, 14, 30)) }
}

test "three counters give all six counts of a loop" {
  placement = Placement(while_loop(), [1, 100, 90, 10, 100, 1])
  expect placement.reconstruct([70, 5, 3]) == [3, 75, 70, 5, 75, 3]
}

test "runs that crash are counted if the crash is an exit, and otherwise go missing" {
  // Sixty runs end at node 2, and forty crash at node 3.
  edges = [(0, 1), (1, 2), (1, 3)]
  listed = Placement(FlowGraph(4, edges, 0, [2, 3]), [100, 99, 1])
  expect listed.counters == [1, 2] and listed.reconstruct([60, 40]) == [100, 60, 40]

  unlisted = Placement(FlowGraph(4, edges, 0, [2]), [100, 99, 1])
  expect unlisted.counters == [1] and unlisted.reconstruct([60]) == [60, 60, 0]
}

test "readings of the wrong size or sign are refused" {
  placement = Placement(while_loop(), [1, 100, 90, 10, 100, 1])
  expect placement.reconstruct([1, 1]) fails :wrong_size
  expect placement.reconstruct([1, 1, 1, 1]) fails :wrong_size
  expect placement.reconstruct([1, each(-1, Int.min_value()), 1]) fails :negative(3)
}

test "readings in which more runs leave a node than reached it are refused" {
  placement = Placement(FlowGraph(3, [(0, 1), (1, 2), (1, 2)], 0, [2]), [0, 0, 9])
  expect placement.counters == [0, 1]
  expect placement.reconstruct([1, 2]) fails :negative(2)
}

test "readings of a loop that no run entered are accepted, since no count is negative" {
  placement = Placement(while_loop(), [1, 100, 90, 10, 100, 1])
  expect placement.reconstruct([2, 0, 0]) == [0, 2, 2, 0, 2, 0]
}

test "a ring that isn't joined to the rest has a tree and a counter of its own" {
  placement = Placement(FlowGraph(5, [(0, 1), (2, 3), (3, 4), (4, 2)], 0, [1]), [5, 3, 1, 2])
  expect placement.counters == [0, 2]
  expect placement.reconstruct([7, 0]) == [7, 0, 0, 0]
}

test "a count may be the largest Int, and one that's larger is refused" {
  most = Int.max_value()
  placement = Placement(while_loop(), [1, 100, 90, 10, 100, 1])
  expect placement.reconstruct([most - 1, 1, most]) == [most, most, most - 1, 1, most, most]
  expect placement.reconstruct([most, 1, 1]) fails :too_large(4)
}

test "a node may be visited more often than an Int can count" {
  most = Int.max_value()
  placement = Placement(FlowGraph(3, [(0, 1), (0, 1), (1, 2), (1, 2)], 0, [2]), [0, 0, 0, 1])
  expect placement.reconstruct([most, most, most]) == [most, most, most, most]
}
