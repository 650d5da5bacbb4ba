// Checks that fitting leaves runs in few routes, even if no node is on every run.

import pathprofile { FlowGraph, Numbering, TooManyRoutes }
import random
import ../samples { indexes, skip_edges, skips }
import ./helpers { cut_traffic, most_routes_in_a_run }

test "a run through 200 stages that can be skipped is a few routes, in either order of edges" {
  edges = each(skip_edges(200, 2), skip_edges(200, 2).reversed())
  graph = FlowGraph(201, edges, 0, [200])
  expect most_routes_in_a_run(Numbering.fitted(graph, 65_536)) <= 26
  expect most_routes_in_a_run(Numbering.fitted(graph, 1 << 31)) <= 12
}

test "a run through 1,000 stages is at most 24 routes when the limit is left out" {
  expect most_routes_in_a_run(Numbering.fitted(skips(1000))) <= 24
}

test "the cuts in 1,000 stages carry little traffic" {
  traffic = List.filled(1000, 3) + List.filled(999, 1)
  expect cut_traffic(Numbering.fitted(skips(1000), traffic: traffic), traffic) <= 110
}

test "a run is at most 22 routes if two of 300 stages can be skipped at once" {
  graph = FlowGraph(301, skip_edges(300, 3), 0, [300])
  expect most_routes_in_a_run(Numbering.fitted(graph, 1 << 31)) <= 22
}

// Each stage leads on by one stride, which makes lanes if it's more than 1. Some stages lead on by
// other strides too, and some may end the run. The edges are in any order.
fn random_workflow(edit rng: random.Rng, stages: Int) -> FlowGraph {
  stride = 1 + rng.below(3)
  others = List.filled_by(1 + rng.below(3), _ => 1 + rng.below(6))
  rarity = 1 + rng.below(3)
  var edges = List.filled_by(stride, lane => (0, lane + 1))
  for stage in 1..stages {
    for step in [stride] + others.filter(_ => rng.below(rarity) == 0) {
      edges.push((stage, min(stage + step, stages)))
    }

    if rng.below(20) == 0 { edges.push((stage, stages)) }
  }

  rng.shuffle(edit edges)
  FlowGraph(stages + 1, edges, 0, [stages])
}

// For each size of block that fits, the numbering that cuts the edges between blocks, as a user
// might by hand.
fn cut_into_blocks(graph: FlowGraph, limit: Int) -> List<Numbering> {
  edges = indexes(graph.edges.size)
  var numberings = List<Numbering>()
  for size in 1..=graph.node_count {
    cuts = edges.filter(edge => graph.edges[edge].from / size != graph.edges[edge].to / size)
    numberings.push(Numbering.with_cuts(graph, cuts, limit) catch TooManyRoutes(_) { continue })
  }

  numberings
}

test "drawn workflows are fitted within twice of the best cuts into blocks" {
  var rng = random.new(1)
  for _ in 0..60 {
    graph = random_workflow(edit rng, 200)
    limit = 1 << (12 + rng.below(20))
    by_hand = cut_into_blocks(graph, limit)
    fewest = by_hand.map(most_routes_in_a_run).min() else panic("blocks of 1 fit")
    expect most_routes_in_a_run(Numbering.fitted(graph, limit)) <= 2 * fewest

    traffic = graph.edges.map(_ => 1 + rng.below(5))
    least = by_hand.map(numbering => cut_traffic(numbering, traffic)).min() else panic("they fit")
    expect cut_traffic(Numbering.fitted(graph, limit, traffic: traffic), traffic) <= 2 * least
  }
}
