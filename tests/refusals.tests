// Checks that fitting doesn't refuse a graph that some cuts would fit.

import pathprofile { FlowGraph, Numbering, TooManyRoutes }
import random
import ../samples { random_edges, random_graph, row_traffic, set_bits, tree_and_row }

test "a tree beside a row is fitted by a few cuts in the row" {
  graph = tree_and_row()
  limit = each(640, 1024, 1062)
  traffic: List<Int>? = each(none, some(graph.edges.map(_ => 1)))
  numbering = Numbering.fitted(graph, limit, traffic: traffic)
  expect numbering.route_count() <= limit
  expect numbering.cut_edges().size <= 12 and numbering.cut_edges().all(edge => edge > 1022)
}

test "two ways and then three are fitted to five routes" {
  graph = FlowGraph(4, [(0, 1), (1, 2), (1, 2), (2, 3), (2, 3), (2, 3)], 0, [3])
  expect Numbering.fitted(graph, 5).route_count() == 5
}

test "a tight limit still keeps the cuts off busy edges" {
  graph = tree_and_row()
  traffic = List.filled(1023, 1) + row_traffic(20, 99, 1)
  numbering = Numbering.fitted(graph, 1024, traffic: traffic)
  expect numbering.cut_edges().all(edge => traffic[edge] == 1)
}

test "a loop is cut on the way into its head, where routes start anyway" {
  graph = FlowGraph(4, [(0, 1), (1, 2), (2, 1), (2, 3), (2, 3)], 0, [3])
  expect Numbering.fitted(graph, 4).cut_edges() == [0, 2]
}

// Most edges lead a short way forward, so that routes multiply. The rest make loops and dead ends.
fn forward_graph(edit rng: random.Rng, nodes: Int, edge_count: Int) -> FlowGraph {
  edges = List.filled_by(edge_count, edge => {
    from = edge % (nodes - 1)
    (
      from,
      if rng.below(6) == 0 {
        rng.below(nodes)
      } else {
        min(from + 1 + rng.below(5) / 4, nodes - 1)
      },
    )
  })

  FlowGraph(nodes, edges, 0, [
    nodes - 1 - rng.below(2),
    if rng.below(2) == 0 { nodes - 1 } else { rng.below(nodes) },
  ])
}

test "a small graph is refused just when no set of cuts would fit" (seed: u32) {
  var rng = random.new(seed)
  graph = forward_graph(edit rng, 3 + rng.below(4), 9)
  named = random_edges(edit rng, graph).first_items(rng.below(2))
  counts = List.filled_by(
    1 << 9,
    mask => Numbering.with_cuts(graph, named + set_bits(mask, 9)).route_count(),
  )
  fewest = counts.min() else panic("there's a set of cuts")
  for limit in fewest..fewest + 10 {
    expect Numbering.fitted(graph, limit, named).route_count() <= limit
  }

  expect Numbering.fitted(graph, fewest - 1, named) fails TooManyRoutes { .. }
}

test "a larger graph isn't refused at a limit that some cuts are known to fit" (seed: u32) {
  var rng = random.new(seed)
  graph = if rng.below(2) == 0 {
    random_graph(edit rng, 30, 60)
  } else {
    forward_graph(edit rng, 30, 29 + rng.below(40))
  }

  // This tries one change of cut after another, and keeps those that add no routes.
  var cuts = List<Int>(), fewest = Numbering(graph).route_count()
  for edge in random_edges(edit rng, graph) + random_edges(edit rng, graph) {
    other = if cuts.has(edge) { cuts.filter(cut => cut != edge) } else { cuts + [edge] }
    count = Numbering.with_cuts(graph, other).route_count()
    if count <= fewest {
      cuts = other
      fewest = count
    }
  }

  traffic = graph.edges.map(_ => rng.below(100))
  expect Numbering.fitted(graph, fewest).route_count() <= fewest
  expect Numbering.fitted(graph, fewest, traffic: traffic).route_count() <= fewest
}
