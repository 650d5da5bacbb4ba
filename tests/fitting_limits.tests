// Checks what fitting accepts and refuses, and that what it returns is a true numbering within the
// limit. It shouldn't refuse a graph that some cuts would fit.

import pathprofile { FlowGraph, NoSuchEdge, Numbering, TooManyRoutes, TrafficError }
import random
import ../samples {
  choices, edges_plus_exits, random_edges, random_graph, random_run, random_traffic, row,
  row_traffic, set_bits, tiny_graphs, tree_and_row, while_loop,
}
import ./helpers { check_run, check_same_increments }
import ./model { check_numbers }

test "a graph that already fits gets no more cuts" {
  numbering = Numbering.fitted(while_loop(), 6)
  expect numbering.cut_edges() == [4] and numbering.route_count() == 6
  expect numbering.encode_run([0, 1, 3, 4, 1, 2, 4, 5]) == [1, 3, 5]
  expect Numbering.fitted(row(62)).cut_edges().is_empty()
}

test "a limit that no cuts can meet is refused" {
  limit = each(0, -1, Int.min_value())
  expect Numbering.fitted(while_loop(), limit) fails TooManyRoutes { limit }
}

test "naming an edge that doesn't exist is an error when fitting too" {
  edge = each(6, -1)
  expect Numbering.fitted(while_loop(), each(0, 6), cuts: [1, edge]) fails NoSuchEdge { edge }
}

test "bad traffic is refused, whether or not a cut is needed" {
  limit = each(6, 5, -1)
  expect Numbering.fitted(while_loop(), limit, traffic: [
    1, 1, 1, 1, 1,
  ]) fails TrafficError.wrong_size
  expect Numbering.fitted(while_loop(), limit, traffic: List<Int>()) fails TrafficError.wrong_size
  expect Numbering.fitted(while_loop(), limit, traffic: [
    1, 1, -1, 1, 1, 1,
  ]) fails TrafficError.negative(2)
  expect Numbering.fitted(while_loop(), limit, cuts: [6], traffic: [1]) fails NoSuchEdge { edge: 6 }
}

test "a dead edge still needs traffic, which can't be negative" {
  graph = FlowGraph(9, choices(7) + [(8, 2)], 0, [7])
  live = row_traffic(7, 1, 1)
  expect Numbering.fitted(graph, 16, traffic: live) fails TrafficError.wrong_size
  expect Numbering.fitted(graph, 16, traffic: live + [-1]) fails TrafficError.negative(14)
}

expect Numbering.fitted(row(200), 401).route_count() <= 401

fn check_fitted(graph: FlowGraph, limit: Int, named: [Int], edit rng: random.Rng) {
  unfitted = Numbering.with_cuts(graph, named)
  traffic: List<Int>? = if rng.below(2) == 0 { random_traffic(edit rng, graph) } else { none }
  numbering = Numbering.fitted(graph, limit, named, traffic) catch TooManyRoutes(_) {
    expect limit < edges_plus_exits(graph)
    expect limit < unfitted.route_count()
    return
  }

  expect numbering.route_count() <= limit
  expect unfitted.cut_edges().all(edge => numbering.is_cut(edge))
  if unfitted.route_count() <= limit { check_same_increments(numbering, unfitted) }
  check_numbers(graph, numbering.cut_edges(), numbering)
  check_same_increments(numbering, Numbering.with_cuts(graph, numbering.cut_edges(), limit))
  check_same_increments(
    numbering,
    Numbering.fitted(graph, limit, named.reversed() + named, traffic),
  )
  if random_run(edit rng, graph) is some(run) { check_run(numbering, run) }
}

test "every tiny graph is fitted, or has a limit that's too low" {
  var rng = random.new(1)
  for graph in tiny_graphs() { check_fitted(graph, rng.below(13), [], edit rng) }
}

test "random graphs are fitted, or have a limit that's too low" (seed: u32) {
  var rng = random.new(seed)
  graph = random_graph(edit rng, 16, 50)
  named = random_edges(edit rng, graph).first_items(rng.below(4))
  enough = edges_plus_exits(graph)
  for limit in [rng.below(enough), enough, enough + rng.below(200)] {
    check_fitted(graph, limit, named, edit rng)
  }
}

test "a tree beside a row is fitted by a few cuts in the row" {
  graph = tree_and_row()
  limit = each(640, 1024, 1062)
  traffic: List<Int>? = each(none, some(graph.edges.map(_ => 1)))
  numbering = Numbering.fitted(graph, limit, traffic: traffic)
  expect numbering.route_count() <= limit
  expect numbering.cut_edges().size <= 12 and numbering.cut_edges().all(edge => edge > 1022)
}

test "two ways and then three are fitted to five routes" {
  graph = FlowGraph(4, [(0, 1), (1, 2), (1, 2), (2, 3), (2, 3), (2, 3)], 0, [3])
  expect Numbering.fitted(graph, 5).route_count() == 5
}

// Most edges lead a short way forward, so that routes multiply. The rest make loops and dead ends.
fn forward_graph(edit rng: random.Rng, nodes: Int, edge_count: Int) -> FlowGraph {
  edges = List.filled_by(edge_count, edge => {
    from = edge % (nodes - 1)
    (
      from,
      if rng.below(6) == 0 {
        rng.below(nodes)
      } else {
        min(from + 1 + rng.below(5) / 4, nodes - 1)
      },
    )
  })

  FlowGraph(nodes, edges, 0, [
    nodes - 1 - rng.below(2),
    if rng.below(2) == 0 { nodes - 1 } else { rng.below(nodes) },
  ])
}

test "a small graph is refused just when no set of cuts would fit" (seed: u32) {
  var rng = random.new(seed)
  graph = forward_graph(edit rng, 3 + rng.below(4), 9)
  named = random_edges(edit rng, graph).first_items(rng.below(2))
  counts = List.filled_by(
    1 << 9,
    mask => Numbering.with_cuts(graph, named + set_bits(mask, 9)).route_count(),
  )
  fewest = counts.min() else panic("there's a set of cuts")
  for limit in fewest..fewest + 10 {
    expect Numbering.fitted(graph, limit, named).route_count() <= limit
  }

  expect Numbering.fitted(graph, fewest - 1, named) fails TooManyRoutes { .. }
}

test "a larger graph isn't refused at a limit that some cuts are known to fit" (seed: u32) {
  var rng = random.new(seed)
  graph = if rng.below(2) == 0 {
    random_graph(edit rng, 30, 60)
  } else {
    forward_graph(edit rng, 30, 29 + rng.below(40))
  }

  // This tries one change of cut after another, and keeps those that add no routes.
  var cuts = List<Int>(), fewest = Numbering(graph).route_count()
  for edge in random_edges(edit rng, graph) + random_edges(edit rng, graph) {
    other = if cuts.has(edge) { cuts.filter(cut => cut != edge) } else { cuts + [edge] }
    count = Numbering.with_cuts(graph, other).route_count()
    if count <= fewest {
      cuts = other
      fewest = count
    }
  }

  traffic = graph.edges.map(_ => rng.below(100))
  expect Numbering.fitted(graph, fewest).route_count() <= fewest
  expect Numbering.fitted(graph, fewest, traffic: traffic).route_count() <= fewest
}
