// Checks that fitting chooses good cuts, which leave a run in few routes and carry little traffic.
// Fixed graphs come first, and then drawn ones.

import pathprofile { FlowGraph, Numbering, TooManyRoutes }
import random
import ../samples {
  indexes, random_graph, random_traffic, row, row_traffic, skip_edges, skips, tree_and_row,
}
import ./helpers { check_run, check_same_increments, cut_traffic, most_routes_in_a_run, routes_of }

test "200 choices fit 65,536 routes, with at most 25 in a run" {
  expect Numbering(row(200)) fails TooManyRoutes { .. }
  expect Numbering.with_cuts(row(200), [10]) fails TooManyRoutes { .. }

  named = each(List<Int>(), [10])
  numbering = Numbering.fitted(row(200), 65_536, cuts: named)
  expect numbering.route_count() <= 65_536 and most_routes_in_a_run(numbering) <= 25
  expect named.all(edge => numbering.is_cut(edge))
}

test "a count that overflows is fitted when the limit is left out" {
  numbering = Numbering.fitted(row(63))
  run = List.filled_by(63, node => 2 * node + 1)
  check_run(numbering, run)
  expect routes_of(numbering, run).size == 2
}

test "an edge isn't cut if only one route goes on from it, or none" {
  // Edges 20 and 21 lead on to the exit, and edge 22 to a dead end.
  edges = row(10).edges.map(edge => (edge.from, edge.to)) + [(10, 11), (11, 12), (0, 13)]
  numbering = Numbering.fitted(FlowGraph(14, edges, 0, [12]), 24)
  expect not numbering.is_cut(each(18..=22))
}

test "a loop is cut on the way into its head, where routes start anyway" {
  graph = FlowGraph(4, [(0, 1), (1, 2), (2, 1), (2, 3), (2, 3)], 0, [3])
  expect Numbering.fitted(graph, 4).cut_edges() == [0, 2]
}

test "a run through 200 stages that can be skipped is a few routes, in either order of edges" {
  edges = each(skip_edges(200, 2), skip_edges(200, 2).reversed())
  graph = FlowGraph(201, edges, 0, [200])
  expect most_routes_in_a_run(Numbering.fitted(graph, 65_536)) <= 26
  expect most_routes_in_a_run(Numbering.fitted(graph, 1 << 31)) <= 12
}

test "a run through 1,000 stages is at most 24 routes when the limit is left out" {
  expect most_routes_in_a_run(Numbering.fitted(skips(1000))) <= 24
}

test "a run is at most 22 routes if two of 300 stages can be skipped at once" {
  graph = FlowGraph(301, skip_edges(300, 3), 0, [300])
  expect most_routes_in_a_run(Numbering.fitted(graph, 1 << 31)) <= 22
}

test "the cuts in 200 choices carry little traffic, and give the same numbers without it" {
  (even, odd) = each((99, 1), (1, 99))
  traffic = row_traffic(200, even, odd)
  numbering = Numbering.fitted(row(200), 65_536, traffic: traffic)
  expect numbering.route_count() <= 65_536 and cut_traffic(numbering, traffic) <= 400
  check_same_increments(numbering, Numbering.with_cuts(row(200), numbering.cut_edges()))
}

test "the busy route stays whole, on any scale of traffic" {
  (even, odd) = each((99, 1), (1, 0), (Int.max_value(), 0), (Int.max_value(), Int.max_value() / 99))
  numbering = Numbering.fitted(row(200), 65_536, traffic: row_traffic(200, even, odd))
  expect numbering.encode_run(List.filled_by(200, node => 2 * node)).size == 1
}

test "close choices are cut on both sides, and lopsided ones on the quiet side" {
  // The first half needs about 10 cuts of 100, and the second about 100 cuts of 1.
  traffic = row_traffic(100, 70, 30) + row_traffic(100, 99, 1)
  expect cut_traffic(Numbering.fitted(row(200), 65_536, traffic: traffic), traffic) <= 1000
}

test "a few busy cuts are chosen over many quiet ones that carry more" {
  traffic = row_traffic(200, 90, 10)
  expect cut_traffic(Numbering.fitted(row(200), 1 << 31, traffic: traffic), traffic) <= 700
}

test "the cuts in 1,000 stages carry little traffic" {
  traffic = List.filled(1000, 3) + List.filled(999, 1)
  expect cut_traffic(Numbering.fitted(skips(1000), traffic: traffic), traffic) <= 110
}

test "a tight limit still keeps the cuts off busy edges" {
  graph = tree_and_row()
  traffic = List.filled(1023, 1) + row_traffic(20, 99, 1)
  numbering = Numbering.fitted(graph, 1024, traffic: traffic)
  expect numbering.cut_edges().all(edge => traffic[edge] == 1)
}

test "the cuts never carry more traffic than if none was given" (seed: u32) {
  var rng = random.new(seed)
  graph = random_graph(edit rng, 60, 240)
  limit = graph.edges.size + 3 + rng.below(1000)
  blind = Numbering.fitted(graph, limit)
  traffic = random_traffic(edit rng, graph)
  expect cut_traffic(Numbering.fitted(graph, limit, traffic: traffic), traffic)
    <= cut_traffic(blind, traffic)
  check_same_increments(blind, Numbering.fitted(graph, limit, traffic: graph.edges.map(_ => 0)))
}

// Draws functions out of ifs, if-elses and loops, with the traffic that their runs would give.
type Drawing {
  edges: List<(Int, Int)> = [],
  traffic: List<Int> = [],
  node_count: Int = 1,
  loop_traffic: Int = 0,
}

// Adds an edge to a new node, and returns that node.
fn Drawing.step(edit self, from: Int, traffic: Int) -> Int {
  @add_edge(from, @node_count, traffic)
  @node_count += 1
  @node_count - 1
}

fn Drawing.add_edge(edit self, from: Int, to: Int, traffic: Int) {
  @edges.push((from, to))
  @traffic.push(traffic)
}

// Adds statements with this many branches in all, and returns the node that they end at.
fn Drawing.block(edit self, edit rng: random.Rng, start: Int, branches: Int, traffic: Int) -> Int {
  var node = start, left = branches
  while left > 0 {
    inner = rng.below(min(left, 6))
    left -= inner + 1
    if rng.below(8) == 0 {
      head = @step(node, traffic)
      @add_edge(@block(edit rng, @step(head, 3 * traffic), inner, 3 * traffic), head, 3 * traffic)
      @loop_traffic += 3 * traffic
      node = @step(head, traffic)
      continue
    }

    taken = if rng.below(2) == 0 { traffic / 100 } else { traffic - traffic / 100 }
    in_first = rng.below(inner + 1)
    first = @block(edit rng, @step(node, taken), in_first, taken)
    second = @block(edit rng, @step(node, traffic - taken), inner - in_first, traffic - taken)
    node = @step(first, taken)
    @add_edge(second, node, traffic - taken)
  }

  node
}

test "drawn functions with 200 branches fit, and their runs pass few added cuts" {
  var rng = random.new(1)
  runs = 1_000_000
  for _ in 0..40 {
    var drawing = Drawing {}
    exit = drawing.block(edit rng, 0, 200, runs)
    graph = FlowGraph(drawing.node_count, drawing.edges, 0, [exit])
    blind = Numbering.fitted(graph, 65_536)
    guided = Numbering.fitted(graph, 65_536, traffic: drawing.traffic)
    expect cut_traffic(blind, drawing.traffic) - drawing.loop_traffic <= 25 * runs
    expect cut_traffic(guided, drawing.traffic) - drawing.loop_traffic <= 3 * runs
  }
}

// Each stage leads on by one stride, which makes lanes if it's more than 1. Some stages lead on by
// other strides too, and some may end the run. The edges are in any order.
fn random_workflow(edit rng: random.Rng, stages: Int) -> FlowGraph {
  stride = 1 + rng.below(3)
  others = List.filled_by(1 + rng.below(3), _ => 1 + rng.below(6))
  rarity = 1 + rng.below(3)
  var edges = List.filled_by(stride, lane => (0, lane + 1))
  for stage in 1..stages {
    for step in [stride] + others.filter(_ => rng.below(rarity) == 0) {
      edges.push((stage, min(stage + step, stages)))
    }

    if rng.below(20) == 0 { edges.push((stage, stages)) }
  }

  rng.shuffle(edit edges)
  FlowGraph(stages + 1, edges, 0, [stages])
}

// For each size of block that fits, the numbering that cuts the edges between blocks, as a user
// might by hand.
fn cut_into_blocks(graph: FlowGraph, limit: Int) -> List<Numbering> {
  edges = indexes(graph.edges.size)
  var numberings = List<Numbering>()
  for size in 1..=graph.node_count {
    cuts = edges.filter(edge => graph.edges[edge].from / size != graph.edges[edge].to / size)
    numberings.push(Numbering.with_cuts(graph, cuts, limit) catch TooManyRoutes(_) { continue })
  }

  numberings
}

test "drawn workflows are fitted within twice of the best cuts into blocks" {
  var rng = random.new(1)
  for _ in 0..60 {
    graph = random_workflow(edit rng, 200)
    limit = 1 << (12 + rng.below(20))
    by_hand = cut_into_blocks(graph, limit)
    fewest = by_hand.map(most_routes_in_a_run).min() else panic("blocks of 1 fit")
    expect most_routes_in_a_run(Numbering.fitted(graph, limit)) <= 2 * fewest

    traffic = graph.edges.map(_ => 1 + rng.below(5))
    least = by_hand.map(numbering => cut_traffic(numbering, traffic)).min() else panic("they fit")
    expect cut_traffic(Numbering.fitted(graph, limit, traffic: traffic), traffic) <= 2 * least
  }
}
