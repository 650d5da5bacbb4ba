// Checks that fitting keeps its cuts away from busy edges.

import pathprofile { FlowGraph, NoSuchEdge, Numbering, TrafficError }
import random
import ../samples { random_graph, random_traffic, row, row_traffic, while_loop }
import ./helpers { check_same_increments, cut_traffic }

test "bad traffic is refused, whether or not a cut is needed" {
  limit = each(6, 5, -1)
  expect Numbering.fitted(while_loop(), limit, traffic: [
    1, 1, 1, 1, 1,
  ]) fails TrafficError.wrong_size
  expect Numbering.fitted(while_loop(), limit, traffic: List<Int>()) fails TrafficError.wrong_size
  expect Numbering.fitted(while_loop(), limit, traffic: [
    1, 1, -1, 1, 1, 1,
  ]) fails TrafficError.negative(2)
  expect Numbering.fitted(while_loop(), limit, cuts: [6], traffic: [1]) fails NoSuchEdge { edge: 6 }
}

test "the cuts in 200 choices carry little traffic, and give the same numbers without it" {
  (even, odd) = each((99, 1), (1, 99))
  traffic = row_traffic(200, even, odd)
  numbering = Numbering.fitted(row(200), 65_536, traffic: traffic)
  expect numbering.route_count() <= 65_536 and cut_traffic(numbering, traffic) <= 400
  check_same_increments(numbering, Numbering.with_cuts(row(200), numbering.cut_edges()))
}

test "the busy route stays whole, on any scale of traffic" {
  (even, odd) = each((99, 1), (1, 0), (Int.max_value(), 0), (Int.max_value(), Int.max_value() / 99))
  numbering = Numbering.fitted(row(200), 65_536, traffic: row_traffic(200, even, odd))
  expect numbering.encode_run(List.filled_by(200, node => 2 * node)).size == 1
}

test "close choices are cut on both sides, and lopsided ones on the quiet side" {
  // The first half needs about 10 cuts of 100, and the second about 100 cuts of 1.
  traffic = row_traffic(100, 70, 30) + row_traffic(100, 99, 1)
  expect cut_traffic(Numbering.fitted(row(200), 65_536, traffic: traffic), traffic) <= 1000
}

test "the cuts never carry more traffic than if none was given" (seed: u32) {
  var rng = random.new(seed)
  graph = random_graph(edit rng, 60, 240)
  limit = graph.edges.size + 3 + rng.below(1000)
  blind = Numbering.fitted(graph, limit)
  traffic = random_traffic(edit rng, graph)
  expect cut_traffic(Numbering.fitted(graph, limit, traffic: traffic), traffic)
    <= cut_traffic(blind, traffic)
  check_same_increments(blind, Numbering.fitted(graph, limit, traffic: graph.edges.map(_ => 0)))
}

test "a few busy cuts are chosen over many quiet ones that carry more" {
  traffic = row_traffic(200, 90, 10)
  expect cut_traffic(Numbering.fitted(row(200), 1 << 31, traffic: traffic), traffic) <= 700
}

// Draws functions out of ifs, if-elses and loops, with the traffic that their runs would give.
type Drawing {
  edges: List<(Int, Int)> = [],
  traffic: List<Int> = [],
  node_count: Int = 1,
  loop_traffic: Int = 0,
}

// Adds an edge to a new node, and returns that node.
fn Drawing.step(edit self, from: Int, traffic: Int) -> Int {
  @join(from, @node_count, traffic)
  @node_count += 1
  @node_count - 1
}

fn Drawing.join(edit self, from: Int, to: Int, traffic: Int) {
  @edges.push((from, to))
  @traffic.push(traffic)
}

// Adds statements with this many branches in all, and returns the node that they end at.
fn Drawing.block(edit self, edit rng: random.Rng, start: Int, branches: Int, traffic: Int) -> Int {
  var node = start, left = branches
  while left > 0 {
    inner = rng.below(min(left, 6))
    left -= inner + 1
    if rng.below(8) == 0 {
      head = @step(node, traffic)
      @join(@block(edit rng, @step(head, 3 * traffic), inner, 3 * traffic), head, 3 * traffic)
      @loop_traffic += 3 * traffic
      node = @step(head, traffic)
      continue
    }

    taken = if rng.below(2) == 0 { traffic / 100 } else { traffic - traffic / 100 }
    in_first = rng.below(inner + 1)
    first = @block(edit rng, @step(node, taken), in_first, taken)
    second = @block(edit rng, @step(node, traffic - taken), inner - in_first, traffic - taken)
    node = @step(first, taken)
    @join(second, node, traffic - taken)
  }

  node
}

test "drawn functions with 200 branches fit, and their runs pass few added cuts" {
  var rng = random.new(1)
  runs = 1_000_000
  for _ in 0..40 {
    var drawing = Drawing {}
    exit = drawing.block(edit rng, 0, 200, runs)
    graph = FlowGraph(drawing.node_count, drawing.edges, 0, [exit])
    blind = Numbering.fitted(graph, 65_536)
    guided = Numbering.fitted(graph, 65_536, traffic: drawing.traffic)
    expect cut_traffic(blind, drawing.traffic) - drawing.loop_traffic <= 25 * runs
    expect cut_traffic(guided, drawing.traffic) - drawing.loop_traffic <= 3 * runs
  }
}
