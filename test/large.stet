// Runs graphs of a million nodes or edges through every call. They're deep, wide or full of loops,
// so that recursion or quadratic work would show.

import graph { UnionFind }
import pathprofile { FlowGraph, Numbering, Placement }
import random

const size = 1_000_000
const time_limit = 10s

fn main() {
  try_line()
  try_switch()
  try_loops()
  try_row()
  try_skips()
  try_scattered_nodes()
  try_tangle()
}

fn try_line() {
  graph = FlowGraph(size + 1, strides(size, 1), 0, [size])
  check_numbers_and_counts("a line", graph, route_count: 1, runs: [indexes(size)])
}

fn try_switch() {
  graph = FlowGraph(2, List.filled(size, (0, 1)), 0, [1])
  runs: List<List<Int>> = List.filled_by(size, edge => [edge])
  check_numbers_and_counts("a switch", graph, route_count: size, runs: runs)
}

// Each node has a loop, and starts a route to its own loop, to each later one, and to the exit.
fn try_loops() {
  graph = FlowGraph(size + 1, strides(size, 1) + strides(size, 0), 0, [size])
  straight = indexes(size)
  looping = straight.flat_map(edge => [size + edge, edge])
  check_numbers_and_counts("loops", graph, route_count: size * (size + 3) / 2, runs: [looping])
  check_fitting("fitted loops", graph, 2 * size + 1, none, straight)
}

// Two-way branches, one after another.
fn try_row() {
  length = size / 2
  graph = FlowGraph(length + 1, List.filled_by(size, edge => (edge / 2, edge / 2 + 1)), 0, [length])
  evens = List.filled_by(length, node => 2 * node)
  busy_evens = List.filled_by(size, edge => if edge % 2 == 0 { 99 } else { 1 })
  check_fitting("a row", graph, 1 << 31, none, evens)
  check_fitting("a row with traffic", graph, 1 << 31, busy_evens, evens)
  check_fitting("a row with a tight limit", graph, size + 1, none, evens)

  busy_odds = busy_evens.reversed()
  start = Clock.monotonic()
  suited = Numbering.fitted(graph, 1 << 31, traffic: busy_odds).suited_to(busy_odds)
  check_time("a suited row", start)
  if evens.any(edge => suited.increment(edge + 1) != 0) { panic("a suited row: busy edges add") }
  check_run_decodes("a suited row", suited, evens)
}

// Each stage leads to the next, and to the one after that.
fn try_skips() {
  stages = size / 2
  graph = FlowGraph(stages + 1, strides(stages, 1) + strides(stages - 1, 2), 0, [stages])
  run = indexes(stages)
  check_fitting("skips", graph, 1 << 31, none, run, most_routes_in_run: stages / 10)
}

fn try_scattered_nodes() {
  graph = FlowGraph(size, [(0, 1)], 0, [1])
  check_numbers_and_counts("scattered nodes", graph, route_count: 1, runs: [[0]])
}

// This has many trees to choose from, and parts that aren't joined to the rest.
fn try_tangle() {
  var rng = random.new(1)
  edges = List.filled_by(size, _ => (rng.below(size / 2), rng.below(size / 2)))
  graph = FlowGraph(size / 2, edges, 0, [1, 2])
  traffic = uneven_traffic(graph)
  check_tree("a tangle", Placement(graph, traffic), traffic)
}

fn indexes(count: Int) -> List<Int> { List.filled_by(count, index => index) }

// An edge from each of the first `count` nodes to the one that's `stride` further on.
fn strides(count: Int, stride: Int) -> List<(Int, Int)> {
  List.filled_by(count, node => (node, node + stride))
}

fn uneven_traffic(graph: FlowGraph) -> List<Int> {
  List.filled_by(graph.edges.size, edge => edge * 7919 % 1009)
}

// The runs decode, suiting keeps their numbers, and counters give their true counts.
fn check_numbers_and_counts(name: Str, graph: FlowGraph, route_count: Int, runs: [List<Int>]) {
  numbering = Numbering(graph)
  if numbering.route_count() != route_count { panic("{name}: wrong route count") }

  traffic = uneven_traffic(graph)
  suited = numbering.suited_to(traffic)
  var counts = List.filled(graph.edges.size, 0)
  for run in runs {
    check_run_decodes(name, numbering, run)
    if suited.encode_run(run) != numbering.encode_run(run) { panic("{name}: suiting renumbers") }
    for edge in run { counts[edge] += 1 }
  }

  placement = Placement(graph, traffic)
  check_tree(name, placement, traffic)
  readings = placement.counters.map(edge => counts[edge])
  if placement.reconstruct(readings) != counts { panic("{name}: wrong counts") }
}

// Fitting meets the limit in time, and its cut edges are enough to give the run's numbers again.
fn check_fitting(
  name: Str,
  graph: FlowGraph,
  limit: Int,
  traffic: [Int]?,
  run: [Int],
  most_routes_in_run: Int = Int.max_value(),
) {
  start = Clock.monotonic()
  numbering = Numbering.fitted(graph, limit, traffic: traffic)
  check_time(name, start)
  if numbering.route_count() > limit { panic("{name}: too many routes") }
  check_run_decodes(name, numbering, run)

  numbers = numbering.encode_run(run)
  if numbers.size > most_routes_in_run { panic("{name}: a run has too many routes") }
  later = Numbering.with_cuts(graph, numbering.cut_edges())
  if later.encode_run(run) != numbers { panic("{name}: its numbers changed") }
}

fn check_time(name: Str, start: MonotonicTime) {
  if Clock.monotonic() - start > time_limit { panic("{name}: it took more than {time_limit}") }
}

fn check_run_decodes(name: Str, numbering: Numbering, run: [Int]) {
  var edges = List<Int>()
  for number in numbering.encode_run(run) {
    route = numbering.decode(number) else panic("{name}: no route {number}")
    if numbering.encode(route) != number { panic("{name}: route {number} doesn't read back") }
    edges.extend(route.edges)
  }

  if edges != run { panic("{name}: a run doesn't read back") }
}

fn check_tree(name: Str, placement: Placement, traffic: [Int]) {
  expected = counters_by_kruskal(placement.graph, traffic)
  if placement.counters != expected { panic("{name}: wrong tree") }
}

// The edges that Kruskal's method leaves out. The sort is stable, so ties stay in order.
fn counters_by_kruskal(graph: FlowGraph, traffic: [Int]) -> List<Int> {
  var groups = UnionFind(), counters = List<Int>()
  for node, is_exit in graph.is_exit {
    if is_exit { _ = groups.union(graph.entry, node) }
  }

  for edge in indexes(traffic.size).sorted_by(edge => -traffic[edge]) {
    if not groups.union(graph.edges[edge].from, graph.edges[edge].to) { counters.push(edge) }
  }

  counters.sorted()
}
