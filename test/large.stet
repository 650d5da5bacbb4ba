// Runs graphs of a million nodes or edges through every call. They're deep, wide or full of loops,
// so that recursion or quadratic work would show.

import graph { UnionFind }
import pathprofile { FlowGraph, Numbering, Placement }
import random

const size = 1_000_000

// The edges that Kruskal's method leaves out. The sort is stable, so ties stay in order.
fn counters_by_kruskal(graph: FlowGraph, traffic: [Int]) -> List<Int> {
  var groups = UnionFind(), counters = List<Int>()
  for node, is_exit in graph.is_exit {
    if is_exit { _ = groups.union(graph.entry, node) }
  }

  for edge in List.filled_by(traffic.size, edge => edge).sorted_by(edge => -traffic[edge]) {
    if not groups.union(graph.edges[edge].from, graph.edges[edge].to) { counters.push(edge) }
  }

  counters.sorted()
}

fn checked_placement(name: Str, graph: FlowGraph) -> Placement {
  traffic = List.filled_by(graph.edges.size, edge => edge * 7919 % 1009)
  placement = Placement(graph, traffic)
  if placement.counters != counters_by_kruskal(graph, traffic) { panic("{name}: wrong tree") }
  placement
}

fn check_run(name: Str, numbering: Numbering, run: [Int]) {
  var edges = List<Int>()
  for number in numbering.encode_run(run) {
    route = numbering.decode(number) else panic("{name}: no route {number}")
    if numbering.encode(route) != number { panic("{name}: route {number} doesn't read back") }
    edges.extend(route.edges)
  }

  if edges != run { panic("{name}: a run doesn't read back") }
}

fn checked_fit(name: Str, graph: FlowGraph, limit: Int, traffic: [Int]?, run: [Int]) -> Numbering {
  start = Clock.monotonic()
  numbering = Numbering.fitted(graph, limit, traffic: traffic)
  if Clock.monotonic() - start > 10s { panic("{name}: fitting took more than 10 seconds") }
  if numbering.route_count() > limit { panic("{name}: too many routes") }
  check_run(name, numbering, run)

  later = Numbering.with_cuts(graph, numbering.cut_edges())
  if later.encode_run(run) != numbering.encode_run(run) { panic("{name}: its numbers changed") }
  numbering
}

fn check_suited_row(row: FlowGraph, evens: [Int]) {
  traffic = List.filled_by(row.edges.size, edge => 1 + 98 * (edge % 2))
  start = Clock.monotonic()
  numbering = Numbering.fitted(row, 1 << 31, traffic: traffic).suited_to(traffic)
  if Clock.monotonic() - start > 10s { panic("a suited row: it took more than 10 seconds") }
  if evens.any(edge => numbering.increment(edge + 1) != 0) { panic("a suited row: busy edges add") }
  check_run("a suited row", numbering, evens)
}

// Each stage leads to the next, and to the one after that.
fn check_fitted_skips(stages: Int) {
  steps = List.filled_by(stages, node => (node, node + 1))
  skips = List.filled_by(stages - 1, node => (node, node + 2))
  run = List.filled_by(stages, edge => edge)
  numbering =
    checked_fit("skips", FlowGraph(stages + 1, steps + skips, 0, [stages]), 1 << 31, none, run)
  if numbering.encode_run(run).size > stages / 10 { panic("skips: a run has too many routes") }
}

fn check(name: Str, graph: FlowGraph, route_count: Int, runs: [List<Int>]) {
  numbering = Numbering(graph)
  if numbering.route_count() != route_count { panic("{name}: wrong route count") }

  suited = numbering.suited_to(List.filled_by(graph.edges.size, edge => edge * 7919 % 1009))
  var counts = List.filled(graph.edges.size, 0)
  for run in runs {
    check_run(name, numbering, run)
    if suited.encode_run(run) != numbering.encode_run(run) { panic("{name}: suiting renumbers") }
    for edge in run { counts[edge] += 1 }
  }

  placement = checked_placement(name, graph)
  readings = placement.counters.map(edge => counts[edge])
  if placement.reconstruct(readings) != counts { panic("{name}: wrong counts") }
}

fn main() {
  line = List.filled_by(size, node => (node, node + 1))
  along = List.filled_by(size, edge => edge)
  check("a line", FlowGraph(size + 1, line, 0, [size]), 1, [along])

  switch = List.filled(size, (0, 1))
  check("a switch", FlowGraph(2, switch, 0, [1]), size, along.map(edge => [edge]))

  // Each node has a loop, and starts a route to its own loop, to each later one, and to the exit.
  loops = FlowGraph(size + 1, line + List.filled_by(size, node => (node, node)), 0, [size])
  check("loops", loops, size * (size + 3) / 2, [along.flat_map(edge => [size + edge, edge])])

  row = FlowGraph(size / 2 + 1, List.filled_by(size, edge => (edge / 2, edge / 2 + 1)), 0, [
    size / 2,
  ])
  evens = List.filled_by(size / 2, node => 2 * node)
  _ = checked_fit("a row", row, 1 << 31, none, evens)
  _ = checked_fit(
    "a row with traffic",
    row,
    1 << 31,
    along.map(edge => 99 - 98 * (edge % 2)),
    evens,
  )
  _ = checked_fit("a row with no room", row, size + 1, none, evens)
  check_suited_row(row, evens)
  _ = checked_fit("fitted loops", loops, 2 * size + 1, none, along)
  check_fitted_skips(size / 2)

  check("scattered nodes", FlowGraph(size, [(0, 1)], 0, [1]), 1, [[0]])

  // This has many trees to choose from, and parts that aren't joined to the rest.
  var rng = random.new(1)
  tangle = List.filled_by(size, _ => (rng.below(size / 2), rng.below(size / 2)))
  _ = checked_placement("a tangle", FlowGraph(size / 2, tangle, 0, [1, 2]))
}
