// Laws about several calls. This file is only here for its proofs.

import ./counters { Placement }
import ./cuts
import ./flow { FlowGraph }
import ./numbering { Numbering, Route }
import ./search { Search }
import ./traffic { is_traffic_of }

// A function's own `never panics` leaves out the arguments that a `require` or a parameter's type
// rules out. These call each function as a user would, with any numbers at all.
pub fn graphs_take_any_input(node_count: Int, edges: [(Int, Int)], entry: Int, exits: [Int]) {
  claim never panics

  _ = FlowGraph(node_count, edges, entry, exits) catch _ {}
}

pub fn numbering_takes_any_input(graph: FlowGraph, limit: Int, number: Int, edges: [Int]) {
  claim never panics

  numbers = Numbering(graph, limit) catch _ { return }
  _ = numbers.start_value(number)
  _ = numbers.decode(number)
  _ = numbers.encode(Route { start: number, edges }) catch _ {}
  _ = numbers.encode_run(edges) catch _ {}
}

pub fn cutting_takes_any_input(graph: FlowGraph, limit: Int, cuts: [Int], traffic: [Int]?) {
  claim never panics

  _ = Numbering.with_cuts(graph, cuts, limit) catch _ {}
  numbers = Numbering.fitted(graph, limit, cuts, traffic) catch _ { return }
  _ = numbers.cut_edges()
}

pub fn suiting_takes_any_input(numbers: Numbering, traffic: [Int]) {
  claim never panics

  suited = numbers.suited_to(traffic) catch _ { return }
  _ = suited.initial_sum()
}

pub fn placement_takes_any_input(graph: FlowGraph, traffic: [Int], readings: [Int]) {
  claim never panics

  placement = Placement(graph, traffic) catch _ { return }
  _ = placement.reconstruct(readings) catch _ {}
}

// Decoding a route's number gives that route back.
pub proof fn decode_undoes_encode(numbers: Numbering, route: Route) {
  require numbers.is_route(route)
  claim numbers.decode(numbers.encode(route)) == route

  if numbers.decode(numbers.encode(route)) is some(found) {
    numbering.numbers_differ(numbers, route, found)
  }
}

// No number below the count is left unused.
pub proof fn encode_undoes_decode(numbers: Numbering, number: Int) {
  require 0 <= number < numbers.route_count()
  claim numbers.decode(number) is some(route) and numbers.encode(route) == number
}

// Follows a run as a profiler would, whether or not it's complete. No call panics, so the sum never
// overflows. Each number decodes to the edges since the last one, and so does the sum at an exit.
pub fn live_runs_decode(numbers: Numbering, run: [Int]) -> Bool {
  proved require numbers.graph.is_run(run)
  claim result
  claim never panics
  claim terminates

  var sum = numbers.initial_sum(), node = numbers.graph.entry
  var route = Route { start: node, edges: [] }
  for at, edge in run {
    invariant node
      == if at == 0 { numbers.graph.entry } else { numbers.graph.edges[run[at - 1]].to }
    invariant numbers.is_under_way(route, node) and route.edges.size <= at
    invariant sum == numbers.number_of(route) and numbers.is_safe_sum(sum, node)

    proof numbering.may_end(numbers, route, node, [edge])
    proof numbering.sum_stays_in_range(numbers, sum, node, edge)
    route.edges.push(edge)
    node = numbers.graph.edges[edge].to
    if numbers.follow(edit sum, edge) is some(number) {
      proof decode_undoes_encode(numbers, route)
      if numbers.decode(number) != route { return false }
      route = Route { start: node, edges: [] }
    }
  }

  if not numbers.graph.is_exit[node] { return true }
  proof numbering.may_end(numbers, route, node, [])
  proof decode_undoes_encode(numbers, route)
  numbers.decode(sum) == route
}

// Routes start at the entry and at the targets of cut edges, and nowhere else.
pub proof fn starts_are_the_entry_and_cut_targets(numbers: Numbering, node: Int) {
  claim (numbers.start_value(node) is not none)
    == (node == numbers.graph.entry
      or any edge, ends in numbers.graph.edges { ends.to == node and numbers.is_cut(edge) })
}

// With no named cuts and no fitting, only an edge on a loop is cut.
pub proof fn cut_edges_close_loops(graph: FlowGraph, limit: Int, edge: Int) {
  require 0 <= edge < graph.edges.size
  claim if Numbering(graph, limit) returns numbers and numbers.is_cut(edge) {
    graph.leads_to(graph.edges[edge].to, graph.edges[edge].from)
  }
}

// Naming edges cuts those that the entry leads to, and otherwise the same edges are cut as with
// none named.
pub proof fn named_cuts_add_to_loops(graph: FlowGraph, named: [Int], limit: Int, edge: Int) {
  require 0 <= edge < graph.edges.size

  spec is_reached = graph.leads_to(graph.entry, graph.edges[edge].from)

  claim if Numbering.with_cuts(graph, named, limit) returns numbers {
    numbers.is_cut(edge)
      == (cuts.goes_back(graph, Search(graph), edge) or (named.has(edge) and is_reached))
  }

  search.finds_all(graph, Search(graph), graph.edges[edge].from)
}

// Two numberings of a graph that cut the same edges give each route the same number, however they
// were made. Unless one suits some traffic, they have the same increments and start values too.
pub proof fn only_cuts_matter(a: Numbering, b: Numbering, number: Int) {
  require a.graph == b.graph and a.cut_edges() == b.cut_edges()
  claim a.route_count() == b.route_count() and a.decode(number) == b.decode(number)
  claim if a.is_plain() and b.is_plain() {
    (every edge in 0..a.graph.edges.size { a.increment(edge) == b.increment(edge) })
      and every node in 0..a.graph.node_count { a.start_value(node) == b.start_value(node) }
  }

  numbering.cuts_decide_numbers(a, b, number)
  if a.is_plain() and b.is_plain() { numbering.cuts_decide_plain_increments(a, b) }
}

// Naming a numbering's cut edges gives its numbers again, under any limit that it fits. Unless it
// suits some traffic, that's the very same numbering.
pub proof fn cut_edges_give_it_again(numbers: Numbering, limit: Int, number: Int) {
  require numbers.route_count() <= limit
  claim Numbering.with_cuts(numbers.graph, numbers.cut_edges(), limit).decode(number)
    == numbers.decode(number)
  claim if numbers.is_plain() {
    identical(Numbering.with_cuts(numbers.graph, numbers.cut_edges(), limit), numbers)
  }

  numbering.cut_edges_name_cuts(numbers)

  // The same edges are cut, and those decide all the rest.
  if Numbering.with_cuts(numbers.graph, numbers.cut_edges(), limit) returns again {
    numbering.cuts_decide_numbers(again, numbers, number)
    if numbers.is_plain() { numbering.cuts_decide_plain_increments(again, numbers) }
  }
}

// Whatever traffic is expected, the same edges are cut, and each number means the same route.
pub proof fn traffic_changes_no_number(numbers: Numbering, traffic: [Int], number: Int) {
  claim if numbers.suited_to(traffic) returns suited {
    suited.decode(number) == numbers.decode(number)
      and every edge in 0..numbers.graph.edges.size { suited.is_cut(edge) == numbers.is_cut(edge) }
  }

  if is_traffic_of(numbers.graph, traffic) {
    numbering.cuts_decide_numbers(numbers.suited_to(traffic), numbers, number)
  }
}

// An edge that no run can take has the increment 0, and isn't cut.
pub proof fn unreached_edges_do_nothing(numbers: Numbering, edge: Int) {
  require 0 <= edge < numbers.graph.edges.size
  require not numbers.graph.leads_to(numbers.graph.entry, numbers.graph.edges[edge].from)
  claim numbers.increment(edge) == 0 and not numbers.is_cut(edge)
}

// If each counter has counted its edge in some completed runs, every edge's count comes out right.
pub proof fn counts_are_exact(
  placement: Placement,
  runs: [List<Int>],
  readings: [Int],
  counts: List<Int>,
) {
  require every run in runs { placement.graph.completes_from(placement.graph.entry, run) }
  require counts.size == placement.graph.edges.size
  require every edge, count in counts { count == runs.sum(run => run.count_of(edge)) }
  require readings == placement.counters.map(edge => counts[edge])
  claim placement.reconstruct(readings) == counts

  counters.runs_balance(placement.graph, runs, counts)
}
