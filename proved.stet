// Laws about several calls. This file is only here for its proofs.

import ./counters { Placement }
import ./numbering { Numbering, Route }

// Decoding a route's number gives that route back.
pub proof fn decode_undoes_encode(numbers: Numbering, route: Route) {
  require numbers.is_route(route)
  claim numbers.decode(numbers.encode(route)) == route

  if numbers.decode(numbers.encode(route)) is some(found) {
    numbering.numbers_differ(numbers, route, found)
  }
}

// No number below the count is left unused.
pub proof fn encode_undoes_decode(numbers: Numbering, number: Int) {
  require 0 <= number < numbers.route_count()
  claim numbers.decode(number) is some(route) and numbers.encode(route) == number
}

// Routes start at the entry and at the targets of cut edges, and nowhere else.
pub proof fn starts_are_the_entry_and_heads(numbers: Numbering, node: Int) {
  claim (numbers.start_value(node) is not none)
    == (node == numbers.graph.entry
      or any edge, ends in numbers.graph.edges { ends.to == node and numbers.is_cut(edge) })
}

// Only an edge on a loop is cut.
pub proof fn cut_edges_close_loops(numbers: Numbering, edge: Int) {
  require 0 <= edge < numbers.graph.edges.size and numbers.is_cut(edge)
  claim numbers.graph.leads_to(numbers.graph.edges[edge].to, numbers.graph.edges[edge].from)
}

// An edge that no run can take has the increment 0, and isn't cut.
pub proof fn unreached_edges_do_nothing(numbers: Numbering, edge: Int) {
  require 0 <= edge < numbers.graph.edges.size
  require not numbers.graph.leads_to(numbers.graph.entry, numbers.graph.edges[edge].from)
  claim numbers.increment(edge) == 0 and not numbers.is_cut(edge)
}

// If each counter has counted its edge in some completed runs, every edge's count comes out right.
pub proof fn counts_are_exact(
  placement: Placement,
  runs: [List<Int>],
  readings: [Int],
  counts: List<Int>,
) {
  require every run in runs { placement.graph.completes_from(placement.graph.entry, run) }
  require counts.size == placement.graph.edges.size
  require every edge, count in counts { count == runs.sum(run => run.count_of(edge)) }
  require readings == placement.counters.map(edge => counts[edge])
  claim placement.reconstruct(readings) == counts

  counters.runs_balance(placement.graph, runs, counts)
}
