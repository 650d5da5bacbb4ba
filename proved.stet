// Laws about several calls. This file is only here for its proofs.

import ./counters { Placement }
import ./numbering { Numbering, Route }

// Decoding a route's number gives that route back.
pub proof fn decode_undoes_encode(numbers: Numbering, route: Route) {
  require numbers.is_route(route)
  claim numbers.decode(numbers.encode(route)) == route

  if numbers.decode(numbers.encode(route)) is some(found) {
    numbering.numbers_differ(numbers, route, found)
  }
}

// No number below the count is left unused.
pub proof fn encode_undoes_decode(numbers: Numbering, number: Int) {
  require 0 <= number < numbers.route_count()
  claim numbers.decode(number) is some(route) and numbers.encode(route) == number
}

// If each counter has counted its edge in some completed runs, every edge's count comes out right.
pub proof fn counts_are_exact(
  placement: Placement,
  runs: [List<Int>],
  readings: [Int],
  counts: List<Int>,
) {
  require every run in runs { placement.graph.completes_from(placement.graph.entry, run) }
  require counts.size == placement.graph.edges.size
  require every edge, count in counts { count == runs.sum(run => run.count_of(edge)) }
  require readings == placement.counters.map(edge => counts[edge])
  claim placement.reconstruct(readings) == counts

  counters.runs_balance(placement.graph, runs, counts)
}
