// Chooses more edges to cut, so that a graph's routes fit a limit.
//
// Each edge has an allowance, which is its weight times a scale. Working back from the exits, an
// edge is cut if more routes go on from its target than that. A larger scale tends to give fewer
// cuts and more routes, so this looks for the largest that fits.
//
// A join is a node that several edges lead into. Cutting all the ways into one never adds to the
// routes, if several go on from it. Other cuts may, as in a tree, and then a scale can also have
// too many routes by being too small, and mislead the search. So a refusal only comes of cuts at
// joins.
//
// Edges that the entry doesn't lead to must have no say in any of this.

import ./cuts { are_valid, keeps }
import ./flow { FlowGraph }
import ./search { Search }

// The weight of an edge with no traffic. Any count is allowed on an edge with some traffic before
// two routes are allowed on one with none.
const least_weight = F64(2).powi(-64)

// Every allowance is below 1 at the least scale, and above any Int at the greatest.
const least_scale = F64(2).powi(-64)
const greatest_scale = F64(2).powi(128)

// This many steps bring those two within a quarter of a percent of each other.
const bisection_steps = 16

// An edge with up to this many times another's traffic is about as quiet.
const similar_traffic = 8.0

// The given cuts and some more, or none if no scale was found to fit.
pub fn add_cuts(
  graph: FlowGraph,
  search: Search,
  given: [Bool],
  traffic: [Int]?,
  max_routes: Int,
) -> List<Bool>? {
  proved require search.is_of(graph) and are_valid(graph, search, given)
  proved require if traffic is some(amounts) { amounts.size == graph.edges.size }
  claim if result is some(cuts) { are_valid(graph, search, cuts) and keeps(cuts, given) }
  claim never panics

  arrivals = count_arrivals(graph, search)
  even = cuts_by_weight(graph, search, given, even_weights(graph, arrivals), max_routes)
  amounts = traffic else return even
  weights = traffic_weights(graph, search, amounts)
  quiet = cuts_by_weight(graph, search, given, weights, max_routes)
    else cuts_by_weight(graph, search, given, only_at_joins(graph, arrivals, weights), max_routes)
    else return even

  // Many quiet cuts can carry more than a few busy ones.
  if even is some(cuts) and traffic_on(cuts, amounts) <= traffic_on(quiet, amounts) { return even }
  quiet
}

fn traffic_on(cuts: [Bool], traffic: [Int]) -> i128 {
  proved require cuts.size == traffic.size
  claim never panics

  var total: i128 = 0
  for edge, amount in traffic {
    if cuts[edge] { total += amount }
  }

  total
}

// The cuts of the largest scale that was found to fit.
fn cuts_by_weight(
  graph: FlowGraph,
  search: Search,
  given: [Bool],
  weights: [F64],
  max_routes: Int,
) -> List<Bool>? {
  proved require search.is_of(graph) and are_valid(graph, search, given)
  proved require weights.size == graph.edges.size
  claim if result is some(cuts) { are_valid(graph, search, cuts) and keeps(cuts, given) }
  claim never panics

  var low = least_scale, high = greatest_scale, best: List<Bool>? = none
  for _ in 0..bisection_steps {
    scale = (low * high).sqrt()
    if cuts_at_scale(graph, search, given, weights, scale, max_routes) is some(cuts) {
      best = cuts
      low = scale
    } else {
      high = scale
    }
  }

  best
}

// For each node, how many edges lead into it.
fn count_arrivals(graph: FlowGraph, search: Search) -> List<F64> {
  proved require search.is_of(graph)
  claim result.size == graph.node_count

  var arrivals = List.filled(graph.node_count, 0.0)
  for edge in graph.edges {
    if search.is_found[edge.from] { arrivals[edge.to] += 1.0 }
  }

  arrivals
}

// These weights for the edges into joins, and for the rest, one that's never cut.
fn only_at_joins(graph: FlowGraph, arrivals: [F64], weights: [F64]) -> List<F64> {
  proved require arrivals.size == graph.node_count and weights.size == graph.edges.size
  claim result.size == graph.edges.size

  List.filled_by(weights.size, edge => {
    if arrivals[graph.edges[edge].to] > 1.0 { weights[edge] } else { F64.infinity() }
  })
}

// The edges into a join share a weight of 1. So they're cut together, and sooner where many join,
// as they do after a wide switch.
fn even_weights(graph: FlowGraph, arrivals: [F64]) -> List<F64> {
  proved require arrivals.size == graph.node_count
  claim result.size == graph.edges.size

  only_at_joins(graph, arrivals, graph.edges.map(edge => 1.0 / arrivals[edge.to]))
}

// An edge weighs its traffic, but those that are about as quiet as the quietest into their node
// weigh the same as it, and so are cut with it. Cutting one way into a node only stops the count
// from growing, so that the node before needs a cut too. Cutting them all starts the count again.
fn traffic_weights(graph: FlowGraph, search: Search, traffic: [Int]) -> List<F64> {
  proved require search.is_of(graph) and traffic.size == graph.edges.size
  claim result.size == graph.edges.size

  var quietest = List.filled(graph.node_count, Int.max_value())
  for edge, ends in graph.edges {
    if search.is_found[ends.from] { quietest[ends.to] = min(quietest[ends.to], traffic[edge]) }
  }

  List.filled_by(traffic.size, edge => {
    own = F64(traffic[edge])
    least = F64(quietest[graph.edges[edge].to])
    least_weight + if own <= similar_traffic * least { least } else { own }
  })
}

// The cuts that this scale calls for, or none if they leave too many routes.
fn cuts_at_scale(
  graph: FlowGraph,
  search: Search,
  given: [Bool],
  weights: [F64],
  scale: F64,
  max_routes: Int,
) -> List<Bool>? {
  proved require search.is_of(graph) and are_valid(graph, search, given)
  proved require weights.size == graph.edges.size
  claim if result is some(cuts) { are_valid(graph, search, cuts) and keeps(cuts, given) }
  claim never panics

  var cuts = copy given, counts = List.filled(graph.node_count, 0)
  var is_start = List.filled(graph.node_count, false)
  is_start[graph.entry] = true
  for node in search.order {
    var count = if graph.is_exit[node] { 1 } else { 0 }
    for edge in search.leaving[node] {
      to = graph.edges[edge].to

      // A cut edge takes a number itself, so it saves nothing unless several routes go on.
      if counts[to] > 1 and F64(counts[to]) > weights[edge] * scale { cuts[edge] = true }
      if cuts[edge] { is_start[to] = true }
      count = try count.checked_add(if cuts[edge] { 1 } else { counts[to] })
    }

    counts[node] = count
  }

  var total = 0
  for node, count in counts {
    if is_start[node] { total = try total.checked_add(count) }
  }

  if total <= max_routes { cuts } else { none }
}
