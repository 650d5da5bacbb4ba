// Chooses more edges to cut, so that a graph's routes fit a limit.
//
// Each edge has an allowance, which is its weight times a scale. Working back from the exits, an
// edge is cut if more routes go on from its target than that. A larger scale tends to give fewer
// cuts and more routes, so this looks for the largest that fits.
//
// Those cuts don't start the count again if other edges go round them, as when a stage can be
// skipped. So a wall goes up above a join whose edges are cut, and edges that cross it are cut too.
//
// A join is a node that several edges lead into. Cutting all the ways into one never adds to the
// routes, if several go on from it. Other cuts may, as in a tree, and then a scale can also have
// too many routes by being too small, and mislead the search. So a refusal only comes of cuts at
// joins.
//
// Edges that the entry doesn't lead to must have no say in any of this.

import ./cuts { are_valid_cut_flags, keeps_every_cut }
import ./flow { FlowGraph }
import ./layout { Layout }
import ./search { Search }
import ./walls { Walls }
import ./weights { Weights }

// Every allowance is below 1 at the least scale, and above any Int at the greatest.
const least_scale = F64(2).powi(-64)
const greatest_scale = F64(2).powi(128)

// This many steps bring those two within a quarter of a percent of each other.
const bisection_steps = 16

// The given cuts and some more, or none if no scale was found to fit.
pub fn add_cuts(
  graph: FlowGraph,
  search: Search,
  must_cut: [Bool],
  traffic: [Int]?,
  max_routes: Int,
) -> List<Bool>? {
  proved require search.is_of(graph) and are_valid_cut_flags(graph, search, must_cut)
  proved require if traffic is some(amounts) { amounts.size == graph.edges.size }
  claim if result is some(is_cut) {
    are_valid_cut_flags(graph, search, is_cut) and keeps_every_cut(is_cut, must_cut)
  }

  claim never panics

  layout = Layout(graph, search, must_cut)
  even =
    try cuts_by_weight(graph, search, must_cut, layout, Weights.even(graph, layout), max_routes)
  amounts = traffic else return even
  weights = Weights.by_traffic(graph, search, amounts)
  at_joins = weights.only_at_joins(graph, layout)
  quiet = cuts_by_weight(graph, search, must_cut, layout, weights, max_routes)
    else cuts_by_weight(graph, search, must_cut, layout, at_joins, max_routes)
    else return even

  // Many quiet cuts can carry more than a few busy ones.
  if traffic_on(even, amounts) <= traffic_on(quiet, amounts) { even } else { quiet }
}

fn traffic_on(is_cut: [Bool], traffic: [Int]) -> i128 {
  proved require is_cut.size == traffic.size
  claim never panics

  var total: i128 = 0
  for edge, amount in traffic {
    if is_cut[edge] { total += amount }
  }

  total
}

// The cuts of the largest scale that was found to fit.
fn cuts_by_weight(
  graph: FlowGraph,
  search: Search,
  must_cut: [Bool],
  layout: Layout,
  weights: Weights,
  max_routes: Int,
) -> List<Bool>? {
  proved require search.is_of(graph) and are_valid_cut_flags(graph, search, must_cut)
  proved require layout.is_of(graph, search) and weights.are_of(graph)
  claim if result is some(is_cut) {
    are_valid_cut_flags(graph, search, is_cut) and keeps_every_cut(is_cut, must_cut)
  }

  claim never panics

  var low = least_scale, high = greatest_scale, best: List<Bool>? = none
  for _ in 0..bisection_steps {
    scale = (low * high).sqrt()
    if cuts_at_scale(graph, search, must_cut, layout, weights, scale, max_routes) is some(is_cut) {
      best = is_cut
      low = scale
    } else {
      high = scale
    }
  }

  best
}

// The cuts that this scale calls for, or none if they leave too many routes.
fn cuts_at_scale(
  graph: FlowGraph,
  search: Search,
  must_cut: [Bool],
  layout: Layout,
  weights: Weights,
  scale: F64,
  max_routes: Int,
) -> List<Bool>? {
  proved require search.is_of(graph) and are_valid_cut_flags(graph, search, must_cut)
  proved require layout.is_of(graph, search) and weights.are_of(graph)
  claim if result is some(is_cut) {
    are_valid_cut_flags(graph, search, is_cut) and keeps_every_cut(is_cut, must_cut)
  }

  claim never panics

  var is_cut = copy must_cut, counts = List.filled(graph.node_count, 0)
  var is_start = List.filled(graph.node_count, false)
  is_start[graph.entry] = true
  var walls = Walls()
  for node in layout.order {
    walls.climb_to(layout.levels[node])
    var count = if graph.is_exit[node] { 1 } else { 0 }
    for edge in search.leaving[node] {
      to = graph.edges[edge].to
      if weights.edges[edge] is some(weight) {
        allowance = weight * scale

        // An edge that leads to few routes may cross a wall, as one into a loop's body often does.
        is_stopped = exceeds(counts[to], allowance.sqrt())
          and walls.heaviest_down_to(layout.levels[to]) is some(wall)
          and weights.wall_rule.can_stop(wall, weight)
        if is_stopped or exceeds(counts[to], allowance) { is_cut[edge] = true }
      }

      if is_cut[edge] { is_start[to] = true }
      count = try count.checked_add(if is_cut[edge] { 1 } else { counts[to] })
    }

    counts[node] = count
    if layout.is_join(node) and exceeds(count, weights.nodes[node] * scale) {
      walls.raise(weights.nodes[node])
    }
  }

  var total = 0
  for node, count in counts {
    if is_start[node] { total = try total.checked_add(count) }
  }

  if total <= max_routes { is_cut } else { none }
}

// A cut edge takes a number itself, so it saves nothing unless several routes go on.
fn exceeds(count: Int, allowance: F64) -> Bool { count > 1 and F64(count) > allowance }
