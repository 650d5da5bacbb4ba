// Chooses more edges to cut, so that a graph's routes fit a limit.
//
// Each edge has an allowance, which is its weight times a scale. Working back from the exits, an
// edge is cut if more routes go on from its target than that. A larger scale tends to give fewer
// cuts and more routes, so this looks for the largest that fits.
//
// Those cuts don't start the count again if other edges go round them, as when a stage can be
// skipped. So when the ways into a join are cut, a wall goes up above it, and edges that cross the
// wall are cut too. A join is a node that several edges lead into.
//
// Edges that the entry doesn't lead to must have no say in any of this.

import ./cuts { are_valid_cut_flags, keeps_every_cut }
import ./flow { FlowGraph }
import ./layout { Layout }
import ./search { Search }
import ./walls { Walls }
import ./weights { Weights }

// Every allowance is below 1 at the least scale, and above any Int at the greatest.
const least_scale = F64(2).powi(-64)
const greatest_scale = F64(2).powi(128)

// This many steps bring those two within a quarter of a percent of each other.
const bisection_steps = 16

// What stays the same while fitting tries one set of cuts after another.
type Fitter {
  graph: read FlowGraph,
  search: read Search,
  must_cut: [Bool],
  layout: Layout,
  max_routes: Int,
}
  claim @search.is_of(@graph) and are_valid_cut_flags(@graph, @search, @must_cut)
  claim @layout.is_of(@graph, @search)

// A numbering may have these cut flags, and they keep the cuts that fitting began with.
spec fn Fitter.allows(self, is_cut: [Bool]) -> Bool {
  are_valid_cut_flags(@graph, @search, is_cut) and keeps_every_cut(is_cut, @must_cut)
}

// Flags the edges that must be cut and some more, or returns none if no scale was found to fit.
pub fn add_cuts(
  graph: FlowGraph,
  search: Search,
  must_cut: [Bool],
  traffic: [Int]?,
  max_routes: Int,
) -> List<Bool>? {
  proved require search.is_of(graph) and are_valid_cut_flags(graph, search, must_cut)
  proved require if traffic is some(amounts) { amounts.size == graph.edges.size }
  claim if result is some(is_cut) {
    are_valid_cut_flags(graph, search, is_cut) and keeps_every_cut(is_cut, must_cut)
  }

  claim never panics

  layout = Layout(graph, search, must_cut)
  fitter = Fitter { graph, search, must_cut, layout, max_routes }

  // The first attempt ignores the traffic, and only cuts at joins. Cutting all the ways into a join
  // never adds routes, if several go on from it. So a small scale is never too small, and finding
  // none that fits is a fair reason to refuse. If one does fit, the later attempts are only a
  // search for quieter cuts, and these are there to fall back on.
  even = try fitter.cut_by(Weights.even(graph, fitter.layout))
  amounts = traffic else return even

  // The second may cut any edge, so that it can find the quietest.
  weights = Weights.by_traffic(graph, search, amounts)
  quiet = fitter.cut_by(weights)
    // But a cut that isn't at a join may add routes, as in a tree. A scale can then fail by being
    // too small, which leads the bisection away from those that fit. So the third keeps to joins.
    else fitter.cut_by(weights.only_at_joins(graph, fitter.layout))
    else return even

  // Many quiet cuts can carry more than a few busy ones.
  if traffic_on(even, amounts) <= traffic_on(quiet, amounts) { even } else { quiet }
}

fn traffic_on(is_cut: [Bool], traffic: [Int]) -> i128 {
  proved require is_cut.size == traffic.size
  claim never panics

  var total: i128 = 0
  for edge, amount in traffic {
    if is_cut[edge] { total += amount }
  }

  total
}

// The cut flags of the largest scale that was found to fit.
fn Fitter.cut_by(self, weights: Weights) -> List<Bool>? {
  proved require weights.are_of(@graph)
  claim if result is some(is_cut) { @allows(is_cut) }
  claim never panics

  var low = least_scale, high = greatest_scale, best: List<Bool>? = none
  for _ in 0..bisection_steps {
    scale = (low * high).sqrt()
    if @cut_at_scale(weights, scale) is some(is_cut) {
      best = is_cut
      low = scale
    } else {
      high = scale
    }
  }

  best
}

// The cut flags that this scale calls for, or none if they leave too many routes.
fn Fitter.cut_at_scale(self, weights: Weights, scale: F64) -> List<Bool>? {
  proved require weights.are_of(@graph)
  claim if result is some(is_cut) { @allows(is_cut) }
  claim never panics

  var is_cut = copy @must_cut, counts = RouteCounts(@graph), walls = Walls()
  for node in @layout.order {
    walls.climb_to(@layout.levels[node])
    var count = if @graph.is_exit[node] { 1 } else { 0 }
    for edge in @search.leaving[node] {
      if not is_cut[edge] and @should_cut(edge, weights, scale, counts, walls) {
        is_cut[edge] = true
      }

      count = try count.checked_add(counts.count_edge(@graph.edges[edge].to, is_cut[edge]))
    }

    counts.from_node[node] = count
    if @needs_wall(node, weights, scale, count) { walls.raise(weights.nodes[node]) }
  }

  total = try counts.total()
  if total <= @max_routes { is_cut } else { none }
}

// Whether the edge leads to more routes than its allowance, or is stopped by a wall.
fn Fitter.should_cut(
  self,
  edge: Int,
  weights: Weights,
  scale: F64,
  counts: RouteCounts,
  walls: Walls,
) -> Bool {
  proved require 0 <= edge < @graph.edges.size and weights.are_of(@graph) and counts.are_of(@graph)
  claim never panics

  weight = weights.edges[edge] else return false
  allowance = weight * scale
  to = @graph.edges[edge].to
  count = counts.from_node[to]
  if exceeds(count, allowance) { return true }

  exceeds(count, bar_at_wall(allowance))
    and walls.heaviest_down_to(@layout.levels[to]) is some(wall)
    and weights.wall_rule.can_stop(wall, weight)
}

// Whether this is a join with so many routes that the lightest edge into it will be cut.
fn Fitter.needs_wall(self, node: Int, weights: Weights, scale: F64, count: Int) -> Bool {
  proved require 0 <= node < @graph.node_count and weights.are_of(@graph)
  claim never panics

  @layout.is_join(node) and exceeds(count, weights.nodes[node] * scale)
}

// How many routes an edge may lead to, and still cross a wall. One that leads to few isn't worth a
// cut, as is often so on the way into a loop's body. But the count starts again from those routes,
// and each branch multiplies it. So the square root is halfway to the allowance, and leaves room
// for half as many branches before the next cut as a fresh start would.
fn bar_at_wall(allowance: F64) -> F64 { allowance.sqrt() }

// A cut edge takes a number itself, so it saves nothing unless several routes go on.
fn exceeds(count: Int, allowance: F64) -> Bool { count > 1 and F64(count) > allowance }

// The routes that one scale's cuts leave, as far as they've been counted.
type RouteCounts {
  // For each node, how many routes go on from it.
  from_node: List<Int>,
  is_start: List<Bool>,
}

spec fn RouteCounts.are_of(self, graph: FlowGraph) -> Bool {
  @from_node.size == graph.node_count and @is_start.size == graph.node_count
}

fn RouteCounts.new(graph: FlowGraph) -> RouteCounts {
  claim result.are_of(graph)

  var is_start = List.filled(graph.node_count, false)
  is_start[graph.entry] = true
  RouteCounts { from_node: List.filled(graph.node_count, 0), is_start }
}

// Returns how many routes take an edge into this node. A cut edge has one, and makes its target a
// start.
fn RouteCounts.count_edge(edit self, to: Int, is_cut: Bool) -> Int {
  proved require 0 <= to < @from_node.size and @is_start.size == @from_node.size
  claim never panics

  if not is_cut { return @from_node[to] }
  @is_start[to] = true
  1
}

// The routes of all the starts, or none if that overflows.
fn RouteCounts.total(self) -> Int? {
  proved require @is_start.size == @from_node.size
  claim never panics

  var total = 0
  for node, count in @from_node {
    if @is_start[node] { total = try total.checked_add(count) }
  }

  total
}
