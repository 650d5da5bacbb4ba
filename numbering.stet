// Ball-Larus path numbering.
//
// The routes that go on from a node are numbered from 0. Stopping there comes first, if it's an
// exit, and then each of its edges has a share of the numbers, with one for each route that takes
// it. An edge's increment is where its share begins, so a route's increments add up to its number.
//
// An edge that closes a loop is cut, and others may be. A cut edge ends its route, and the next
// starts at its target. The entry and those targets share all the numbers, as a node's edges do.
//
// Increments may then be shifted to suit the traffic, as suiting.stet says. The shares never move.

part routes, suiting, proofs/numbering, proofs/refusal, proofs/repeating, proofs/suiting

import ./cuts {
  NoSuchEdge, are_edges_of, are_valid_cut_flags, check_named, flag_reached_edges,
  flag_required_cuts, keeps_every_cut, required_cut_flags,
}
import ./fitting
import ./flow { FlowGraph }
import ./search { Search, finds_all }
import ./shares { Share, Shares }
import ./totals { route_total, routes_from }
import ./traffic { TrafficError, check_traffic, is_traffic_of }

pub data TooManyRoutes { limit: Int }

TooManyRoutes is Shown {
  fn text(self) -> Text {
    "the graph has more routes than max_routes, which is {@limit}"
  }
}

type Step { increment: Int = 0, is_cut: Bool = false }

// What's known of the nodes that have been numbered, and their edges.
type Tables {
  // For each node, how its routes are shared among its edges. It's none until the node is numbered,
  // and stays so if the entry doesn't lead there.
  forks: List<Shares?>,
  steps: List<Step>,
  // For each node, how many were numbered before it.
  ranks: ProofOnly<List<Int>>,
  // For each node, how far it's been shifted in all. That's how much higher a run's sum is there
  // than with plain increments.
  total_shifts: ProofOnly<List<Int>>,
}

pub type Numbering {
  pub readonly graph: FlowGraph,
  tables: Tables,
  starts: Shares,
  start_values: List<Int?>,
}
  claim @tables.is_sound(@graph)
  claim are_starts_sound(@graph, @tables, @starts, @start_values)
  claim @start_values[@graph.entry] == @tables.total_shift(@graph.entry)
  claim @tables.covers(@graph) and @tables.has_starts(@graph, @start_values)
  claim come_from_cuts(@graph, @tables, @starts)

// Numbers a graph's routes, or fails if there are more than `max_routes`.
pub fn Numbering.new(take graph: FlowGraph, max_routes: Int = Int.max_value()) -> Numbering
    fails TooManyRoutes {
  spec required_flags = required_cut_flags(old graph, [])
  spec total = route_total(old graph, Search(old graph), required_flags)

  claim if succeeds {
    result.graph == old graph and result.route_count() <= max_routes and result.is_plain()
  }

  claim if total <= max_routes {
    succeeds and result.route_count() == total and result.has_cut_flags(required_flags)
  } else {
    fails TooManyRoutes { limit: max_routes }
  }

  claim never panics
  claim terminates

  search = Search(graph)
  must_cut = flag_required_cuts(graph, search, [])
  Numbering.of(graph, search, must_cut, max_routes) else fail TooManyRoutes { limit: max_routes }
}

// Numbers a graph's routes with these edges cut, as well as those that close loops. Fails if there
// are then more than `max_routes`.
pub fn Numbering.with_cuts(
  take graph: FlowGraph,
  cuts: [Int],
  max_routes: Int = Int.max_value(),
) -> Numbering fails NoSuchEdge | TooManyRoutes {
  spec required_flags = required_cut_flags(old graph, cuts)
  spec total = route_total(old graph, Search(old graph), required_flags)

  claim if not are_edges_of(old graph, cuts) {
    fails NoSuchEdge { .. }
  } else if total <= max_routes {
    succeeds
      and result.graph == old graph
      and result.route_count() == total
      and result.has_cut_flags(required_flags)
      and result.is_plain()
  } else {
    fails TooManyRoutes { limit: max_routes }
  }

  claim never panics
  claim terminates

  check_named(graph, cuts)
  search = Search(graph)
  must_cut = flag_required_cuts(graph, search, cuts)
  Numbering.of(graph, search, must_cut, max_routes) else fail TooManyRoutes { limit: max_routes }
}

// Like `with_cuts`, but if there are too many routes, it cuts more edges until there aren't. That
// always works if `max_routes` is at least the number of edges plus the number of exits. Given
// each edge's expected `traffic`, as for counters, it prefers to cut quiet edges.
pub fn Numbering.fitted(
  take graph: FlowGraph,
  max_routes: Int = Int.max_value(),
  cuts: [Int] = [],
  traffic: [Int]? = none,
) -> Numbering fails NoSuchEdge | TrafficError | TooManyRoutes {
  spec required_flags = required_cut_flags(old graph, cuts)
  spec fits = route_total(old graph, Search(old graph), required_flags) <= max_routes
  spec is_limit_ample = max_routes >= (old graph).edges.size + (old graph).is_exit.count_of(true)

  claim if not are_edges_of(old graph, cuts) {
    fails NoSuchEdge { .. }
  } else if traffic is some(amounts) and not is_traffic_of(old graph, amounts) {
    fails TrafficError
  } else if fits {
    succeeds and result.has_cut_flags(required_flags)
  } else if is_limit_ample {
    succeeds
  } else {
    succeeds or fails TooManyRoutes { limit: max_routes }
  }

  claim if succeeds {
    result.graph == old graph
      and result.route_count() <= max_routes
      and keeps_every_cut(result.cut_flags(), required_flags)
      and result.is_plain()
  }

  claim never panics
  claim terminates

  check_named(graph, cuts)
  if traffic is some(amounts) { check_traffic(graph, amounts) }
  search = Search(graph)
  must_cut = flag_required_cuts(graph, search, cuts)
  if Numbering.of(graph, search, must_cut, max_routes) is some(numbering) { return numbering }

  // The counts that fitting works out aren't proved, so numbering has the last word. Cutting every
  // edge is the last resort, which keeps the promise above without relying on them.
  if fitting.add_cuts(graph, search, must_cut, traffic, max_routes) is some(is_cut)
      and Numbering.of(graph, search, is_cut, max_routes) is some(numbering) {
    return numbering
  }

  is_reached = flag_reached_edges(graph, search)
  proof totals.cut_everywhere(graph, search, is_reached)
  Numbering.of(graph, search, is_reached, max_routes) else fail TooManyRoutes { limit: max_routes }
}

// Numbers the routes with just these edges cut, and plain increments. Returns none if there are
// more than `max_routes` routes.
fn Numbering.of(
  take graph: FlowGraph,
  search: Search,
  is_cut: [Bool],
  max_routes: Int,
) -> Numbering? {
  proved require identical(search, Search(graph))
  proved require search.is_of(graph) and are_valid_cut_flags(graph, search, is_cut)
  spec total = route_total(old graph, search, is_cut)

  claim (result is not none) == (total <= max_routes)
  claim if result is some(numbering) {
    numbering.graph == old graph
      and numbering.route_count() == total
      and numbering.has_cut_flags(is_cut)
      and numbering.is_plain()
  }

  claim never panics

  // No node that the entry leads to has more routes than the whole graph, so if any count
  // overflows, the graph has too many.
  tables = try Tables.of(graph, search, is_cut)
  proof totals_agree(graph, search, is_cut, tables)
  (starts, start_values) = try number_starts(graph, tables)
  if starts.total > max_routes { return none }
  Numbering { graph, tables, starts, start_values }
}

// Numbers every node that the entry leads to. Returns none if a count overflows.
fn Tables.of(graph: FlowGraph, search: Search, is_cut: [Bool]) -> Tables? {
  proved require search.is_of(graph) and are_valid_cut_flags(graph, search, is_cut)
  claim if result is some(tables) {
    tables.is_sound(graph)
      and tables.is_plain()
      and tables.is_numbered_up_to(graph, search, is_cut, search.order.size)
      and tables.has_true_counts(graph, search, is_cut)
  }

  claim if result is none { route_total(graph, search, is_cut) > Int.max_value() }

  claim never panics

  var tables = Tables {
    forks: List.filled(graph.node_count, none),
    steps: List.filled(graph.edges.size, Step {}),
    ranks: proof_only(List.filled(graph.node_count, 0)),
    total_shifts: proof_only(List.filled(graph.node_count, 0)),
  }

  for rank, node in search.order {
    invariant tables.is_sound(graph) and tables.is_plain() and tables.ranks_are_below(rank)
    invariant tables.is_numbered_up_to(graph, search, is_cut, rank)
      and tables.has_true_counts(graph, search, is_cut)

    proof next_count_is_true(graph, search, is_cut, tables, rank)
    proof totals.node_has_no_more(graph, search, is_cut, node)
    if not tables.number_node(graph, is_cut, node, search.leaving[node], proof_only(rank)) {
      return none
    }
  }

  tables
}

// Shares a node's routes among the edges that leave it. Returns false if their count overflows.
fn Tables.number_node(
  edit self,
  graph: FlowGraph,
  is_cut: [Bool],
  node: Int,
  leaving: [Int],
  rank: ProofOnly<Int>,
) -> Bool {
  require 0 <= node < @forks.size and @forks[node] is none
  proved require @is_sound(graph) and @is_plain() and @ranks_are_below(rank) and rank >= 0
  proved require graph.lists_edges_from(node, leaving, graph.edges.size)
  proved require is_cut.size == graph.edges.size
  proved require every edge in leaving { is_cut[edge] or @is_numbered(graph.edges[edge].to) }
  spec count = (old self).count_by(graph, is_cut, node, leaving)

  claim result == (count <= Int.max_value())
  claim if result { @count_from(node) == count }
  claim if result {
    @is_sound(graph) and @is_plain() and @ranks_are_below(rank + 1)
  }

  claim if result {
    @forks[node] is not none
      and every other in 0..@forks.size { other == node or @forks[other] == (old @forks)[other] }
  }

  claim if result {
    every edge, ends in graph.edges {
      if ends.from == node {
        @steps[edge].is_cut == is_cut[edge]
      } else {
        @steps[edge] == (old @steps)[edge]
      }
    }
  }

  claim never panics

  var fork = Shares(reserved: if graph.is_exit[node] { 1 } else { 0 })
  for at, edge in leaving {
    invariant @steps.size == graph.edges.size and fork.items.size == at
    invariant every other in 0..@steps.size {
      graph.edges[other].from == node or @steps[other] == (old @steps)[other]
    }

    invariant every i in 0..at {
      fork.items[i].owner == leaving[i]
        and @is_edge_share(graph, fork.items[i])
        and @steps[leaving[i]].is_cut == is_cut[leaving[i]]
    }

    invariant fork.total == (old self).count_by(graph, is_cut, node, leaving[..at])

    // In postorder, a target is only unnumbered if its edge closes a loop, and so is cut.
    size = if is_cut[edge] { 1 } else { @fork(graph.edges[edge].to).total }
    increment = fork.add(edge, size) else return false
    @steps[edge] = Step { increment, is_cut: is_cut[edge] }
  }

  @forks[node] = fork
  @ranks = proof_only(@ranks.with_item_at(node, rank))
  true
}

// Shares all the routes among the nodes where one can start, and lists where each node's share
// begins. Returns none if their count overflows.
fn number_starts(graph: FlowGraph, tables: Tables) -> (Shares, List<Int?>)? {
  proved require tables.is_sound(graph) and tables.is_plain() and tables.covers(graph)
  claim (result is none) == (tables.count_all(graph) > Int.max_value())
  claim if result is some((starts, _)) { starts.total == tables.count_all(graph) }
  claim if result is some((starts, values)) {
    are_starts_sound(graph, tables, starts, values)
      and values[graph.entry] == 0
      and tables.has_starts(graph, values)
  }

  claim never panics

  var nodes: List<Int> = [graph.entry]  // It's first, so that a run's sum begins at 0.
  for edge, step in tables.steps {
    invariant nodes.size > 0 and nodes[0] == graph.entry
    invariant every node in nodes { tables.is_start(graph, node) }
    invariant every done in 0..edge {
      if tables.steps[done].is_cut { nodes.has(graph.edges[done].to) }
    }

    if step.is_cut { nodes.push(graph.edges[edge].to) }
  }

  var starts = Shares(reserved: 0), values: List<Int?> = List.filled(graph.node_count, none)
  for at, node in nodes {
    invariant every other, value in values { (value is not none) == nodes[..at].has(other) }
    invariant starts.total == tables.count_started(values, values.size)

    proof one_more_start(tables, values, node, starts.total, values.size)
    proof started_among_all(graph, tables, values.with_item_at(node, starts.total))
    if values[node] is none { values[node] = try starts.add(node, tables.fork(node).total) }
  }

  proof started_among_all(graph, tables, values)
  (starts, values)
}

fn Tables.fork(self, node: Int) -> read Shares {
  @forks[node] else panic("every node that the entry leads to is numbered")
}

// How many routes there are. Their numbers are `0..route_count()`.
pub fn Numbering.route_count(self) -> Int { @starts.total }

// What to add to the sum when a run takes this edge.
pub fn Numbering.increment(self, edge: Int) -> Int {
  require 0 <= edge < @graph.edges.size
  claim never panics

  @tables.steps[edge].increment
}

// Whether this edge is cut, and so is the last edge of any route that takes it.
pub fn Numbering.is_cut(self, edge: Int) -> Bool {
  require 0 <= edge < @graph.edges.size
  claim never panics

  @tables.steps[edge].is_cut
}

// All the edges that are cut, in rising order. Pass them to `with_cuts` to get the same numbers.
pub fn Numbering.cut_edges(self) -> List<Int> {
  claim every edge in result { 0 <= edge < @graph.edges.size }
  claim every edge in 0..@graph.edges.size { result.has(edge) == @is_cut(edge) }
  claim every at in 1..result.size { result[at - 1] < result[at] }
  claim never panics

  var edges = List<Int>()
  for edge, step in @tables.steps {
    if step.is_cut { edges.push(edge) }
  }

  edges
}

// What the sum is when a route starts at this node. That's none for anything but the entry or the
// target of a cut edge.
pub fn Numbering.start_value(self, node: Int) -> Int? {
  claim never panics

  try @start_values.get(node)
}

// What the sum is when a run begins, which is the entry's start value. That's 0, unless the
// increments were made to suit some traffic.
pub fn Numbering.initial_sum(self) -> Int {
  claim @start_value(@graph.entry) == result
  claim if @is_plain() { result == 0 }
  claim never panics

  @start_values[@graph.entry] else panic("routes start at the entry")
}
