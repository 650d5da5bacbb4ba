// Lays a graph out in levels, so that fitting can cut right across it.
//
// A node's level is the logarithm of how many routes go on from it before any cut is added. So
// routes never go up a level, and nodes that are side by side have about the same one, wherever the
// search came to them. Edges that the entry doesn't lead to are left out.

import ./flow { FlowGraph }
import ./search { Search }

pub type Layout {
  // For each node, how many edges lead into it.
  pub readonly arrivals: List<Int>,
  pub readonly levels: List<F64>,
  // The nodes that the entry leads to, lowest first. An edge that isn't cut leads to an earlier
  // one.
  pub readonly order: List<Int>,
}

pub spec fn Layout.is_of(self, graph: FlowGraph, search: Search) -> Bool {
  @arrivals.size == graph.node_count
    and @levels.size == graph.node_count
    and every node in @order { search.rank(node) >= 0 }
}

pub fn Layout.new(graph: FlowGraph, search: Search, must_cut: [Bool]) -> Layout {
  proved require search.is_of(graph) and must_cut.size == graph.edges.size
  claim result.is_of(graph, search)
  claim never panics

  arrivals = count_arrivals(graph, search)
  var levels = List.filled(graph.node_count, -F64.infinity())
  for node in search.order {
    if graph.is_exit[node] { levels[node] = 0.0 }
    for edge in search.leaving[node] {
      to = graph.edges[edge].to
      levels[node] = log_of_sum(levels[node], if must_cut[edge] { 0.0 } else { levels[to] })
    }
  }

  // A node with one way in shares the level before it, so that only edges into joins go down.
  for node in reverse search.order {
    for edge in search.leaving[node] {
      to = graph.edges[edge].to
      if arrivals[to] == 1 and not must_cut[edge] { levels[to] = levels[node] }
    }
  }

  // The sort is stable, so each level stays in postorder.
  Layout { arrivals, order: search.order.sorted_by(node => levels[node]), levels }
}

fn count_arrivals(graph: FlowGraph, search: Search) -> List<Int> {
  proved require search.is_of(graph)
  claim result.size == graph.node_count
  claim never panics

  var arrivals = List.filled(graph.node_count, 0)
  for ends in graph.edges {
    if search.is_found[ends.from] { arrivals[ends.to] += 1 }
  }

  arrivals
}

// Whether several edges lead into this node.
pub fn Layout.is_join(self, node: Int) -> Bool {
  require 0 <= node < @arrivals.size

  @arrivals[node] > 1
}

// The logarithm of a sum, given those of its terms, which may be far too large for a float. It's
// never less than either.
fn log_of_sum(a: F64, b: F64) -> F64 {
  (low, high) = if a < b { (a, b) } else { (b, a) }
  if low.is_finite() { high + (low - high).exp().log1p() } else { high }
}
