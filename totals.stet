// How many routes a graph has, in arithmetic that can't overflow. Only claims use this. It shares
// the search's order with the numbering, since that decides which edges are cut, and nothing else.

import ./flow { FlowGraph, Walk }
import ./search { Search }

// Whether the entry leads to this edge, and its target doesn't come before its source.
pub spec fn goes_back(graph: FlowGraph, search: Search, edge: Int) -> Bool {
  ends = graph.edges.get(edge) else return false
  0 <= search.rank(ends.from) <= search.rank(ends.to)
}

// How many routes go on from `node` by stopping there, or by one of the graph's first `count`
// edges.
pub spec fn routes_by(graph: FlowGraph, search: Search, node: Int, count: Int) -> Int {
  claim result >= 0
  decreases (search.rank(node) + 1, count)

  ends = graph.edges.get(count - 1) else return if graph.is_exit.get(node) == true { 1 } else { 0 }
  routes_by(graph, search, node, count - 1)
    + if ends.from != node {
      0
    } else if search.rank(ends.to) < search.rank(node) {
      routes_by(graph, search, ends.to, graph.edges.size)
    } else {
      1
    }
}

pub spec fn routes_from(graph: FlowGraph, search: Search, node: Int) -> Int {
  routes_by(graph, search, node, graph.edges.size)
}

// Routes start at the entry, and at the target of each edge that goes back.
pub spec fn routes_starting_at(graph: FlowGraph, search: Search, node: Int) -> Int {
  is_head = any edge, ends in graph.edges { ends.to == node and goes_back(graph, search, edge) }
  if node == graph.entry or is_head { routes_from(graph, search, node) } else { 0 }
}

pub spec fn route_total(graph: FlowGraph, search: Search) -> Int {
  range_list(0, graph.node_count).sum(node => routes_starting_at(graph, search, node))
}

// How many of its source's routes take this edge.
pub spec fn routes_along(graph: FlowGraph, search: Search, edge: Int) -> Int {
  ends = graph.edges.get(edge) else return 0
  if search.rank(ends.to) < search.rank(ends.from) {
    routes_from(graph, search, ends.to)
  } else {
    1
  }
}

// It's enough to add up the edges that leave the node.
pub proof fn routes_add_up(
  graph: FlowGraph,
  search: Search,
  node: Int,
  leaving: [Int],
  count: Int,
) {
  require 0 <= node < graph.node_count and 0 <= count <= graph.edges.size
  require graph.lists_edges_from(node, leaving, count)
  claim routes_by(graph, search, node, count)
    == (if graph.is_exit[node] { 1 } else { 0 })
      + leaving.sum(edge => routes_along(graph, search, edge))
  decreases count

  if count > 0 {
    earlier = if graph.edges[count - 1].from == node { leaving.size - 1 } else { leaving.size }
    routes_add_up(graph, search, node, leaving[..earlier], count - 1)
  }
}

proof fn edge_has_no_more(graph: FlowGraph, search: Search, edge: Int, count: Int) {
  require 0 <= edge < count <= graph.edges.size
  claim routes_along(graph, search, edge) <= routes_by(graph, search, graph.edges[edge].from, count)

  if edge < count - 1 { edge_has_no_more(graph, search, edge, count - 1) }
}

proof fn start_has_no_more(graph: FlowGraph, search: Search, node: Int) {
  require 0 <= node < graph.node_count
  claim routes_starting_at(graph, search, node) <= route_total(graph, search)

  nodes = range_list(0, graph.node_count)
  sum_without(nodes, node, other => routes_starting_at(graph, search, other))
}

// A walk's last edge either goes back, so that routes start where it ends, or comes from a node
// that has at least as many.
proof fn walk_end_has_no_more(graph: FlowGraph, search: Search, edges: [Int], node: Int) {
  require search.is_of(graph) and graph.is_walk(graph.entry, edges, node)
  claim search.rank(node) >= 0 and routes_from(graph, search, node) <= route_total(graph, search)

  start_has_no_more(graph, search, node)
  if edges.last() is some(edge) {
    walk_end_has_no_more(graph, search, edges[..edges.size - 1], graph.edges[edge].from)
    edge_has_no_more(graph, search, edge, graph.edges.size)
  }
}

// No node that the entry leads to has more routes than the whole graph.
pub proof fn node_has_no_more(graph: FlowGraph, search: Search, node: Int) {
  require search.is_of(graph) and graph.leads_to(graph.entry, node)
  claim routes_from(graph, search, node) <= route_total(graph, search)

  prove every walk: Walk {
    if graph.is_walk(graph.entry, walk.edges, node) {
      routes_from(graph, search, node) <= route_total(graph, search)
    }
  } by {
    walk_end_has_no_more(graph, search, walk.edges, node)
  }
}
