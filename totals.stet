// How many routes a graph has, in arithmetic that can't overflow. Only claims use this. It shares
// the search's order and the cut flags with the numbering, and nothing else.

import ./cuts { are_valid_cut_flags }
import ./flow { FlowGraph, Walk }
import ./search { Search }

// How many routes go on from `node` by stopping there, or by one of the graph's first `count`
// edges.
pub spec fn routes_by(
  graph: FlowGraph,
  search: Search,
  is_cut: [Bool],
  node: Int,
  count: Int,
) -> Int {
  claim result >= 0
  decreases (search.rank(node) + 1, count)

  ends = graph.edges.get(count - 1) else return if graph.is_exit.get(node) == true { 1 } else { 0 }
  routes_by(graph, search, is_cut, node, count - 1)
    + if ends.from != node {
      0
    } else if is_cut.get(count - 1) == false and search.rank(ends.to) < search.rank(node) {
      routes_by(graph, search, is_cut, ends.to, graph.edges.size)
    } else {
      1
    }
}

pub spec fn routes_from(graph: FlowGraph, search: Search, is_cut: [Bool], node: Int) -> Int {
  routes_by(graph, search, is_cut, node, graph.edges.size)
}

// Routes start at the entry, and at the target of each cut edge.
pub spec fn routes_starting_at(graph: FlowGraph, search: Search, is_cut: [Bool], node: Int) -> Int {
  is_cut_target = any edge, ends in graph.edges { ends.to == node and is_cut.get(edge) == true }
  if node == graph.entry or is_cut_target { routes_from(graph, search, is_cut, node) } else { 0 }
}

pub spec fn route_total(graph: FlowGraph, search: Search, is_cut: [Bool]) -> Int {
  range_list(0, graph.node_count).sum(node => routes_starting_at(graph, search, is_cut, node))
}

// How many of its source's routes take this edge.
pub spec fn routes_along(graph: FlowGraph, search: Search, is_cut: [Bool], edge: Int) -> Int {
  ends = graph.edges.get(edge) else return 0
  if is_cut.get(edge) == false and search.rank(ends.to) < search.rank(ends.from) {
    routes_from(graph, search, is_cut, ends.to)
  } else {
    1
  }
}

// It's enough to add up the edges that leave the node.
pub proof fn routes_add_up(
  graph: FlowGraph,
  search: Search,
  is_cut: [Bool],
  node: Int,
  leaving: [Int],
  count: Int,
) {
  require 0 <= node < graph.node_count and 0 <= count <= graph.edges.size
  require graph.lists_edges_from(node, leaving, count)
  claim routes_by(graph, search, is_cut, node, count)
    == (if graph.is_exit[node] { 1 } else { 0 })
      + leaving.sum(edge => routes_along(graph, search, is_cut, edge))
  decreases count

  if count > 0 {
    earlier = if graph.edges[count - 1].from == node { leaving.size - 1 } else { leaving.size }
    routes_add_up(graph, search, is_cut, node, leaving[..earlier], count - 1)
  }
}

proof fn edge_has_no_more(graph: FlowGraph, search: Search, is_cut: [Bool], edge: Int, count: Int) {
  require 0 <= edge < count <= graph.edges.size
  claim routes_along(graph, search, is_cut, edge)
    <= routes_by(graph, search, is_cut, graph.edges[edge].from, count)

  if edge < count - 1 { edge_has_no_more(graph, search, is_cut, edge, count - 1) }
}

proof fn start_has_no_more(graph: FlowGraph, search: Search, is_cut: [Bool], node: Int) {
  require 0 <= node < graph.node_count
  claim routes_starting_at(graph, search, is_cut, node) <= route_total(graph, search, is_cut)

  nodes = range_list(0, graph.node_count)
  sum_without(nodes, node, other => routes_starting_at(graph, search, is_cut, other))
}

// A walk's last edge is either cut, so that routes start where it ends, or comes from a node
// that has at least as many.
proof fn walk_end_has_no_more(
  graph: FlowGraph,
  search: Search,
  is_cut: [Bool],
  edges: [Int],
  node: Int,
) {
  require search.is_of(graph) and are_valid_cut_flags(graph, search, is_cut)
  require graph.is_walk(graph.entry, edges, node)
  claim search.rank(node) >= 0
    and routes_from(graph, search, is_cut, node) <= route_total(graph, search, is_cut)

  start_has_no_more(graph, search, is_cut, node)
  if edges.last() is some(edge) {
    walk_end_has_no_more(graph, search, is_cut, edges[..edges.size - 1], graph.edges[edge].from)
    edge_has_no_more(graph, search, is_cut, edge, graph.edges.size)
  }
}

// No node that the entry leads to has more routes than the whole graph.
pub proof fn node_has_no_more(graph: FlowGraph, search: Search, is_cut: [Bool], node: Int) {
  require search.is_of(graph) and are_valid_cut_flags(graph, search, is_cut)
  require graph.leads_to(graph.entry, node)
  claim routes_from(graph, search, is_cut, node) <= route_total(graph, search, is_cut)

  prove every walk: Walk {
    if graph.is_walk(graph.entry, walk.edges, node) {
      routes_from(graph, search, is_cut, node) <= route_total(graph, search, is_cut)
    }
  } by {
    walk_end_has_no_more(graph, search, is_cut, walk.edges, node)
  }
}

// If every edge that the entry leads to is cut, there's at most a route for each edge and each
// exit.
pub proof fn cut_everywhere(graph: FlowGraph, search: Search, is_cut: [Bool]) {
  require search.is_of(graph) and is_cut.size == graph.edges.size
  require every edge, ends in graph.edges { is_cut[edge] == (search.rank(ends.from) >= 0) }
  claim route_total(graph, search, is_cut) <= graph.edges.size + graph.is_exit.count_of(true)

  nodes = range_list(0, graph.node_count)
  one_route_each(graph, search, is_cut, graph.edges.size)
  sum_le(
    nodes,
    node => routes_starting_at(graph, search, is_cut, node),
    node => routes_if_found(graph, search, is_cut, node, graph.edges.size),
  )
}

spec fn routes_if_found(
  graph: FlowGraph,
  search: Search,
  is_cut: [Bool],
  node: Int,
  count: Int,
) -> Int {
  if search.rank(node) >= 0 { routes_by(graph, search, is_cut, node, count) } else { 0 }
}

proof fn one_route_each(graph: FlowGraph, search: Search, is_cut: [Bool], count: Int) {
  require is_cut.size == graph.edges.size and 0 <= count <= graph.edges.size
  require every edge, ends in graph.edges { is_cut[edge] == (search.rank(ends.from) >= 0) }
  claim range_list(0, graph.node_count)
      .sum(node => routes_if_found(graph, search, is_cut, node, count))
    <= count + graph.is_exit.count_of(true)
  decreases count

  nodes = range_list(0, graph.node_count)
  if count > 0 {
    one_route_each(graph, search, is_cut, count - 1)
    sum_differs_at(
      nodes,
      graph.edges[count - 1].from,
      node => routes_if_found(graph, search, is_cut, node, count),
      node => routes_if_found(graph, search, is_cut, node, count - 1),
    )
  }
}
