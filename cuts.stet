// Which edges end a route.
//
// Users give and get `cuts`, which are edges' numbers. Inside the package they become cut flags,
// which have a Bool for each edge: `must_cut` for the edges that close loops or were named, and
// `is_cut` for all that a numbering cuts, which may include some that fitting added.

import ./flow { FlowGraph }
import ./search { Search }

// A named cut that isn't an edge of the graph.
pub data NoSuchEdge { edge: Int }

NoSuchEdge is Shown {
  fn text(self) -> Text { "the cut {@edge} isn't an edge of the graph" }
}

// Whether the entry leads to this edge, and its target doesn't come before its source.
pub spec fn goes_back(graph: FlowGraph, search: Search, edge: Int) -> Bool {
  ends = graph.edges.get(edge) else return false
  0 <= search.rank(ends.from) <= search.rank(ends.to)
}

// Every edge that goes back is cut, and none that the entry doesn't lead to.
pub spec fn are_valid_cut_flags(graph: FlowGraph, search: Search, is_cut: [Bool]) -> Bool {
  is_cut.size == graph.edges.size and every edge, ends in graph.edges {
    if is_cut[edge] { search.rank(ends.from) >= 0 } else { not goes_back(graph, search, edge) }
  }
}

// Every edge that has to be cut is cut.
pub spec fn keeps_every_cut(is_cut: [Bool], must_cut: [Bool]) -> Bool {
  is_cut.size == must_cut.size and every edge, is_required in must_cut {
    if is_required { is_cut[edge] }
  }
}

pub spec fn are_edges_of(graph: FlowGraph, named: [Int]) -> Bool {
  every edge in named { 0 <= edge < graph.edges.size }
}

pub fn check_named(graph: FlowGraph, named: [Int]) fails NoSuchEdge {
  claim succeeds == are_edges_of(graph, named)

  if named.first_where(edge => not 0 <= edge < graph.edges.size) is some(edge) {
    fail NoSuchEdge { edge }
  }
}

// Whether this edge closes a loop, or is named and the entry leads to it.
spec fn is_required_cut(graph: FlowGraph, search: Search, named: [Int], edge: Int) -> Bool {
  ends = graph.edges.get(edge) else return false
  goes_back(graph, search, edge) or (named.has(edge) and search.rank(ends.from) >= 0)
}

pub spec fn required_cut_flags(graph: FlowGraph, named: [Int]) -> [Bool] {
  search = Search(graph)
  range_list(0, graph.edges.size).map(edge => is_required_cut(graph, search, named, edge))
}

// Flags the edges that close loops, and those of the named ones that the entry leads to.
pub fn flag_required_cuts(graph: FlowGraph, search: Search, named: [Int]) -> List<Bool> {
  proved require search.is_of(graph) and are_edges_of(graph, named)
  claim are_valid_cut_flags(graph, search, result)
  claim every edge, flag in result { flag == is_required_cut(graph, search, named, edge) }
  claim never panics

  var must_cut = copy search.closes_loop
  for edge in named {
    if search.is_found[graph.edges[edge].from] { must_cut[edge] = true }
  }

  must_cut
}

// Flags every edge that the entry leads to. With those cut, a route is one edge, or a stop at an
// exit.
pub fn flag_reached_edges(graph: FlowGraph, search: Search) -> List<Bool> {
  proved require search.is_of(graph)
  claim are_valid_cut_flags(graph, search, result)
  claim every edge, ends in graph.edges { result[edge] == (search.rank(ends.from) >= 0) }
  claim never panics

  graph.edges.map(edge => search.is_found[edge.from])
}
