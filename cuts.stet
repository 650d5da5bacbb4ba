// Which edges end a route. They're kept as a list with a Bool for each edge.

import ./flow { FlowGraph }
import ./search { Search }

// A named cut that isn't an edge of the graph.
pub data NoSuchEdge { edge: Int }

NoSuchEdge is Shown {
  fn text(self) -> Text { "the cut {@edge} isn't an edge of the graph" }
}

// Whether the entry leads to this edge, and its target doesn't come before its source.
pub spec fn goes_back(graph: FlowGraph, search: Search, edge: Int) -> Bool {
  ends = graph.edges.get(edge) else return false
  0 <= search.rank(ends.from) <= search.rank(ends.to)
}

// Every edge that goes back is cut, and none that the entry doesn't lead to.
pub spec fn are_valid(graph: FlowGraph, search: Search, cuts: [Bool]) -> Bool {
  cuts.size == graph.edges.size and every edge, ends in graph.edges {
    if cuts[edge] { search.rank(ends.from) >= 0 } else { not goes_back(graph, search, edge) }
  }
}

// Every edge that's cut in `given` is cut in `cuts`.
pub spec fn keeps(cuts: [Bool], given: [Bool]) -> Bool {
  cuts.size == given.size and every edge, is_cut in given {
    if is_cut { cuts[edge] }
  }
}

pub spec fn all_exist(graph: FlowGraph, named: [Int]) -> Bool {
  every edge in named { 0 <= edge < graph.edges.size }
}

pub fn check_named(graph: FlowGraph, named: [Int]) fails NoSuchEdge {
  claim succeeds == all_exist(graph, named)

  if named.first_where(edge => not 0 <= edge < graph.edges.size) is some(edge) {
    fail NoSuchEdge { edge }
  }
}

// Whether this edge closes a loop, or is named and the entry leads to it.
spec fn is_given(graph: FlowGraph, search: Search, named: [Int], edge: Int) -> Bool {
  ends = graph.edges.get(edge) else return false
  goes_back(graph, search, edge) or (named.has(edge) and search.rank(ends.from) >= 0)
}

pub spec fn given_cuts(graph: FlowGraph, named: [Int]) -> [Bool] {
  search = Search(graph)
  range_list(0, graph.edges.size).map(edge => is_given(graph, search, named, edge))
}

// Cuts the edges that close loops, and those of the named ones that the entry leads to.
pub fn cuts_for(graph: FlowGraph, search: Search, named: [Int]) -> List<Bool> {
  proved require search.is_of(graph) and all_exist(graph, named)
  claim are_valid(graph, search, result)
  claim every edge, is_cut in result { is_cut == is_given(graph, search, named, edge) }
  claim never panics

  var cuts = copy search.closes_loop
  for edge in named {
    if search.is_found[graph.edges[edge].from] { cuts[edge] = true }
  }

  cuts
}

// Cuts every edge that the entry leads to. Each route is then one edge, or a stop at an exit.
pub fn cuts_everywhere(graph: FlowGraph, search: Search) -> List<Bool> {
  proved require search.is_of(graph)
  claim are_valid(graph, search, result)
  claim every edge, ends in graph.edges { result[edge] == (search.rank(ends.from) >= 0) }
  claim never panics

  graph.edges.map(edge => search.is_found[edge.from])
}
