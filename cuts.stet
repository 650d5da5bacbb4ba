// Which edges end a route. They're kept as a list with a Bool for each edge.

import ./flow { FlowGraph }
import ./search { Search }

// Whether the entry leads to this edge, and its target doesn't come before its source.
pub spec fn goes_back(graph: FlowGraph, search: Search, edge: Int) -> Bool {
  ends = graph.edges.get(edge) else return false
  0 <= search.rank(ends.from) <= search.rank(ends.to)
}

// Every edge that goes back is cut, and none that the entry doesn't lead to.
pub spec fn are_valid(graph: FlowGraph, search: Search, cuts: [Bool]) -> Bool {
  cuts.size == graph.edges.size and every edge, ends in graph.edges {
    if cuts[edge] { search.rank(ends.from) >= 0 } else { not goes_back(graph, search, edge) }
  }
}

// Cuts the edges that close loops.
pub fn of_loops(graph: FlowGraph, search: Search) -> List<Bool> {
  proved require search.is_of(graph)
  claim are_valid(graph, search, result)
  claim every edge, is_cut in result { is_cut == goes_back(graph, search, edge) }
  claim never panics

  graph.edges.map(edge => 0 <= search.ranks[edge.from] <= search.ranks[edge.to])
}
