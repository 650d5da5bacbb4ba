// Why the tables' counts are the true ones, so that only a graph with too many routes is refused.

part of numbering

spec fn Tables.has_true_counts(self, graph: FlowGraph, search: Search, is_cut: [Bool]) -> Bool {
  every node in 0..graph.node_count {
    if @is_numbered(node) {
      @count_from(node) == routes_from(graph, search, is_cut, node)
    }
  }
}

// The size of the share that this edge would get, if its source were numbered next.
spec fn Tables.count_along(self, graph: FlowGraph, is_cut: [Bool], edge: Int) -> Int {
  claim result >= 0

  ends = graph.edges.get(edge) else return 0
  if is_cut.get(edge) == false { @count_from(ends.to) } else { 1 }
}

// The count that `node` would get from these edges, if it were numbered next.
spec fn Tables.count_by(self, graph: FlowGraph, is_cut: [Bool], node: Int, edges: [Int]) -> Int {
  (if graph.is_exit.get(node) == true { 1 } else { 0 })
    + edges.sum(edge => @count_along(graph, is_cut, edge))
}

proof fn next_count_is_true(
  graph: FlowGraph,
  search: Search,
  is_cut: [Bool],
  tables: Tables,
  rank: Int,
) {
  require search.is_of(graph)
    and are_valid_cut_flags(graph, search, is_cut)
    and 0 <= rank < search.order.size
  require tables.is_numbered_up_to(graph, search, is_cut, rank)
    and tables.has_true_counts(graph, search, is_cut)

  spec node = search.order[rank]

  claim tables.count_by(graph, is_cut, node, search.leaving[node])
    == routes_from(graph, search, is_cut, node)

  totals.routes_add_up(graph, search, is_cut, node, search.leaving[node], graph.edges.size)
}

// The counts of all the starts.
spec fn Tables.count_all(self, graph: FlowGraph) -> Int {
  range_list(0, graph.node_count).sum(node => @count_if_start(graph, node))
}

spec fn Tables.count_if_start(self, graph: FlowGraph, node: Int) -> Int {
  if @is_start(graph, node) { @count_from(node) } else { 0 }
}

// The counts of those of the first `count` nodes that have a start value.
spec fn Tables.count_started(self, values: [Int?], count: Int) -> Int {
  claim if every value in values { value is none } { result == 0 }

  if not 0 < count <= values.size { return 0 }
  @count_started(values, count - 1)
    + if values[count - 1] is none { 0 } else { @count_from(count - 1) }
}

proof fn one_more_start(tables: Tables, values: [Int?], node: Int, value: Int, count: Int) {
  require 0 <= node < values.size and 0 <= count <= values.size
  claim tables.count_started(values.with_item_at(node, value), count)
    == tables.count_started(values, count)
      + if node < count and values[node] is none { tables.count_from(node) } else { 0 }

  if count > 0 { one_more_start(tables, values, node, value, count - 1) }
}

proof fn started_among_all(graph: FlowGraph, tables: Tables, values: [Int?]) {
  require values.size == graph.node_count
  require every node, value in values { value is none or tables.is_start(graph, node) }
  claim tables.count_started(values, values.size) <= tables.count_all(graph)
  claim if tables.has_starts(graph, values) {
    tables.count_started(values, values.size) == tables.count_all(graph)
  }
}

proof fn totals_agree(graph: FlowGraph, search: Search, is_cut: [Bool], tables: Tables) {
  require search.is_of(graph) and are_valid_cut_flags(graph, search, is_cut)
  require tables.has_true_counts(graph, search, is_cut)
  require tables.is_numbered_up_to(graph, search, is_cut, search.order.size)
  claim tables.count_all(graph) == route_total(graph, search, is_cut)
}
