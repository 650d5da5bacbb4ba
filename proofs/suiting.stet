// Why shifting nodes keeps the tables sound, and can't overflow.

part of numbering

// The search found just the numbered nodes, and an uncut edge's target comes before its source.
spec fn Tables.is_in_order(self, graph: FlowGraph, search: Search) -> Bool {
  (every node in 0..graph.node_count { @is_numbered(node) == (search.rank(node) >= 0) })
    and are_valid_cut_flags(graph, search, @cut_flags())
}

proof fn order_agrees(numbering: Numbering) {
  claim numbering.tables.is_in_order(numbering.graph, Search(numbering.graph))
}

// The nodes may have these shifts on top of those that they already have.
spec fn Tables.can_shift(self, graph: FlowGraph, extra_shifts: [Int]) -> Bool {
  extra_shifts.size == graph.node_count and every node, extra in extra_shifts {
    @allows_total_shift(graph, node, @total_shift(node) + extra)
  }
}

spec fn Tables.shifted_increment(self, graph: FlowGraph, extra_shifts: [Int], edge: Int) -> Int {
  ends = graph.edges.get(edge) else return 0
  step = @steps.get(edge) else return 0
  if not @is_numbered(ends.from) { return step.increment }
  step.increment
    + (if step.is_cut { 0 } else { extra_shifts.get(ends.to) else 0 })
    - (extra_shifts.get(ends.from) else 0)
}

// These shifts leave nothing on the busiest edges out of the search's first `count` nodes.
spec fn Tables.frees_busiest(
  self,
  graph: FlowGraph,
  search: Search,
  traffic: [Int],
  extra_shifts: [Int],
  count: Int,
) -> Bool {
  every edge, ends in graph.edges {
    if 0 <= search.rank(ends.from) < count
        and not graph.is_exit[ends.from]
        and is_busiest(graph, traffic, edge) {
      @shifted_increment(graph, extra_shifts, edge) == 0
    }
  }
}

// An edge that carries its target's shift still has an increment within its own share.
proof fn shift_is_in_range(tables: Tables, graph: FlowGraph, extra_shifts: [Int], edge: Int) {
  require tables.is_sound(graph) and tables.can_shift(graph, extra_shifts)
  require 0 <= edge < graph.edges.size and tables.is_numbered(graph.edges[edge].from)

  spec from = graph.edges[edge].from

  claim 0
    <= tables.total_shift(from)
      + extra_shifts[from]
      + tables.shifted_increment(graph, extra_shifts, edge)
    <= tables.count_from(from)
}

spec fn Tables.is_shifted_from(
  self,
  graph: FlowGraph,
  before: Tables,
  extra_shifts: [Int],
) -> Bool {
  @is_sized_for(graph)
    and before.is_sized_for(graph)
    and identical(@forks, before.forks)
    and identical(@ranks, before.ranks)
    and extra_shifts.size == graph.node_count
    and (every node, extra in extra_shifts {
      @total_shift(node) == before.total_shift(node) + extra
    })
    and every edge, step in @steps {
      step.is_cut == before.steps[edge].is_cut
        and step.increment == before.shifted_increment(graph, extra_shifts, edge)
    }
}

proof fn shifting_keeps_shares(graph: FlowGraph, before: Tables, after: Tables, starts: Shares) {
  require come_from_cuts(graph, before, starts)
  require identical(after.forks, before.forks) and identical(after.ranks, before.ranks)
  require after.cut_flags() == before.cut_flags()
  claim come_from_cuts(graph, after, starts)
}
