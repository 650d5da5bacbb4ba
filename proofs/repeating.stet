// Why the graph and its cuts are all that's needed to get the same numbers again.

part of numbering

// These shares are what the code makes of the graph and of the tables' own cuts, however those were
// chosen, and however the nodes have been shifted since.
spec fn come_from_cuts(graph: FlowGraph, tables: Tables, starts: Shares) -> Bool {
  opaque

  search = Search(graph)
  are_valid_cut_flags(graph, search, tables.cut_flags())
    and Tables.of(graph, search, tables.cut_flags()) is some(made)
    and identical(made.forks, tables.forks)
    and identical(made.ranks, tables.ranks)
    and made.is_sound(graph)
    and made.covers(graph)
    and number_starts(graph, made) is some((made_starts, _))
    and identical(made_starts, starts)
    and starts.total == route_total(graph, search, tables.cut_flags())
}

spec fn Numbering.has_shares_of(self, other: Numbering) -> Bool {
  identical(@graph, other.graph)
    and @cut_flags() == other.cut_flags()
    and identical(@tables.forks, other.tables.forks)
    and identical(@tables.ranks, other.tables.ranks)
    and identical(@starts, other.starts)
}

// Where the shares are the same, increments and start values only differ by the shifts.
proof fn steps_agree(a: Numbering, b: Numbering, edge: Int) {
  require a.has_shares_of(b) and 0 <= edge < a.graph.edges.size
  claim a.is_cut(edge) == b.is_cut(edge)
  claim if a.tables.is_numbered(a.graph.edges[edge].from) {
    a.tables.share_start(a.graph, edge) == b.tables.share_start(b.graph, edge)
  } else {
    a.increment(edge) == b.increment(edge)
  }
}

proof fn ways_agree(a: Numbering, b: Numbering, node: Int, edges: [Int]) {
  require a.has_shares_of(b) and a.tables.is_numbered(node) and a.is_way_on(node, edges)
  claim b.is_way_on(node, edges) and a.number_from(node, edges) == b.number_from(node, edges)

  if edges.first() is some(edge) {
    steps_agree(a, b, edge)
    if not a.is_cut(edge) { ways_agree(a, b, a.graph.edges[edge].to, edges[1..]) }
  }
}

pub proof fn cuts_decide_numbers(a: Numbering, b: Numbering, number: Int) {
  require identical(a.graph, b.graph) and a.cut_flags() == b.cut_flags()
  claim a.route_count() == b.route_count() and a.decode(number) == b.decode(number)

  // The route has the same number in b, where no other route has that number.
  if a.decode(number) is some(route) and b.decode(number) is some(other) {
    ways_agree(a, b, route.start, route.edges)
    numbers_differ(b, route, other)
  }
}

pub proof fn cuts_decide_plain_increments(a: Numbering, b: Numbering) {
  require identical(a.graph, b.graph)
    and a.cut_flags() == b.cut_flags()
    and a.is_plain()
    and b.is_plain()
  claim identical(a, b)

  prove every edge, step in a.tables.steps { step == b.tables.steps[edge] } by {
    steps_agree(a, b, edge)
  }
}

// Naming a numbering's cut edges cuts just those.
pub proof fn cut_edges_name_cuts(numbering: Numbering) {
  spec graph = numbering.graph

  claim required_cut_flags(graph, numbering.cut_edges()) == numbering.cut_flags()
  claim route_total(graph, Search(graph), numbering.cut_flags()) == numbering.route_count()
}
