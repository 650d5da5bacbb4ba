// Why the graph and its cuts are all that's needed to get the same numbers again.

part of numbering

// These are what the code makes of the graph and of their own cuts, however those were chosen.
spec fn come_from_cuts(graph: FlowGraph, tables: Tables, starts: Shares, values: [Int?]) -> Bool {
  opaque

  search = Search(graph)
  are_valid(graph, search, tables.cuts())
    and Tables.of(graph, search, tables.cuts()) is some(made)
    and identical(made, tables)
    and tables.is_sound(graph)
    and tables.covers(graph)
    and number_starts(graph, tables) is some((made_starts, made_values))
    and identical(made_starts, starts)
    and made_values == values
    and starts.total == route_total(graph, search, tables.cuts())
}

pub proof fn cuts_decide_numbers(a: Numbering, b: Numbering) {
  require identical(a.graph, b.graph) and a.cuts() == b.cuts()
  claim identical(a, b)
}

// Naming a numbering's cut edges cuts just those.
pub proof fn cut_edges_name_cuts(numbering: Numbering) {
  spec graph = numbering.graph

  claim given_cuts(graph, numbering.cut_edges()) == numbering.cuts()
  claim route_total(graph, Search(graph), numbering.cuts()) == numbering.route_count()
}
