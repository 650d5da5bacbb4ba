// What a Numbering's tables hold, and why that gives each route a number of its own.

part of numbering

spec fn Tables.is_numbered(self, node: Int) -> Bool {
  0 <= node < @forks.size and @forks[node] is not none
}

// How many routes go on from this node.
spec fn Tables.count_from(self, node: Int) -> Int {
  if 0 <= node < @forks.size and @forks[node] is some(fork) { fork.total } else { 0 }
}

spec fn Tables.ranks_are_below(self, limit: Int) -> Bool {
  every node, rank in @ranks {
    if @is_numbered(node) { 0 <= rank < limit }
  }
}

spec fn Tables.total_shift(self, node: Int) -> Int { @total_shifts.get(node) else 0 }

spec fn Tables.is_plain(self) -> Bool {
  every shift in @total_shifts { shift == 0 }
}

// Whether the increments are as they were first made, and haven't been shifted to suit traffic.
pub spec fn Numbering.is_plain(self) -> Bool { @tables.is_plain() }

// The increment that this edge would have if no node were shifted.
spec fn Tables.share_start(self, graph: FlowGraph, edge: Int) -> Int {
  ends = graph.edges.get(edge) else return 0
  step = @steps.get(edge) else return 0
  step.increment + @total_shift(ends.from) - if step.is_cut { 0 } else { @total_shift(ends.to) }
}

// The share begins where its edge's increment says, and has a number for each route that takes that
// edge.
spec fn Tables.is_edge_share(self, graph: FlowGraph, share: Share) -> Bool {
  if not (0 <= share.owner < @steps.size and share.owner < graph.edges.size) { return false }
  step = @steps[share.owner]
  to = graph.edges[share.owner].to
  share.first == @share_start(graph, share.owner)
    and if step.is_cut {
      share.size == 1
    } else {
      @is_numbered(to) and share.size == @count_from(to)
    }
}

// A node's fork has a number for stopping there if it's an exit, and a share for each of its edges.
// Those that aren't cut lead to nodes that were numbered earlier.
spec fn Tables.is_sound_at(self, graph: FlowGraph, node: Int) -> Bool {
  require @is_sized_for(graph) and 0 <= node < graph.node_count

  fork = @forks[node] else return true
  fork.reserved == (if graph.is_exit[node] { 1 } else { 0 })
    and @ranks[node] >= 0
    and (every share in fork.items {
      @is_edge_share(graph, share)
        and graph.edges[share.owner].from == node
        and (@steps[share.owner].is_cut or @ranks[graph.edges[share.owner].to] < @ranks[node])
    })
    and every edge in 0..graph.edges.size {
      if graph.edges[edge].from == node {
        any share in fork.items { share.owner == edge }
      }
    }
}

spec fn Tables.is_sized_for(self, graph: FlowGraph) -> Bool {
  @forks.size == graph.node_count
    and @ranks.size == graph.node_count
    and @total_shifts.size == graph.node_count
    and @steps.size == graph.edges.size
}

spec fn Tables.is_sound(self, graph: FlowGraph) -> Bool {
  @is_sized_for(graph)
    and (every node in 0..graph.node_count { @is_sound_at(graph, node) })
    and every node, shift in @total_shifts { @allows_total_shift(graph, node, shift) }
}

// An exit is never shifted, and no node is shifted further than it has routes.
spec fn Tables.allows_total_shift(self, graph: FlowGraph, node: Int, shift: Int) -> Bool {
  0 <= shift <= if graph.is_exit.get(node) == true { 0 } else { @count_from(node) }
}

// Just the search's first `count` nodes are numbered. Their edges are cut as `is_cut` says, and the
// other nodes' edges are untouched.
spec fn Tables.is_numbered_up_to(
  self,
  graph: FlowGraph,
  search: Search,
  is_cut: [Bool],
  count: Int,
) -> Bool {
  @is_sized_for(graph)
    and is_cut.size == graph.edges.size
    and search.ranks.size == graph.node_count
    and (every node, rank in search.ranks { @is_numbered(node) == (0 <= rank < count) })
    and every edge, ends in graph.edges {
      if @is_numbered(ends.from) {
        @steps[edge].is_cut == is_cut[edge]
      } else {
        @steps[edge] == Step {}
      }
    }
}

// Just the nodes that the entry leads to are numbered, and only their edges may be cut.
spec fn Tables.covers(self, graph: FlowGraph) -> Bool {
  @is_sized_for(graph)
    and @is_numbered(graph.entry)
    and (every node in 0..graph.node_count {
      if @is_numbered(node) { graph.leads_to(graph.entry, node) }
    })
    and every edge, ends in graph.edges {
      if @is_numbered(ends.from) { @is_numbered(ends.to) } else { @steps[edge] == Step {} }
    }
}

// Whether this node is the entry or a cut edge's target.
spec fn Tables.is_start(self, graph: FlowGraph, node: Int) -> Bool {
  node == graph.entry or any edge, ends in graph.edges {
    ends.to == node and edge < @steps.size and @steps[edge].is_cut
  }
}

spec fn Tables.has_starts(self, graph: FlowGraph, values: [Int?]) -> Bool {
  every node, value in values { (value is not none) == @is_start(graph, node) }
}

// Each start's share begins at its value, less its shift, and has a number for each route that goes
// on from it.
spec fn are_starts_sound(graph: FlowGraph, tables: Tables, starts: Shares, values: [Int?]) -> Bool {
  starts.reserved == 0
    and values.size == graph.node_count
    and (every share in starts.items {
      tables.is_numbered(share.owner)
        and share.size == tables.count_from(share.owner)
        and share.owner < values.size
        and values[share.owner] == share.first + tables.total_shift(share.owner)
    })
    and every node, value in values {
      if value is not none {
        any share in starts.items { share.owner == node }
      }
    }
}

// For each edge, whether it's cut.
spec fn Tables.cut_flags(self) -> [Bool] { @steps.map(step => step.is_cut) }

internal spec fn Numbering.cut_flags(self) -> [Bool] { @tables.cut_flags() }

internal spec fn Numbering.has_cut_flags(self, is_cut: [Bool]) -> Bool { @cut_flags() == is_cut }

// These edges lead from one node to the other, and none is cut.
spec fn Numbering.goes_to(self, from: Int, edges: [Int], to: Int) -> Bool {
  if edges.is_empty() { return from == to }
  edge = edges[edges.size - 1]
  0 <= edge < @graph.edges.size
    and @graph.edges[edge].to == to
    and not @is_cut(edge)
    and @goes_to(from, edges[..edges.size - 1], @graph.edges[edge].from)
}

// However a route goes on from this node, adding its increments to the sum gives a route's number.
internal spec fn Numbering.is_safe_sum(self, sum: Int, node: Int) -> Bool {
  @tables.is_numbered(node)
    and 0 <= sum - @tables.total_shift(node) <= @route_count() - @tables.count_from(node)
}

// Adding an edge's increment leaves the sum between 0 and the count, even on the way to a dead end.
pub proof fn sum_stays_in_range(numbering: Numbering, sum: Int, node: Int, edge: Int) {
  require numbering.is_safe_sum(sum, node) and numbering.graph.leaves(edge, node)
  claim 0 <= sum + numbering.increment(edge) <= numbering.route_count()
}

// The route has a proper start, and has come as far as `node` without a cut edge.
internal spec fn Numbering.is_under_way(self, route: Route, node: Int) -> Bool {
  @start_value(route.start) is not none and @goes_to(route.start, route.edges, node)
}

// A route that's under way may stop at an exit, or end with a cut edge.
pub proof fn may_end(numbering: Numbering, route: Route, node: Int, rest: [Int]) {
  require numbering.is_under_way(route, node)
  claim numbering.is_way_on(route.start, route.edges + rest) == numbering.is_way_on(node, rest)

  way_goes_on(numbering, route.start, route.edges, node, rest)
}

// Edges that lead to a node, with none cut, can be followed by any way on from there.
proof fn way_goes_on(numbering: Numbering, start: Int, edges: [Int], node: Int, rest: [Int]) {
  require numbering.goes_to(start, edges, node)
  claim numbering.is_way_on(start, edges + rest) == numbering.is_way_on(node, rest)

  if edges.last() is some(edge) {
    way_goes_on(
      numbering,
      start,
      edges[..edges.size - 1],
      numbering.graph.edges[edge].from,
      [edge] + rest,
    )
  }
}

// The number that a way on from a node has, among that node's own.
spec fn Numbering.number_from(self, node: Int, edges: [Int]) -> Int {
  @tables.total_shift(node) + @sum_of(edges)
}

// The increments along a way on from a node add up to one of that node's numbers, less its shift.
proof fn sum_is_in_range(numbering: Numbering, node: Int, edges: [Int]) {
  require numbering.tables.is_numbered(node) and numbering.is_way_on(node, edges)
  claim 0 <= numbering.number_from(node, edges) < numbering.tables.count_from(node)

  if edges.first() is some(edge) and not numbering.is_cut(edge) {
    sum_is_in_range(numbering, numbering.graph.edges[edge].to, edges[1..])
  }
}

// The sum is in the share of the first edge.
proof fn sum_is_in_share(numbering: Numbering, node: Int, edges: [Int]) {
  require numbering.tables.is_numbered(node) and numbering.is_way_on(node, edges) and edges.size > 0
  claim numbering.tables.forks[node] is some(fork) and any share in fork.items {
    share.owner == edges[0] and share.has(numbering.number_from(node, edges))
  }

  if not numbering.is_cut(edges[0]) {
    sum_is_in_range(numbering, numbering.graph.edges[edges[0]].to, edges[1..])
  }
}

proof fn sums_differ(numbering: Numbering, node: Int, a: [Int], b: [Int]) {
  require numbering.tables.is_numbered(node)
  require numbering.is_way_on(node, a) and numbering.is_way_on(node, b)
  require numbering.sum_of(a) == numbering.sum_of(b)
  claim a == b

  if a.size > 0 { sum_is_in_share(numbering, node, a) }
  if b.size > 0 { sum_is_in_share(numbering, node, b) }
  prove a.first() == b.first()  // Shares don't overlap, so the sum decides the first edge.
  if a.first() is some(edge) and not numbering.is_cut(edge) {
    sums_differ(numbering, numbering.graph.edges[edge].to, a[1..], b[1..])
  }
}

// No two routes have the same number.
pub proof fn numbers_differ(numbering: Numbering, a: Route, b: Route) {
  require numbering.is_route(a) and numbering.is_route(b)
  require numbering.number_of(a) == numbering.number_of(b)
  claim a == b

  sum_is_in_range(numbering, a.start, a.edges)
  sum_is_in_range(numbering, b.start, b.edges)
  prove a.start == b.start  // The starts' shares don't overlap either.
  sums_differ(numbering, a.start, a.edges, b.edges)
}
