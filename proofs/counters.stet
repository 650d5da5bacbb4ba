// Why the readings of completed runs leave only one possible count for each edge.

part of counters

// 1 if the edge arrives at the node, -1 if it departs, and 0 if it does both or neither.
spec fn direction(graph: FlowGraph, edge: Int, node: Int) -> Int {
  ends = graph.edges.get(edge) else return 0
  if ends.from == ends.to {
    0
  } else if ends.to == node {
    1
  } else if ends.from == node {
    -1
  } else {
    0
  }
}

// What an edge that's taken `count` times adds to the node's surplus.
spec fn inflow(graph: FlowGraph, edge: Int, count: Int, node: Int) -> Int {
  match direction(graph, edge, node) {
    1 => count
    -1 => -count
    else => 0
  }
}

// A node's arrivals less its departures.
spec fn surplus_at(graph: FlowGraph, counts: [Int], node: Int) -> Int {
  count = counts.last() else return 0
  surplus_at(graph, counts[..counts.size - 1], node) + inflow(graph, counts.size - 1, count, node)
}

// No count is negative, and what arrives at a node departs, unless it's the entry or an exit.
pub spec fn is_balanced(graph: FlowGraph, counts: [Int]) -> Bool {
  counts.size == graph.edges.size
    and (every count in counts { count >= 0 })
    and every node in 0..graph.node_count {
      graph.is_terminal(node) or surplus_at(graph, counts, node) == 0
    }
}

// These counts are balanced, and would give these readings.
pub spec fn Placement.explains(self, counts: [Int], readings: [Int]) -> Bool {
  is_balanced(@graph, counts)
    and readings.size == @counters.size
    and every counter, edge in @counters { counts[edge] == readings[counter] }
}

spec fn Tally.adds_up(self, graph: FlowGraph) -> Bool {
  @counts.size == graph.edges.size
    and @surpluses.size == graph.node_count
    and every node, surplus in @surpluses { surplus == surplus_at(graph, @counts, node) }
}

// The two lists only differ on the tree's first `size` branches.
spec fn Placement.agree_outside(self, size: Int, a: [Int], b: [Int]) -> Bool {
  require size <= @tree.size

  a.size == b.size and every edge in 0..a.size {
    a[edge] == b[edge] or any i in 0..size { @tree[i].edge == edge }
  }
}

// If just one edge at a node changes its count, the node's surplus changes by as much.
proof fn surplus_differs_at(graph: FlowGraph, a: [Int], b: [Int], node: Int, edge: Int) {
  require a.size == b.size and edge >= 0
  require every other in 0..a.size {
    other == edge or a[other] == b[other] or direction(graph, other, node) == 0
  }

  claim surplus_at(graph, b, node) - surplus_at(graph, a, node)
    == if edge < a.size { inflow(graph, edge, b[edge] - a[edge], node) } else { 0 }

  if a.size > 0 {
    surplus_differs_at(graph, a[..a.size - 1], b[..b.size - 1], node, edge)
  }
}

proof fn surplus_is_bounded(graph: FlowGraph, counts: [Int], node: Int) {
  require every count in counts { Int.min_value() <= count <= Int.max_value() }
  claim -counts.size * (1 << 63) <= surplus_at(graph, counts, node) <= counts.size * (1 << 63)

  if counts.size > 0 { surplus_is_bounded(graph, counts[..counts.size - 1], node) }
}

proof fn no_counts_no_surplus(graph: FlowGraph, counts: [Int], node: Int) {
  require every count in counts { count == 0 }

  about surplus_at(graph, counts, node)
  claim surplus_at(graph, counts, node) == 0

  if counts.size > 0 { no_counts_no_surplus(graph, counts[..counts.size - 1], node) }
}

// Taking the rest of a run out of the counts only changes the surplus where it starts and stops.
proof fn run_balances(
  graph: FlowGraph,
  start: Int,
  run: [Int],
  rest: [Int],
  all: [Int],
  node: Int,
) {
  require graph.completes_from(start, run)
    and 0 <= node < graph.node_count
    and not graph.is_exit[node]
  require rest.size == graph.edges.size and all.size == rest.size
  require every edge in 0..all.size { all[edge] == rest[edge] + run.count_of(edge) }
  claim surplus_at(graph, all, node)
    == surplus_at(graph, rest, node) - if node == start { 1 } else { 0 }

  if run.first() is some(edge) {
    fewer = all.with_item_at(edge, all[edge] - 1)
    surplus_differs_at(graph, fewer, all, node, edge)
    run_balances(graph, graph.edges[edge].to, run[1..], rest, fewer, node)
  }
}

// The true counts of completed runs are balanced.
pub proof fn runs_balance(graph: FlowGraph, runs: [List<Int>], counts: [Int]) {
  require every run in runs { graph.completes_from(graph.entry, run) }
  require counts.size == graph.edges.size
  require every edge, count in counts { count == runs.sum(run => run.count_of(edge)) }
  claim is_balanced(graph, counts)

  if runs.last() is some(run) {
    rest = range_list(0, counts.size).map(edge => counts[edge] - run.count_of(edge))
    runs_balance(graph, runs[..runs.size - 1], rest)
    prove every node in 0..graph.node_count {
      if not graph.is_terminal(node) { surplus_at(graph, counts, node) == 0 }
    } by {
      run_balances(graph, graph.entry, run, rest, counts, node)
    }
  }
}
