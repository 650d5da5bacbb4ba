// A depth-first search from the entry, which decides the order that nodes are numbered in, and so
// which edges close loops. The `graph` package has one too, but that isn't proved to list each node
// just once, or only the nodes that it can reach, and the numbering relies on both.

import ./flow { FlowGraph, Walk }

pub type Search {
  // For each node, the numbers of the edges that leave it, in order.
  pub readonly leaving: List<List<Int>>,
  // The nodes that the entry leads to, in postorder.
  pub readonly order: List<Int>,
  // For each node, its index in `order`, or -1 if it isn't there.
  pub readonly ranks: ProofOnly<List<Int>>,
  // For each node, whether it's in `order`.
  pub readonly is_found: List<Bool>,
  // For each edge, whether it led back to a node that the search was still inside.
  pub readonly closes_loop: List<Bool>,
}
  claim are_ranks_of(@order, @ranks)

spec fn are_ranks_of(order: [Int], ranks: [Int]) -> Bool {
  (every rank, node in order { 0 <= node < ranks.size and ranks[node] == rank })
    and every node, rank in ranks {
      rank == -1 or (0 <= rank < order.size and order[rank] == node)
    }
}

pub spec fn Search.rank(self, node: Int) -> Int {
  claim result >= -1

  @ranks.get(node) else -1
}

// The search found the entry and all that it leads to, and nothing else. An edge's target comes
// before its source, unless the edge is on a loop.
pub spec fn Search.is_of(self, graph: FlowGraph) -> Bool {
  @ranks.size == graph.node_count
    and @leaving.size == graph.node_count
    and (every node, edges in @leaving { graph.lists_edges_from(node, edges, graph.edges.size) })
    and @ranks[graph.entry] >= 0
    and @is_found.size == graph.node_count
    and (every node, rank in @ranks { @is_found[node] == (rank >= 0) })
    and @closes_loop.size == graph.edges.size
    and (every edge, ends in graph.edges {
      @closes_loop[edge] == (0 <= @ranks[ends.from] <= @ranks[ends.to])
    })
    and (every node, rank in @ranks {
      if rank >= 0 { graph.leads_to(graph.entry, node) }
    })
    and every edge in graph.edges {
      if @ranks[edge.from] >= 0 {
        @ranks[edge.to] >= 0
          and (@ranks[edge.to] < @ranks[edge.from] or graph.leads_to(edge.to, edge.from))
      }
    }
}

// A node that the search is inside, and how many of its edges have been tried.
type Visit { node: Int, tried: Int = 0 }

// Searches from the entry, and tries each node's edges in order.
pub fn Search.new(graph: FlowGraph) -> Search {
  claim result.is_of(graph)
  claim never panics
  claim terminates

  leaving = graph.edges_by_source()
  var order = List<Int>(), path: List<Visit> = [Visit { node: graph.entry }]
  var is_seen = List.filled(graph.node_count, false)
  is_seen[graph.entry] = true
  var is_done = List.filled(graph.node_count, false)
  var closes_loop = List.filled(graph.edges.size, false)
  spec var ranks = List.filled(graph.node_count, -1)
  while not path.is_empty() {
    invariant is_seen.size == graph.node_count and ranks.size == graph.node_count
    invariant are_ranks_of(order, ranks) and is_seen[graph.entry]
    invariant every node, rank in ranks { is_done[node] == (rank >= 0) }
    invariant every visit in path {
      0 <= visit.node < graph.node_count
        and ranks[visit.node] == -1
        and is_seen[visit.node]
        and 0 <= visit.tried <= leaving[visit.node].size
    }

    invariant every j in 0..path.size {
      every i in 0..j { path[i].node != path[j].node }
    }

    invariant every j in 0..path.size {
      every i in 0..=j { graph.leads_to(path[i].node, path[j].node) }
    }

    invariant every node in 0..graph.node_count {
      if is_seen[node] { graph.leads_to(graph.entry, node) } else { ranks[node] == -1 }
    }

    invariant every node in 0..graph.node_count {
      if is_seen[node] and ranks[node] == -1 {
        any visit in path { visit.node == node }
      }
    }

    invariant every edge in graph.edges {
      if ranks[edge.from] >= 0 {
        is_seen[edge.to]
          and (0 <= ranks[edge.to] < ranks[edge.from] or graph.leads_to(edge.to, edge.from))
      }
    }

    // An edge that's marked has a target that's finished no sooner than its source.
    invariant every edge, ends in graph.edges {
      if closes_loop[edge] {
        is_seen[ends.from]
          and is_seen[ends.to]
          and (ranks[ends.to] == -1 or 0 <= ranks[ends.from] <= ranks[ends.to])
      } else {
        ranks[ends.from] == -1 or 0 <= ranks[ends.to] < ranks[ends.from]
      }
    }

    invariant every edge, ends in graph.edges {
      every j in 0..path.size {
        every i in 0..j {
          not (closes_loop[edge] and ends.from == path[i].node and ends.to == path[j].node)
        }
      }
    }

    // Any other that's been tried led to a node that's finished, or to the next on the path.
    invariant every j, visit in path {
      every i in 0..visit.tried {
        edge = leaving[visit.node][i]
        to = graph.edges[edge].to
        closes_loop[edge] or ranks[to] >= 0 or (j + 1 < path.size and path[j + 1].node == to)
      }
    }

    decreases (is_seen.count(seen => not seen), path.size, untried(leaving, path))

    Visit { node, tried } = path[path.size - 1]
    if tried == leaving[node].size {
      _ = path.pop()
      spec ranks = ranks.with_item_at(node, order.size)
      is_done[node] = true
      order.push(node)
      continue
    }

    path[path.size - 1].tried += 1
    edge = leaving[node][tried]
    to = graph.edges[edge].to
    if not is_seen[to] {
      proof flow.leads_on(graph, graph.entry, edge)
      prove every visit in path { graph.leads_to(visit.node, to) }

      is_seen[to] = true
      path.push(Visit { node: to })
    } else if not is_done[to] {
      closes_loop[edge] = true
    }
  }

  Search { leaving, order, ranks: proof_only(ranks), is_found: is_done, closes_loop }
}

// How many edges are left to try at the end of the path.
spec fn untried(leaving: [List<Int>], path: [Visit]) -> Int {
  visit = path.last() else return 0
  if 0 <= visit.node < leaving.size { leaving[visit.node].size - visit.tried } else { 0 }
}

// The search finds just the nodes that the entry leads to.
pub proof fn finds_all(graph: FlowGraph, search: Search, node: Int) {
  require search.is_of(graph)
  claim (search.rank(node) >= 0) == graph.leads_to(graph.entry, node)

  prove every walk: Walk {
    if graph.is_walk(graph.entry, walk.edges, node) { search.rank(node) >= 0 }
  } by {
    finds_end_of(graph, search, walk.edges, node)
  }
}

proof fn finds_end_of(graph: FlowGraph, search: Search, edges: [Int], node: Int) {
  require search.is_of(graph) and graph.is_walk(graph.entry, edges, node)
  claim search.rank(node) >= 0

  if edges.last() is some(edge) {
    finds_end_of(graph, search, edges[..edges.size - 1], graph.edges[edge].from)
  }
}
