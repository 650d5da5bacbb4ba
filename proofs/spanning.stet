// Why no forest is heavier than Prim's tree.
//
// Put the nodes in a row, in the order that they joined the tree, with the entry and the exits
// together at place 0. Gap g lies between places g and g + 1. The branch that was picked there was
// the best edge across that gap. Each edge of any other forest can be given a gap of its own that
// it crosses, so it's matched with a branch that's at least as good.

part of spanning

// Whether just one of the edge's ends comes before the gap. A node with no place yet has -1.
spec fn crosses(graph: FlowGraph, places: [Int], edge: Int, gap: Int) -> Bool {
  ends = graph.edges.get(edge) else return false
  (0 <= place_of(places, ends.from) <= gap) != (0 <= place_of(places, ends.to) <= gap)
}

spec fn place_of(places: [Int], node: Int) -> Int { places.get(node) else -1 }

// No other node that a branch or an earlier one touches is in the same place as that branch's node.
spec fn stand_apart(graph: FlowGraph, forest: [Branch], places: [Int]) -> Bool {
  every j in 0..forest.size {
    every i in 0..=j {
      graph.edges.get(forest[i].edge) is some(ends)
        and is_apart(places, ends.from, forest[j].node)
        and is_apart(places, ends.to, forest[j].node)
    }
  }
}

spec fn is_apart(places: [Int], a: Int, b: Int) -> Bool {
  a == b or place_of(places, a) != place_of(places, b)
}

// If no edge is worth more than the cap of a gap that it crosses, a forest is worth no more than
// all the caps. Its last branch ends in a leaf, and takes the gap beside that leaf. Closing that
// gap up leaves the other nodes apart.
proof fn fits_under_caps(
  graph: FlowGraph,
  forest: [Branch],
  places: [Int],
  caps: [Int],
  worth: fn(Int) -> Int,
) {
  require grows_outward(graph, forest) and stand_apart(graph, forest, places)
  require places.size == graph.node_count and every place in places { 0 <= place <= caps.size }
  require every cap in caps { cap >= 0 }
  require every edge in 0..graph.edges.size {
    every gap in 0..caps.size {
      if crosses(graph, places, edge, gap) { worth(edge) <= caps[gap] }
    }
  }

  claim forest.sum(branch => worth(branch.edge)) <= caps.sum()
  decreases forest.size

  if forest.last() is some(Branch { edge, node }) {
    ends = graph.edges[edge]
    other = if ends.from == node { ends.to } else { ends.from }
    gap = if places[other] < places[node] { places[node] - 1 } else { places[node] }

    // The edge crosses that gap, so its cap pays for the edge.
    prove crosses(graph, places, edge, gap) and worth(edge) <= caps[gap]

    closed = places.map(place => if place > gap { place - 1 } else { place })
    fits_under_caps(graph, forest[..forest.size - 1], closed, caps.without(gap), worth)
  }
}

// The nodes that have joined are in a row, with the entry and the exits at place 0.
spec fn is_row(graph: FlowGraph, places: [Int], gap_count: Int) -> Bool {
  places.size == graph.node_count
    and (every node, place in places {
      -1 <= place <= gap_count and (place == 0) == graph.is_terminal(node)
    })
    and every a in 0..places.size {
      every b in 0..places.size { a == b or places[a] <= 0 or places[a] != places[b] }
    }
}

// Each gap's pick is as good as any edge across it. It's -1 only if there's no such edge.
spec fn are_best(graph: FlowGraph, weights: [Int], places: [Int], picks: [Int]) -> Bool {
  every gap in 0..picks.size {
    every edge in 0..graph.edges.size {
      if crosses(graph, places, edge, gap) { is_as_good(weights, picks[gap], edge) }
    }
  }
}

// Prim's tree is worth the most by any measure that never puts a worse edge above a better one.
proof fn is_worth_most(
  graph: FlowGraph,
  weights: [Int],
  places: [Int],
  picks: [Int],
  tree: [Branch],
  forest: [Branch],
  worth: fn(Int) -> Int,
) {
  require is_row(graph, places, picks.size) and every place in places { place >= 0 }
  require are_best(graph, weights, places, picks) and grows_outward(graph, forest)
  require tree.map(branch => branch.edge) == picks.filter(pick => pick >= 0)
  require every pick in picks { pick < 0 or worth(pick) >= 0 }
  require every a in 0..weights.size {
    every b in 0..weights.size {
      if is_as_good(weights, a, b) { worth(a) >= worth(b) }
    }
  }

  claim forest.sum(branch => worth(branch.edge)) <= tree.sum(branch => worth(branch.edge))

  caps = picks.map(pick => if pick >= 0 { worth(pick) } else { 0 })
  prove caps.sum() == picks.filter(pick => pick >= 0).sum(pick => worth(pick))
  fits_under_caps(graph, forest, places, caps, worth)
}

proof fn best_picks_are_heaviest(
  graph: FlowGraph,
  weights: [Int],
  places: [Int],
  picks: [Int],
  tree: [Branch],
) {
  require is_row(graph, places, picks.size) and every place in places { place >= 0 }
  require are_best(graph, weights, places, picks) and every weight in weights { weight >= 0 }
  require tree.map(branch => branch.edge) == picks.filter(pick => pick >= 0)
  claim is_heaviest(graph, weights, tree)

  prove every forest: List<Branch> {
    if grows_outward(graph, forest) {
      forest.size <= tree.size and weight_of(weights, forest) <= weight_of(weights, tree)
    }
  } by {
    is_worth_most(graph, weights, places, picks, tree, forest, _ => 1)
    is_worth_most(graph, weights, places, picks, tree, forest, edge => weights.get(edge) else 0)
  }

  prove every forest: List<Branch> {
    every bar in 0..weights.size {
      if grows_outward(graph, forest) {
        count_as_good(weights, forest, bar) <= count_as_good(weights, tree, bar)
      }
    }
  } by {
    is_worth_most(graph, weights, places, picks, tree, forest, edge => {
      if is_as_good(weights, edge, bar) { 1 } else { 0 }
    })
  }
}

// The network has each of the graph's edges in both directions, and no others.
spec fn Frontier.is_on(self, graph: FlowGraph) -> Bool {
  @network.graph.node_count == graph.node_count
    and @network.edge_count == graph.edges.size
    and every edge, ends in graph.edges {
      @network.has_numbered_edge(ends.from, ends.to, edge)
        and @network.has_numbered_edge(ends.to, ends.from, edge)
    }
}

// The candidates are in heap order, and each has its edge's weight.
spec fn Frontier.is_in_order(self, weights: [Int]) -> Bool {
  is_heap(@candidates.items(), is_preferred)
    and every candidate in @candidates.items() { weights.get(candidate.edge) == candidate.weight }
}

spec fn Frontier.has(self, edge: Int) -> Bool {
  any candidate in @candidates.items() { candidate.edge == edge }
}

// Each edge from one of the first `count` nodes that has joined to one that hasn't is a candidate.
spec fn Frontier.has_edges_of(self, graph: FlowGraph, is_joined: [Bool], count: Int) -> Bool {
  is_joined.size == graph.node_count and every edge, ends in graph.edges {
    if is_joined[ends.from] != is_joined[ends.to] {
      (if is_joined[ends.from] { ends.from } else { ends.to }) >= count or @has(edge)
    }
  }
}
