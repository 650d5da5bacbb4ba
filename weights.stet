// How reluctant fitting is to cut each edge. The lightest edges are cut first.

import ./flow { FlowGraph }
import ./layout { Layout }
import ./search { Search }

// The weight of an edge with no traffic. Any count is allowed on an edge with some traffic before
// two routes are allowed on one with none.
const least_weight = F64(2).powi(-64)

// An edge with up to this many times another's traffic is about as quiet.
const similar_traffic = 8.0

pub type WallRule = stops_any_weight | stops_similar_weights

pub data Weights {
  // For each edge, its weight, or none if fitting mustn't cut it.
  edges: List<F64?>,
  // For each join, the weight of the lightest edge into it, and so of any wall above it. The other
  // nodes' weights aren't used.
  nodes: List<F64>,
  wall_rule: WallRule,
}

pub spec fn Weights.are_of(self, graph: FlowGraph) -> Bool {
  @edges.size == graph.edges.size and @nodes.size == graph.node_count
}

// The edges into a join share a weight of 1. So they're cut together, and sooner where many join,
// as they do after a wide switch. These weights aren't traffic, so any wall stops any edge.
pub fn Weights.even(graph: FlowGraph, layout: Layout) -> Weights {
  proved require layout.arrivals.size == graph.node_count
  claim result.are_of(graph)

  nodes = layout.arrivals.map(count => 1.0 / F64(count))
  edges: List<F64?> =
    graph.edges.map(edge => if layout.is_join(edge.to) { some(nodes[edge.to]) } else { none })
  Weights { edges, nodes, wall_rule: :stops_any_weight }
}

// An edge weighs its traffic, but those that are about as quiet as the quietest into their node
// weigh the same as it, and so are cut with it. Cutting one way into a node only stops the count
// from growing, so that the node before needs a cut too. Cutting them all starts the count again.
pub fn Weights.by_traffic(graph: FlowGraph, search: Search, traffic: [Int]) -> Weights {
  proved require search.is_of(graph) and traffic.size == graph.edges.size
  claim result.are_of(graph)

  var quietest = List.filled(graph.node_count, Int.max_value())
  for edge, ends in graph.edges {
    if search.is_found[ends.from] { quietest[ends.to] = min(quietest[ends.to], traffic[edge]) }
  }

  edges = List.filled_by(traffic.size, edge => {
    own = F64(traffic[edge])
    least = F64(quietest[graph.edges[edge].to])
    some(least_weight + if own <= similar_traffic * least { least } else { own })
  })

  nodes = quietest.map(least => least_weight + F64(least))
  Weights { edges, nodes, wall_rule: :stops_similar_weights }
}

// The same weights, but only the edges into joins may be cut.
pub fn Weights.only_at_joins(take self, graph: FlowGraph, layout: Layout) -> Weights {
  proved require @are_of(graph) and layout.arrivals.size == graph.node_count
  claim result.are_of(graph)

  for edge, ends in graph.edges {
    if not layout.is_join(ends.to) { @edges[edge] = none }
  }

  self
}

// Whether a wall of one weight can stop an edge of the other.
pub fn WallRule.can_stop(self, wall_weight: F64, edge_weight: F64) -> Bool {
  match self {
    :stops_any_weight => true
    :stops_similar_weights => edge_weight <= similar_traffic * wall_weight
  }
}
