// Places counters on few edges, and works out the other edges' counts from their readings.

import ./flow { FlowGraph }
import ./spanning { Branch }

// Why expected traffic was refused. `negative` has the edge's number.
pub type TrafficError = wrong_size | negative(Int)

TrafficError is Shown {
  fn text(self) -> Text {
    match self {
      :wrong_size => "the traffic needs one number for each edge"
      :negative(edge) => "the traffic on edge {edge} is negative"
    }
  }
}

pub type Placement {
  pub readonly graph: FlowGraph,
  // The edges that have counters, in order. A counter's number is its index here.
  pub readonly counters: List<Int>,
  counter_numbers: List<Int?>,
  tree: List<Branch>,
}

// Puts a counter on each edge that's outside a heaviest spanning tree, so that they're passed as
// seldom as possible. `traffic` says how often each edge is expected to be taken, on any scale. A
// bad guess only costs time, and never makes a count wrong.
pub fn Placement.new(take graph: FlowGraph, traffic: [Int]) -> Placement fails TrafficError {
  if traffic.size != graph.edges.size { fail :wrong_size }
  if traffic.find_where(amount => amount < 0) is some(edge) { fail :negative(edge) }

  tree = spanning.heaviest_tree(graph, traffic)
  var is_in_tree = List.filled(graph.edges.size, false)
  for branch in tree { is_in_tree[branch.edge] = true }

  var counters = List<Int>(), counter_numbers: List<Int?> = List.filled(graph.edges.size, none)
  for edge in 0..graph.edges.size {
    if is_in_tree[edge] { continue }
    counter_numbers[edge] = counters.size
    counters.push(edge)
  }

  Placement { graph, counters, counter_numbers, tree }
}

// The counter to add 1 to when a run takes this edge, if it has one.
pub fn Placement.counter_on(self, edge: Int) -> Int? {
  require 0 <= edge < @graph.edges.size

  @counter_numbers[edge]
}
