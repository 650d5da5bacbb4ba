// Expected traffic, which says how often each edge is likely to be taken, on any scale. It guides
// fitting, suiting and the placing of counters, which all accept the same lists.

import ./flow { FlowGraph }

// Why expected traffic was refused. `negative` has the edge's number.
pub type TrafficError = wrong_size | negative(Int)

TrafficError is Shown {
  fn text(self) -> Text {
    match self {
      :wrong_size => "the traffic needs one number for each edge"
      :negative(edge) => "the traffic on edge {edge} is negative"
    }
  }
}

pub spec fn is_traffic_of(graph: FlowGraph, traffic: [Int]) -> Bool {
  traffic.size == graph.edges.size and traffic.all(amount => amount >= 0)
}

pub fn check_traffic(graph: FlowGraph, traffic: [Int]) fails TrafficError {
  claim succeeds == is_traffic_of(graph, traffic)

  if traffic.size != graph.edges.size { fail :wrong_size }
  if traffic.find_where(amount => amount < 0) is some(edge) { fail :negative(edge) }
}
