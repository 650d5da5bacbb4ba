// README.md's example of counting every edge with a few counters.

import pathprofile { FlowGraph, Placement }

fn main() {
  edges = [(0, 1), (1, 2), (2, 3), (2, 3), (3, 1), (1, 4)]
  graph = FlowGraph(5, edges, entry: 0, exits: [4])

  // We expect a run to go round about 100 times, and usually by edge 2.
  placement = Placement(graph, traffic: [1, 100, 90, 10, 100, 1])
  Console.print("count edges {placement.counters}")

  // One run goes round twice, one goes round once, and one leaves at once.
  runs: List<List<Int>> = [[0, 1, 3, 4, 1, 2, 4, 5], [0, 1, 2, 4, 5], [0, 5]]
  var readings = List.filled(placement.counters.size, 0)
  for run in runs {
    for edge in run {
      if placement.counter_on(edge) is some(counter) { readings[counter] += 1 }
    }
  }

  Console.print("readings {readings}")
  Console.print("all counts {placement.reconstruct(readings)}")
}
