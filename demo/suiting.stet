// README.md's example of increments that suit the traffic.

import pathprofile { FlowGraph, Numbering }

fn main() {
  // Runs usually go round the loop, by edges 1, 3 and 4.
  edges = [(0, 1), (1, 2), (2, 3), (2, 3), (3, 1), (1, 4)]
  graph = FlowGraph(5, edges, entry: 0, exits: [4])
  numbering = Numbering(graph).suited_to(traffic: [1, 100, 10, 90, 100, 1])
  Console.print("increments {List.filled_by(6, edge => numbering.increment(edge))}")

  var sum = numbering.initial_sum()
  Console.print("the sum begins at {sum}")
  for edge in [0, 1, 3, 4, 1, 2, 4, 5] {
    if numbering.follow(edit sum, edge) is some(number) { Console.print("route {number}") }
  }

  Console.print("route {sum}")
}
