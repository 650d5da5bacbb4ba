// README.md's example of finding the routes that a run took.

import pathprofile { FlowGraph, Numbering }

fn main() {
  edges = [(0, 1), (1, 2), (2, 3), (2, 3), (3, 1), (1, 4)]
  graph = FlowGraph(5, edges, entry: 0, exits: [4])
  numbering = Numbering(graph)
  Console.print("increments {List.filled_by(6, edge => numbering.increment(edge))}")

  // This run goes round the loop twice, so it's made of three routes.
  var sum = numbering.initial_sum(), profile = List<Int>()
  for edge in [0, 1, 3, 4, 1, 2, 4, 5] {
    if numbering.follow(edit sum, edge) is some(number) { profile.push(number) }
  }

  profile.push(sum)  // At the exit, the sum is the last route's number.

  for number in profile {
    route = numbering.decode(number) else panic("it's a route's number")
    Console.print("route {number} of {numbering.route_count()}: {route.edges}")
  }
}
