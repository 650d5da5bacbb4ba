// README.md's example of fitting a large graph into a limit on routes.

import pathprofile { FlowGraph, Numbering }

fn main() {
  // 200 two-way branches in a row make 2^200 routes. Runs nearly always take the even edges.
  edges = List.filled_by(400, edge => (edge / 2, edge / 2 + 1))
  graph = FlowGraph(201, edges, entry: 0, exits: [200])
  traffic = List.filled_by(400, edge => if edge % 2 == 0 { 99 } else { 1 })

  // Edge 200 is a call, so a route should end there.
  numbering = Numbering.fitted(graph, max_routes: 65_536, cuts: [200], traffic: traffic)
  cuts = numbering.cut_edges()
  Console.print("{numbering.route_count()} routes, with {cuts.size} edges cut")
  profile = numbering.encode_run(List.filled_by(200, node => 2 * node))

  // Days later, the graph and the cuts are enough to decode the profile.
  later = Numbering.with_cuts(graph, cuts)
  for number in profile {
    route = later.decode(number) else panic("it's a route's number")
    Console.print("route {number} takes {route.edges.size} edges from node {route.start}")
  }
}
