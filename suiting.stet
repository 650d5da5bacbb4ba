// Moves increments off the busiest edges, and leaves every route's number as it was.
//
// To shift a node by some amount is to take that off each edge out of it, and add it to each way
// in, which is an uncut edge or its start value. A route that passes through gains what it loses.
// Each node is shifted by what's on its busiest edge, working back from the exits. An exit is never
// shifted, since a route may stop there.

part of numbering

// The same routes with the same numbers, but the busiest edge out of each node has the increment 0,
// unless that node is an exit. It takes each edge's expected `traffic`, as for counters. Other
// increments may be negative, and a run's sum has to begin at `initial_sum()`, which may not be 0.
pub fn Numbering.suited_to(take self, traffic: [Int]) -> Numbering fails TrafficError {
  check_traffic(@graph, traffic)
  Numbering { graph, tables, starts, start_values } = take self
  search = Search(graph)

  var steps = tables.steps, shifts = List.filled(graph.node_count, 0)
  for node in search.order {
    // In postorder, the target of an uncut edge already has its shift.
    leaving = search.leaving[node]
    for edge in leaving {
      if not steps[edge].is_cut { steps[edge].increment += shifts[graph.edges[edge].to] }
    }

    if graph.is_exit[node] { continue }
    busiest = leaving.max_by(edge => traffic[edge]) else continue
    shifts[node] = steps[busiest].increment
    for edge in leaving { steps[edge].increment -= shifts[node] }
  }

  var values = start_values
  for share in starts.items {
    if edit values[share.owner] is some(value) { value += shifts[share.owner] }
  }

  Numbering { graph, tables: Tables { ..tables, steps }, starts, start_values: values }
}
