// Moves increments off the busiest edges, and leaves every route's number as it was.
//
// To shift a node by some amount is to take that off each edge out of it, and add it to each way
// in, which is an uncut edge or its start value. A route that passes through gains what it loses.
// Each node is shifted by what's on its busiest edge, working back from the exits. An exit is never
// shifted, since a route may stop there.

part of numbering

// The same routes with the same numbers, but the busiest edge out of each node has the increment 0,
// unless that node is an exit. It takes each edge's expected `traffic`, as for counters. Other
// increments may be negative, and a run's sum has to begin at `initial_sum()`, which may not be 0.
pub fn Numbering.suited_to(take self, traffic: [Int]) -> Numbering fails TrafficError {
  spec before = old self

  claim succeeds == is_traffic_of(before.graph, traffic)
  claim if succeeds {
    result.graph == before.graph
      and result.route_count() == before.route_count()
      and result.has_cut_flags(before.cut_flags())
  }

  claim if succeeds {
    every edge, ends in before.graph.edges {
      if before.graph.leads_to(before.graph.entry, ends.from)
          and not before.graph.is_exit[ends.from]
          and is_busiest(before.graph, traffic, edge) {
        result.increment(edge) == 0
      }
    }
  }

  claim never panics
  claim terminates

  check_traffic(@graph, traffic)
  search = Search(@graph)
  proof order_agrees(self)
  prove every ends in @graph.edges {
    if @graph.leads_to(@graph.entry, ends.from) { search.rank(ends.from) >= 0 }
  } by {
    finds_all(@graph, search, ends.from)
  }

  extra_shifts = @tables.extra_shifts_for(@graph, search, traffic)
  Numbering { graph, tables, starts, start_values } = take self
  values = shifted_values(start_values, extra_shifts)
  shifted = tables.shifted(graph, extra_shifts)
  proof shifting_keeps_shares(graph, before.tables, shifted, starts)
  Numbering { graph, tables: shifted, starts, start_values: values }
}

// Every other edge out of the same node has less traffic, or has the same and comes later.
pub spec fn is_busiest(graph: FlowGraph, traffic: [Int], edge: Int) -> Bool {
  traffic.size == graph.edges.size and 0 <= edge < traffic.size and every other in 0..traffic.size {
    if other != edge and graph.edges[other].from == graph.edges[edge].from {
      traffic[other] < traffic[edge] or (traffic[other] == traffic[edge] and other > edge)
    }
  }
}

// How much further to shift each node, so that nothing is left on its busiest edge. It may be
// negative, if an earlier call has shifted the node.
fn Tables.extra_shifts_for(self, graph: FlowGraph, search: Search, traffic: [Int]) -> List<Int> {
  proved require @is_sound(graph) and search.is_of(graph) and traffic.size == graph.edges.size
  proved require @is_in_order(graph, search)
  claim @can_shift(graph, result)
  claim @frees_busiest(graph, search, traffic, result, search.order.size)
  claim never panics

  var extra_shifts = List.filled(graph.node_count, 0)
  for rank, node in search.order {
    invariant @can_shift(graph, extra_shifts)
      and @frees_busiest(graph, search, traffic, extra_shifts, rank)

    if graph.is_exit[node] { continue }
    busiest = search.leaving[node].max_by(edge => traffic[edge]) else continue
    proof shift_is_in_range(self, graph, extra_shifts, busiest)

    // In postorder, the target of an uncut edge already has its extra shift.
    extra_shifts[node] = @steps[busiest].carrying(extra_shifts[graph.edges[busiest].to])
  }

  extra_shifts
}

// The increment, once the edge's target has been shifted this much further.
fn Step.carrying(self, extra_shift: Int) -> Int {
  if @is_cut { @increment } else { @increment + extra_shift }
}

fn Tables.shifted(take self, graph: FlowGraph, extra_shifts: [Int]) -> Tables {
  proved require @is_sound(graph) and @can_shift(graph, extra_shifts)
  claim result.is_shifted_from(graph, old self, extra_shifts)
  claim never panics

  spec before = self
  var steps = take @steps
  for edge, ends in graph.edges {
    if @forks[ends.from] is none { continue }  // The entry doesn't lead here, so it stays 0.
    steps[edge].increment = steps[edge].carrying(extra_shifts[ends.to]) - extra_shifts[ends.from]
  }

  Tables {
    forks: @forks,
    steps,
    ranks: @ranks,
    total_shifts: proof_only(
      range_list(0, extra_shifts.size).map(node => before.total_shift(node) + extra_shifts[node])
    ),
  }
}

fn shifted_values(values: [Int?], extra_shifts: [Int]) -> List<Int?> {
  proved require values.size == extra_shifts.size
  proved require every node, value in values {
    if value is some(sum) { 0 <= sum + extra_shifts[node] <= Int.max_value() }
  }

  claim result.size == extra_shifts.size
  claim every node, value in values {
    if value is some(sum) { result[node] == sum + extra_shifts[node] } else { result[node] is none }
  }

  claim never panics

  List.filled_by(values.size, node => values[node].map(value => value + extra_shifts[node]))
}
