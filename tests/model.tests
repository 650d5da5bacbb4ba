// A model of numbering that lists every route, and does no arithmetic.

import pathprofile { FlowGraph, Numbering, Route, TooManyRoutes }
import ../samples { indexes }
import ./helpers { check_same_increments }

// Searches depth first, and notes each edge that goes back to a node on the current path.
fn find_back_edges(graph: FlowGraph, path: [Int], edit seen: Set<Int>, edit back: Set<Int>) {
  node = path[path.size - 1]
  seen.add(node)
  for number, edge in graph.edges {
    if edge.from != node { continue }
    if path.has(edge.to) {
      back.add(number)
    } else if not seen.has(edge.to) {
      find_back_edges(graph, path + [edge.to], edit seen, edit back)
    }
  }
}

// Every way to go on from `node` until an exit or a cut edge.
fn ways_from(graph: FlowGraph, cuts: Set<Int>, node: Int) -> List<List<Int>> {
  var ways = List<List<Int>>()
  if graph.is_exit[node] { ways.push([]) }
  for number, edge in graph.edges {
    if edge.from != node { continue }
    if cuts.has(number) {
      ways.push([number])
    } else {
      for rest in ways_from(graph, cuts, edge.to) { ways.push([number] + rest) }
    }
  }

  ways
}

// Checks which edges are cut and where routes start, and returns those edges and those nodes.
pub fn check_cuts(graph: FlowGraph, named: [Int], numbering: Numbering) -> (Set<Int>, Set<Int>) {
  var seen = Set<Int>(), cuts = Set<Int>(), starts = Set.of([graph.entry])
  find_back_edges(graph, [graph.entry], edit seen, edit cuts)
  cuts.extend(named.filter(edge => seen.has(graph.edges[edge].from)))
  expect numbering.cut_edges() == cuts.keys().sorted()
  for edge in cuts { starts.add(graph.edges[edge].to) }
  for number, edge in graph.edges {
    expect numbering.is_cut(number) == cuts.has(number)
    if not seen.has(edge.from) { expect numbering.increment(number) == 0 }
  }

  for node in 0..graph.node_count {
    expect (numbering.start_value(node) is not none) == starts.has(node)
  }

  (cuts, starts)
}

pub fn check_numbers(graph: FlowGraph, named: [Int], numbering: Numbering) {
  (cuts, starts) = check_cuts(graph, named, numbering)
  routes = starts.keys().flat_map(start => {
    ways_from(graph, cuts, start).map(edges => Route { start, edges })
  })

  expect numbering.route_count() == routes.size

  var numbers = List<Int>()
  for route in routes {
    start_value = numbering.start_value(route.start) else panic("a route starts here")
    number = start_value + route.edges.sum(edge => numbering.increment(edge))
    expect numbering.encode(route) == number and numbering.decode(number) == route
    numbers.push(number)
  }

  expect numbers.sorted() == indexes(routes.size)
  expect numbering.decode(-1) is none and numbering.decode(routes.size) is none
}

// Checks `with_cuts` against the model, and `Numbering` too if no edge is named. The model's count
// has to be the least limit that's accepted.
pub fn check_against_model(graph: FlowGraph, named: [Int]) {
  numbering = Numbering.with_cuts(graph, named)
  check_numbers(graph, named, numbering)

  count = numbering.route_count()
  check_same_increments(numbering, Numbering.with_cuts(graph, numbering.cut_edges(), count))
  expect Numbering.with_cuts(graph, named, count - 1) fails TooManyRoutes { limit: count - 1 }
  if not named.is_empty() { return }

  check_numbers(graph, [], Numbering(graph))
  check_same_increments(numbering, Numbering(graph, count))
  expect Numbering(graph, count - 1) fails TooManyRoutes { limit: count - 1 }
}
