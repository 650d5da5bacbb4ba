// Helpers for the tests in this folder. Those whose names begin with `check_` have expects, and the
// others only work something out.

import pathprofile { Numbering, Route }
import ../samples { indexes }

// The routes that have these numbers.
pub fn decoded(numbering: Numbering, numbers: [Int]) -> List<Route> {
  numbers.map(number => numbering.decode(number) else panic("{number} isn't a route's number"))
}

// The edges of each route that has one of these numbers.
pub fn decoded_edges(numbering: Numbering, numbers: [Int]) -> List<List<Int>> {
  decoded(numbering, numbers).map(route => route.edges)
}

// The routes that a completed run is made of.
pub fn routes_of(numbering: Numbering, run: [Int]) -> List<Route> {
  decoded(numbering, numbering.encode_run(run))
}

// The most routes that a run is made of, in a graph whose edges all lead to a higher node.
pub fn most_routes_in_a_run(numbering: Numbering) -> Int {
  edges = numbering.graph.edges
  var most = List.filled(numbering.graph.node_count, 1)
  for edge in indexes(edges.size).sorted_by(edge => edges[edge].from) {
    routes = most[edges[edge].from] + if numbering.is_cut(edge) { 1 } else { 0 }
    most[edges[edge].to] = max(most[edges[edge].to], routes)
  }

  most.max() else panic("a graph has a node")
}

pub fn cut_traffic(numbering: Numbering, traffic: [Int]) -> i128 {
  numbering.cut_edges().sum(edge => i128(traffic[edge]))
}

// A completed run's routes join up to make that run, and following it live gives their numbers.
pub fn check_run(numbering: Numbering, run: [Int]) {
  var edges = List<Int>(), node = numbering.graph.entry
  for route in routes_of(numbering, run) {
    expect route.start == node
    edges.extend(route.edges)
    if route.edges.last() is some(edge) { node = numbering.graph.edges[edge].to }
  }

  expect edges == run

  var sum = numbering.initial_sum()
  live = run.filter_map(edge => numbering.follow(edit sum, edge))
  expect numbering.encode_run(run) == live + [sum]
}

// Each number means the same route in both, whatever their increments. This decodes every number,
// so it only suits graphs with few routes.
pub fn check_same_numbers(a: Numbering, b: Numbering) {
  expect a.route_count() == b.route_count() and a.cut_edges() == b.cut_edges()
  for number in 0..a.route_count() { expect a.decode(number) == b.decode(number) }
}

// Both have the same cuts, increments and start values, and so the same numbers too.
pub fn check_same_increments(a: Numbering, b: Numbering) {
  expect a.route_count() == b.route_count() and a.cut_edges() == b.cut_edges()
  for edge in 0..a.graph.edges.size { expect a.increment(edge) == b.increment(edge) }
  for node in 0..a.graph.node_count { expect a.start_value(node) == b.start_value(node) }
}
