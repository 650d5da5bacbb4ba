// Checks numbering against the model, when only loops are cut.

import pathprofile { FlowGraph, Numbering, Route }
import random
import ../samples {
  choices, graph_with_most_routes, random_graph, random_run, tiny_graphs, while_loop,
}
import ./helpers { check_run, routes_of }
import ./model { check_against_model, check_cuts }

test "every tiny graph is numbered as the model says" {
  for graph in tiny_graphs() { check_against_model(graph, named: []) }
}

test "random graphs are numbered as the model says" (seed: u32) {
  var rng = random.new(seed)
  for _ in 0..10 {
    check_against_model(random_graph(edit rng, 9, 20), named: [])
  }
}

test "graphs with too many routes to list are cut as the model says" (seed: u32) {
  var rng = random.new(seed)
  graph = random_graph(edit rng, 60, 120)
  _ = check_cuts(graph, [], Numbering(graph))
}

test "an edge that the entry doesn't lead to adds nothing, and isn't cut" {
  // Nodes 2 and 3 make a loop, with two ways out, that no run can get into.
  numbering = Numbering(FlowGraph(4, [(0, 1), (2, 3), (3, 2), (3, 1), (3, 1), (2, 2)], 0, [1]))
  edge = each(1..6)
  expect numbering.increment(edge) == 0 and not numbering.is_cut(edge)
  expect numbering.route_count() == 1 and numbering.start_value(2) is none
}

test "edges that aren't a route are refused" {
  numbering = Numbering(while_loop())
  expect numbering.encode(Route { start: each(-1, 2, 5), edges: [2, 4] }) fails :bad_start
  expect numbering.encode(Route { start: 0, edges: [0, each(-1, 2, 6)] }) fails :bad_step(1)
  expect numbering.encode(Route { start: 0, edges: [0, 1] }) fails :unfinished
  expect numbering.encode(Route { start: 0, edges: [] }) fails :unfinished

  // Edge 4 is cut, so the route can't go on after it.
  expect numbering.encode(Route { start: 0, edges: [0, 1, 2, 4, 5] }) fails :bad_step(4)
}

test "numbers read back in the graph with the most routes" (number: Int) {
  numbering = Numbering(graph_with_most_routes())
  for candidate in [number, 0, Int.max_value() - 1, Int.max_value(), Int.min_value()] {
    route = numbering.decode(candidate)
    expect (route is not none) == (0 <= candidate < Int.max_value())
    if route is some(found) { expect numbering.encode(found) == candidate }
  }
}

test "a run ends a route each time that it goes round a loop" {
  numbering = Numbering(while_loop())
  var sum = numbering.initial_sum()
  expect [0, 1, 3, 4, 1, 2, 4, 5].map(edge => numbering.follow(edit sum, edge))
    == [none, none, none, some(1), none, none, some(3), none]
  expect sum == 5
  expect numbering.encode_run([0, 1, 3, 4, 1, 2, 4, 5]) == [1, 3, 5]
  expect numbering.decode(3) == Route { start: 1, edges: [1, 2, 4] }
}

test "a run that passes an exit at a loop's head only stops there at its end" {
  numbering = Numbering(FlowGraph(2, [(0, 1), (1, 1)], 0, [1]))
  expect routes_of(numbering, [0, 1, 1]) == [
    Route { start: 0, edges: [0, 1] },
    Route { start: 1, edges: [1] },
    Route { start: 1, edges: [] },
  ]
}

test "a run is followed exactly in the graph with the most routes" (number: Size) {
  numbering = Numbering(graph_with_most_routes())
  for wanted in [number, 1 << 62, Int.max_value() - 1 - number, Int.max_value() - 1] {
    route = numbering.decode(wanted) else panic("it's below the count")
    var sum = numbering.initial_sum()
    for edge in route.edges { expect numbering.follow(edit sum, edge) is none }
    expect sum == wanted and numbering.encode_run(route.edges) == [wanted]
  }
}

test "a loop is followed exactly when its head's numbers are huge" {
  // Edge 120 goes back and edge 121 leads in, so the entry and the head each start 2^61 routes.
  numbering = Numbering(FlowGraph(62, choices(60) + [(60, 0), (61, 0)], 61, [60]))
  first_ways = List.filled_by(60, node => 2 * node)
  last_ways = first_ways.map(edge => edge + 1)
  run = [121] + last_ways + [120] + last_ways + [120] + first_ways
  expect numbering.encode_run(run) == [(1 << 61) - 1, (1 << 62) - 1, 1 << 61]
}

test "a loop that has no way out still has numbered routes" {
  numbering = Numbering(FlowGraph(3, [(0, 1), (1, 1), (1, 1)], 0, [2]))
  var sum = numbering.initial_sum()
  expect [0, 2, 1, 2].filter_map(edge => numbering.follow(edit sum, edge)) == [1, 2, 3]
}

test "edges that aren't a completed run are refused" {
  numbering = Numbering(while_loop())
  expect numbering.encode_run([5]) fails :bad_step(0)
  expect numbering.encode_run([0, each(-1, 2, 6)]) fails :bad_step(1)
  expect numbering.encode_run([0, 1, 2, 4]) fails :unfinished
  expect numbering.encode_run([]) fails :unfinished
}

test "a lost edge goes unnoticed by follow, but encode_run refuses it" {
  numbering = Numbering(while_loop())
  var sum = numbering.initial_sum()
  expect [0, 1, 4].filter_map(edge => numbering.follow(edit sum, edge)) == [0]
  expect numbering.decode(0) == Route { start: 0, edges: [0, 1, 2, 4] }
  expect numbering.encode_run([0, 1, 4]) fails :bad_step(2)
}

test "a run's numbers decode to the edges that it took" (seed: u32) {
  var rng = random.new(seed)
  for _ in 0..20 {
    graph = random_graph(edit rng, 9, 24)
    run = random_run(edit rng, graph) else continue
    check_run(Numbering(graph), run)
  }
}
