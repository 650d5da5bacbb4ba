// Checks increments that suit the traffic.

import pathprofile { FlowGraph, Numbering, TooManyRoutes, TrafficError }
import random
import ../samples {
  choices, indexes, random_edges, random_graph, random_run, random_traffic, row, row_traffic,
  tiny_graphs, while_loop,
}
import ./helpers { check_run, check_same_increments, check_same_numbers, decoded_edges, routes_of }
import ./model { check_numbers }

// The sums that instrumented code records, for a run that may not be complete. It also checks that
// `follow` has the same sum after every edge.
fn checked_sums(numbering: Numbering, run: [Int]) -> List<Int> {
  var sums = List<Int>(), node = numbering.graph.entry
  var sum = numbering.start_value(node) else panic("routes start at the entry")
  var live_sum = numbering.initial_sum()
  for edge in run {
    node = numbering.graph.edges[edge].to
    sum += numbering.increment(edge)
    expect numbering.follow(edit live_sum, edge)
      == if numbering.is_cut(edge) { some(sum) } else { none }

    if numbering.is_cut(edge) {
      sums.push(sum)
      sum = numbering.start_value(node) else panic("a cut edge leads to a start")
    }

    expect live_sum == sum
  }

  if numbering.graph.is_exit[node] { sums.push(sum) }
  sums
}

fn are_free(numbering: Numbering, edges: [Int]) -> Bool {
  edges.all(edge => numbering.increment(edge) == 0)
}

fn check_loop(traffic: [Int], free: [Int]) {
  numbering = Numbering(while_loop()).suited_to(traffic)
  expect are_free(numbering, free)
  expect numbering.route_count() == 6 and numbering.cut_edges() == [4]
  expect decoded_edges(numbering, checked_sums(numbering, [0, 1, 3, 4, 1, 2, 4, 5]))
    == [[0, 1, 3, 4], [1, 2, 4], [5]]
}

test "the busiest way round a loop adds nothing, and a tie goes to the earliest edge" {
  check_loop([1, 100, 90, 10, 100, 1], [0, 1, 2, 4])
  check_loop([0, 0, 0, 0, 0, 0], [0, 1, 2, 4])
  check_loop([1, 100, 10, 90, 100, 1], [0, 1, 3, 4])
}

fn suited_loop(traffic: [Int], limit: Int = 6) -> Numbering {
  Numbering(while_loop(), limit).suited_to(traffic)
}

test "bad traffic is refused, and so are too many routes" {
  expect suited_loop([1, 100, 90, 10, 100]) fails TrafficError.wrong_size
  expect suited_loop([]) fails TrafficError.wrong_size
  expect suited_loop([1, 100, -1, 10, 100, 1]) fails TrafficError.negative(2)
  expect suited_loop([1, 100, 90, 10, 100, 1], limit: 5) fails TooManyRoutes { limit: 5 }
}

test "the busiest edge adds nothing even if it's cut" {
  numbering = Numbering.with_cuts(row(4), [2, 3]).suited_to([1, 9, 1, 9, 5, 5, 9, 1])
  expect are_free(numbering, [1, 3, 4, 6]) and numbering.route_count() == 8
  expect decoded_edges(numbering, checked_sums(numbering, [1, 2, 5, 7])) == [[1, 2], [5, 7]]
}

test "the busiest edge adds nothing even if it leads to a dead end" {
  numbering = Numbering(FlowGraph(3, [(0, 1), (0, 1), (0, 2)], 0, [1])).suited_to([1, 1, 9])
  expect [0, 1, 2].map(edge => numbering.increment(edge)) == [-2, -1, 0]
  expect numbering.initial_sum() == 2 and numbering.route_count() == 2
  expect numbering.encode_run([0]) == [0] and numbering.encode_run([1]) == [1]

  var sum = numbering.initial_sum()
  expect numbering.follow(edit sum, 2) is none
  expect sum == 2 and numbering.decode(sum) is none
}

test "a run may stop at an exit or go on, and unreached edges add nothing" {
  graph = FlowGraph(4, [(0, 1), (0, 1), (1, 2), (1, 2), (3, 2), (3, 2)], 0, [1, 2])
  numbering = Numbering(graph).suited_to([1, 5, 1, 5, 1, 5])
  expect are_free(numbering, [1, 4, 5]) and numbering.route_count() == 6
  expect decoded_edges(numbering, checked_sums(numbering, [1])) == [[1]]
  expect decoded_edges(numbering, checked_sums(numbering, [1, 3])) == [[1, 3]]
}

test "the graph and the cuts are still enough to decode a profile" {
  traffic = row_traffic(200, 1, 99)
  numbering = Numbering.fitted(row(200), 65_536, traffic: traffic).suited_to(traffic)
  later = Numbering.with_cuts(row(200), numbering.cut_edges())
  run = List.filled_by(200, node => 2 * node + node % 3 % 2)
  expect checked_sums(numbering, run) == later.encode_run(run)
}

test "sums don't wrap in a graph with the most routes, whatever the guess" (seed: u32) {
  // The routes are 1 + 2 + … + 2^62 paths along the row, which each go on to the only exit. The
  // last edge leads to a dead end, so its share begins at the largest Int.
  ways_out = List.filled_by(63, node => (node, 63))
  graph = FlowGraph(65, ways_out + choices(62) + [(0, 64)], 0, [63])
  plain = Numbering(graph)
  expect plain.route_count() == Int.max_value()

  var rng = random.new(seed)
  rising = indexes(graph.edges.size)
  last_ways = rising.map(edge => edge % (graph.edges.size - 1))
  var numbering = plain
  for traffic in [rising, rising.reversed(), last_ways, random_traffic(edit rng, graph), rising] {
    numbering = numbering.suited_to(traffic)
    expect checked_sums(numbering, [graph.edges.size - 1]).is_empty()
    for number in [0, Int.max_value() - 1, rng.below(Int.max_value())] {
      route = plain.decode(number) else panic("it's below the count")
      expect checked_sums(numbering, route.edges) == [number]
      expect numbering.encode(route) == number
    }
  }
}

fn check_suited(plain: Numbering, traffic: [Int], edit rng: random.Rng) {
  graph = plain.graph
  numbering = plain.suited_to(traffic)
  check_numbers(graph, plain.cut_edges(), numbering)
  check_same_numbers(numbering, plain)

  for edge, ends in graph.edges {
    rivals = indexes(graph.edges.size).filter(other => graph.edges[other].from == ends.from)
    is_beaten = rivals.any(other => (traffic[other], edge) > (traffic[edge], other))
    if not is_beaten and not graph.is_exit[ends.from] { expect numbering.increment(edge) == 0 }
  }

  again = plain.suited_to(random_traffic(edit rng, graph)).suited_to(traffic)
  check_same_increments(numbering, again)

  run = random_run(edit rng, graph) else return
  check_run(numbering, run)
  check_run(plain, run)
  expect routes_of(numbering, run) == routes_of(plain, run)
  expect checked_sums(numbering, run) == plain.encode_run(run)
}

test "every tiny graph's busiest edges add nothing, and its routes keep their numbers" {
  var rng = random.new(1)
  for graph in tiny_graphs() {
    check_suited(Numbering(graph), graph.edges.map(_ => rng.below(3)), edit rng)
  }
}

test "so do those of random graphs, with named cuts and with fitting" (seed: u32) {
  var rng = random.new(seed)
  graph = random_graph(edit rng, 9, 20)
  named = random_edges(edit rng, graph).first_items(rng.below(6))
  traffic = random_traffic(edit rng, graph)
  check_suited(Numbering(graph), traffic, edit rng)
  check_suited(Numbering.with_cuts(graph, named), traffic, edit rng)
  check_suited(Numbering.fitted(graph, graph.edges.size + 3, named, traffic), traffic, edit rng)
}
