// Graphs, runs and traffic for the tests of every module.

import random
import ./flow { FlowGraph }

pub fn indexes(count: Int) -> List<Int> { List.filled_by(count, index => index) }

// The limit on routes that fitting is promised to meet.
pub fn edges_plus_exits(graph: FlowGraph) -> Int {
  graph.edges.size + graph.is_exit.count(is_exit => is_exit)
}

// A choice of two ways from 0 to 3.
pub fn diamond() -> FlowGraph { FlowGraph(4, [(0, 1), (0, 2), (1, 3), (2, 3)], 0, [3]) }

// A while loop whose head is 1, and whose body has two ways from 2 to 3. Edge 4 goes back.
pub fn while_loop() -> FlowGraph {
  FlowGraph(5, [(0, 1), (1, 2), (2, 3), (2, 3), (3, 1), (1, 4)], 0, [4])
}

// The edges of `length` two-way choices in a row, which make 2^length paths from 0 to `length`.
pub fn choices(length: Int) -> List<(Int, Int)> {
  List.filled_by(2 * length, edge => (edge / 2, edge / 2 + 1))
}

// Edges 2i and 2i + 1 both lead from node i to the next, and the last node is the exit.
pub fn row(length: Int) -> FlowGraph { FlowGraph(length + 1, choices(length), 0, [length]) }

// A row with an exit at every node. Without extra edges, it has 1 + 2 + 4 + … + 2^62 routes, which
// is the largest Int.
pub fn graph_with_most_routes(extra_edges: [(Int, Int)] = []) -> FlowGraph {
  FlowGraph(63, choices(62) + extra_edges, 0, indexes(63))
}

// One amount of traffic on each even edge of a row, and another on each odd one.
pub fn row_traffic(length: Int, even: Int, odd: Int) -> List<Int> {
  List.filled_by(2 * length, edge => if edge % 2 == 0 { even } else { odd })
}

// The edges (i, i + 1) between nodes 0 to `length`, then the edges (i, i + 2), and so on up to
// (i, i + `longest`).
pub fn skip_edges(length: Int, longest: Int) -> List<(Int, Int)> {
  var edges = List<(Int, Int)>()
  for stride in 1..=longest {
    for node in 0..=length - stride { edges.push((node, node + stride)) }
  }

  edges
}

// A workflow whose stages can be skipped, though not two in a row.
pub fn skips(length: Int) -> FlowGraph { FlowGraph(length + 1, skip_edges(length, 2), 0, [length]) }

// A decision tree with 512 exits, beside a row of 20 choices.
pub fn tree_and_row() -> FlowGraph {
  tree = List.filled_by(1022, edge => (edge / 2, edge + 1))
  beside = choices(20).map(((from, to)) => (1023 + from, 1023 + to))
  exits = List.filled_by(512, leaf => 511 + leaf)
  FlowGraph(1044, tree + [(0, 1023)] + beside, 0, exits + [1043])
}

// The positions of the bits that are set among the lowest `count`.
pub fn set_bits(mask: Int, count: Int) -> List<Int> {
  indexes(count).filter(bit => (mask >> bit) & 1 == 1)
}

// Every graph of three nodes that has no parallel edges, with every choice of exits.
pub fn tiny_graphs() -> List<FlowGraph> {
  var graphs = List<FlowGraph>()
  for edge_mask in 0..512 {
    edges = set_bits(edge_mask, 9).map(pair => (pair / 3, pair % 3))
    for exit_mask in 1..8 { graphs.push(FlowGraph(3, edges, 0, set_bits(exit_mask, 3))) }
  }

  graphs
}

// A graph of any shape, with one to three exits.
pub fn random_graph(edit rng: random.Rng, max_nodes: Int, max_edges: Int) -> FlowGraph {
  nodes = 1 + rng.below(max_nodes)
  edges = List.filled_by(rng.below(max_edges + 1), _ => (rng.below(nodes), rng.below(nodes)))
  exits = List.filled_by(1 + rng.below(3), _ => rng.below(nodes))
  FlowGraph(nodes, edges, rng.below(nodes), exits)
}

// Wanders from the entry, and returns the edges up to the last exit that it met, if it met one.
pub fn random_run(edit rng: random.Rng, graph: FlowGraph) -> List<Int>? {
  var edges = List<Int>(), node = graph.entry
  var run: List<Int>? = if graph.is_exit[node] { some([]) } else { none }
  for _ in 0..rng.below(40) {
    leaving = indexes(graph.edges.size).filter(e => graph.edges[e].from == node)
    edge = rng.choice(leaving) else break
    edges.push(edge)
    node = graph.edges[edge].to
    if graph.is_exit[node] { run = edges }
  }

  run
}

// Some of a graph's edges, in any order and perhaps with repeats.
pub fn random_edges(edit rng: random.Rng, graph: FlowGraph) -> List<Int> {
  List.filled_by(rng.below(graph.edges.size + 1), _ => rng.below(graph.edges.size))
}

// Traffic that no runs need give, from 0 to the largest Int.
pub fn random_traffic(edit rng: random.Rng, graph: FlowGraph) -> List<Int> {
  graph.edges.map(
    _ => Int.max_value() >> if rng.below(2) == 0 { rng.below(64) } else { 63 * rng.below(2) }
  )
}
