// Finds a heaviest spanning tree by Prim's algorithm, ignoring which way the edges point.

part proofs/spanning

import graph { Network }
import ./flow { FlowGraph }

// An edge of the tree, and its end that's farther from the root.
pub data Branch { edge: Int, node: Int }

type Candidate { weight: Int, edge: Int }

// Ties go to the lower number, so that there's only one answer.
fn is_preferred(a: Candidate, b: Candidate) -> Bool {
  a.weight > b.weight or (a.weight == b.weight and a.edge < b.edge)
}

// The edges that touch the nodes which the tree has so far.
type Frontier { network: Network, candidates: Heap<Candidate> }

// No branch's node is the entry or an exit. It's at just one end of that branch's edge, and no
// earlier branch touches it.
pub spec fn grows_outward(graph: FlowGraph, branches: [Branch]) -> Bool {
  (every branch in branches {
    0 <= branch.edge < graph.edges.size
      and 0 <= branch.node < graph.node_count
      and not graph.is_terminal(branch.node)
      and (graph.edges[branch.edge].from == branch.node)
        != (graph.edges[branch.edge].to == branch.node)
  })
    and every j in 0..branches.size {
      every i in 0..j {
        graph.edges[branches[i].edge].from != branches[j].node
          and graph.edges[branches[i].edge].to != branches[j].node
      }
    }
}

// No forest has more edges than this one, or weighs more. Ties go to the earlier edges: whichever
// edge is taken as the bar, no forest has more edges that are as good as that one. Any edges that
// make no cycle can be listed so that they grow outward, so this compares the tree with them all.
pub spec fn is_heaviest(graph: FlowGraph, weights: [Int], tree: [Branch]) -> Bool {
  opaque

  every forest: List<Branch> {
    if grows_outward(graph, forest) {
      forest.size <= tree.size
        and weight_of(weights, forest) <= weight_of(weights, tree)
        and every bar in 0..weights.size {
          count_as_good(weights, forest, bar) <= count_as_good(weights, tree, bar)
        }
    }
  }
}

spec fn weight_of(weights: [Int], forest: [Branch]) -> Int {
  forest.sum(branch => weights.get(branch.edge) else 0)
}

spec fn count_as_good(weights: [Int], forest: [Branch], bar: Int) -> Int {
  forest.count(branch => is_as_good(weights, branch.edge, bar))
}

// Edge `a` is heavier than edge `b`, or as heavy and no later.
spec fn is_as_good(weights: [Int], a: Int, b: Int) -> Bool {
  0 <= a < weights.size
    and 0 <= b < weights.size
    and if weights[a] == weights[b] { a <= b } else { weights[a] > weights[b] }
}

// The entry and the exits count as one node, which is the root. A part of the graph that isn't
// joined to it gets a tree of its own. Each branch comes after the one that it grows from.
pub fn heaviest_tree(graph: FlowGraph, weights: [Int]) -> List<Branch> {
  require weights.size == graph.edges.size
  proved require every weight in weights { weight >= 0 }
  claim grows_outward(graph, result)
  claim is_heaviest(graph, weights, result)
  claim never panics
  claim terminates

  pairs = graph.edges.map(edge => (edge.from, edge.to))
  network = Network.undirected(graph.node_count, pairs) else panic("a FlowGraph's edges are valid")
  var frontier = Frontier { network, candidates: Heap() }, branches = List<Branch>()
  var is_joined = List.filled_by(graph.node_count, node => graph.is_terminal(node))
  for node in 0..graph.node_count {
    invariant frontier.is_on(graph) and frontier.is_in_order(weights)
    invariant frontier.has_edges_of(graph, is_joined, node)

    if is_joined[node] { frontier.add_edges_of(node, is_joined, weights) }
  }

  // The order that the nodes join in, and the edge that each joins by, or -1 for a new root.
  spec var places = is_joined.map(is_in => if is_in { 0 } else { -1 })
  spec var picks = List<Int>()
  var next_root = 0
  loop {
    invariant is_joined.size == graph.node_count and grows_outward(graph, branches)
    invariant every node in 0..graph.node_count {
      if graph.is_terminal(node) { is_joined[node] }
    }

    invariant every branch in branches {
      is_joined[graph.edges[branch.edge].from] and is_joined[graph.edges[branch.edge].to]
    }

    invariant frontier.is_on(graph) and frontier.is_in_order(weights)
    invariant frontier.has_edges_of(graph, is_joined, graph.node_count)
    invariant 0 <= next_root <= graph.node_count and every done in 0..next_root { is_joined[done] }
    invariant is_row(graph, places, picks.size) and are_best(graph, weights, places, picks)
    invariant every each_node, place in places { is_joined[each_node] == (place >= 0) }
    invariant branches.map(branch => branch.edge) == picks.filter(pick => pick >= 0)
    decreases (is_joined.count(is_in => not is_in), frontier.candidates.size)

    var node = next_root
    if frontier.candidates.pop(is_preferred) is some(Candidate { edge, .. }) {
      ends = graph.edges[edge]
      if is_joined[ends.from] == is_joined[ends.to] { continue }
      node = if is_joined[ends.from] { ends.to } else { ends.from }
      branches.push(Branch { edge, node })
      spec picks = picks + [edge]
    } else {
      node += is_joined[next_root..].find(false) else {
        proof best_picks_are_heaviest(graph, weights, places, picks, branches)
        return branches
      }

      next_root = node
      spec picks = picks + [-1]
    }

    prove are_best(graph, weights, places, picks)
    spec places = places.with_item_at(node, picks.size)
    is_joined[node] = true
    frontier.add_edges_of(node, is_joined, weights)
  }
}

// Offers each edge between `node` and a node that isn't in the tree yet.
fn Frontier.add_edges_of(edit self, node: Int, is_joined: [Bool], weights: [Int]) {
  proved require 0 <= node < is_joined.size and is_joined.size == @network.graph.node_count
  proved require weights.size == @network.edge_count and @is_in_order(weights)
  claim @is_in_order(weights) and identical(@network, old @network)
  claim every edge in 0..weights.size {
    if (old self).has(edge) { @has(edge) }
  }

  claim every edge in 0..weights.size {
    every other in 0..is_joined.size {
      if @network.has_numbered_edge(node, other, edge) and not is_joined[other] { @has(edge) }
    }
  }

  claim never panics

  neighbors = @network.successors(node)
  for at, edge in @network.out_edges(node) {
    invariant every i in 0..at { is_joined[neighbors[i]] or @has(@network.out_edges(node)[i]) }

    if is_joined[neighbors[at]] { continue }
    @candidates.push(Candidate { weight: weights[edge], edge }, is_preferred)
  }
}
