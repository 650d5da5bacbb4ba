// Finds a heaviest spanning tree by Prim's algorithm, ignoring which way the edges point.

import graph { Network }
import ./flow { FlowGraph }

// An edge of the tree, and its end that's farther from the root.
pub data Branch { edge: Int, node: Int }

type Candidate { weight: Int, edge: Int }

// Ties go to the lower number, so that there's only one answer.
fn is_preferred(a: Candidate, b: Candidate) -> Bool {
  a.weight > b.weight or (a.weight == b.weight and a.edge < b.edge)
}

// The edges that touch the nodes which the tree has so far.
type Frontier { network: Network, candidates: Heap<Candidate> }

// No branch's node is the entry or an exit. It's at just one end of that branch's edge, and no
// earlier branch touches it.
pub spec fn grows_outward(graph: FlowGraph, branches: [Branch]) -> Bool {
  (every branch in branches {
    0 <= branch.edge < graph.edges.size
      and 0 <= branch.node < graph.node_count
      and not graph.is_terminal(branch.node)
      and (graph.edges[branch.edge].from == branch.node)
        != (graph.edges[branch.edge].to == branch.node)
  })
    and every j in 0..branches.size {
      every i in 0..j {
        graph.edges[branches[i].edge].from != branches[j].node
          and graph.edges[branches[i].edge].to != branches[j].node
      }
    }
}

// The entry and the exits count as one node, which is the root. A part of the graph that isn't
// joined to it gets a tree of its own. Each branch comes after the one that it grows from.
pub fn heaviest_tree(graph: FlowGraph, weights: [Int]) -> List<Branch> {
  require weights.size == graph.edges.size
  claim grows_outward(graph, result)

  pairs = graph.edges.map(edge => (edge.from, edge.to))
  network = Network.undirected(graph.node_count, pairs) else panic("a FlowGraph's edges are valid")
  var frontier = Frontier { network, candidates: Heap() }, branches = List<Branch>()
  var is_joined = List.filled_by(graph.node_count, node => graph.is_terminal(node))
  for node in 0..graph.node_count {
    if is_joined[node] { frontier.add_edges_of(node, is_joined, weights) }
  }

  var next_root = 0
  loop {
    invariant is_joined.size == graph.node_count and grows_outward(graph, branches)
    invariant every node in 0..graph.node_count {
      if graph.is_terminal(node) { is_joined[node] }
    }

    invariant every branch in branches {
      is_joined[graph.edges[branch.edge].from] and is_joined[graph.edges[branch.edge].to]
    }

    var node = next_root
    if frontier.candidates.pop(is_preferred) is some(Candidate { edge, .. }) {
      ends = graph.edges[edge]
      if is_joined[ends.from] == is_joined[ends.to] { continue }
      node = if is_joined[ends.from] { ends.to } else { ends.from }
      branches.push(Branch { edge, node })
    } else {
      node += is_joined[next_root..].find(false) else return branches
      next_root = node
    }

    is_joined[node] = true
    frontier.add_edges_of(node, is_joined, weights)
  }
}

// Offers each edge between `node` and a node that isn't in the tree yet.
fn Frontier.add_edges_of(edit self, node: Int, is_joined: [Bool], weights: [Int]) {
  neighbors = @network.successors(node)
  for at, edge in @network.out_edges(node) {
    if is_joined[neighbors[at]] { continue }
    @candidates.push(Candidate { weight: weights[edge], edge }, is_preferred)
  }
}
