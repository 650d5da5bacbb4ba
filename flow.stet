// The flow graph that routes are numbered in, and that counters are placed on.

// The most nodes, and the most edges, that the `graph` package can search.
const max_size = 1 << 30

pub data Edge { from: Int, to: Int }

// Why a graph was refused. `bad_edge` has the edge's number, and the others have the node's.
pub type GraphError = too_large | bad_entry(Int) | no_exit | bad_exit(Int) | bad_edge(Int)

GraphError is Shown {
  fn text(self) -> Text {
    match self {
      :too_large => "the graph has more than {max_size} nodes or edges"
      :bad_entry(node) => "the entry, {node}, isn't a node of the graph"
      :no_exit => "the graph has no exit"
      :bad_exit(node) => "the exit {node} isn't a node of the graph"
      :bad_edge(edge) => "edge {edge} has an end that isn't a node of the graph"
    }
  }
}

// Nodes are numbered from 0, and an edge's number is its index in `edges`. A run begins at the
// entry, and is completed when it stops at an exit.
pub type FlowGraph {
  pub readonly node_count: Size,
  pub readonly edges: List<Edge>,
  pub readonly entry: Int,
  pub readonly is_exit: List<Bool>,
}
  claim 0 <= @entry < @node_count and @is_exit.size == @node_count
  claim @node_count <= max_size and @edges.size <= max_size
  claim every edge in @edges { 0 <= edge.from < @node_count and 0 <= edge.to < @node_count }

// Makes a graph from (from, to) pairs. Any shape is allowed: parallel edges, loops of every kind,
// edges into the entry or out of an exit, and nodes that no completed run can visit. List as an
// exit every node where a run can end, even by a crash, or those runs will silently make counts
// wrong.
pub fn FlowGraph.new(node_count: Int, edges: [(Int, Int)], entry: Int, exits: [Int]) -> FlowGraph
    fails GraphError {
  claim succeeds
    == (node_count <= 1 << 30
      and edges.size <= 1 << 30
      and 0 <= entry < node_count
      and exits.size > 0
      and (every exit in exits { 0 <= exit < node_count })
      and every ends in edges { 0 <= ends.0 < node_count and 0 <= ends.1 < node_count })

  claim if succeeds {
    result.node_count == node_count and result.entry == entry and result.edges.size == edges.size
  }

  claim if succeeds {
    every i, edge in result.edges { (edge.from, edge.to) == edges[i] }
  }

  claim if succeeds {
    every node in 0..node_count { result.is_exit[node] == exits.has(node) }
  }

  claim never panics
  claim terminates

  if node_count > max_size or edges.size > max_size { fail :too_large }
  if not 0 <= entry < node_count { fail :bad_entry(entry) }
  if exits.is_empty() { fail :no_exit }
  if exits.first_where(exit => not 0 <= exit < node_count) is some(exit) { fail :bad_exit(exit) }
  for edge, (from, to) in edges {
    if not (0 <= from < node_count and 0 <= to < node_count) { fail :bad_edge(edge) }
  }

  var is_exit = List.filled(node_count, false)
  for exit in exits { is_exit[exit] = true }
  FlowGraph { node_count, edges: edges.map(((from, to)) => Edge { from, to }), entry, is_exit }
}

// For each node, the numbers of the edges that leave it, in order.
internal fn FlowGraph.edges_by_source(self) -> List<List<Int>> {
  claim result.size == @node_count
  claim every node, edges in result { @lists_edges_from(node, edges, @edges.size) }

  var leaving = List.filled(@node_count, List<Int>())
  for number, edge in @edges {
    invariant every node, edges in leaving { @lists_edges_from(node, edges, number) }

    leaving[edge.from].push(number)
  }

  leaving
}

// `edges` has just those of the first `count` edges that leave `node`, in order.
internal spec fn FlowGraph.lists_edges_from(self, node: Int, edges: [Int], count: Int) -> Bool {
  (every edge in edges { edge < count and @leaves(edge, node) })
    and (every edge in 0..min(count, @edges.size) {
      if @edges[edge].from == node { edges.has(edge) }
    })
    and (every j in 0..edges.size {
      every i in 0..j { edges[i] < edges[j] }
    })
}

// Whether the graph has an edge with this number, and it leaves `node`.
internal fn FlowGraph.leaves(self, edge: Int, node: Int) -> Bool {
  claim result == (@edges.get(edge) is some(ends) and ends.from == node)

  0 <= edge < @edges.size and @edges[edge].from == node
}

// Whether a run can begin or stop at this node.
internal fn FlowGraph.is_terminal(self, node: Int) -> Bool {
  require 0 <= node < @node_count
  claim result == (node == @entry or @completes_from(node, []))

  node == @entry or @is_exit[node]
}

// These edges lead from `node` to an exit. Those that do so from the entry are a completed run.
pub spec fn FlowGraph.completes_from(self, node: Int, edges: [Int]) -> Bool {
  edge = edges.first() else return @is_exit.get(node) == true
  @leaves(edge, node) and @completes_from(@edges[edge].to, edges[1..])
}

// The first edge leaves the entry, and each of the others leaves the node that the last one
// reached.
pub spec fn FlowGraph.is_run(self, edges: [Int]) -> Bool {
  (every edge in edges { 0 <= edge < @edges.size }) and every at, edge in edges {
    @edges[edge].from == if at == 0 { @entry } else { @edges[edges[at - 1]].to }
  }
}

// These edges join up, and lead from one node to the other.
pub spec fn FlowGraph.is_walk(self, from: Int, edges: [Int], to: Int) -> Bool {
  edge = edges.last() else return from == to
  0 <= edge < @edges.size
    and @edges[edge].to == to
    and @is_walk(from, edges[..edges.size - 1], @edges[edge].from)
}

// Unlike a list that code holds, this may be any length.
pub spec data Walk { edges: List<Int> }

// Whether a run can get from one node to the other. Each node leads to itself.
pub spec fn FlowGraph.leads_to(self, from: Int, to: Int) -> Bool {
  opaque

  any walk: Walk { @is_walk(from, walk.edges, to) }
}

internal proof fn walk_leads_to(graph: FlowGraph, from: Int, walk: Walk, to: Int) {
  require graph.is_walk(from, walk.edges, to)
  claim graph.leads_to(from, to)
}

internal proof fn leads_on(graph: FlowGraph, from: Int, edge: Int) {
  require 0 <= edge < graph.edges.size and graph.leads_to(from, graph.edges[edge].from)
  claim graph.leads_to(from, graph.edges[edge].to)

  prove every walk: Walk {
    if graph.is_walk(from, walk.edges, graph.edges[edge].from) {
      graph.leads_to(from, graph.edges[edge].to)
    }
  } by {
    walk_leads_to(graph, from, Walk { edges: walk.edges + [edge] }, graph.edges[edge].to)
  }
}
