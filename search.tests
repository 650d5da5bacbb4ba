import graph { Graph }
import random
import ./samples { random_graph, while_loop }

expect Search(while_loop()).order == [3, 2, 4, 1, 0]

test "the order is the one that the graph package finds" (seed: u32) {
  var rng = random.new(seed)
  flow_graph = random_graph(edit rng, 300, 900)
  pairs = flow_graph.edges.map(edge => (edge.from, edge.to))
  model = Graph.from_edges(flow_graph.node_count, pairs) else panic("its edges are valid")
  expect Search(flow_graph).order == model.postorder([flow_graph.entry]).map(node => Int(node))
}
