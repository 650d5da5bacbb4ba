test "a graph keeps its edges in order, and marks its exits" {
  graph = FlowGraph(3, [(0, 2), (0, 1), (1, 1)], entry: 0, exits: [2, 1, 2])
  expect graph.edges.map(edge => (edge.from, edge.to)) == [(0, 2), (0, 1), (1, 1)]
  expect graph.is_exit == [false, true, true]
}

test "a node that isn't in the graph is refused, wherever it's named" {
  node = each(-1, 2, Int.min_value(), Int.max_value())
  expect FlowGraph(2, [], entry: node, exits: [1]) fails :bad_entry(node)
  expect FlowGraph(2, [], entry: 0, exits: [1, node]) fails :bad_exit(node)
  expect FlowGraph(2, [(0, 1), (node, 1)], entry: 0, exits: [1]) fails :bad_edge(1)
  expect FlowGraph(2, [(0, 1), (0, node)], entry: 0, exits: [1]) fails :bad_edge(1)
}

test "a graph with several faults is refused for its entry, then its exits, and then its edges" {
  edges = [(0, 1), (0, 5), (6, 1)]
  expect FlowGraph(2, edges, entry: 7, exits: []) fails :bad_entry(7)
  expect FlowGraph(2, edges, entry: 0, exits: []) fails :no_exit
  expect FlowGraph(2, edges, entry: 0, exits: [1, 9, 8]) fails :bad_exit(9)
  expect FlowGraph(2, edges, entry: 0, exits: [1]) fails :bad_edge(1)
}

expect FlowGraph(each(0, -1), [], entry: 0, exits: [0]) fails :bad_entry(0)
expect FlowGraph(2, [(0, 1)], entry: 0, exits: []) fails :no_exit
expect FlowGraph(each((1 << 30) + 1, Int.max_value()), [], entry: 0, exits: [0]) fails :too_large
