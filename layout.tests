import random
import ./cuts { flag_required_cuts }
import ./samples { random_edges, random_graph, row }

test "a level counts routes that are too many for a float" {
  graph = row(2000)
  layout = Layout(graph, Search(graph), graph.edges.map(_ => false))
  expect (layout.levels[0] / F64(2).ln() - 2000.0).abs() < 0.001
}

test "an edge that isn't cut leads to an earlier node, and only goes down into a join" (seed: u32) {
  var rng = random.new(seed)
  graph = random_graph(edit rng, 30, 60)
  search = Search(graph)
  must_cut = flag_required_cuts(graph, search, random_edges(edit rng, graph).first_items(3))
  layout = Layout(graph, search, must_cut)
  expect layout.order.sorted() == search.order.sorted()
  for edge, ends in graph.edges {
    position = layout.order.find(ends.from) else continue
    if must_cut[edge] { continue }
    expect layout.order[..position].has(ends.to)
    expect layout.is_join(ends.to) or layout.levels[ends.to] == layout.levels[ends.from]
  }
}
