import random
import ./cuts { cuts_for }
import ./numbering { Numbering }
import ./samples { random_edges, random_graph, random_traffic }

// These two are why a fitted numbering never needs its last resort of cutting every edge.
test "a scale fits just when the numbering with its cuts would" (seed: u32) {
  var rng = random.new(seed)
  graph = random_graph(edit rng, 30, 90)
  search = Search(graph)
  given = cuts_for(graph, search, random_edges(edit rng, graph).first_items(3))
  layout = Layout(graph, search, given)
  edges = graph.edges.map(_ => rng.float())
  weights = Weights { edges, nodes: graph.is_exit.map(_ => rng.float()), wall_strength: 2.0 }
  scale = F64(rng.below(50))
  cuts = cuts_at_scale(graph, search, given, layout, weights, scale, Int.max_value())
    else panic("it fits")
  named = List.filled_by(cuts.size, edge => edge).filter(edge => cuts[edge])
  count = Numbering.with_cuts(graph, named).route_count()
  expect cuts_at_scale(graph, search, given, layout, weights, scale, count) == cuts
  expect cuts_at_scale(graph, search, given, layout, weights, scale, count - 1) is none
}

test "some scale fits a limit of the edges plus the exits" (seed: u32) {
  var rng = random.new(seed)
  graph = random_graph(edit rng, 60, 240)
  search = Search(graph)
  limit = graph.edges.size + graph.is_exit.count(is_exit => is_exit)
  traffic = random_traffic(edit rng, graph)
  given = cuts_for(graph, search, [])
  layout = Layout(graph, search, given)
  for weights in [even_weights(graph, layout), traffic_weights(graph, search, traffic)] {
    expect cuts_by_weight(graph, search, given, layout, weights, limit) is not none
  }
}
