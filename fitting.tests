// Checks fitting's own steps. What a user sees of it is checked in tests/fitting_*.tests.

import random
import ./cuts { flag_required_cuts }
import ./numbering { Numbering }
import ./samples { edges_plus_exits, indexes, random_edges, random_graph, random_traffic }
import ./weights { WallRule }

// These two are why a fitted numbering never needs its last resort of cutting every edge.
test "a scale fits just when the numbering with its is_cut would" (seed: u32) {
  var rng = random.new(seed)
  graph = random_graph(edit rng, 30, 90)
  search = Search(graph)
  must_cut = flag_required_cuts(graph, search, random_edges(edit rng, graph).first_items(3))
  layout = Layout(graph, search, must_cut)
  fitter = Fitter { graph, search, must_cut, layout, max_routes: Int.max_value() }
  edges = graph.edges.map(_ => some(rng.float()))
  wall_rule = each(WallRule.all)
  weights = Weights { edges, nodes: graph.is_exit.map(_ => rng.float()), wall_rule }
  scale = F64(rng.below(50))
  is_cut = fitter.cut_at_scale(weights, scale) else panic("it fits")
  cuts = indexes(is_cut.size).filter(edge => is_cut[edge])
  count = Numbering.with_cuts(graph, cuts).route_count()
  expect Fitter { ..fitter, max_routes: count }.cut_at_scale(weights, scale) == is_cut
  expect Fitter { ..fitter, max_routes: count - 1 }.cut_at_scale(weights, scale) is none
}

test "some scale fits a limit of the edges plus the exits" (seed: u32) {
  var rng = random.new(seed)
  graph = random_graph(edit rng, 60, 240)
  search = Search(graph)
  limit = edges_plus_exits(graph)
  traffic = random_traffic(edit rng, graph)
  must_cut = flag_required_cuts(graph, search, [])
  layout = Layout(graph, search, must_cut)
  fitter = Fitter { graph, search, must_cut, layout, max_routes: limit }
  for weights in [Weights.even(graph, layout), Weights.by_traffic(graph, search, traffic)] {
    expect fitter.cut_by(weights) is not none
  }
}
