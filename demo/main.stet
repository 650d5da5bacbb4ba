// Monitors a publishing workflow. It finds the routes that articles take, and then how often each
// step is taken, without logging any step.

import pathprofile { FlowGraph, Numbering, Placement, Route }

type State = draft | review | legal | approved | published | rejected

data Step { from: State, to: State, expected_traffic: Int }

const steps: List<Step> = [
  Step { from: :draft, to: :review, expected_traffic: 130 },
  Step { from: :review, to: :approved, expected_traffic: 70 },
  Step { from: :review, to: :legal, expected_traffic: 20 },
  Step { from: :review, to: :draft, expected_traffic: 30 },
  Step { from: :review, to: :rejected, expected_traffic: 10 },
  Step { from: :legal, to: :approved, expected_traffic: 15 },
  Step { from: :legal, to: :rejected, expected_traffic: 5 },
  Step { from: :approved, to: :published, expected_traffic: 85 },
]

// The steps that each article took.
const runs: List<List<Int>> = [
  [0, 1, 7],
  [0, 3, 0, 1, 7],
  [0, 2, 5, 7],
  [0, 1, 7],
  [0, 3, 0, 3, 0, 4],
]

fn describe(route: Route) -> Text {
  var text: Text = State.all[route.start].name
  for edge in route.edges { text.add(" > {steps[edge].to.name}") }
  text
}

// How often each route was taken. All that's kept for an article on its way is one sum.
fn count_hits(numbering: Numbering) -> List<Int> {
  var hits = List.filled(numbering.route_count(), 0)
  for run in runs {
    var sum = numbering.initial_sum()
    for edge in run {
      if numbering.follow(edit sum, edge) is some(number) { hits[number] += 1 }
    }

    hits[sum] += 1
  }

  hits
}

fn print_routes(graph: FlowGraph) {
  numbering = Numbering(graph, max_routes: 1000)  // The limit keeps the list of hits small.
  Console.print("The workflow has {numbering.route_count()} routes:")
  for number, count in count_hits(numbering) {
    route = numbering.decode(number) else panic("every number below the count is a route's")
    Console.print("  #{number}  {count}x  {describe(route)}")
  }
}

fn print_counts(graph: FlowGraph) {
  placement = Placement(graph, traffic: steps.map(step => step.expected_traffic))
  var readings = List.filled(placement.counters.size, 0)
  for run in runs {
    for edge in run {
      if placement.counter_on(edge) is some(counter) { readings[counter] += 1 }
    }
  }

  Console.print("{readings.size} counters give the counts of all {steps.size} steps:")
  for edge, count in placement.reconstruct(readings) {
    source = if placement.counter_on(edge) is none { "rebuilt" } else { "counted" }
    Console.print("  {source}  {count}x  {steps[edge].from.name} > {steps[edge].to.name}")
  }
}

fn workflow() -> FlowGraph {
  FlowGraph(
    State.all.size,
    steps.map(step => (Int(step.from), Int(step.to))),
    entry: Int(State.draft),
    exits: [Int(State.published), Int(State.rejected)],
  )
}

fn main() {
  graph = workflow()
  print_routes(graph)
  print_counts(graph)
}
