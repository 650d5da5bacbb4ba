// Places counters on few edges, and works out the other edges' counts from their readings.

part proofs/counters

import ./flow { FlowGraph }
import ./spanning { Branch }
import ./traffic { TrafficError, check_traffic }

// Why readings were refused. `negative` and `too_large` have the number of an edge, whose count
// would be below 0 or wouldn't fit in an Int.
pub type ReadingError = wrong_size | negative(Int) | too_large(Int)

ReadingError is Shown {
  fn text(self) -> Text {
    match self {
      :wrong_size => "there has to be one reading for each counter"
      :negative(edge) => "no completed runs give these readings: edge {edge}'s count is negative"
      :too_large(edge) => "edge {edge}'s count is too large for an Int"
    }
  }
}

pub type Placement {
  pub readonly graph: FlowGraph,
  // The edges that have counters, in order. A counter's number is its index here.
  pub readonly counters: List<Int>,
  counter_numbers: List<Int?>,
  tree: List<Branch>,
}
  claim spanning.grows_outward(@graph, @tree)
  // Each edge has one counter or is in the tree, and never both.
  claim @counter_numbers.size == @graph.edges.size
  claim every counter, edge in @counters {
    0 <= edge < @graph.edges.size and @counter_numbers[edge] == counter
  }
  claim every counter in 1..@counters.size { @counters[counter - 1] < @counters[counter] }
  claim every branch in @tree { @counter_numbers[branch.edge] is none }
  claim every edge, number in @counter_numbers {
    if number is some(counter) {
      @counters.get(counter) == edge
    } else {
      any branch in @tree { branch.edge == edge }
    }
  }

// Whether the edges without counters are a heaviest spanning tree for this traffic.
pub spec fn Placement.has_heaviest_tree(self, traffic: [Int]) -> Bool {
  spanning.is_heaviest(@graph, traffic, @tree)
}

// Puts a counter on each edge that's outside a heaviest spanning tree, so that they're passed as
// seldom as possible. `traffic` says how often each edge is expected to be taken, on any scale. A
// bad guess only costs time, and never makes a count wrong.
pub fn Placement.new(take graph: FlowGraph, traffic: [Int]) -> Placement fails TrafficError {
  claim succeeds == (traffic.size == graph.edges.size and traffic.all(amount => amount >= 0))
  claim if succeeds {
    result.graph == old graph and result.has_heaviest_tree(traffic)
  }

  claim never panics
  claim terminates

  check_traffic(graph, traffic)
  tree = spanning.heaviest_tree(graph, traffic)
  var is_in_tree = List.filled(graph.edges.size, false)
  for at, branch in tree {
    invariant every edge, is_in in is_in_tree {
      is_in == any i in 0..at { tree[i].edge == edge }
    }

    is_in_tree[branch.edge] = true
  }

  var counters = List<Int>(), counter_numbers: List<Int?> = List.filled(graph.edges.size, none)
  for edge in 0..graph.edges.size {
    invariant every other, number in counter_numbers {
      if number is some(counter) {
        counters.get(counter) == other and not is_in_tree[other]
      } else {
        other >= edge or is_in_tree[other]
      }
    }

    if is_in_tree[edge] { continue }
    counter_numbers[edge] = counters.size
    counters.push(edge)
  }

  Placement { graph, counters, counter_numbers, tree }
}

// The counter to add 1 to when a run takes this edge, if it has one.
pub fn Placement.counter_on(self, edge: Int) -> Int? {
  require 0 <= edge < @graph.edges.size
  claim every counter in 0..@counters.size { (result == counter) == (@counters[counter] == edge) }
  claim if result is some(counter) { 0 <= counter < @counters.size }
  claim never panics

  @counter_numbers[edge]
}

// How many times each edge was taken, given each counter's reading. Only read the counters when
// every run that they've counted is complete, since an unfinished one can't always be noticed.
// A run that ended anywhere but at an exit, as by a crash, stays unfinished.
pub fn Placement.reconstruct(self, readings: [Int]) -> List<Int> fails ReadingError {
  claim every counts: List<Int> {
    if @explains(counts, readings) { succeeds and result == counts }
  }

  // Whatever the readings, no count is negative, and a counted edge's count is its reading.
  claim if succeeds {
    result.size == @graph.edges.size
      and readings.size == @counters.size
      and (every count in result { count >= 0 })
      and every counter, edge in @counters { result[edge] == readings[counter] }
  }

  claim never panics
  claim terminates

  if readings.size != @counters.size { fail :wrong_size }

  var tally = Tally(@graph)
  for counter, edge in @counters {
    invariant every other, number in @counter_numbers {
      tally.counts[other]
        == if number is some(done) and done < counter { readings[done] } else { 0 }
    }

    tally.set(@graph, edge, readings[counter])
  }

  // Runs leave a branch's node as often as they arrive. Going from the leaves to the root, its
  // branch is the only edge there that isn't known yet, so that has to make up the difference.
  for at, Branch { edge, node } in reverse @tree {
    invariant tally.adds_up(@graph) and every count in tally.counts { count >= 0 }
    invariant every i in 0..at { tally.counts[@tree[i].edge] == 0 }
    invariant every counts: List<Int> {
      if @explains(counts, readings) { @agree_outside(at, tally.counts, counts) }
    }

    prove every counts: List<Int> {
      if @explains(counts, readings) {
        counts[edge] == tally.surpluses[node] * if @graph.edges[edge].from == node { 1 } else { -1 }
      }
    } by {
      surplus_differs_at(@graph, tally.counts, counts, node, edge)
    }

    proof surplus_is_bounded(@graph, tally.counts, node)
    surplus = tally.surpluses[node]
    tally.set(@graph, edge, if @graph.edges[edge].from == node { surplus } else { -surplus })
  }

  tally.counts
}

// The counts that are known so far, with 0 for the rest.
type Tally {
  counts: List<Int>,
  // For each node, its arrivals less its departures. Those can overflow an Int when no count does.
  surpluses: List<i128>,
}

fn Tally.new(graph: FlowGraph) -> Tally {
  claim result.adds_up(graph) and result.counts.all(count => count == 0)

  Tally { counts: List.filled(graph.edges.size, 0), surpluses: List.filled(graph.node_count, 0) }
}

// Fills in the count of an edge that had none.
fn Tally.set(edit self, graph: FlowGraph, edge: Int, count: i128) fails ReadingError {
  proved require @adds_up(graph) and 0 <= edge < @counts.size and @counts[edge] == 0
  claim succeeds == (0 <= count <= Int.max_value())
  claim if succeeds {
    @adds_up(graph) and @counts == (old @counts).with_item_at(edge, Int(count))
  }

  claim never panics

  if count < 0 { fail :negative(edge) }
  @counts[edge] = Int.of(count) else fail :too_large(edge)

  // An i128 has room for the surplus at either end.
  proof surplus_is_bounded(graph, old @counts, graph.edges[edge].to)
  proof surplus_is_bounded(graph, old @counts, graph.edges[edge].from)

  @surpluses[graph.edges[edge].to] += count
  @surpluses[graph.edges[edge].from] -= count
}
