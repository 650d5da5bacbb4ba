# pathprofile
A Stet package for profilers and workflow monitors. It numbers every route through a flow graph by
the Ball-Larus method, so that one running sum says which way a run went. It also places a few
counters on quiet edges, and rebuilds every edge's count from their readings.

Add it to a project with `stet add PATH/TO/THIS/FOLDER local/pathprofile`.

```stet
import local/pathprofile { FlowGraph, Numbering, Placement }

fn main() {
  // A loop whose head is node 1, with two ways through its body. An edge's number is its index.
  edges = [(0, 1), (1, 2), (2, 3), (2, 3), (3, 1), (1, 4)]
  graph = FlowGraph(5, edges, entry: 0, exits: [4])

  // This run goes round twice, so it's made of three routes.
  numbering = Numbering(graph)
  for number in numbering.encode_run([0, 1, 3, 4, 1, 2, 4, 5]) {
    route = numbering.decode(number) else panic("it's a route's number")
    Console.print("route {number} of {numbering.route_count()}: {route.edges}")
  }

  placement = Placement(graph, traffic: [1, 100, 90, 10, 100, 1])
  Console.print("count edges {placement.counters}")
  Console.print("all counts: {placement.reconstruct([70, 5, 3])}")
}
```
```
route 1 of 6: [0, 1, 3, 4]
route 3 of 6: [1, 2, 4]
route 5 of 6: [5]
count edges [2, 3, 5]
all counts: [3, 75, 70, 5, 75, 3]
```
demo/main.stet monitors a workflow an edge at a time. Run it with `stet run demo/main.stet`.

## Graphs
`FlowGraph(node_count, edges, entry, exits)` takes any shape, with parallel edges, loops of every
kind and dead code. A *completed run* follows edges from the entry, and stops at an exit.

**List as an exit every node where a run can end,** including crashes and calls that never return.
An exit may have edges out of it too. A run that ends anywhere else is never complete. Its last
route has no number, so its sum may be another route's, and the edge counts come out wrong with no
error, as [Counting edges](#counting-edges) shows.

## Numbering routes
An edge that closes a loop is *cut*, and you can have others cut too. A *route* starts at the entry
or at a cut edge's target, and either stops at an exit or ends with a cut edge. So a run is a series
of routes.

| Call | What it does |
|-|-|
| `Numbering(graph, max_routes)` | Fails with `TooManyRoutes` above the limit, which is 2^63 - 1 if you leave it out. |
| `Numbering.with_cuts(graph, cuts, max_routes)` | The same, but also cuts the edges that you name, if the entry leads to them. Fails with `NoSuchEdge` for one that doesn't exist. |
| `Numbering.fitted(graph, max_routes, cuts, traffic)` | Like `with_cuts`, but adds cuts until the graph fits. All but the graph may be left out. Fails with `TrafficError` where `Placement` would. |
| `suited_to(traffic)` | The same numbering, with increments that add nothing on the busiest edges. Fails with `TrafficError` where `Placement` would. |
| `cut_edges()` | Every cut edge, in rising order. Pass them to `with_cuts` to get the same numbers again. |
| `route_count()` | The routes' numbers are `0..route_count()`. |
| `initial_sum()` | What a run's sum begins at, which is the entry's start value. It's 0 unless you used `suited_to`. |
| `follow(edit sum, edge)` | Tracks a live run, from the initial sum. Returns a route's number at each cut edge. At the exit, the sum is the last route's. |
| `increment(edge)`, `is_cut(edge)`, `start_value(node)` | For instrumenting code yourself: from the initial sum, add each edge's increment, and after a cut edge, record the sum and set it to the target's start value. |
| `encode(route)`, `encode_run(edges)` | A route's number, or those of a completed run. They fail with `RouteError` for anything else. |
| `decode(number)` | The route's start and edges, or none if no route has that number. |

## Fitting a large graph
Fitting always succeeds if the limit is at least the number of edges plus the number of exits. Below
that, it may fail with `TooManyRoutes`. Such a refusal doesn't mean that no cuts would fit: fitting
isn't promised to find them, and it always keeps the cuts that you named. So you can still try your
own with `with_cuts`. Run this example with `stet run demo/fitting.stet`.

```stet
import local/pathprofile { FlowGraph, Numbering }

fn main() {
  // 200 two-way branches in a row make 2^200 routes. Runs nearly always take the even edges.
  edges = List.filled_by(400, edge => (edge / 2, edge / 2 + 1))
  graph = FlowGraph(201, edges, entry: 0, exits: [200])
  traffic = List.filled_by(400, edge => if edge % 2 == 0 { 99 } else { 1 })

  // Edge 200 is a call, so a route should end there.
  numbering = Numbering.fitted(graph, max_routes: 65_536, cuts: [200], traffic: traffic)
  cuts = numbering.cut_edges()
  Console.print("{numbering.route_count()} routes, with {cuts.size} edges cut")
  profile = numbering.encode_run(List.filled_by(200, node => 2 * node))

  // Days later, the graph and the cuts are enough to decode the profile.
  later = Numbering.with_cuts(graph, cuts)
  for number in profile {
    route = later.decode(number) else panic("it's a route's number")
    Console.print("route {number} takes {route.edges.size} edges from node {route.start}")
  }
}
```
```
56173 routes, with 186 edges cut
route 0 takes 101 edges from node 0
route 28435 takes 99 edges from node 101
```
Only quiet edges were added, so the busy run is whole but for the named cut. Save `cut_edges()` with
a profile, along with the graph, whose edges have to stay in the same order.

**The rules.** A graph that already fits gets no more cuts. Edges that the entry doesn't lead to are
left out, and make no difference. A *join* is a node that several edges lead into. Fitting works
back from the exits, and only adds a cut where several routes go on from the edge's target.
1. An edge's *allowance* is its weight times a scale. *It's cut if more routes go on from its target
   than that.* The scale is the largest that 16 steps of bisection find to fit.
2. *Where that cuts an edge into a join, a wall goes up, and the edges that go round the join are
   cut too.* That starts the count again, even if the join can be skipped. Nodes are put in levels,
   by how many routes go on from them with no added cuts, and a node that isn't a join has the level
   of the one before. The wall stands just above the join's level. An edge may still cross it if the
   routes that go on are at most the square root of its allowance.
3. With no traffic, only edges into joins are cut, and those into each join share a weight of 1.
4. With traffic, an edge's weight is its traffic, and 0 counts as a tiny amount. But one with at
   most 8 times the traffic of the quietest edge into the same node weighs the same as that edge, so
   that they're cut together. An edge may cross a wall if it weighs over 8 times as much as the
   quietest into that wall's join. If no scale fits, it's tried again with only the edges into
   joins. These cuts are used if they carry less traffic than those for no traffic.

The cuts aren't always the best possible. Choosing them takes a sort of the nodes and 16 passes over
the graph, or up to 48 with traffic.

## Adding nothing on busy edges
An edge whose increment is 0 needs no addition. Call `suited_to` on any numbering, whether it's
plain, has named cuts or was fitted, and the busiest edge out of each node gets that increment.
Run this example with `stet run demo/suiting.stet`.

```stet
import local/pathprofile { FlowGraph, Numbering }

fn main() {
  // Runs usually go round the loop, by edges 1, 3 and 4.
  edges = [(0, 1), (1, 2), (2, 3), (2, 3), (3, 1), (1, 4)]
  graph = FlowGraph(5, edges, entry: 0, exits: [4])
  numbering = Numbering(graph).suited_to(traffic: [1, 100, 10, 90, 100, 1])
  Console.print("increments {List.filled_by(6, edge => numbering.increment(edge))}")

  var sum = numbering.initial_sum()
  Console.print("the sum begins at {sum}")
  for edge in [0, 1, 3, 4, 1, 2, 4, 5] {
    if numbering.follow(edit sum, edge) is some(number) { Console.print("route {number}") }
  }

  Console.print("route {sum}")
}
```
```
increments [0, 0, -1, 0, 0, 1]
the sum begins at 1
route 1
route 3
route 5
```
- **Begin each run's sum at `initial_sum()`.** Beginning at 0 may silently give a wrong number.
- Among edges that tie, the earliest gets the 0. An exit's edges aren't promised one, since a run
  may stop there. The other increments may be negative.
- Every route keeps its number, so a profile still decodes with just the graph and `cut_edges()`.
  You only need the traffic to get the same increments and start values again.
- Giving traffic to `fitted` only guides its cuts. To have both, write
  `Numbering.fitted(graph, limit, traffic: traffic).suited_to(traffic)`.

## Counting edges
| Call | What it does |
|-|-|
| `Placement(graph, traffic)` | Takes each edge's expected traffic, as whole numbers on any scale. With no estimate, pass zeros. |
| `counters`, `counter_on(edge)` | The edges that have counters, and an edge's index among them. |
| `reconstruct(readings)` | Every edge's count. Fails with `ReadingError` if one would be negative or overflow. |

Read the counters only when every run that they've counted is complete. An unfinished run can give
wrong counts with no error. Waiting doesn't help if a run has ended at a node that isn't an exit, so
list crashes and calls that never return as exits too. Take the edges (0, 1), (1, 2) and (1, 3),
with traffic [100, 99, 1], where 60 runs end at node 2 and 40 crash at node 3:

| Exits | Counters | Readings | Rebuilt counts |
|-|-|-|-|
| 2 and 3 | Edges 1 and 2 | [60, 40] | [100, 60, 40], which are right |
| 2 alone | Edge 1 | [60] | [60, 60, 0]. The crashed runs have vanished, and the readings can't show it. |

Each call takes about linear time. Time and memory grow with `node_count`, even for nodes that no
edge uses. Calls that take one edge's number panic if there's no such edge.

## What's proved
`FlowGraph` accepts just the valid graphs of up to 2^30 nodes and edges, and keeps them as given.
For every such graph:

**Numbering, whichever edges are cut, and whatever traffic it suits**
- No two routes have the same number, and the numbers are exactly 0 to one less than the count.
  A route's number is its start value plus its edges' increments.
- Decoding a route's number gives back the same start and edges. `encode` accepts just the routes,
  and `decode` just their numbers.
- Routes start at the entry and at cut edges' targets, and nowhere else. An edge that the entry
  doesn't lead to has the increment 0, and isn't cut.
- Along any run from the entry, complete or not, `follow` never panics and its sum never overflows,
  if that began at `initial_sum()`. It returns a number at just the cut edges. Each decodes to the
  edges since the last one, and so does the sum at an exit.
- `follow` does what instrumented code would: it adds the edge's increment, and after a cut edge,
  returns the sum and sets it to the target's start value.
- `encode_run` accepts just the completed runs. It gives the numbers of routes that join up to make
  that run. One ends at each cut edge, and the last stops at the exit.
- Two numberings of a graph that cut the same edges have the same count, and give each route the
  same number. `cut_edges` lists just those edges, in rising order, and `with_cuts` turns that list
  back into the same numbers, under any limit that it fits.
- If neither of the two used `suited_to`, they have the same increments and start values too.
- The initial sum is 0 unless you used `suited_to`.

**Cuts and limits**
- `Numbering` only cuts edges that are on loops. `with_cuts` cuts the same ones, and the named edges
  that the entry leads to, and no others.
- `with_cuts` and `fitted` fail with `NoSuchEdge` just when a named edge doesn't exist. If they all
  do, `fitted` fails with `TrafficError` just when `Placement` would.
- Apart from `NoSuchEdge`, `Numbering` and `with_cuts` refuse a graph just when it has more than
  `max_routes` routes with their cuts.
- A fitted numbering never has more than `max_routes` routes, and has every cut that `with_cuts`
  would make.
- If `with_cuts` would accept the graph, `fitted` adds no cut, and doesn't refuse it for its routes.
- `fitted` never refuses a graph for its routes if the limit is at least the edges plus the exits.

**Increments that suit the traffic**
- `suited_to` accepts just the traffic that `Placement` does. It changes neither the cut edges, nor
  the count, nor any route's number.
- At each node that the entry leads to, and that isn't an exit, the edge out with the most traffic
  then has the increment 0. Among edges that tie, it's the earliest.

**Counters**
- `Placement` accepts any traffic that has a number for each edge, with none negative. Its
  `counters` are in order, and `counter_on` agrees with them.
- The edges without counters are a heaviest spanning tree, with the entry and the exits taken as one
  node. They make no cycle, and no set of edges that makes none is larger or has more traffic. Among
  edges that tie, the earlier ones go in the tree.
- Given the readings of any completed runs, `reconstruct` returns every edge's true count, if each
  of those fits in an Int. That holds whatever traffic was expected.
- Whatever the readings, it never returns a negative count, or one that differs from its reading.

**Every call returns**
- `FlowGraph`, `Numbering`, `with_cuts`, `fitted`, `suited_to`, `Placement`, `encode`, `encode_run`,
  `decode` and `reconstruct` return or fail with their error, for any input. They never panic or
  loop forever.
- `increment`, `is_cut` and `counter_on` never panic for an edge that exists, and `start_value`,
  `initial_sum` and `cut_edges` never do at all.

### Where the proofs stop
- They assume that memory doesn't run out, and the claims of Stet's std and `graph` packages.
- Routes, and so their count, are defined by the edges that are cut. Which of a loop's edges gets
  cut is only tested.
- The rules on refusals count routes by a formula that can't overflow (totals.stet). It's proved to
  give the number of routes for every graph that's accepted.
- When fitting has to add cuts, nothing is proved about how many, or how much traffic they carry.
  Its choice is checked against the limit on every call. If that check failed, it would cut every
  edge, which is proved to fit a limit of the edges plus the exits.
- If a loop has two ways in, listing the edges in another order may cut it elsewhere. That can
  change the count, and so whether the graph is refused.
- Readings that no completed runs could give aren't always refused.
- "No cycle" is defined as edges that can be listed so that each adds a new leaf.
- `follow` may give a wrong number or panic if the edges don't join up, or if the sum didn't begin
  at `initial_sum()` or was changed by other code.

The laws about several calls are in proved.stet. `stet prove --list-claims` lists the claims.

## What's checked at run time
`increment`, `is_cut`, `follow` and `counter_on` panic if there's no such edge. `follow` panics
rather than let a misused sum wrap around.

## What's only tested
- That the edges cut for loops are the back edges of a depth-first search that tries edges in order.
  They're compared with a recursive search, and the search's order with the `graph` package's.
- That fitting adds few cuts, that they carry little traffic, and that it doesn't fall back on
  cutting every edge. It's tried on rows of branches, drawn functions and random graphs. On drawn
  workflows whose stages can be skipped, it comes within twice of the best cuts into equal blocks.
  Other shapes may get more cuts than they need.
- That fitting accepts a limit below the edges plus the exits if some more cuts would fit it. It's
  compared with every set of cuts on graphs of nine edges, and with a random search on larger ones.
- That edges which the entry doesn't lead to change neither the added cuts nor a refusal.
- Which of its numbers each route gets, on a few examples.
- That a second `suited_to` leaves no trace of the first.
- That the limit is 2^63 - 1 if you leave it out.
- Which error a bad graph, route, traffic or reading gets, which edge `NoSuchEdge` names, and what
  each message says.
- That graphs of a million nodes work, and that a million edges are fitted and suited to their
  traffic within 10 seconds (test/large.stet).

The proved rules are also tested against models that list every route, try every set of edges, and
count every step of a run. Those run on every graph of three nodes without parallel edges, and on
random larger ones. The tree is compared with Kruskal's on graphs of up to a million edges.
