# pathprofile
This Stet package is for profilers and workflow monitors that want to know which way each run went,
without logging every step. You describe the program or the workflow as a graph. The package then
does two jobs, and you can use either alone.

- [It numbers every route](#finding-the-routes-that-a-run-took) through the graph, by the Ball-Larus
  method, so that one running sum says which way a run went.
- [It places a few counters](#counting-edges) on quiet edges, and works out from those how often
  every edge was taken.

Add it to a project with `stet add PATH/TO/THIS/FOLDER local/pathprofile`.

## Describing a graph
Make a graph with `FlowGraph(node_count, edges, entry, exits)`. Nodes are numbered from 0. An edge
is a pair (from, to), and its number is its index in the list. A graph has one entry, where every
run begins, and needs at least one exit. It may have any shape, with parallel edges, loops of every
kind and dead code. A *completed run* follows edges from the entry, and stops at an exit.

Most of the examples use this loop, which has two ways through its body. Its entry is node 0, and
its exit is node 4.

| Edge | From | To | What a run does there |
|-|-|-|-|
| 0 | 0 | 1 | It arrives at the loop. |
| 1 | 1 | 2 | It goes into the body. |
| 2 | 2 | 3 | It takes one way through the body. |
| 3 | 2 | 3 | It takes the other way. |
| 4 | 3 | 1 | It goes back for another turn. |
| 5 | 1 | 4 | It leaves the loop. |

**List as an exit every node where a run can end,** including crashes and calls that never return.
An exit may have edges out of it too. A run that ends anywhere else is never complete. Its last
route has no number, so its sum may be another route's, and the edge counts come out wrong with no
error, as [Counting edges](#counting-edges) shows.

## Finding the routes that a run took
A loop allows endlessly many runs, so the package numbers pieces of runs, which are called *routes*.
It *cuts* each edge that closes a loop, such as edge 4 above. A route starts at the entry or at a
cut edge's target, and either stops at an exit or ends with a cut edge. So a run is a series of
routes.

A `Numbering` gives each edge an *increment*, which is an amount to add to a sum when a run takes
that edge. The increments are chosen so that each route ends with a different sum, and that sum is
the route's number. Call `follow` for each edge that a run takes. It adds the increment, and at a
cut edge it returns the route's number and resets the sum for the next route. Later, `decode` turns
a number back into edges. Run this example with `stet run demo/routes.stet`.

```stet
import local/pathprofile { FlowGraph, Numbering }

fn main() {
  edges = [(0, 1), (1, 2), (2, 3), (2, 3), (3, 1), (1, 4)]
  graph = FlowGraph(5, edges, entry: 0, exits: [4])
  numbering = Numbering(graph)
  Console.print("increments {List.filled_by(6, edge => numbering.increment(edge))}")

  // This run goes round the loop twice, so it's made of three routes.
  var sum = numbering.initial_sum(), profile = List<Int>()
  for edge in [0, 1, 3, 4, 1, 2, 4, 5] {
    if numbering.follow(edit sum, edge) is some(number) { profile.push(number) }
  }

  profile.push(sum)  // At the exit, the sum is the last route's number.

  for number in profile {
    route = numbering.decode(number) else panic("it's a route's number")
    Console.print("route {number} of {numbering.route_count()}: {route.edges}")
  }
}
```
```
increments [0, 0, 0, 1, 0, 2]
route 1 of 6: [0, 1, 3, 4]
route 3 of 6: [1, 2, 4]
route 5 of 6: [5]
```
The first route starts at the entry with the sum 0, and edge 3 adds 1. The other two start at
node 1, whose *start value* is 3. One adds nothing to that, and the other adds 2 on edge 5.

- **Begin each run's sum at `initial_sum()`.** Beginning at 0 may silently give a wrong number, if
  you [make the increments suit your traffic](#adding-nothing-on-busy-edges).
- **Give `follow` every edge, in order.** It doesn't check that edges join up. A lost or repeated
  edge silently gives another route's number, or one that no route has. `encode_run` does check.
- **Save the graph and `cut_edges()` with a profile,** and keep the graph's edges in the same order.
  Those two are all that `with_cuts` needs to decode it later. With other cuts, the same numbers may
  silently decode to other routes.

| Call | What it does |
|-|-|
| `Numbering(graph, max_routes)` | Numbers the routes. Fails with `TooManyRoutes` above the limit, which is 2^63 - 1 if you leave it out. |
| `Numbering.with_cuts(graph, cuts, max_routes)` | Does the same, but also cuts the edges whose numbers you give, if the entry leads to them. Fails with `NoSuchEdge` for one that doesn't exist. |
| `Numbering.fitted(graph, max_routes, cuts, traffic)` | Works like `with_cuts`, but [adds cuts until the graph fits](#fitting-a-large-graph). All but the graph may be left out. Fails with `TrafficError` where `Placement` would. |
| `suited_to(traffic)` | Gives the same numbering, with increments that [add nothing on the busiest edges](#adding-nothing-on-busy-edges). Fails with `TrafficError` where `Placement` would. |
| `cut_edges()` | Lists every cut edge, in rising order. Pass them to `with_cuts` to get the same numbers again. |
| `route_count()` | Says how many routes there are. Their numbers are `0..route_count()`. |
| `initial_sum()` | Says what a run's sum begins at, which is the entry's start value. It's 0 unless you used `suited_to`. |
| `follow(edit sum, edge)` | Tracks a live run, from the initial sum. Returns a route's number at each cut edge. At the exit, the sum is the last route's. |
| `increment(edge)`, `is_cut(edge)`, `start_value(node)` | These let you instrument code yourself. From the initial sum, add each edge's increment. After a cut edge, record the sum and set it to the target's start value. |
| `encode(route)`, `encode_run(edges)` | These give a route's number, or those of a completed run. They fail with `RouteError` for anything else. |
| `decode(number)` | Gives the route's start and edges, or none if no route has that number. |

## Counting edges
To learn how often each edge is taken, you don't need a counter on every one. Runs leave a node as
often as they arrive, so a few counts decide the rest. Give a `Placement` your *traffic*, which is a
guess at how often each edge will be taken, and it chooses quiet edges to count. A bad guess only
costs time, and never makes a count wrong.

You keep the counters yourself, and add 1 to one whenever a run takes its edge. Their values are the
*readings*, which `reconstruct` turns into every edge's count. Run this example with
`stet run demo/counting.stet`.

```stet
import local/pathprofile { FlowGraph, Placement }

fn main() {
  edges = [(0, 1), (1, 2), (2, 3), (2, 3), (3, 1), (1, 4)]
  graph = FlowGraph(5, edges, entry: 0, exits: [4])

  // We expect a run to go round about 100 times, and usually by edge 2.
  placement = Placement(graph, traffic: [1, 100, 90, 10, 100, 1])
  Console.print("count edges {placement.counters}")

  // One run goes round twice, one goes round once, and one leaves at once.
  runs: List<List<Int>> = [[0, 1, 3, 4, 1, 2, 4, 5], [0, 1, 2, 4, 5], [0, 5]]
  var readings = List.filled(placement.counters.size, 0)
  for run in runs {
    for edge in run {
      if placement.counter_on(edge) is some(counter) { readings[counter] += 1 }
    }
  }

  Console.print("readings {readings}")
  Console.print("all counts {placement.reconstruct(readings)}")
}
```
```
count edges [2, 3, 5]
readings [2, 1, 3]
all counts [3, 3, 2, 1, 3, 3]
```

| Call | What it does |
|-|-|
| `Placement(graph, traffic)` | Takes each edge's expected traffic, as whole numbers on any scale. With no estimate, pass zeros. Fails with `TrafficError` unless each edge has a number, and none is negative. |
| `counters`, `counter_on(edge)` | These give the edges that have counters, and an edge's index among them. |
| `reconstruct(readings)` | Gives every edge's count. Fails with `ReadingError` if one would be negative or overflow, or if there isn't one reading for each counter. |

**Read the counters only when every run that they've counted is complete.** An unfinished run can
give wrong counts with no error. Waiting doesn't help if a run has ended at a node that isn't an
exit, so list crashes and calls that never return as exits too. Take the edges (0, 1), (1, 2) and
(1, 3), with traffic [100, 99, 1], where 60 runs end at node 2 and 40 crash at node 3:

| Exits | Counters | Readings | Rebuilt counts |
|-|-|-|-|
| 2 and 3 | Edges 1 and 2 | [60, 40] | [100, 60, 40], which are right |
| 2 alone | Edge 1 | [60] | [60, 60, 0]. The crashed runs have vanished, and the readings can't show it. |

For a larger example of both jobs, run `stet run demo/main.stet`, which monitors a workflow.

## Time, memory and panics
These apply to the whole package.
- Each call takes about linear time. Time and memory grow with `node_count`, even for nodes that no
  edge uses.
- The calls that take one edge's number panic if there's no such edge. Those are `increment`,
  `is_cut`, `follow` and `counter_on`.
- `follow` panics rather than let a misused sum wrap around.

## Adding nothing on busy edges
An edge whose increment is 0 needs no addition. Call `suited_to` on any numbering, whether it's
plain, has named cuts or was fitted, and the busiest edge out of each node gets that increment.
Run this example with `stet run demo/suiting.stet`.

```stet
import local/pathprofile { FlowGraph, Numbering }

fn main() {
  // Runs usually go round the loop, by edges 1, 3 and 4.
  edges = [(0, 1), (1, 2), (2, 3), (2, 3), (3, 1), (1, 4)]
  graph = FlowGraph(5, edges, entry: 0, exits: [4])
  numbering = Numbering(graph).suited_to(traffic: [1, 100, 10, 90, 100, 1])
  Console.print("increments {List.filled_by(6, edge => numbering.increment(edge))}")

  var sum = numbering.initial_sum()
  Console.print("the sum begins at {sum}")
  for edge in [0, 1, 3, 4, 1, 2, 4, 5] {
    if numbering.follow(edit sum, edge) is some(number) { Console.print("route {number}") }
  }

  Console.print("route {sum}")
}
```
```
increments [0, 0, -1, 0, 0, 1]
the sum begins at 1
route 1
route 3
route 5
```
- **Begin each run's sum at `initial_sum()`.** Beginning at 0 may silently give a wrong number.
- Among edges that tie, the earliest gets the 0. An exit's edges aren't promised one, since a run
  may stop there. The other increments may be negative.
- Every route keeps its number, so a profile still decodes with just the graph and `cut_edges()`.
  You only need the traffic to get the same increments and start values again.
- Giving traffic to `fitted` only guides its cuts. To have both, write
  `Numbering.fitted(graph, limit, traffic: traffic).suited_to(traffic)`.

## Fitting a large graph
Each branch multiplies the routes, so a large graph may have more than your table can hold, or than
an Int can count. `Numbering.fitted` cuts more edges until the routes fit your limit. The price is
that a run is reported in more, shorter routes. If you give it traffic, it prefers to cut quiet
edges. Run this example with `stet run demo/fitting.stet`.

```stet
import local/pathprofile { FlowGraph, Numbering }

fn main() {
  // 200 two-way branches in a row make 2^200 routes. Runs nearly always take the even edges.
  edges = List.filled_by(400, edge => (edge / 2, edge / 2 + 1))
  graph = FlowGraph(201, edges, entry: 0, exits: [200])
  traffic = List.filled_by(400, edge => if edge % 2 == 0 { 99 } else { 1 })

  // Edge 200 is a call, so a route should end there.
  numbering = Numbering.fitted(graph, max_routes: 65_536, cuts: [200], traffic: traffic)
  cuts = numbering.cut_edges()
  Console.print("{numbering.route_count()} routes, with {cuts.size} edges cut")
  profile = numbering.encode_run(List.filled_by(200, node => 2 * node))

  // Days later, the graph and the cuts are enough to decode the profile.
  later = Numbering.with_cuts(graph, cuts)
  for number in profile {
    route = later.decode(number) else panic("it's a route's number")
    Console.print("route {number} takes {route.edges.size} edges from node {route.start}")
  }
}
```
```
56173 routes, with 186 edges cut
route 0 takes 101 edges from node 0
route 28435 takes 99 edges from node 101
```
Only quiet edges were added, so the busy run is whole but for the named cut. Save `cut_edges()` with
a profile, along with the graph, whose edges have to stay in the same order.

Fitting always succeeds if the limit is at least the number of edges plus the number of exits. Below
that, it may fail with `TooManyRoutes`. Such a refusal doesn't mean that no cuts would fit: fitting
isn't promised to find them, and it always keeps the cuts that you named. So you can still try your
own with `with_cuts`.

A graph that already fits gets no more cuts, and edges that the entry doesn't lead to make no
difference. The cuts aren't always the best possible. Choosing them takes a sort of the nodes and 16
passes over the graph, or up to 48 with traffic.

### How the cuts are chosen
You don't need these rules to use fitting. In them, a *join* is a node that several edges lead into.

**An edge is cut when too many routes lie beyond it.** Fitting works back from the exits, and counts
the routes that go on from each node. Each edge has an *allowance*, and it's cut if more routes than
that go on from its target. No cut is added where only one route goes on, or none. The allowance is
the edge's *weight* times a scale that all the edges share, so light edges are cut first. Fitting
tries 16 scales, halving the range each time, and keeps the largest that fits.

**The edges that go round a cut are cut too.** Cutting the ways into a join starts the count again,
unless runs can skip that join. To find the edges that skip it, fitting puts the nodes in *levels*,
by how many routes go on from them with no added cuts. A node that isn't a join has the level of the
one before it. When an edge into a join exceeds its allowance, a *wall* goes up just above that
join's level, and the edges that cross the wall are cut. An edge that leads to few routes may still
cross, if their number is at most the square root of its allowance.

**With no traffic, only edges into joins are cut.** The edges into each join share a weight of 1.

**With traffic, an edge weighs its traffic,** and 0 counts as a tiny amount.
- An edge with at most 8 times the traffic of the quietest edge into the same node weighs the same
  as that edge, so that they're cut together.
- A busy edge may cross a wall, if it weighs over 8 times as much as the quietest edge into that
  wall's join.
- If no scale fits, fitting tries again, and this time only cuts edges into joins.
- The cuts that it finds are used if they carry less traffic than those that it would choose with no
  traffic. Otherwise it uses those.

## What's proved
Stet's compiler proves the rules in this section for every input. `FlowGraph` accepts just the valid
graphs of up to 2^30 nodes and edges, and keeps them as given. The rest hold for every such graph.

**Numbering, whichever edges are cut, and whatever traffic it suits**
- No two routes have the same number, and the numbers are exactly 0 to one less than the count.
  A route's number is its start value plus its edges' increments.
- Decoding a route's number gives back the same start and edges. `encode` accepts just the routes,
  and `decode` just their numbers.
- Routes start at the entry and at cut edges' targets, and nowhere else. An edge that the entry
  doesn't lead to has the increment 0, and isn't cut.
- Along any run from the entry, complete or not, `follow` never panics and its sum never overflows,
  if that began at `initial_sum()`. It returns a number at just the cut edges. Each decodes to the
  edges since the last one, and so does the sum at an exit.
- `follow` does what instrumented code would: it adds the edge's increment, and after a cut edge,
  returns the sum and sets it to the target's start value.
- `encode_run` accepts just the completed runs. It gives the numbers of routes that join up to make
  that run. One ends at each cut edge, and the last stops at the exit.
- Two numberings of a graph that cut the same edges have the same count, and give each route the
  same number. `cut_edges` lists just those edges, in rising order, and `with_cuts` turns that list
  back into the same numbers, under any limit that it fits.
- If neither of the two used `suited_to`, they have the same increments and start values too.
- The initial sum is 0 unless you used `suited_to`.

**Cuts and limits**
- `Numbering` only cuts edges that are on loops. `with_cuts` cuts the same ones, and the named edges
  that the entry leads to, and no others.
- `with_cuts` and `fitted` fail with `NoSuchEdge` just when a named edge doesn't exist. If they all
  do, `fitted` fails with `TrafficError` just when `Placement` would.
- Apart from `NoSuchEdge`, `Numbering` and `with_cuts` refuse a graph just when it has more than
  `max_routes` routes with their cuts.
- A fitted numbering never has more than `max_routes` routes, and has every cut that `with_cuts`
  would make.
- If `with_cuts` would accept the graph, `fitted` adds no cut, and doesn't refuse it for its routes.
- `fitted` never refuses a graph for its routes if the limit is at least the edges plus the exits.

**Increments that suit the traffic**
- `suited_to` accepts just the traffic that `Placement` does. It changes neither the cut edges, nor
  the count, nor any route's number.
- At each node that the entry leads to, and that isn't an exit, the edge out with the most traffic
  then has the increment 0. Among edges that tie, it's the earliest.

**Counters**
- `Placement` accepts any traffic that has a number for each edge, with none negative. Its
  `counters` are in order, and `counter_on` agrees with them.
- The edges without counters are a heaviest spanning tree, with the entry and the exits taken as one
  node. They make no cycle, and no set of edges that makes none is larger or has more traffic. Among
  edges that tie, the earlier ones go in the tree.
- Given the readings of any completed runs, `reconstruct` returns every edge's true count, if each
  of those fits in an Int. That holds whatever traffic was expected.
- Whatever the readings, it never returns a negative count, or one that differs from its reading.

**Every call returns**
- `FlowGraph`, `Numbering`, `with_cuts`, `fitted`, `suited_to`, `Placement`, `encode`, `encode_run`,
  `decode` and `reconstruct` return or fail with their error, for any input. They never panic or
  loop forever.
- `increment`, `is_cut` and `counter_on` never panic for an edge that exists, and `start_value`,
  `initial_sum` and `cut_edges` never do at all.

### Where the proofs stop
- They assume that memory doesn't run out, and the claims of Stet's std and `graph` packages.
- Routes, and so their count, are defined by the edges that are cut. Which of a loop's edges gets
  cut is only tested.
- The rules on refusals count routes by a formula that can't overflow (totals.stet). It's proved to
  give the number of routes for every graph that's accepted.
- When fitting has to add cuts, nothing is proved about how many, or how much traffic they carry.
  Its choice is checked against the limit on every call. If that check failed, it would cut every
  edge, which is proved to fit a limit of the edges plus the exits.
- If a loop has two ways in, listing the edges in another order may cut it elsewhere. That can
  change the count, and so whether the graph is refused.
- Readings that no completed runs could give aren't always refused.
- "No cycle" is defined as edges that can be listed so that each adds a new leaf.
- `follow` may give a wrong number or panic if the edges don't join up, or if the sum didn't begin
  at `initial_sum()` or was changed by other code.

The laws about several calls are in proved.stet. `stet prove --list-claims` lists the claims.

## What's only tested
- The edges that are cut for loops are the back edges of a depth-first search from the entry, which
  tries edges in order. They're compared with a recursive search, and the search's order with the
  `graph` package's.
- Fitting adds few cuts, they carry little traffic, and it doesn't fall back on cutting every edge.
  It's tried on rows of branches, drawn functions and random graphs. On drawn workflows whose stages
  can be skipped, it comes within twice of the best cuts into equal blocks. Other shapes may get
  more cuts than they need.
- Fitting accepts a limit below the edges plus the exits if some more cuts would fit it. It's
  compared with every set of cuts on graphs of nine edges, and with a random search on larger ones.
- Edges that the entry doesn't lead to change neither the added cuts nor a refusal.
- A few examples check which number each route gets, and that saved profiles still decode.
- A second `suited_to` leaves no trace of the first.
- The limit is 2^63 - 1 if you leave it out.
- Tests check which error a bad graph, route, traffic or reading gets, which edge `NoSuchEdge`
  names, and what each message says.
- Graphs of a million nodes work, and a million edges are fitted and suited to their traffic within
  10 seconds (test/large.stet).

The proved rules are also tested against models that list every route, try every set of edges, and
count every step of a run. Those run on every graph of three nodes without parallel edges, and on
random larger ones. The tree is compared with Kruskal's on graphs of up to a million edges.
