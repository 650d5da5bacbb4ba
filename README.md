# pathprofile
A Stet package for profilers and workflow monitors. It numbers every route through a flow graph by
the Ball-Larus method, so that one running sum says which way a run went. It also places a few
counters on quiet edges, and rebuilds every edge's count from their readings.

Add it to a project with `stet add PATH/TO/THIS/FOLDER local/pathprofile`.

```stet
import local/pathprofile { FlowGraph, Numbering, Placement }

fn main() {
  // A loop whose head is node 1, with two ways through its body. An edge's number is its index.
  edges = [(0, 1), (1, 2), (2, 3), (2, 3), (3, 1), (1, 4)]
  graph = FlowGraph(5, edges, entry: 0, exits: [4])

  // This run goes round twice, so it's made of three routes.
  numbering = Numbering(graph)
  for number in numbering.encode_run([0, 1, 3, 4, 1, 2, 4, 5]) {
    route = numbering.decode(number) else panic("it's a route's number")
    Console.print("route {number} of {numbering.route_count()}: {route.edges}")
  }

  placement = Placement(graph, traffic: [1, 100, 90, 10, 100, 1])
  Console.print("count edges {placement.counters}")
  Console.print("all counts: {placement.reconstruct([70, 5, 3])}")
}
```
```
route 1 of 6: [0, 1, 3, 4]
route 3 of 6: [1, 2, 4]
route 5 of 6: [5]
count edges [2, 3, 5]
all counts: [3, 75, 70, 5, 75, 3]
```
demo/main.stet monitors a workflow an edge at a time. Run it with `stet run demo/main.stet`.

## Graphs
`FlowGraph(node_count, edges, entry, exits)` takes any shape, with parallel edges, loops of every
kind and dead code. A *completed run* follows edges from the entry, and stops at an exit.

## Numbering routes
An edge that closes a loop is *cut*. A *route* starts at the entry or at a cut edge's target, and
either stops at an exit or ends with a cut edge. So a run is a series of routes.

| Call | What it does |
|-|-|
| `Numbering(graph, max_routes)` | Fails with `TooManyRoutes` above the limit, which is 2^63 - 1 if you leave it out. |
| `route_count()` | The routes' numbers are `0..route_count()`. |
| `follow(edit sum, edge)` | Tracks a live run, from a sum of 0. Returns a route's number at each cut edge. At the exit, the sum is the last route's. |
| `increment(edge)`, `is_cut(edge)`, `start_value(node)` | For instrumenting code yourself: add each edge's increment, and after a cut edge, record the sum and set it to the target's start value. |
| `encode(route)`, `encode_run(edges)` | A route's number, or those of a completed run. They fail with `RouteError` for anything else. |
| `decode(number)` | The route's start and edges, or none if no route has that number. |

## Counting edges
| Call | What it does |
|-|-|
| `Placement(graph, traffic)` | Takes each edge's expected traffic, as whole numbers on any scale. With no estimate, pass zeros. |
| `counters`, `counter_on(edge)` | The edges that have counters, and an edge's index among them. |
| `reconstruct(readings)` | Every edge's count. Fails with `ReadingError` if one would be negative or overflow. |

Read the counters only when every run that they've counted is complete. An unfinished run can give
wrong counts with no error.

Each call takes about linear time. Calls that take one edge's number panic if there's no such edge.

## What's proved
For every graph that's accepted:
- No two routes have the same number, and the numbers are exactly 0 to one less than the count.
  A route's number is its start value plus its edges' increments.
- Decoding a route's number gives back the same start and edges. `encode` accepts just the routes,
  and `decode` just their numbers.
- `encode_run` accepts just the completed runs, and gives the numbers of routes that join up to make
  that run. It gets them from `follow`.
- A graph with more than `max_routes` routes is never numbered.
- Given the readings of any completed runs, `reconstruct` returns every edge's true count, if each
  of those fits in an Int. That holds whatever traffic was expected.
- `encode`, `decode` and `reconstruct` never panic. For the other calls, the proofs are about
  those that return.

## What's only tested
- That the cut edges are just those that close loops, that their targets and the entry are just
  where routes start, and that no graph within the limit is refused. These are compared with a model
  that lists every route, and tried at 2^63 - 1 routes and one more.
- That the edges without counters are a heaviest spanning tree, against a search of every set of
  edges.
- That the other calls don't panic on valid input, and which error a bad input gets.
- That graphs of a million nodes work (test/large.stet).

The models are run on every graph of three nodes without parallel edges, and on random larger ones.
