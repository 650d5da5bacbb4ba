# Notes

## Rules that must always hold
1. Whichever edges are cut, no two routes share a number, and the numbers are exactly 0 to one less
   than the route count.
2. Decoding a route's number gives me back that route's edges. So however my run loops, and
   whichever edges are cut, its sums decode to the edges it took, and never wrap around. A bad guess
   at the traffic only costs time.
3. Unless I ask for fitting, a graph is refused for its routes just when it has too many, with my
   named cuts. A number never wraps around.
4. A fitted numbering never has more routes than my limit. It's never refused for its routes if it
   already fits, or if the limit is at least the edges plus the exits.
5. The graph and its list of cut edges are all that I need to get the same numbers again, even if my
   increments suited some traffic. A profile that I saved with those two decodes to the same routes
   in any later version, whichever cuts fitting would choose by then.
6. Counters go on just the edges outside a heaviest spanning tree.
7. Counts that are rebuilt from completed runs are the true counts, exactly.
8. When I ask for increments that suit my traffic, the busiest edge out of each node that the entry
   leads to, and that isn't an exit, has the increment 0. Among edges that tie, it's the earliest.
9. Adding or removing edges that the entry doesn't lead to never changes which of the other edges
   fitting cuts, or whether it refuses the graph for its routes.

## Other rules
These are the ones that neither SPEC.md nor README.md gives.

### Routes
- A negative `max_routes` refuses every graph, even one with no routes.
- A node has one set of routes, however many cut edges lead to it. If the entry is such a node, its
  routes have the same numbers the first time round as later.
- A route may have no edges, if it starts at an exit.
- Paths that end nowhere aren't routes, and don't count toward the limit. A graph may have no routes
  at all.
- A cut edge ends a route even if no exit can be reached from it. So a loop with no way out still
  has routes, which `follow` reports, and they count toward the limit.

### Named cuts and fitting
- The order of named edges doesn't matter, and nor do repeats.
- If several named edges don't exist, the error gives the first such number in the list.
- The same input always gives the same cuts.
- An empty list isn't the same as no traffic. It's traffic of the wrong size, unless the graph has
  no edges.

### Increments that suit the traffic
- The traffic needn't be the one that the numbering was fitted with.
- The busiest edge has the increment 0 even if it leads to a dead end.

### Counters
- The number of runs isn't known when counts are rebuilt. As in Knuth's method, an imaginary edge
  leads from each exit back to the entry, and since it can't hold a counter, it's always in the
  tree. The tree is the heaviest of those that have these edges.
- A part of the graph that isn't joined to the rest gets a spanning tree of its own. Edges that no
  completed run can take may get counters like any others.
- Readings that no completed runs could give are refused only if a count would be negative or
  overflow.
