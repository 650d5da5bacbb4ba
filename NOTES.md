# Notes

## Open questions about the spec
None.

## Rules that must always hold
1. Whichever edges are cut, no two routes share a number, and the numbers are exactly 0 to one less
   than the route count.
2. Decoding a route's number gives me back that route's edges.
3. However my run loops, and whichever edges are cut, adding up increments gives numbers that decode
   to the edges it took.
4. Unless I ask for fitting, a graph is refused for its routes just when it has too many, with my
   named cuts. A number never wraps around.
5. A fitted numbering never has more routes than my limit. It's never refused for its routes if it
   already fits, or if the limit is at least the edges plus the exits.
6. The graph and its list of cut edges are all that I need to get the same numbers again. That
   holds for a route's number even if my increments suited some traffic.
7. Counters go on just the edges outside a heaviest spanning tree.
8. Counts that are rebuilt from completed runs are the true counts, exactly.
9. When I ask for increments that suit my traffic, the busiest edge out of each node that the entry
   leads to, and that isn't an exit, has the increment 0. Among edges that tie, it's the earliest.
10. A bad guess at the traffic only costs time. A run's sums never wrap around, and they decode to
    the edges it took.
11. Adding or removing edges that the entry doesn't lead to never changes which of the other edges
    fitting cuts, or whether it refuses the graph for its routes.
12. A profile that I saved with its graph and list of cut edges decodes just as it did before,
    whichever cuts fitting would choose now.

## Other rules
### Graphs
- A graph has one entry and one or more exits.
- A graph with no exit is refused, and so is one with more than 2^30 nodes or edges, which is the
  most that Stet's `graph` package can search.

### Routes
- Too many routes is more than an Int can count, which is 2^63 - 1, unless the caller sets a lower
  limit. A negative `max_routes` refuses every graph, even one with no routes.
- The edges that close loops are the back edges of a depth-first search from the entry, which tries
  each node's edges in order, and takes no notice of other cuts. Edges that are listed in another
  order may give other numbers. If a loop has two ways in, the order may decide a refusal too.
- A node has one set of routes, however many cut edges lead to it. If the entry is such a node, its
  routes have the same numbers the first time round as later.
- A route may have no edges, if it starts at an exit.
- An edge that the entry doesn't lead to has the increment 0, and isn't cut, even if it's named.
- Paths that end nowhere aren't routes, and don't count toward the limit. A graph may have no routes
  at all.
- A cut edge ends a route even if no exit can be reached from it. So a loop with no way out still
  has routes, which `follow` reports, and they count toward the limit.
- `follow` doesn't check that edges join up. A lost or repeated edge silently gives another route's
  number, or one that no route has. `encode_run` does check.

### Named cuts and fitting
- Named edges are cut as well as those that close loops. Their order and repeats don't matter.
- Naming an edge that doesn't exist is an error, which gives the first such number in the list.
- Fitting adds no cut to a graph that already fits, and keeps the named cuts. The same input always
  gives the same cuts.
- Added cuts should carry little of the expected traffic, but needn't be the best possible. They're
  the same as with no traffic, unless others are found that carry less.
- Fitting refuses the traffic that placing counters would, even if no cut is needed. An empty list
  is traffic of the wrong size, unless the graph has no edges. An edge that the entry doesn't lead
  to needs an amount too, which can't be negative.
- A named edge that doesn't exist is reported first, then bad traffic, and then too many routes.

### Increments that suit the traffic
- They're asked of a numbering that's already made, so its own refusals come before one for this
  traffic. It needn't be the traffic that the numbering was fitted with.
- The busiest edge has the increment 0 even if it leads to a dead end.
- Asking again gives the same increments as if only the last traffic had been given.

### Counters
- The number of runs isn't known when counts are rebuilt. As in Knuth's method, an imaginary edge
  leads from each exit back to the entry, and since it can't hold a counter, it's always in the
  tree. The tree is the heaviest of those that have these edges.
- Among edges with equal traffic, the earlier ones go in the tree.
- A part of the graph that isn't joined to the rest gets a spanning tree of its own. Edges that no
  completed run can take may get counters like any others.
- Negative traffic is refused.
- Readings that no completed runs could give are refused only if a count would be negative or
  overflow.
