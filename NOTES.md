# Notes

## Open questions about the spec
- **Is the number of runs known when counts are rebuilt?** The spec names only the counters'
  readings, so it isn't. As in Knuth's method, an imaginary edge leads from each exit back to the
  entry, and since it can't hold a counter, it's always in the tree. The tree is the heaviest of
  those that have these edges.
- **How many routes are too many?** The spec gives no number. It's more than an Int can count,
  which is 2^63 - 1, unless the caller sets a lower limit.
- **Can a graph have several exits?** The spec doesn't say. It has one entry and one or more exits.
- **Should readings that no completed runs could give be refused?** The spec only covers completed
  runs. They're refused only if a count would be negative or overflow. In README.md's graph, a run
  that's still in the loop gives the readings [2, 0, 0], and the answer is that the loop ran twice
  though no run entered it. A further search could refuse that. Other unfinished runs can't be
  noticed at all, since they give the same readings as completed ones.
- **Should `follow` check that edges join up?** It keeps just one sum, so it can't. A lost or
  repeated edge silently gives another route's number, or one that no route has. To check, the
  caller would have to keep the run's node too. `encode_run` does check.
- **May the order of the edges decide whether a graph is refused?** It can, if a loop has two ways
  in. The order then decides where the loop is cut, and so how many routes there are. The
  alternative is to try other cuts before refusing.
- **Should a loop with no way out count toward the limit?** It does, so that a run that never ends
  can be profiled. So a graph with only one completed run is refused if too many paths lead to such
  a loop. The alternative is to number no route there.

## Rules that must always hold
1. No two routes share a number, and the numbers are exactly 0 to one less than the route count.
2. Decoding a route's number gives me back that route's edges.
3. However my run loops, adding up increments gives numbers that decode to the edges it took.
4. A graph with too many routes is refused, and no other is. A number never wraps around.
5. Counters go on just the edges outside a heaviest spanning tree.
6. Counts that are rebuilt from completed runs are the true counts, exactly.

## Other rules
- The cut edges are the back edges of a depth-first search from the entry, which tries each node's
  edges in order. Edges that are listed in another order may give other numbers.
- A loop's head has one set of routes, however many cut edges lead to it. If the entry is a head,
  its routes have the same numbers the first time round as later.
- A route may have no edges, if it starts at an exit.
- An edge that the entry doesn't lead to has the increment 0, and isn't cut. Paths that end nowhere
  aren't routes, and don't count toward the limit. A graph may have no routes at all.
- A loop with no way out still has routes, which `follow` reports.
- A negative `max_routes` refuses every graph, even one with no routes.
- Among edges with equal traffic, the earlier ones go in the tree.
- A part of the graph that isn't joined to the rest gets a spanning tree of its own. Edges that no
  completed run can take may get counters like any others.
- Negative traffic is refused.
- A graph with no exit is refused, and so is one with more than 2^30 nodes or edges, which is the
  most that Stet's `graph` package can search.
