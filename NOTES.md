# Notes

## Open questions about the spec
- **Is the number of runs known when counts are rebuilt?** The spec names only the counters'
  readings, so it isn't. As in Knuth's method, an imaginary edge leads from each exit back to the
  entry, and since it can't hold a counter, it's always in the tree. The tree is the heaviest of
  those that have these edges.
- **How many routes are too many?** The spec gives no number. It's more than an Int can count,
  which is 2^63 - 1, unless the caller sets a lower limit.
- **Can a graph have several exits?** The spec doesn't say. It has one entry and one or more exits.

## Rules that must always hold
1. No two routes share a number, and the numbers are exactly 0 to one less than the route count.
2. Decoding a route's number gives me back that route's edges.
3. However my run loops, adding up increments gives numbers that decode to the edges it took.
4. A graph with too many routes is refused, and no other is. A number never wraps around.
5. Counters go on just the edges outside a heaviest spanning tree.
6. Counts that are rebuilt from completed runs are the true counts, exactly.
