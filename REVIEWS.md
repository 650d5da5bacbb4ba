# Reviews

## 2027-01-07, of 55e455c
**No bug found.** Every number, decoded run and rebuilt count was right for calls that were made as
README.md says.

### What I tried
All of it was through a separate program that added the package with `stet add`.
- README.md's three examples, which print what it shows.
- 30,000 random graphs against a model in Python: cuts, counts, refusals, instrumented sums,
  decoding from just the cut edges, suiting twice, the tree and rebuilt counts. They had dead code,
  several exits, named cuts, tied and huge traffic, and limits at the count and one below it.
- A suited graph of exactly 2^63 - 1 routes, and readings at both ends of an Int.
- Eight shapes at 250,000 and 1,000,000 edges, with equal and with random traffic. Time was close to
  linear, and the slowest call, fitting a random tangle, took 3 seconds.
- Fitting rows and 300 drawn functions, changing just the limit or the scale of the traffic, and
  comparing the cuts with simple named ones.

### For the owner to decide
README.md or NOTES.md names each of these gaps. They're here because they could hurt a user.

1. **Fitting cuts runs far too short if every stage can be skipped.** Take nodes 0 to n, entry 0 and
   exit n, with the edges (i, i+1) and then the edges (i, i+2). This is how many routes the run
   through every node is split into. The named cuts are the three edges that cross into each block
   of k nodes, and they fit the same limit.

   | n | Limit | Fitted, with no traffic | With named cuts |
   |-|-|-|-|
   | 200 | 65,536 | 55 | 13 (k = 16) |
   | 200 | 2^31 | 56 | 6 (k = 40) |
   | 1,000 | left out | 308 | 12 (k = 84) |

   In the last row, with traffic 3 on the steps and 1 on the skips, the added cuts carry 1,228 of
   the 3,999 in all, and the named ones carry 55. With 9 to 1, that run stays whole. Cuts needn't be
   the best possible, so I don't call this a bug. But is it "few added cuts"?
2. **A higher limit can give worse cuts.** See the first two rows above. In one drawn function of 60
   branches, with traffic, a run passed 0.08 added cuts at 16,384 and 1.03 at 65,536.
3. **Dead code changes the added cuts.** Take a row of 200 two-way branches, with traffic 70 and 30
   in the first half and 99 and 1 in the second. Fitted to 65,536, its cuts carry 893. Add a node
   that the entry doesn't lead to, with an edge of traffic 0 to each other node, and they carry
   1,800.
4. **After `suited_to`, a sum that begins at 0 silently names another route.** In README.md's third
   example, the edges 0, 1, 3, 4 then decode to [0, 1, 2, 4]. README.md warns of it, but
   demo/main.stet, which users will copy, still begins with `var sum = 0`. That's only right until
   they add `suited_to`.
5. **Gaps that the owner has already settled** behave as NOTES.md says. In README.md's first
   example, `follow` on 0, 1, 4, with edge 3 lost, reports [0, 1, 2, 4], and the readings [2, 0, 0]
   give two turns of a loop that no run entered. Swapping the two ways into a loop turned a refusal
   into 5.5 trillion routes.
6. **Unused nodes cost 64 bytes each.** Numbering 2^24 nodes and one edge took 1 GB. So someone who
   uses addresses as node numbers would need some 64 GB at the limit of 2^30, which I didn't run.

## 2027-01-07, of 320de3b
**No bug found.** This is a second review of the same code, which looked where the first didn't.

### What I tried
All of it was through separate programs that added the package.
- **Earlier versions.** On 100,000 random graphs, plain numbers, refusals and counters are the same
  as before fitting (c489a85) and before `suited_to` (1a419a0). Fitted cuts and increments are the
  same as at 1a419a0. At its best time, plain numbering is 0 to 12% slower than at c489a85.
- **Real functions.** I fitted and suited 679 cases made from the bytecode of Python's library, with
  traffic from simulated runs. Counts were right, busiest edges were free, and no two routes that
  runs took shared a sum. Where cutting only untaken edges would fit, no added cut carried traffic.
- **Fitting.** The limits of its ticket's cases 5 and 6 still hold with the edges shuffled and the
  nodes renamed, and case 5's holds with any one edge named. I also tried hot code beside cold code,
  early returns, retries, wide switches and grids, and 3,000 small graphs against every set of cuts.
- **Other builds and callers.** JavaScript, WebAssembly and Python builds of a caller agree, with
  numbers far above 2^53. `stet release` passes for the package and for a caller. 64 tasks followed
  runs through one numbering at once. Case 6 of TICKET.md takes under a second in `stet run`.
- A run of 30 million edges, and the least and greatest Int as a route number, start, step, cut,
  limit and node count.

### For the owner to decide
README.md or a ticket allows each of these. They're here because they could hurt a user.

1. **Fitting refuses some graphs that a few cuts would fit.** Take a decision tree in which each
   node i below 511 leads to 2i+1 and 2i+2, and nodes 511 to 1,022 are exits. Then add the edge
   (0, 1023), and a row of 20 two-way branches from node 1,023 to the exit 1,043.

   | Call | Answer |
   |-|-|
   | Fitted to 1,024, or to any limit from 640 to 1,062 | `TooManyRoutes` |
   | Fitted to 1,063 | 1,040 routes with 4 cuts, which would have fitted 1,062 too |
   | Naming the cuts [1031, 1032, 1041, 1042, 1051, 1052] | 640 routes |

   Those limits are below the 1,576 edges and exits, so a refusal is allowed. But someone with a
   table of 1,024 slots gets no profile, where six cuts would give one. A small case is the edges
   (0,1), (1,2), (1,2), (2,3), (2,3), (2,3) with exit 3. Fitted to 5 it's refused, and naming [1, 2]
   gives 5 routes.
2. **Runs that abort at a dead end silently go missing from the counts.** Take the edges (0,1),
   (1,2), (1,3), with exit 2 and traffic [100, 99, 1], where node 3 is a crash or a call that never
   returns. If 60 runs complete and 40 abort, `reconstruct` gives [60, 60, 0], and the true counts
   are [100, 60, 40]. README.md says to read the counters only when every run is complete, but these
   runs never will be. Should it tell users to list such nodes as exits?
3. **Decoding without the saved cuts silently gives other routes.** Fit a row of 20 two-way branches
   to 1,000, and the run of its even edges has the numbers 0, 16 and 272. A plain `Numbering` of the
   graph decodes them to three whole runs, two with odd edges that were never taken. README.md says
   to save `cut_edges()`, but a decoder gets no warning if it has the wrong ones.
