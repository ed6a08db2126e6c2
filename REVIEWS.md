# Reviews

## 2027-01-07, at 78a1440

No wrong route, refusal or fate, and no panic. One minor bug, about time.

### Bug: an active route can add over a hundred plans, where README.md promises two
- **Input.** All edges are two-way, and cost 1 unless a cost is given. Go from node 0 to node 1, separated by nodes, with a count of 9 and no outage.
  - For each i from 0 to 7, there's a path 0, 10+i, 30+i, 20+i, 1, and an edge from 10+i to 20+i at cost 5. Those eight paths are in service, in that order.
  - There are two spare paths: 0, 30, 1 and 0, 31, 32, …, 37, 1. So the first route in service crosses one, and all seven standbys cross the other.
  - For size, a 700 by 700 grid with random costs from 1 to 1000 starts at node 40, and an edge joins 0 to 40. That makes 978,651 edges.
- **What's right.** README.md says that an active route "adds up to two plans". A fresh plan here takes 0.2 seconds, and `replan_independent` with no active route takes 3.7. So with one, it should take about 5.
- **What it did.** With `first_is_active: true` it took **54 seconds**. The plan is right: it keeps the active route, and gives up the standbys. With a 224 by 224 grid, the time goes from 0.3 to 3.4 seconds, and `replan_least_shared`'s from 0.2 to 3.6. That's within the worst case of 256 plans, but README.md tells a reader that marking a route as active can't bring that on.

### Known gaps, for the owner to decide
The first two use the graph in TICKET.md, from 0 to 3, separated by nodes, with edge 5 down and a count of 2. NOTES.md has both as open questions.
1. **`replan_independent` can give up an active route that's up.** With [0, 1, 2] active, it returns an ordinary plan of [0, 4] and [3, 2]. Only `fates[0]` shows that the traffic has to move. The ticket says "for a count of 1 or more, keep the active route", with no exception, and a caller who just applies each plan interrupts the traffic.
2. **Once the active route breaks, nothing protects the standby that took over.** With [5] active and [0, 1, 2] standing by, both calls give up [0, 1, 2], the only route in service that's up. That's the second interruption that the ticket is about. The caller avoids it with `replan_least_shared`, by listing the survivor first.
3. **The worst case takes minutes.** The bug's input, with a count of 10 and no active route, takes 172 seconds, where a fresh plan takes 0.2.
4. **An accepted count can exhaust memory.** On a graph of one edge, `least_shared` takes 1.4 GB for a count of 10 million. It accepts 2^29, which would need about 74 GB. I didn't run that.

### What I tried
All of it was from a separate program, which added the package with `stet add`.
- 40,000 random cases of up to 8 nodes and 15 edges, against a new brute-force model. They went through all four calls, with and without an active route, and had ties, costs of 0 and near the limit, loops, one-way and parallel edges, outages, up to 8 listings and counts up to 9. Every answer agreed, and a second run repeated it.
- The same cases on the package as it was before active routes. With no active route the answers are identical, ties included. A caller that passes `replan_least_shared` as a function of four arguments still works.
- README.md's three examples, which print what it says.
- Repairs on grids where every cost ties, eight routes of 30,000 edges each, counts up to 10,000 across a grid, a bottleneck of 20,000 parts, and 10 million nodes with one edge. Time and memory were in line with README.md.
