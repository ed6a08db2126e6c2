# Reviews

## 2027-01-07, at 78a1440

No wrong route, refusal or fate, and no panic. One minor bug, about time.

### Bug: an active route can add over a hundred plans, where README.md promises two
- **Input.** All edges are two-way, and cost 1 unless a cost is given. Go from node 0 to node 1, separated by nodes, with a count of 9 and no outage.
  - For each i from 0 to 7, there's a path 0, 10+i, 30+i, 20+i, 1, and an edge from 10+i to 20+i at cost 5. Those eight paths are in service, in that order.
  - There are two spare paths: 0, 30, 1 and 0, 31, 32, …, 37, 1. So the first route in service crosses one, and all seven standbys cross the other.
  - For size, a 700 by 700 grid with random costs from 1 to 1000 starts at node 40, and an edge joins 0 to 40. That makes 978,651 edges.
- **What's right.** README.md says that an active route "adds up to two plans". A fresh plan here takes 0.2 seconds, and `replan_independent` with no active route takes 3.7. So with one, it should take about 5.
- **What it did.** With `first_is_active: true` it took **54 seconds**. The plan is right: it keeps the active route, and gives up the standbys. With a 224 by 224 grid, the time goes from 0.3 to 3.4 seconds, and `replan_least_shared`'s from 0.2 to 3.6. That's within the worst case of 256 plans, but README.md tells a reader that marking a route as active can't bring that on.

### Known gaps, for the owner to decide
The first two use the graph in TICKET.md, from 0 to 3, separated by nodes, with edge 5 down and a count of 2. NOTES.md has both as open questions.
1. **`replan_independent` can give up an active route that's up.** With [0, 1, 2] active, it returns an ordinary plan of [0, 4] and [3, 2]. Only `fates[0]` shows that the traffic has to move. The ticket says "for a count of 1 or more, keep the active route", with no exception, and a caller who just applies each plan interrupts the traffic.
2. **Once the active route breaks, nothing protects the standby that took over.** With [5] active and [0, 1, 2] standing by, both calls give up [0, 1, 2], the only route in service that's up. That's the second interruption that the ticket is about. The caller avoids it with `replan_least_shared`, by listing the survivor first.
3. **The worst case takes minutes.** The bug's input, with a count of 10 and no active route, takes 172 seconds, where a fresh plan takes 0.2.
4. **An accepted count can exhaust memory.** On a graph of one edge, `least_shared` takes 1.4 GB for a count of 10 million. It accepts 2^29, which would need about 74 GB. I didn't run that.

### What I tried
All of it was from a separate program, which added the package with `stet add`.
- 40,000 random cases of up to 8 nodes and 15 edges, against a new brute-force model. They went through all four calls, with and without an active route, and had ties, costs of 0 and near the limit, loops, one-way and parallel edges, outages, up to 8 listings and counts up to 9. Every answer agreed, and a second run repeated it.
- The same cases on the package as it was before active routes. With no active route the answers are identical, ties included. A caller that passes `replan_least_shared` as a function of four arguments still works.
- README.md's three examples, which print what it says.
- Repairs on grids where every cost ties, eight routes of 30,000 edges each, counts up to 10,000 across a grid, a bottleneck of 20,000 parts, and 10 million nodes with one edge. Time and memory were in line with README.md.

## 2027-01-07, at 39f445b

No wrong route, refusal or fate, and no panic. Two bugs, and the first stops a user from shipping. The bug above is still open.

### Bug 1: a program that replans can't be released
- **Input.** Make a program with `stet new app tool`, and remove its sample rules and tests. Run `stet add DIR net/backup_routes`, make README.md's repair example its src/main.stet, and run `stet check --fix` and `stet release`. This was with stet 20270105-b000e3838.
- **What's right.** It should release, as README.md's first example does by the same steps. SPEC.md asks for a package that other programs import, and README.md says to add it this way.
- **What it did.** `release: FAILED: the claim at deps/net.backup_routes/src/proofs/choosing.stet:133 isn't proved`, and no release was built. It says that the search reached its limit, and that it "couldn't prove that `position + 1` meets the `where` of `Size`". The program's `stet prove` fails there too, and `--thorough` helps neither.
- **How far it goes.** All four callers of a `replan_` call that I tried to release failed, including README.md's active example and one that passes only an outage. Both README.md examples also fail with an empty cache, and the repair example fails with the package at 9bb2fba, before active routes. Callers of just `independent` and `least_shared` release, and `stet build` and `stet run` work.
- **It doesn't show from inside the package.** `stet release` and `stet release demo/repair.stet` pass here. So does the program's `stet prove deps`, and its release still fails after that.

### Bug 2 (minor): gaps in the nodes' numbers can take twice the memory that README.md allows
- **Input.** There are 10,000,001 nodes. A chain of 1,000 two-way edges, each at cost 1, joins nodes 0, 10,000, 20,000 and so on. One more joins 0 to 10,000,000 at cost 10,000, and is the route in service. Call `replan_independent` between those two, for 2 routes separated by nodes.
- **What's right.** README.md says that a call needs "up to about 80 bytes for every node, even one with no edges", which is 0.8 GB.
- **What it did.** The plan is right, but the process peaked at **1.6 GB**, or 163 bytes a node. With a chain through every 100th node, plain `independent` takes 125 bytes a node. The figure of 80 holds if the edges all join the first few nodes. Someone who sets a limit on `node_count` by it, as README.md advises, can run out of memory.

### Known gaps, for the owner to decide
1. **With an active route, every route can depend on one edge when there's no need.** README.md says only that such a plan "doesn't promise" otherwise.
   - Take the graph in TICKET.md, and add edge 6, one-way from 1 to 3 at cost 4. Edge 5 is down, and [0, 1, 2] is active. Ask `replan_least_shared` for 3 routes from 0 to 3, separated by edges.
   - It returns [0, 1, 2], [0, 6] and [0, 4], with an overlap of 2 and a cost of 13. **Losing edge 0 takes out all three.** [0, 1, 2], [0, 4] and [3, 2] also keep the active route with an overlap of 2, cost 14, and survive any one failure. Separation by nodes gives the same routes.
   - That follows the ticket's order, but with no active route I never saw it happen. Should surviving one failure come before the cost?
2. **A caller under `must not panic` can't release a call of `independent` or `least_shared`,** though README.md says that none panics. The release counts the `panic` calls and guards that are proved never to fail. A caller's own `claim never panics` around `independent` is proved. README.md mentions neither.

### What I tried
All of it was from separate programs that added the package with `stet add`.
- Releasing and proving those programs, as above.
- 400 histories of 12 failures, recoveries and replans each, on fiber-like networks of 25 to 60 nodes, with each plan put in service for the next. All 4,800 answers agreed with a model built on networkx's flow solver.
- 60,000 small plans, looking for a part that takes out every route though there's a way around it. Only plans with an active route had one.
- 3,000 cases, half with very large costs, built natively, as JavaScript and as WebAssembly, and natively from 16 tasks at once. The answers were identical.
- Speed against the package before active routes and before replanning, on half a million edges. The answers are the same, and the times are within about 7% or better.
- A complete graph of 700 nodes, 40,000 parallel edges, a grid where every cost is 0, outages of a fifth of a million-edge grid and of all of it, and eight routes in service of 100,000 edges each. The slowest call took 16 seconds, which is within README.md's worst case.
- Requests with several faults, which fail in the order that NOTES.md gives.
