# Notes

## Open questions about the spec
- **What does "share the least" measure?** Here each part counts once for every route beyond the first that uses it, and the sum is the *overlap*. The least overlap wins, and cost breaks ties. Another reading counts each shared part once, however many routes use it. The two agree for two routes. For more, that reading is NP-hard, and favors piling every route on the same parts. The overlap doesn't spread routes evenly either: four routes over two separate paths of two edges each go three on the cheaper path and one on the other. Should they go two and two, at a higher cost?
- **May node-separated routes share an edge?** Here they may not. Otherwise one edge that joins the two ends would count as any number of routes, since it has no intermediate node. So such an edge can be in a bottleneck beside nodes, and a shared edge adds to the overlap just as a shared node does. So `least_shared` may share two nodes, on a path whose edges are doubled, rather than one node and its two edges. Should the fewest shared nodes come first?

## Rules that must always hold
1. Every route that I get leads from my start to my end along real edges, in a direction that they allow, and visits no node twice.
2. Routes that are called independent share nothing of the kind that I forbade, and there are as many as I asked for.
3. No other such set of routes costs less in total.
4. A refusal lists fewer edges or nodes than the count that I asked for, and together they block every route. So I'm never refused when the routes exist.
5. When I accept sharing, no other set of routes shares less, and none that shares as little costs less.
6. Every shared part is marked, and nothing else is.
7. A graph or a request within the limits that README.md gives is always accepted, and I get an answer, given enough memory.
8. A refusal is as small as it can be, and neither it nor the shared parts name anything twice.

## Other rules that a user would notice
- A count of 0 gives no routes, and is never refused, even if the ends aren't connected.
- If several sets of routes or several bottlenecks are equally good, which one is returned isn't promised, but the same graph and request always give the same one.
- With node separation, a bottleneck names an edge only if it joins the two ends directly. With edge separation, it names only edges.
- `shared` lists edges and then nodes, each in order of their numbers. With edge separation, a node where routes meet isn't marked.
