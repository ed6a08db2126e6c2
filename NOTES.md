# Notes

## Open questions about the spec
- **What if the active route leaves no room for enough independent routes, though they exist without it?** The ticket says to keep it, but a plan that kept it would break rule 2, and a refusal would break rule 4. So `replan_independent` gives it up, says so, and plans as if no route were active. That moves the traffic. With the ticket's graph, [0, 1, 2] active, edge 5 down and a count of 2, the routes are [0, 4] and [3, 2]. A caller who would rather share or have fewer routes has to check the first fate, and ask again. Should there be a new kind of answer for this instead?
- **What if the outage breaks the active route?** Keeping it would break rule 9. So both calls report it as broken, and plan as if no route were active. Should the first standby that's up become active instead?

## Rules that must always hold
1. Every route that I get leads from my start to my end along real edges, in a direction that they allow, and visits no node twice.
2. Routes that are called independent share nothing of the kind that I forbade, and there are as many as I asked for.
3. No other such set of routes costs less in total.
4. A refusal lists fewer edges or nodes than the count that I asked for, and together they block every route. So I'm never refused when the routes exist.
5. When I accept sharing, no other set of routes shares less, and none that shares as little costs less.
6. Every shared part is marked, and nothing else is.
7. A graph or a request within the limits that README.md gives is always accepted, and I get an answer, given enough memory.
8. A refusal is as small as it can be, and neither it nor the shared parts name anything twice.
9. With an outage, those rules hold for the network that's still up. No route that I get uses a part that's down, and a bottleneck names only parts that are up, and blocks every route that's up.
10. With routes in service, keeping them comes before the cost in rules 3 and 5. No other set that shares as little keeps more of my routes, and none that also keeps as many costs less. They never cause a refusal or enlarge a bottleneck, and only an active one can add overlap.
11. A route that's called kept is returned exactly as I gave it, and every route in service is reported truly.
12. If I say that my first route in service is active, and the count is 1 or more, it's kept and counts toward my total. The only exceptions are that it's broken, or that I ask for independent routes and no such set includes it.
13. When my active route is kept, rules 3, 5 and 10 compare only the answers that keep it. Of those, none shares less than mine, none that shares as little keeps more of my routes, and none that also keeps as many costs less.
14. If I don't say that a route is active, I get the same answer as before there were active routes.

## Other rules that a user would notice
- A count of 0 gives no routes, and is never refused, even if the ends aren't connected or one is down. Each route in service is then broken or given up.
- If several sets of routes or several bottlenecks are equally good, which one is returned isn't promised, but the same arguments always give the same one.
- With node separation, a bottleneck names an edge only if it joins the two ends directly. With edge separation, it names only edges.
- `shared` lists edges and then nodes, each in order of their numbers. With edge separation, a node where routes meet isn't marked.
- In the overlap, a shared edge weighs as much as a shared node.
- A broken route names only parts that the outage lists, and those may include its ends. An edge isn't named just because one of its nodes is down.
- If a request has several faults, the error is for the first of these: its ends or a negative count, the outage in the order given, the number of routes in service, those routes in order, and a count that's too high.
