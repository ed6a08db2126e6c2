# Notes

## Open questions about the spec
- **How few are "a few plans" for a route that can't be kept even alone?** Trying each route alone costs about a fresh plan, which would slow the ordinary repair that gives up one route. So that waits until about 9 subsets have failed. Such routes then add at most 20 plans between them, but just one of them can add 8, or most of the 20 if other routes clash too. A repair that gives up two routes or more for clashing in groups may take up to 8 plans more than it used to. Should they be tried sooner, at that cost to ordinary repairs?

## Rules that must always hold
1. Every route that I get leads from my start to my end along real edges, in a direction that they allow, and visits no node twice.
2. Routes that are called independent share nothing of the kind that I forbade, and there are as many as I asked for.
3. No other such set of routes costs less in total.
4. A refusal lists fewer edges or nodes than the count that I asked for, and together they block every route. So I'm never refused when the routes exist.
5. When I accept sharing, no other set of routes shares less, and none that shares as little costs less.
6. Every shared part is marked, and nothing else is.
7. A graph or a request within the limits that README.md gives is always accepted, and I get an answer, given enough memory.
8. A refusal is as small as it can be, and neither it nor the shared parts name anything twice.
9. With an outage, those rules hold for the network that's still up. No route that I get uses a part that's down, and a bottleneck names only parts that are up, and blocks every route that's up.
10. With routes in service, keeping them comes before the cost in rules 3 and 5. No other set that shares as little keeps more of my routes, and none that also keeps as many costs less. They never cause a refusal or enlarge a bottleneck, and only an active one can add overlap.
11. A route that's called kept is returned exactly as I gave it, and every route in service is reported truly.
12. If I say that my first route in service is active, and the count is 1 or more, it's kept and counts toward my total. The only exceptions are that it's broken, or that I ask for independent routes and no such set includes it.
13. When my active route is kept, rules 3, 5 and 10 compare only the answers that keep it. Of those, none shares less than mine, none that shares as little keeps more of my routes, and none that also keeps as many costs less.
14. If I don't say that a route is active, I get the same answer as before there were active routes.
15. A separate program that adds the package, and uses any of its calls as README.md shows, can be released.
16. No call takes more time or memory than README.md says.
17. A route in service that can't be kept even alone, or with just the active route that's being kept, adds a few plans at most, and doesn't double the time. Routes that only clash in larger groups may be slow.
18. A change for speed leaves every answer as it was, ties included, and ordinary plans and repairs no slower.
19. An active route that no independent set includes is given up by `replan_independent`, and reported so. There's no other kind of answer for it.
20. A broken active route is reported as broken, and no standby becomes active. I can list a survivor first.
21. Around an active route, the order in rule 13 holds even if one part then carries every route.
22. The limits on counts and sizes are those in README.md, even though a call within them can run out of memory.

## Other rules that a user would notice
- A count of 0 gives no routes, and is never refused, even if the ends aren't connected or one is down. Each route in service is then broken or given up.
- If several sets of routes or several bottlenecks are equally good, which one is returned isn't promised, but the same arguments always give the same one.
- With node separation, a bottleneck names an edge only if it joins the two ends directly. With edge separation, it names only edges.
- `shared` lists edges and then nodes, each in order of their numbers. With edge separation, a node where routes meet isn't marked.
- In the overlap, a shared edge weighs as much as a shared node.
- A broken route names only parts that the outage lists, and those may include its ends. An edge isn't named just because one of its nodes is down.
- If a request has several faults, the error is for the first of these: its ends or a negative count, the outage in the order given, the number of routes in service, those routes in order, and a count that's too high.
