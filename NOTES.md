# Notes

## Open questions about the spec
There are none.

## Rules that must always hold
1. **Real routes.** Every route that I get leads from my start to my end along real edges, in a direction that they allow, and visits no node twice.
2. **Independence.** Routes that are called independent share nothing of the kind that I forbade, and there are as many as I asked for.
3. **The best answer.** No other set of routes shares less than mine. None that shares as little keeps more of my routes in service, and none that also keeps as many costs less in total. When my active route is kept, only the sets that keep it are compared, even if one part then carries every route. So only an active route can add overlap.
4. **Refusals.** A refusal lists fewer edges or nodes than the count that I asked for, and together they block every route. So I'm never refused when the routes exist. It names nothing twice and is as small as it can be, whatever is in service.
5. **Shared parts.** Every shared part is marked once, and nothing else is.
6. **Outages.** With an outage, these rules hold for the network that's still up. No route that I get uses a part that's down, and a bottleneck names only parts that are up, and blocks every route that's up.
7. **Routes in service.** Every route in service is reported truly, and one that's called kept is returned exactly as I gave it.
8. **The active route.** If I say that my first route in service is active, and the count is 1 or more, it's kept and counts toward my total. There are just two exceptions. If it's broken, it's reported as broken, and no standby becomes active. If I ask for independent routes and no such set includes it, it's reported as given up, in an ordinary plan.
9. **Limits, time and memory.** A graph or a request within README.md's limits is always accepted, even one that can run out of memory, and I get an answer if there's enough. No call takes more time or memory than README.md says. Routes in service that can't be kept even alone, or with just the active route that's being kept, add at most 20 plans between them. Routes that only clash in larger groups may be slow.
10. **Releases.** A separate program that adds the package, and uses any of its calls as README.md shows, can be released.

## Other rules that a user would notice
- A count of 0 gives no routes, and is never refused, even if the ends aren't connected or one is down. Each route in service is then broken or given up.
- If several sets of routes or several bottlenecks are equally good, which one is returned isn't promised.
- A broken route names only parts that the outage lists, and those may include its ends. An edge isn't named just because one of its nodes is down.
- If a request has several faults, the error is for the first of these: its start, its end, ends that are the same, a negative count, the outage in the order given, the number of routes in service, those routes in order, and a count that's too high.
- If a graph has several faulty edges, the error is for the first of them. An edge's nodes are checked before its cost.
