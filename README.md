# Independent Backup Routes

Finds several routes between two nodes that share no edge or no intermediate node, at the least combined cost, or names the bottleneck that prevents it. Picking the best route first and a backup second can fail even when a good pair exists, so this package chooses the routes together, by Suurballe's method.

Add it to a program with `stet add DIR net/backup_routes`, where DIR is this folder.

```stet
import net/backup_routes { Edge, Graph, Request, independent, least_shared }

fn main() {
  // The cheapest route is 0, 1, 2, 3, and it leaves no way for a backup.
  graph = Graph.new(4, [
    Edge.two_way(0, 1, 1),  // from, to, cost
    Edge.two_way(1, 2, 1),
    Edge.two_way(2, 3, 1),
    Edge.two_way(0, 2, 5),
    Edge.one_way(1, 3, 4),
  ])

  for count in [2, 3] {
    request = Request { from: 0, to: 3, count, separation: :nodes }
    match independent(graph, request) {
      :routes(routes) => for route in routes { Console.print("{route.nodes} costs {route.cost}") }
      :bottleneck(parts) => {
        Console.print("there aren't {count}, since every route needs one of {parts}")
        if least_shared(graph, request) is some(fallback) {
          Console.print("the best {count} share {fallback.shared}")
        }
      }
    }
  }
}
```
```text
[0, 1, 3] costs 5
[0, 2, 3] costs 6
there aren't 3, since every route needs one of [node(1), node(2)]
the best 3 share [edge(0), edge(4), node(1)]
```

demo/main.stet is a longer example, whose nodes have names.

## The calls

| Call | What it returns |
|-|-|
| `Graph.new(node_count, edges)` | A graph on the nodes `0..node_count`. An edge's number is its index in `edges`. One-way and two-way edges can be mixed, and parallel edges, loops and costs of 0 are fine. |
| `independent(graph, request)` | `:routes`, cheapest first, or else `:bottleneck`, with a smallest set of parts that block every route. Its size is the most independent routes that there are, so it's empty if the ends aren't connected. |
| `least_shared(graph, request)` | The `routes` that share the least, cheapest first, with the `shared` parts and their `overlap`. It's none if the ends aren't connected. |
| `route.uses(part)` | Whether a route passes a part, which is a `:node(n)` or an `:edge(n)`. A route also has `nodes`, `edges` and a `cost`. |

- With `separation: :edges`, routes share no edge, even in opposite directions. With `:nodes`, they share no edge and no node but the two ends.
- The *overlap* counts each part of a forbidden kind once for every route beyond the first that uses it. `least_shared` makes that as small as it can, whatever the cost, and then takes the cheapest. Some of its routes may be identical.
- Costs are whole numbers, so scale fractions up. They can't be negative, and all of a graph's together have to fit in an Int. A graph has at most 2^29 nodes and 2^29 edges. `Graph.new` fails with a `GraphError` otherwise, or if an edge names a node that isn't there.
- A call fails with a `RequestError` if an end isn't in the graph, the ends are the same node, or the count is negative. `least_shared` holds every route in memory, so limit a count that comes from outside. It fails for one over 2^29.

A call takes about one shortest-path search for each route. On a grid of a million edges, a pair of routes from corner to corner takes about half a second and 250 MB (test/large.stet).

## How far to trust it

**Checked on every call, by checks that are proved.** The search itself isn't proved. Each call checks its answer in linear time, and would panic before it returned a wrong one. It's proved that whatever is returned keeps these rules, whose terms are defined in src/terms.stet:
- There are as many routes as you asked for. Each leads from your start to your end along the graph's edges, visits no node twice, and states its true cost.
- Routes from `independent` share nothing of the forbidden kind, and no other such set costs less in total.
- A bottleneck has fewer parts than your count, and together they block every route. So the routes that you asked for don't exist.
- No set of routes has less overlap than those from `least_shared`, and none with as little costs less. It only returns none if there's no route at all.

**Proved outright.** `shared` has every part of a forbidden kind that's used by more than one of the routes and no other, and `overlap` is counted right. A call fails with a `RequestError` only for the reasons above. A graph holds exactly the edges that you gave it.

**Only tested.** That a call finishes without a panic, that the cheapest route is listed first, that a bottleneck is as small as possible, `route.uses`, and which graphs are refused. The tests compare the package with a model that tries every set of routes on small graphs, and with another flow solver on larger ones.
