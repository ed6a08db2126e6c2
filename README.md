# Independent Backup Routes

This package finds several routes between two nodes of a network, so that you have a backup when one of them fails. The routes share no edge, or no intermediate node either, and they cost as little as possible in total. If there aren't enough, it names the bottleneck that prevents it, and can give you the routes that share the least instead. After a failure, it can repair the routes that you already have.

Picking the best route first and a backup second can fail even when a good pair exists, so the package chooses the routes together, by Suurballe's method.

Its answers are proved to be real routes and the best that there are. Its time and memory are only tested. [What's proved and what's tested](#whats-proved-and-whats-tested) has the details.

## Finding routes

Add the package to a program with `stet add DIR net/backup_routes`, where DIR is this folder. Then put this in the program's src/main.stet, and run it with `stet run src/main.stet`. It asks for two routes from node 0 to node 3, and then for three.

```stet
import net/backup_routes { Edge, Graph, Request, independent, least_shared }

fn main() {
  // The cheapest route is 0, 1, 2, 3, and it leaves no way for a backup.
  graph = Graph.new(4, [
    Edge.two_way(0, 1, 1),  // from, to, cost
    Edge.two_way(1, 2, 1),
    Edge.two_way(2, 3, 1),
    Edge.two_way(0, 2, 5),
    Edge.one_way(1, 3, 4),
  ])

  for count in [2, 3] {
    request = Request { from: 0, to: 3, count, separation: :nodes }
    match independent(graph, request) {
      :routes(routes) => for route in routes { Console.print("{route.nodes} costs {route.cost}") }
      :bottleneck(parts) => {
        Console.print("there aren't {count}, since every route needs one of {parts}")
        if least_shared(graph, request) is some(fallback) {
          Console.print("the best {count} share {fallback.shared}")
        }
      }
    }
  }
}
```
```text
[0, 1, 3] costs 5
[0, 2, 3] costs 6
there aren't 3, since every route needs one of [node(1), node(2)]
the best 3 share [edge(0), edge(4), node(1)]
```

demo/main.stet is a longer example, whose nodes have names. You can run it in this folder with `stet run demo/main.stet`.

## The words used here

- A *part* is a node or an edge, and is written `:node(n)` or `:edge(n)`.
- A request's *separation* says which kinds of part are *forbidden*, which means that routes mustn't share them. With `:edges`, routes share no edge, even in opposite directions. With `:nodes`, they share no edge, and no node but the two ends. Routes that share no such part are *independent*.
- A *bottleneck* is a set of parts that together block every route.
- The *overlap* measures how much a set of routes shares. It counts each part of a forbidden kind once for every route beyond the first that uses it, so an edge weighs as much as a node. Three routes on one edge have an overlap of 2 there, and independent routes have none.
- An *outage* is a list of the parts that are *down*. A route that uses one of them is *broken*, and any other is *up*.
- The *routes in service* are those that you already have, and would like to keep. A *listing* is one entry in your list of them, so a route that you give twice has two listings.
- The *active route* is the route in service that carries your traffic, if you name one. The others are its *standbys*.

## The calls

| Call | What it returns |
|-|-|
| `Graph.new(node_count, edges)` | It returns a graph on the nodes `0..node_count`. An edge's number is its index in `edges`. One-way and two-way edges can be mixed, and parallel edges, loops and costs of 0 are fine. |
| `independent(graph, request)` | It returns `:routes`, cheapest first, or else a smallest `:bottleneck`. The bottleneck's size is the most independent routes that there are, so it's empty if the ends aren't connected. |
| `least_shared(graph, request)` | It returns the `routes` that share the least, cheapest first, with the `shared` parts and their `overlap`. It returns none if the ends aren't connected. |
| `replan_independent(graph, request, outage, in_service, first_is_active)` | It returns a `:plan` whose routes are independent, or else a `:bottleneck`. |
| `replan_least_shared(graph, request, outage, in_service, first_is_active)` | It returns a plan whose routes may share, or none if the ends aren't connected. |
| `route.uses(part)` | It returns whether the route passes that part. A route also has `nodes`, `edges` and a `cost`. |

`least_shared` makes the overlap as small as it can, whatever the cost, and then takes the cheapest routes. They may not be spread evenly, and some may be identical.

The two replanning calls are for [repairing after a failure](#repairing-after-a-failure). You can leave out any of their last three arguments.

### Limits and errors

- Costs are whole numbers, so scale fractions up. They can't be negative, and all of a graph's together have to fit in an Int. A graph has at most 2^29 nodes and 2^29 edges. `Graph.new` fails with a `GraphError` otherwise, or if an edge names a node that isn't there.
- A call fails with a `RequestError` if an end isn't in the graph, the ends are the same node, or the count is negative. `least_shared` and `replan_least_shared` also fail for a count over 2^29.
- Whatever the count, replanning fails with a `ReplanError` in three cases.
  - The outage names a part that isn't in the graph (`:no_such_part(part)`).
  - More than 8 routes are in service (`:too_many_in_service`).
  - A listing wouldn't be a route even with everything up (`:invalid_route(position)`, for the first such listing).

**Limit a count or a `node_count` that comes from outside.** A call that runs out of memory can stop the program, and the limits of 2^29 allow for tens of gigabytes or more. [Memory](#memory) says how much to allow.

## Repairing after a failure

`replan_independent` and `replan_least_shared` take an outage, routes in service, or both. The graph stays as it is, so nothing is renumbered. This is demo/repair.stet:

```stet
import net/backup_routes { Edge, Graph, Request, replan_independent }

fn main() {
  graph = Graph.new(4, [
    Edge.two_way(0, 1, 1),
    Edge.two_way(1, 2, 1),
    Edge.two_way(2, 3, 1),
    Edge.two_way(0, 2, 5),
    Edge.one_way(1, 3, 4),
    Edge.two_way(0, 3, 20),
  ])

  // Edge 4 has failed. A fresh plan would move the surviving route too, onto edges 0, 1 and 2.
  request = Request { from: 0, to: 3, count: 2, separation: :nodes }
  in_service: List<List<Int>> = [[0, 4], [3, 2]]
  match replan_independent(graph, request, outage: [:edge(4)], in_service: in_service) {
    :plan(plan) => {
      for position, edges in in_service {
        match plan.fates[position] {
          :kept(index) => Console.print("{edges} stays, as route {index}")
          :broken(parts) => Console.print("{edges} is broken by {parts}")
          :given_up => Console.print("take down {edges}")
        }
      }

      for index in plan.new_routes {
        route = plan.routes[index]
        Console.print("set up {route.edges}, which costs {route.cost}")
      }
    }
    :bottleneck(parts) => Console.print("every route that's up needs one of {parts}")
  }
}
```
```text
[0, 4] is broken by [edge(4)]
[3, 2] stays, as route 0
set up [5], which costs 20
```

- The outage lists nodes and edges that are down, and may repeat them. No route uses one, whatever the separation and even if it has to share. A bottleneck is a smallest one for the routes that are up, and names only parts that are up. If an end is down, the ends aren't connected.
- At most 8 routes can be in service, each given as its edges' numbers from your start to your end. They may share parts, be identical or outnumber your count, which is the total that you want afterwards.
- The least overlap comes first, then keeping the most routes in service, and then the least total cost. So with no active route, routes in service never cause a refusal or add overlap, but one that's up may be given up if it's in the way. Each listing needs a route of its own, and of identical ones the earlier are kept first.

A `Plan` has `routes`, `shared` and `overlap`, as the answer from `least_shared` does, and they cover kept and new routes alike. `new_routes` has the indexes of the new ones. `fates` says what becomes of each listing, in your order.
- `:kept(index)` means that it stays, as `routes[index]`.
- `:broken(parts)` names its edges that are down, and then its nodes.
- `:given_up` means that it's up, but the plan has no route for this listing.

## Leaving the active route where it is

If your first route in service carries the traffic, pass `first_is_active: true` to either call. This is demo/active.stet:

```stet
import net/backup_routes { Edge, Graph, Request, replan_least_shared }

fn main() {
  graph = Graph.new(4, [
    Edge.two_way(0, 1, 1),
    Edge.two_way(1, 2, 1),
    Edge.two_way(2, 3, 1),
    Edge.two_way(0, 2, 5),
    Edge.one_way(1, 3, 4),
    Edge.two_way(0, 3, 20),
  ])

  // The traffic is on the first route, and its standby has failed. With no active route, the plan
  // would move the traffic, since [0, 4] and [3, 2] share nothing.
  request = Request { from: 0, to: 3, count: 2, separation: :nodes }
  in_service: List<List<Int>> = [[0, 1, 2], [5]]
  plan = replan_least_shared(graph, request, [:edge(5)], in_service, first_is_active: true) else {
    Console.print("no route is up")
    return
  }

  match plan.fates[0] {
    :kept(index) => Console.print("the traffic stays on {plan.routes[index].edges}")
    :broken(_) | :given_up => Console.print("move the traffic to {plan.routes[0].edges}")
  }

  for index in plan.new_routes { Console.print("set up {plan.routes[index].edges}") }
  Console.print("the routes share {plan.shared}")
}
```
```text
the traffic stays on [0, 1, 2]
set up [0, 4]
the routes share [edge(0), node(1)]
```

- Keeping the active route comes before keeping the most routes and before the cost. With `replan_least_shared`, it comes before the overlap too. Among the answers that keep it, the usual order applies.
- It counts toward your total. Routes still come cheapest first, so it needn't be route 0.
- **Check `fates[0]`, since there are two cases where it can't be kept.** In both, you get the answer that you would with no active route.
  - The outage breaks it. It's reported as `:broken`, and no standby becomes active in its place. To protect a survivor, list it first.
  - You call `replan_independent`, and there are enough independent routes, but no set of them includes it. It's then `:given_up`, since an active route never causes a refusal. To leave the traffic where it is, call `replan_least_shared` or ask for fewer routes.
- With a count of 0 or nothing in service, `first_is_active` changes nothing.

### One failure may take out every route

**Around an active route, `replan_least_shared` may put every route on the same edge or node, even where it could be avoided.** If that part fails, you lose the traffic and all of its standbys at once. The plan has the least overlap, then keeps the most, and then costs the least, and surviving a failure is no part of that order.

To tell, look for a part in `plan.shared` that every route uses. This is demo/weak_spot.stet:

```stet
import net/backup_routes { Edge, Graph, Request, replan_least_shared }

fn main() {
  graph = Graph.new(4, [
    Edge.two_way(0, 1, 1),
    Edge.two_way(1, 2, 1),
    Edge.two_way(2, 3, 1),
    Edge.two_way(0, 2, 5),
    Edge.one_way(1, 3, 4),
    Edge.one_way(1, 3, 4),
  ])

  // Taking [3, 2] in place of [0, 5] would avoid edge 0 with no more overlap, but it costs 1 more.
  request = Request { from: 0, to: 3, count: 3, separation: :edges }
  plan = replan_least_shared(graph, request, [], [[0, 1, 2]], first_is_active: true) else return
  for route in plan.routes { Console.print("{route.edges} costs {route.cost}") }
  Console.print("the routes share {plan.shared}, for an overlap of {plan.overlap}")

  for part in plan.shared {
    if plan.routes.all(route => route.uses(part)) { Console.print("{part} carries every route") }
  }
}
```
```text
[0, 1, 2] costs 3
[0, 5] costs 5
[0, 4] costs 5
the routes share [edge(0)], for an overlap of 2
edge(0) carries every route
```

That check is for two routes or more, and finds parts of the kind that you keep apart. With `separation: :edges`, try the nodes along one route in the same way.

## Time

### Finding routes

A call takes about one shortest-path search for each route, and each search may cover the whole graph, even if the ends are close. On a grid of a million edges, a pair of routes from corner to corner takes about half a second and 250 MB (test/large.stet), and 100 routes from `least_shared` take half a minute.

A refusal takes a search for each part of its bottleneck. One of 20,000 parts can take 25 seconds, on a graph of only 40,000 edges.

### A repair that keeps every route that's up

**This usually takes up to twice as long as a fresh plan,** which is one with nothing in service. Replanning first makes a fresh plan around the outage, on a copy of the graph, and a refusal ends there. It then makes one more plan, for just the new routes. Repairing one of 8 routes across a million edges takes 2.1 seconds, where a fresh plan takes 1.8.

The second plan's searches can be longer than the first's. It's much slower if the fresh routes lie close to the ends, and the kept ones force many new routes far across a large graph. With one kept route that blocks 20 short ones, finding 19 more across a million edges takes 4.3 seconds, where a fresh plan takes 0.2.

### A repair that gives up routes

**This can take hundreds of times as long as a fresh plan, or more.** Replanning makes a plan for each subset of the routes that are up, from the largest down. It skips subsets that share too much among themselves, outnumber your count, or are smaller than one that can be kept. **Each of those plans may search the whole graph for each new route,** even if the fresh plan didn't.

| With 8 routes in service | Plans in all | Plans around an active route |
|-|-|-|
| One route is given up. | 10 | 11 |
| At worst, each route can be kept alone, but few of them together. | 264 | 147 |

On 100,000 edges, the worst case has taken from 8 seconds to half a minute, where a fresh plan took from 0.02 to 0.2. On a million edges, expect minutes.

An active route makes the worst case a little over half as long, and adds no time if every route that's up can be kept at the least overlap. Otherwise it can bring on the worst case, even where the same request with no active route is quick, since other subsets have to be tried.

Some routes can't be kept even alone, or even with just the active route that's being kept. Those add at most 20 plans between them. Replanning looks for them once about 9 subsets have failed, which takes up to 8 plans even if there are none. On 100,000 edges, giving up 8 such routes takes 0.7 seconds, where giving up one takes 0.3 and a fresh plan takes 0.04.

## Memory

Allow 2 MB and the sum of these amounts. That covers the graph and any one of the four calls that find routes, however the nodes are numbered.
- 250 bytes for every node, even one with no edges.
- 300 bytes for every edge.
- 100 bytes for every part in the outage.
- 400 bytes for every route that you ask for or have in service, and 200 bytes for every step along one. A replan holds the fresh plan and others that it tries, so count the steps of the longest. Independent routes have no more steps between them than the graph has edges, but shared ones can each have a step for every node.

## Showing that your own code never panics

No call panics, but **a module that's marked `must not panic` can't be released if it makes any of the four calls that find routes.** That line counts every `panic` and guard in the package, even though they're proved never to fail.

Write `claim never panics` in your own function instead. Your release then proves it from the package's claims, along with all else that the function does. The module can still be marked `must only panic explicitly`. This is demo/no_panic.stet:

```stet
must only panic explicitly

import net/backup_routes {
  Edge, Graph, Request, independent, least_shared, replan_independent, replan_least_shared,
}

// Which of the four calls find routes. A request that makes no sense fails, which isn't a panic.
fn answers(graph: Graph, request: Request, in_service: [List<Int>]) -> List<Bool> {
  claim never panics

  [
    independent(graph, request) is :routes(_),
    least_shared(graph, request) is not none,
    replan_independent(graph, request, [:edge(0)], in_service) is :plan(_),
    replan_least_shared(graph, request, [:edge(0)], in_service) is not none,
  ]
}

fn main() {
  graph = Graph.new(2, [Edge.two_way(0, 1, 1), Edge.two_way(0, 1, 2)])
  for to in [1, 7] {
    found = answers(graph, Request { from: 0, to, count: 2, separation: :edges }, [[1]]) catch e {
      Console.print("refused: {e}")
      continue
    }

    Console.print("{found}")
  }
}
```
```text
[true, true, false, true]
refused: node 7 isn't in the graph
```

## What's proved and what's tested

### Proved for every graph and request

The claims are on the four calls in backup_routes.stet and on `Graph.new` and `route.uses`, and the calls' terms are defined in src/terms.stet.
- Every call ends, and none panics or overflows. A call fails only for the reasons under [Limits and errors](#limits-and-errors), and its error gives a true one. So any other request gets an answer.
- `Graph.new` accepts exactly the graphs within those limits, and its error gives a true reason too. A graph holds exactly the edges that you gave it.
- There are as many routes as you asked for, cheapest first. Each leads from your start to your end along the graph's edges, visits no node twice, and states its true cost.
- Routes from `independent` share nothing of the forbidden kind, and no other such set costs less in total.
- A bottleneck has fewer parts than your count, and together they block every route. So the routes that you asked for don't exist.
- A bottleneck names each part once, and only parts of a forbidden kind that are in the graph. With `:nodes`, an edge in it joins the two ends.
- A bottleneck's size is the most independent routes that there are, and no smaller set of parts of a forbidden kind blocks every route. With `:edges` that compares only edges, so one node may still block every route.
- No set of routes has less overlap than those from `least_shared`, and none with as little costs less. It only returns none if you ask for a route and there's none at all.
- `shared` has every part of a forbidden kind that's used by more than one of the routes, and no other. It lists each once, edges and then nodes, in order of their numbers. `overlap` is counted right.
- `route.uses` is true of the route's own nodes and edges, and no others.

### Also proved for replanning

- A plan has as many routes as you asked for, cheapest first. Each is a real route with its true cost, and uses no part that's down. `shared` and `overlap` are right, and routes from `replan_independent` share nothing of the forbidden kind.
- No other set of routes that are up has less overlap than a plan. None with as little keeps more of your routes in service, and none that also keeps as many costs less. If your active route is kept, the plan is compared only with the sets that keep it.
- For a count of 1 or more, `replan_least_shared` keeps an active route unless it's broken. `replan_independent` keeps it if any set of that many independent routes that are up includes it. Otherwise it isn't kept, even if it's up.
- Each route in service is reported truly, and `new_routes` has just the plan's routes that aren't kept ones.
  - A kept route is in the plan, edge for edge. Identical listings each need a route of their own, and the earlier ones are kept first.
  - A broken route names just its parts that are down, each once and in order.
  - A route that's given up is up. It isn't in the plan, unless it's kept there for an earlier, identical listing.
- `replan_independent` only refuses if too few independent routes are up. Its bottleneck has fewer parts than your count, names each once and only if it's up, and blocks every route that's up. No smaller set of parts of a forbidden kind does.
- `replan_least_shared` only returns none if you ask for a route and none is up.

### Where the proofs stop

The proofs don't say how much time or memory a call takes, and a call can still run out of memory. They also take the claims of Stet's standard library and its `big` package as given.

### Also checked on every call

`independent` and `least_shared` check the routes that they return, in linear time, and that a bottleneck has fewer parts than your count. Those checks are proved never to fail. They remain so that a change to the search that hasn't been proved yet panics instead of returning routes that are invalid or not the best. Replanning checks each search in the same way, but not how it applies the outage, chooses what to keep or reports it.

### Only tested

- If `least_shared` returns two routes or more, no one part of a forbidden kind takes them all out, unless there's no way around that part. A plan that keeps an active route doesn't promise this.
- The same arguments always give the same answer. With no outage and nothing in service, replanning gives the very routes or bottleneck that planning does.
- Where several plans are equally good, replanning picks the ones that tests/ties.tests records. Where an active route can't be kept, or there's nothing to keep, the answer is the very one that you'd get with none.
- If you put the routes from `replan_least_shared` in service and ask again, with the same outage and no active route, it sets up nothing new.
- `Edge.one_way` and `Edge.two_way` keep what they're given, and each error's text gives its reason.
- A separate program that adds the package can be released. slow/releases.sh tries each example here, and each call by itself. It takes about ten minutes, so `stet test --scripts` leaves it out. That only runs the first example in a separate program, and looks for the kind of proof that has stopped a release before.
- The four calls stay within the memory above on the inputs in test/memory.stet, which have up to ten million nodes.
- Each call in test/large.stet, on graphs of up to a million edges, finishes within 20 seconds. With 8 routes in service there, a refusal or a plan that keeps all that are up, with or without an active one, takes at most 6 times as long as a fresh plan.
- Routes that can't be kept even alone add at most the work of 20 plans, on drawn networks. In test/large.stet, giving up 7 or 8 of them takes at most 4 times as long as giving up one route. The worst cases of 264 and 147 plans are counted from the code, and aren't tested.

The tests also compare the package with a model that tries every set of routes on small graphs, and with another flow solver on larger ones, with up to 500 routes and costs up to the limit. Those don't use src/terms.stet, so they're a check on its definitions too.
