// The terms that the package's claims are written in. None of this is compiled, and it calls none
// of the code that it judges.

import ./graphs { Graph }
import ./plans { Fate, Plan }
import ./routes { Part, ReplanError, Request, RequestError, Route }

// The ends are two different nodes of the graph, and the count isn't negative.
pub spec fn makes_sense(graph: Graph, request: Request) -> Bool {
  0 <= request.from < graph.node_count
    and 0 <= request.to < graph.node_count
    and request.from != request.to
    and request.count >= 0
}

pub spec fn is_true_of(error: RequestError, graph: Graph, request: Request) -> Bool {
  match error {
    :no_such_node(node) =>
      (node == request.from or node == request.to) and not 0 <= node < graph.node_count
    :same_ends => request.from == request.to
    :negative_count => request.count < 0
    :count_too_high => request.count > 1 << 29
  }
}

// The edge with this number can be crossed from one node to the other.
pub spec fn leads(graph: Graph, number: Int, from: Int, to: Int) -> Bool {
  graph.edges.get(number) is some(edge)
    and ((edge.from == from and edge.to == to)
      or (edge.direction == :two_way and edge.from == to and edge.to == from))
}

// It leads from one end to the other along the graph's edges, and visits no node twice.
pub spec fn is_route(graph: Graph, request: Request, route: Route) -> Bool {
  route.nodes.size == route.edges.size + 1
    and route.nodes[0] == request.from
    and route.nodes[route.edges.size] == request.to
    and (every i, edge in route.edges { leads(graph, edge, route.nodes[i], route.nodes[i + 1]) })
    and has_no_repeats(route.nodes)
}

pub spec fn has_no_repeats(numbers: [Int]) -> Bool {
  every j in 0..numbers.size {
    every i in 0..j { numbers[i] != numbers[j] }
  }
}

// These are as many routes as were asked for.
pub spec fn are_routes(graph: Graph, request: Request, routes: [Route]) -> Bool {
  routes.size == request.count and every route in routes { is_route(graph, request, route) }
}

pub spec fn edge_cost(graph: Graph, number: Int) -> Int {
  if graph.edges.get(number) is some(edge) { edge.cost } else { 0 }
}

// What a route's edges cost, whatever its `cost` says.
pub spec fn true_cost(graph: Graph, route: Route) -> Int {
  route.edges.sum(edge => edge_cost(graph, edge))
}

pub spec fn total_cost(graph: Graph, routes: [Route]) -> Int {
  routes.sum(route => true_cost(graph, route))
}

pub spec fn have_true_costs(graph: Graph, routes: [Route]) -> Bool {
  every route in routes { route.cost == true_cost(graph, route) }
}

pub spec fn are_cheapest_first(routes: [Route]) -> Bool {
  every j in 0..routes.size {
    every i in 0..j { routes[i].cost <= routes[j].cost }
  }
}

pub spec fn passes(route: Route, part: Part) -> Bool {
  match part {
    :node(node) => route.nodes.has(node)
    :edge(edge) => route.edges.has(edge)
  }
}

pub spec fn is_forbidden_node(request: Request, node: Int) -> Bool {
  request.separation == :nodes and node != request.from and node != request.to
}

// The part is of a kind that routes mustn't share.
pub spec fn is_forbidden(request: Request, part: Part) -> Bool {
  match part {
    :node(node) => is_forbidden_node(request, node)
    :edge(_) => true
  }
}

pub spec fn share_nothing(request: Request, a: Route, b: Route) -> Bool {
  (every edge in a.edges { not b.edges.has(edge) })
    and every node in a.nodes { not (b.nodes.has(node) and is_forbidden_node(request, node)) }
}

pub spec fn are_independent(request: Request, routes: [Route]) -> Bool {
  every j in 0..routes.size {
    every i in 0..j { share_nothing(request, routes[i], routes[j]) }
  }
}

// These parts are all of a forbidden kind, and no route avoids them.
pub spec fn is_bottleneck(graph: Graph, request: Request, parts: [Part]) -> Bool {
  (every part in parts { is_forbidden(request, part) }) and every route: Route {
    if is_route(graph, request, route) {
      any part in parts { passes(route, part) }
    }
  }
}

pub spec fn names_each_once(parts: [Part]) -> Bool {
  every j in 0..parts.size {
    every i in 0..j { parts[i] != parts[j] }
  }
}

// The part is in the graph. If it's an edge and nodes are kept apart, it joins the two ends.
pub spec fn may_be_blamed(graph: Graph, request: Request, part: Part) -> Bool {
  match part {
    :node(node) => 0 <= node < graph.node_count
    :edge(edge) => 0 <= edge < graph.edges.size
      and (request.separation == :edges or leads(graph, edge, request.from, request.to))
  }
}

// There are this many independent routes between the request's ends.
pub spec fn has_independent_routes(graph: Graph, request: Request, count: Int) -> Bool {
  any routes: List<Route> {
    routes.size == count
      and (every route in routes { is_route(graph, request, route) })
      and are_independent(request, routes)
  }
}

pub spec fn edge_users(routes: [Route], edge: Int) -> Int {
  routes.count(route => route.edges.has(edge))
}

pub spec fn node_users(routes: [Route], node: Int) -> Int {
  routes.count(route => route.nodes.has(node))
}

// More than one of the routes uses this part, and it's of a forbidden kind.
pub spec fn is_shared(request: Request, routes: [Route], part: Part) -> Bool {
  match part {
    :node(node) => is_forbidden_node(request, node) and node_users(routes, node) > 1
    :edge(edge) => edge_users(routes, edge) > 1
  }
}

// Edges come before nodes, and each kind is in order of its numbers. So no part is there twice.
pub spec fn are_in_order(parts: [Part]) -> Bool {
  every j in 0..parts.size {
    every i in 0..j { comes_before(parts[i], parts[j]) }
  }
}

spec fn comes_before(a: Part, b: Part) -> Bool {
  match (a, b) {
    (:edge(first), :edge(second)) | (:node(first), :node(second)) => first < second
    (:edge(_), :node(_)) => true
    (:node(_), :edge(_)) => false
  }
}

pub spec fn edge_overlap(routes: [Route], edge: Int) -> Int { max(edge_users(routes, edge) - 1, 0) }

pub spec fn node_overlap(request: Request, routes: [Route], node: Int) -> Int {
  if is_forbidden_node(request, node) { max(node_users(routes, node) - 1, 0) } else { 0 }
}

// Each part of a forbidden kind counts once for every route beyond the first that uses it.
pub spec fn true_overlap(graph: Graph, request: Request, routes: [Route]) -> Int {
  range_list(0, graph.edges.size).sum(edge => edge_overlap(routes, edge))
    + range_list(0, graph.node_count).sum(node => node_overlap(request, routes, node))
}

// No independent routes cost less in total than these.
pub spec fn are_cheapest(graph: Graph, request: Request, routes: [Route]) -> Bool {
  every other: List<Route> {
    if are_routes(graph, request, other) and are_independent(request, other) {
      total_cost(graph, routes) <= total_cost(graph, other)
    }
  }
}

// No other routes have less overlap than these, and none that have as little cost less in total.
pub spec fn are_least_shared(graph: Graph, request: Request, routes: [Route]) -> Bool {
  every other: List<Route> {
    if are_routes(graph, request, other) { is_no_worse(graph, request, routes, other) }
  }
}

pub spec fn is_no_worse(graph: Graph, request: Request, routes: [Route], other: [Route]) -> Bool {
  (ours, theirs) = (true_overlap(graph, request, routes), true_overlap(graph, request, other))
  ours < theirs or (ours == theirs and total_cost(graph, routes) <= total_cost(graph, other))
}

// How many of the routes take just these edges.
pub spec fn copies_of(routes: [Route], edges: List<Int>) -> Int {
  routes.count(route => route.edges == edges)
}

pub spec fn is_in_graph(graph: Graph, part: Part) -> Bool {
  match part {
    :node(node) => 0 <= node < graph.node_count
    :edge(edge) => 0 <= edge < graph.edges.size
  }
}

// With everything up, there's a route that takes just these edges.
pub spec fn make_a_route(graph: Graph, request: Request, edges: List<Int>) -> Bool {
  any route: Route { is_route(graph, request, route) and route.edges == edges }
}

pub spec fn can_be_replanned(
  graph: Graph,
  request: Request,
  outage: [Part],
  in_service: [List<Int>],
) -> Bool {
  makes_sense(graph, request)
    and (every part in outage { is_in_graph(graph, part) })
    and in_service.size <= 8
    and every edges in in_service { make_a_route(graph, request, edges) }
}

pub spec fn is_first_invalid(
  graph: Graph,
  request: Request,
  in_service: [List<Int>],
  position: Int,
) -> Bool {
  0 <= position < in_service.size
    and not make_a_route(graph, request, in_service[position])
    and every earlier in 0..position { make_a_route(graph, request, in_service[earlier]) }
}

pub spec fn is_true_of_replan(
  error: ReplanError,
  graph: Graph,
  request: Request,
  outage: [Part],
  in_service: [List<Int>],
) -> Bool {
  match error {
    :no_such_part(part) => outage.has(part) and not is_in_graph(graph, part)
    :too_many_in_service => in_service.size > 8
    :invalid_route(position) => is_first_invalid(graph, request, in_service, position)
  }
}

pub spec fn is_up(outage: [Part], route: Route) -> Bool {
  every part in outage { not passes(route, part) }
}

pub spec fn is_route_up(graph: Graph, request: Request, outage: [Part], route: Route) -> Bool {
  is_route(graph, request, route) and is_up(outage, route)
}

// These are as many routes as were asked for, and none uses a part that's down.
pub spec fn are_routes_up(graph: Graph, request: Request, outage: [Part], routes: [Route]) -> Bool {
  routes.size == request.count
    and every route in routes { is_route_up(graph, request, outage, route) }
}

// These parts are all of a forbidden kind, and no route that's up avoids them.
pub spec fn blocks_all_up(graph: Graph, request: Request, outage: [Part], parts: [Part]) -> Bool {
  (every part in parts { is_forbidden(request, part) }) and every route: Route {
    if is_route_up(graph, request, outage, route) {
      any part in parts { passes(route, part) }
    }
  }
}

// How many of the first `count` listings are of these edges.
pub spec fn times_listed(in_service: [List<Int>], count: Int, edges: List<Int>) -> Int {
  range_list(0, count)
    .count(position => in_service.get(position) is some(listed) and listed == edges)
}

// The routes have a copy for this listing, after one for each identical listing before it.
pub spec fn is_kept(in_service: [List<Int>], routes: [Route], position: Int) -> Bool {
  in_service.get(position) is some(edges)
    and times_listed(in_service, position, edges) < copies_of(routes, edges)
}

pub spec fn kept_count(in_service: [List<Int>], routes: [Route]) -> Int {
  range_list(0, in_service.size).count(position => is_kept(in_service, routes, position))
}

// They have less overlap than the other routes, or as little and keep more, or else as many at no
// more cost.
pub spec fn is_no_worse_plan(
  graph: Graph,
  request: Request,
  in_service: [List<Int>],
  routes: [Route],
  other: [Route],
) -> Bool {
  (ours, theirs) = (true_overlap(graph, request, routes), true_overlap(graph, request, other))
  (we_keep, they_keep) = (kept_count(in_service, routes), kept_count(in_service, other))
  ours < theirs
    or (ours == theirs and we_keep > they_keep)
    or (ours == theirs
      and we_keep == they_keep
      and total_cost(graph, routes) <= total_cost(graph, other))
}

pub spec fn are_best_up(
  graph: Graph,
  request: Request,
  outage: [Part],
  in_service: [List<Int>],
  routes: [Route],
) -> Bool {
  every other: List<Route> {
    if are_routes_up(graph, request, outage, other) {
      is_no_worse_plan(graph, request, in_service, routes, other)
    }
  }
}

// They keep the first route in service, and no others that are up and keep it are better.
pub spec fn are_best_keeping_first(
  graph: Graph,
  request: Request,
  outage: [Part],
  in_service: [List<Int>],
  routes: [Route],
) -> Bool {
  is_kept(in_service, routes, 0) and every other: List<Route> {
    if are_routes_up(graph, request, outage, other) and is_kept(in_service, other, 0) {
      is_no_worse_plan(graph, request, in_service, routes, other)
    }
  }
}

// These are just the route's parts that are down, each once and in order.
pub spec fn are_down_on(outage: [Part], route: Route, parts: [Part]) -> Bool {
  are_in_order(parts) and every part: Part {
    parts.has(part) == (outage.has(part) and passes(route, part))
  }
}

// `listed` is the route that was given at this position.
pub spec fn is_true_fate(
  outage: [Part],
  in_service: [List<Int>],
  routes: [Route],
  position: Int,
  listed: Route,
  fate: Fate,
) -> Bool {
  match fate {
    :kept(index) => is_kept(in_service, routes, position)
      and index < routes.size
      and routes[index].edges == listed.edges
    :broken(parts) => parts.size > 0 and are_down_on(outage, listed, parts)
    :given_up => is_up(outage, listed) and not is_kept(in_service, routes, position)
  }
}

pub spec fn has_true_fates(
  graph: Graph,
  request: Request,
  outage: [Part],
  in_service: [List<Int>],
  plan: Plan,
) -> Bool {
  plan.fates.size == in_service.size and every position, fate in plan.fates {
    every listed: Route {
      if is_route(graph, request, listed) and listed.edges == in_service[position] {
        is_true_fate(outage, in_service, plan.routes, position, listed, fate)
      }
    }
  }
}

// Each of the plan's routes is either new, or is kept for just one listing.
pub spec fn accounts_for_each_route(plan: Plan) -> Bool {
  (every j, fate in plan.fates {
    every i in 0..j { not (fate is :kept(_) and plan.fates[i] == fate) }
  })
    and (every j, index in plan.new_routes {
      every i in 0..j { plan.new_routes[i] < index }
    })
    and every index: Size {
      plan.new_routes.has(index) == (index < plan.routes.size and not plan.fates.has(:kept(index)))
    }
}
