// Checks that the routes which the search found are real. It trusts nothing about the search.

import ./graphs { Graph }
import ./routes { Request, Route }
import ./terms { are_routes, has_no_repeats, have_true_costs, is_route, true_cost }

pub fn are_valid(graph: Graph, request: Request, routes: [Route]) -> Bool {
  claim never panics
  claim terminates
  claim result == (are_routes(graph, request, routes) and have_true_costs(graph, routes))

  routes.size == request.count and routes.all(route => is_valid(graph, request, route))
}

fn is_valid(graph: Graph, request: Request, route: Route) -> Bool {
  claim never panics
  claim terminates
  claim result == (is_route(graph, request, route) and route.cost == true_cost(graph, route))

  if route.nodes.size != route.edges.size + 1 { return false }
  if route.nodes[0] != request.from or route.nodes[route.edges.size] != request.to { return false }

  var cost: i128 = 0
  for at, number in route.edges {
    edge = graph.edges.get(number) else return false
    (from, to) = (route.nodes[at], route.nodes[at + 1])
    is_forward = edge.from == from and edge.to == to
    is_backward = edge.from == to and edge.to == from and edge.direction == :two_way
    if not (is_forward or is_backward) { return false }
    cost += edge.cost
  }

  cost == route.cost and are_all_different(route.nodes)
}

fn are_all_different(nodes: [Int]) -> Bool {
  claim never panics
  claim terminates
  claim result == has_no_repeats(nodes)

  var seen = Set<Int>()
  for at, node in nodes {
    invariant has_no_repeats(nodes[..at])
      and every other: Int { seen.has(other) == nodes[..at].has(other) }

    if seen.has(node) { return false }
    seen.add(node)
  }

  true
}
