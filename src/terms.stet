// The terms that the package's claims are written in. None of this is compiled, and it calls none
// of the code that it judges.

import ./graphs { Graph }
import ./routes { Request, Route }

// The edge with this number can be crossed from one node to the other.
pub spec fn leads(graph: Graph, number: Int, from: Int, to: Int) -> Bool {
  graph.edges.get(number) is some(edge)
    and ((edge.from == from and edge.to == to)
      or (edge.direction == :two_way and edge.from == to and edge.to == from))
}

// It leads from one end to the other along the graph's edges, and visits no node twice.
pub spec fn is_route(graph: Graph, request: Request, route: Route) -> Bool {
  route.nodes.size == route.edges.size + 1
    and route.nodes[0] == request.from
    and route.nodes[route.edges.size] == request.to
    and (every i, edge in route.edges { leads(graph, edge, route.nodes[i], route.nodes[i + 1]) })
    and has_no_repeats(route.nodes)
}

pub spec fn has_no_repeats(numbers: [Int]) -> Bool {
  every j in 0..numbers.size {
    every i in 0..j { numbers[i] != numbers[j] }
  }
}

// These are as many routes as were asked for.
pub spec fn are_routes(graph: Graph, request: Request, routes: [Route]) -> Bool {
  routes.size == request.count and every route in routes { is_route(graph, request, route) }
}

pub spec fn edge_cost(graph: Graph, number: Int) -> Int {
  if graph.edges.get(number) is some(edge) { edge.cost } else { 0 }
}

// What a route's edges cost, whatever its `cost` says.
pub spec fn true_cost(graph: Graph, route: Route) -> Int {
  route.edges.sum(edge => edge_cost(graph, edge))
}

pub spec fn have_true_costs(graph: Graph, routes: [Route]) -> Bool {
  every route in routes { route.cost == true_cost(graph, route) }
}
