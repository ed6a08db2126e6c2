// Facts about one route, whatever others there are.

import ../graphs { Graph }
import ../routes { Request, Route }
import ../terms { edge_cost, is_route }
import ./sums { is_selection, sum_of_selection }

// A route that repeats no node can't repeat an edge either.
pub proof fn route_is_selection(graph: Graph, request: Request, route: Route) {
  require is_route(graph, request, route) and 0 <= request.from < graph.node_count
  claim is_selection(route.edges, graph.edges.size) and is_selection(route.nodes, graph.node_count)
}

// From a given start, a route's edges settle its nodes.
pub proof fn edges_settle_nodes(graph: Graph, request: Request, a: Route, b: Route) {
  require is_route(graph, request, a) and is_route(graph, request, b) and a.edges == b.edges
  claim a.nodes == b.nodes
}

// Edges that are all different cost no more than the whole graph.
pub proof fn selection_costs_less(graph: Graph, edges: [Int]) {
  require is_selection(edges, graph.edges.size)
  claim 0 <= edges.sum(edge => edge_cost(graph, edge)) <= graph.total_cost

  sum_of_selection(graph.edges.size, edges, edge => edge_cost(graph, edge))
}
