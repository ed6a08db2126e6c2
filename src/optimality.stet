// Checks that no other routes are better than those which the search found.

import ./bounds { Height, holds, lower_bound }
import ./graphs { Graph }
import ./routes { Request, Route }
import ./sharing { no_overlap_is_independence }
import ./terms {
  are_cheapest, are_independent, are_routes, have_true_costs, total_cost, true_overlap,
}

pub fn check_cheapest(graph: Graph, request: Request, routes: [Route], heights: [Height]) -> Bool {
  proved require have_true_costs(graph, routes)
  claim if result { are_cheapest(graph, request, routes) }

  bound = lower_bound(graph, request, heights)
  prove every other: List<Route> {
    if are_routes(graph, request, other) and are_independent(request, other) {
      bound.cost <= total_cost(graph, other)
    }
  } by {
    no_overlap_is_independence(graph, request, other)
  }

  combined_cost(graph, routes) <= bound.cost
}

fn combined_cost(graph: Graph, routes: [Route]) -> i128 {
  claim if have_true_costs(graph, routes) { result == total_cost(graph, routes) }

  routes.sum(route => i128(route.cost))
}
