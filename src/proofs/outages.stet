// Why an answer for what's left of a graph is an answer for the graph and its outage.

part of outages

pub spec data Outage { graph: Graph, parts: List<Part>, down: Set<Part> }

// `up` is what the outage leaves of its graph.
pub spec fn Outage.leaves(self, up: Graph) -> Bool {
  is_left_of(@graph, @down, up) and every part: Part { @down.has(part) == @parts.has(part) }
}

proof fn same_route(outage: Outage, up: Graph, request: Request, route: Route) {
  require outage.leaves(up) and request.from != request.to
  claim is_route(up, request, route) == is_route_up(outage.graph, request, outage.parts, route)

  if is_route(up, request, route) {
    prove every i, edge in route.edges {
      route.nodes[i] != route.nodes[i + 1]
        and leads(outage.graph, edge, route.nodes[i], route.nodes[i + 1])
        and not outage.down.has(:edge(edge))
        and not outage.down.has(:node(route.nodes[i]))
        and not outage.down.has(:node(route.nodes[i + 1]))
    }
  }

  if is_route_up(outage.graph, request, outage.parts, route) {
    prove every node in route.nodes {
      passes(route, :node(node)) and not outage.down.has(:node(node))
    }

    prove every edge in route.edges {
      passes(route, :edge(edge)) and not outage.down.has(:edge(edge))
    }
  }
}

// What's left has just the routes that are up, and they cost and share what they did.
pub proof fn same_routes(outage: Outage, up: Graph, request: Request) {
  require outage.leaves(up) and request.from != request.to
  claim every route: Route {
    is_route(up, request, route) == is_route_up(outage.graph, request, outage.parts, route)
  } by {
    same_route(outage, up, request, route)
  }

  claim every route: Route { true_cost(up, route) == true_cost(outage.graph, route) }

  claim every routes: List<Route> { total_cost(up, routes) == total_cost(outage.graph, routes) }

  claim every routes: List<Route> {
    true_overlap(up, request, routes) == true_overlap(outage.graph, request, routes)
  }
}

// A smallest bottleneck has no part that's down, since it would block as much without that.
pub proof fn same_bottleneck(outage: Outage, up: Graph, request: Request, parts: [Part]) {
  require outage.leaves(up) and request.from != request.to and is_bottleneck(up, request, parts)
  require every part in parts { may_be_blamed(up, request, part) }

  // Any list in the code is this short. Without a limit, the proof only holds at a second try.
  require parts.size <= 1 << 48
  require every other: List<Part> {
    if is_bottleneck(up, request, other) { parts.size <= other.size }
  }

  claim blocks_all_up(outage.graph, request, outage.parts, parts)
  claim every part in parts {
    may_be_blamed(outage.graph, request, part) and not outage.parts.has(part)
  }

  claim every other: List<Part> {
    if blocks_all_up(outage.graph, request, outage.parts, other) { parts.size <= other.size }
  } by {
    same_routes(outage, up, request)
    prove is_bottleneck(up, request, other)
  }

  same_routes(outage, up, request)
  still_up = parts.filter(part => not outage.parts.has(part))
  prove is_bottleneck(up, request, still_up)
  prove parts.size <= still_up.size
}
