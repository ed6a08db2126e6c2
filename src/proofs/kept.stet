// How an answer divides into the routes that are kept, and the rest.

part of kept

spec fn edges_taken(routes: [Route], edges: [Int]) -> Int {
  edges.count(edge => edge_users(routes, edge) > 0)
}

spec fn nodes_taken(request: Request, routes: [Route], nodes: [Int]) -> Int {
  nodes.count(node => is_forbidden_node(request, node) and node_users(routes, node) > 0)
}

// A route adds to the overlap once for each of its parts that the others have taken.
proof fn one_more_route(graph: Graph, request: Request, routes: [Route], route: Route) {
  require is_route(graph, request, route) and 0 <= request.from < graph.node_count
  claim true_overlap(graph, request, routes + [route])
    == true_overlap(graph, request, routes)
      + edges_taken(routes, route.edges)
      + nodes_taken(request, routes, route.nodes)
  claim has_no_repeats(route.edges) and route.nodes.size <= graph.node_count

  pigeonhole_in_range(route.nodes, node => node, 0, graph.node_count)
  terms_grow(
    graph.edges.size,
    route.edges,
    edge => edge_users(routes, edge) > 0,
    edge => edge_overlap(routes, edge),
    edge => edge_overlap(routes + [route], edge),
  )
  terms_grow(
    graph.node_count,
    route.nodes,
    node => is_forbidden_node(request, node) and node_users(routes, node) > 0,
    node => node_overlap(request, routes, node),
    node => node_overlap(request, routes + [route], node),
  )
}

// The whole costs what the two lists do together, and has as many users of each part.
pub spec fn is_made_of(graph: Graph, whole: [Route], kept: [Route], rest: [Route]) -> Bool {
  whole.size == kept.size + rest.size
    and total_cost(graph, whole) == total_cost(graph, kept) + total_cost(graph, rest)
    and (every edge: Int {
      edge_users(whole, edge) == edge_users(kept, edge) + edge_users(rest, edge)
    })
    and every node: Int {
      node_users(whole, node) == node_users(kept, node) + node_users(rest, node)
    }
}

// What's left when each kept route has been matched with one of these.
pub spec fn without_kept(routes: [Route], kept: [Route]) -> List<Route> {
  decreases kept.size

  last = kept.last() else return routes
  at = routes.find_where(route => route.edges == last.edges) else return routes
  without_kept(routes.without(at), kept[..kept.size - 1])
}

pub proof fn rest_remains(graph: Graph, request: Request, routes: [Route], kept: [Route]) {
  require every route in routes { is_route(graph, request, route) }
  require every route in kept { is_route(graph, request, route) }
  require includes(routes, kept)
  decreases kept.size
  claim every route in without_kept(routes, kept) { is_route(graph, request, route) }
  claim is_made_of(graph, routes, kept, without_kept(routes, kept))

  if kept.last() is some(last) {
    if routes.find_where(route => route.edges == last.edges) is some(at) {
      edges_settle_nodes(graph, request, routes[at], last)

      // Taking out the match leaves one user fewer on each edge of the kept route.
      prove every edge: Int {
        edge_users(routes.without(at), edge) == edge_users(routes, edge) - Int(last.edges.has(edge))
      }

      // The same goes for nodes.
      prove every node: Int {
        node_users(routes.without(at), node) == node_users(routes, node) - Int(last.nodes.has(node))
      }

      sum_without(routes, at, route => true_cost(graph, route))
      rest_remains(graph, request, routes.without(at), kept[..kept.size - 1])
    }
  }
}

// The whole has the overlap of the kept routes, and what the rest add to that.
pub proof fn overlaps_add_up(
  graph: Graph,
  request: Request,
  kept: Kept,
  whole: [Route],
  rest: [Route],
) {
  require kept.suits(graph, request) and is_made_of(graph, whole, kept.routes, rest)
  claim true_overlap(graph, request, whole)
    == kept.overlap + added_overlap(graph, kept.rest_of(request), kept.parts, rest)
  claim added_overlap(graph, kept.rest_of(request), kept.parts, rest) >= 0
  claim if rest.size == 0 { true_overlap(graph, request, whole) == kept.overlap }

  for_rest = kept.rest_of(request)
  terms_add_up(
    graph.edges.size,
    edge => edge_overlap(whole, edge),
    edge => edge_overlap(kept.routes, edge),
    edge => added_on_edge(kept.parts, rest, edge),
  )
  terms_add_up(
    graph.node_count,
    node => node_overlap(request, whole, node),
    node => node_overlap(request, kept.routes, node),
    node => added_on_node(for_rest, kept.parts, rest, node),
  )
}

// An answer that includes the kept routes is those, and an answer to the rest of the request.
pub proof fn divides(graph: Graph, request: Request, kept: Kept, routes: [Route]) {
  spec rest = without_kept(routes, kept.routes)

  require kept.suits(graph, request) and are_routes(graph, request, routes)
  require includes(routes, kept.routes)

  claim are_routes(graph, kept.rest_of(request), rest)
  claim total_cost(graph, routes) == total_cost(graph, kept.routes) + total_cost(graph, rest)
  claim true_overlap(graph, request, routes)
    == kept.overlap + added_overlap(graph, kept.rest_of(request), kept.parts, rest)
  claim true_overlap(graph, request, routes) >= kept.overlap
  claim if rest.size == 0 { true_overlap(graph, request, routes) == kept.overlap }

  rest_remains(graph, request, routes, kept.routes)
  overlaps_add_up(graph, request, kept, routes, rest)
}
