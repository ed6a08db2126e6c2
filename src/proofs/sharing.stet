// Lemmas about what routes share.

part of sharing

pub proof fn no_overlap_is_independence(graph: Graph, request: Request, routes: [Route]) {
  require are_routes(graph, request, routes) and 0 <= request.from < graph.node_count
  claim true_overlap(graph, request, routes) >= 0
  claim (true_overlap(graph, request, routes) == 0) == are_independent(request, routes)

  prove every route in routes {
    is_selection(route.edges, graph.edges.size) and is_selection(route.nodes, graph.node_count)
  }

  prove every edge in 0..graph.edges.size {
    (edge_users(routes, edge) <= 1) == every j in 0..routes.size {
      every i in 0..j {
        not (routes[i].edges.has(edge) and routes[j].edges.has(edge))
      }
    }
  } by {
    at_most_one(routes, route => route.edges.has(edge))
  }

  prove every node in 0..graph.node_count {
    (node_users(routes, node) <= 1) == every j in 0..routes.size {
      every i in 0..j {
        not (routes[i].nodes.has(node) and routes[j].nodes.has(node))
      }
    }
  } by {
    // The same goes for nodes as for edges.
    at_most_one(routes, route => route.nodes.has(node))
  }

  if true_overlap(graph, request, routes) == 0 {
    zero_sum(graph.edges.size, edge => edge_overlap(routes, edge))
    zero_sum(graph.node_count, node => node_overlap(request, routes, node))
    prove every j in 0..routes.size {
      every i in 0..j { share_nothing(request, routes[i], routes[j]) }
    }
  }
}

proof fn at_most_one(routes: [Route], is_user: fn(Route) -> Bool) {
  claim (routes.count(is_user) <= 1) == every j in 0..routes.size {
    every i in 0..j { not (is_user(routes[i]) and is_user(routes[j])) }
  }
}

pub proof fn with_nothing_taken(graph: Graph, request: Request, routes: [Route]) {
  claim added_overlap(graph, request, Set(), routes) == true_overlap(graph, request, routes)

  sum_same(
    range_list(0, graph.edges.size),
    edge => added_on_edge(Set(), routes, edge),
    edge => edge_overlap(routes, edge),
  )
  sum_same(
    range_list(0, graph.node_count),
    node => added_on_node(request, Set(), routes, node),
    node => node_overlap(request, routes, node),
  )
}

pub proof fn nothing_is_shared(request: Request, routes: [Route]) {
  require are_independent(request, routes)
  claim every part: Part { not is_shared(request, routes, part) }
}
