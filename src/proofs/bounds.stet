// Why tolls give a lower bound.

part of bounds

spec data Tolls { heights: List<Height>, on_nodes: List<i128>, on_edges: List<i128>, highest: i128 }

// Crossing the edge climbs no more than its cost, its toll and the toll of the node that it
// reaches.
spec fn covers(edge: Edge, toll: i128, heights: [Height], on_nodes: [i128]) -> Bool {
  climb = height_of(heights, edge.to) - height_of(heights, edge.from)
  climb <= edge.cost + toll + toll_at(on_nodes, edge.to)
    and (edge.direction == :one_way or -climb <= edge.cost + toll + toll_at(on_nodes, edge.from))
}

spec fn height_of(heights: [Height], node: Int) -> i128 {
  if 0 <= node < heights.size { heights[node].exit } else { 0 }
}

spec fn toll_at(tolls: [i128], number: Int) -> i128 {
  if 0 <= number < tolls.size { tolls[number] } else { 0 }
}

spec fn are_enough(graph: Graph, request: Request, tolls: Tolls) -> Bool {
  tolls.on_nodes.size == graph.node_count
    and tolls.on_edges.size == graph.edges.size
    and (every node, toll in tolls.on_nodes {
      0 <= toll <= tolls.highest and (toll == 0 or is_forbidden_node(request, node))
    })
    and every edge, toll in tolls.on_edges {
      0 <= toll <= tolls.highest and covers(graph.edges[edge], toll, tolls.heights, tolls.on_nodes)
    }
}

spec fn paid(tolls: [i128], numbers: [Int]) -> Int { numbers.sum(number => toll_at(tolls, number)) }

spec fn rise_of(request: Request, tolls: Tolls) -> Int {
  height_of(tolls.heights, request.to) - height_of(tolls.heights, request.from)
}

// The first steps of a route pay for all that they climb.
proof fn steps_pay(graph: Graph, request: Request, tolls: Tolls, route: Route, steps: Int) {
  require are_enough(graph, request, tolls) and is_route(graph, request, route)
  require 0 <= steps <= route.edges.size
  decreases steps
  claim height_of(tolls.heights, route.nodes[steps]) - height_of(tolls.heights, request.from)
    <= route.edges[..steps].sum(edge => edge_cost(graph, edge))
      + paid(tolls.on_edges, route.edges[..steps])
      + paid(tolls.on_nodes, route.nodes[..steps + 1])

  if steps > 0 { steps_pay(graph, request, tolls, route, steps - 1) }
}

// Every route pays for the whole rise.
proof fn each_route_pays(graph: Graph, request: Request, tolls: Tolls, routes: [Route]) {
  require are_enough(graph, request, tolls)
    and every route in routes { is_route(graph, request, route) }
  decreases routes.size
  claim rise_of(request, tolls) * routes.size
    <= total_cost(graph, routes)
      + routes.sum(route => paid(tolls.on_edges, route.edges))
      + routes.sum(route => paid(tolls.on_nodes, route.nodes))

  if routes.last() is some(last) {
    each_route_pays(graph, request, tolls, routes[..routes.size - 1])
    steps_pay(graph, request, tolls, last, last.edges.size)
  }
}

// Together, the routes pay a part's toll once if it's free, and once for each unit of overlap.
proof fn paid_together(
  count: Size,
  tolls: [i128],
  highest: i128,
  routes: [Route],
  parts_of: fn(Route) -> List<Int>,
  overlap_of: fn(Int) -> Int,
  free_toll_of: fn(Int) -> Int,
) {
  require tolls.size == count
  require every route in routes { is_selection(parts_of(route), count) }
  require every part, toll in tolls {
    users = routes.count(route => parts_of(route).has(part))
    0 <= toll <= highest
      and overlap_of(part) >= 0
      and free_toll_of(part) >= 0
      and (toll == 0 or users <= Int(free_toll_of(part) == toll) + overlap_of(part))
  }

  claim routes.sum(route => paid(tolls, parts_of(route)))
    <= range_list(0, count).sum(free_toll_of) + highest * range_list(0, count).sum(overlap_of)

  parts = range_list(0, count)
  prove every route in routes {
    paid(tolls, parts_of(route))
      == parts.sum(part => if parts_of(route).has(part) { toll_at(tolls, part) } else { 0 })
  } by {
    sum_of_selection(count, parts_of(route), part => toll_at(tolls, part))
  }

  sum_by_rows_or_columns(
    routes,
    parts,
    (route, part) => if parts_of(route).has(part) { toll_at(tolls, part) } else { 0 },
    route => paid(tolls, parts_of(route)),
    part => toll_at(tolls, part) * routes.count(route => parts_of(route).has(part)),
  )

  sum_le(
    parts,
    part => toll_at(tolls, part) * routes.count(route => parts_of(route).has(part)),
    part => free_toll_of(part) + highest * overlap_of(part),
  )

  sum_scaled(parts, highest, overlap_of, part => highest * overlap_of(part))
}

proof fn routes_pay(
  graph: Graph,
  request: Request,
  taken: Set<Part>,
  tolls: Tolls,
  routes: [Route],
) {
  require are_enough(graph, request, tolls) and are_routes(graph, request, routes)
  require 0 <= request.from < graph.node_count
  require every node, toll in tolls.on_nodes { toll == node_toll(request, tolls.heights, node) }
  require every edge, toll in tolls.on_edges {
    toll == edge_toll(graph, request, tolls.heights, edge)
  }

  claim climbs_less_tolls(graph, request, tolls.heights, taken)
    <= total_cost(graph, routes) + tolls.highest * added_overlap(graph, request, taken, routes)

  each_route_pays(graph, request, tolls, routes)
  paid_together(
    graph.edges.size,
    tolls.on_edges,
    tolls.highest,
    routes,
    route => route.edges,
    edge => added_on_edge(taken, routes, edge),
    edge => free_edge_toll(graph, request, tolls.heights, taken, edge),
  )
  paid_together(
    graph.node_count,
    tolls.on_nodes,
    tolls.highest,
    routes,
    route => route.nodes,
    node => added_on_node(request, taken, routes, node),
    node => free_node_toll(request, tolls.heights, taken, node),
  )
}

// A route crosses each edge at most once.
pub proof fn costs_at_most_all_edges(graph: Graph, request: Request, routes: [Route]) {
  require are_routes(graph, request, routes) and 0 <= request.from < graph.node_count
  claim 0 <= total_cost(graph, routes) <= request.count * graph.total_cost

  prove every route in routes { 0 <= true_cost(graph, route) <= graph.total_cost } by {
    selection_costs_less(graph, route.edges)
  }

  sum_bounds(routes, route => true_cost(graph, route), 0, graph.total_cost)
}

// What routes cost, added up by edge and not by route.
pub proof fn cost_by_edges(graph: Graph, request: Request, routes: [Route]) {
  require 0 <= request.from < graph.node_count
    and every route in routes { is_route(graph, request, route) }
  claim total_cost(graph, routes) == range_list(0, graph.edges.size)
    .sum(edge => edge_users(routes, edge) * edge_cost(graph, edge))

  edges = range_list(0, graph.edges.size)
  prove every route in routes {
    true_cost(graph, route)
      == edges.sum(edge => if route.edges.has(edge) { edge_cost(graph, edge) } else { 0 })
  } by {
    sum_of_selection(graph.edges.size, route.edges, edge => edge_cost(graph, edge))
  }

  sum_by_rows_or_columns(
    routes,
    edges,
    (route, edge) => if route.edges.has(edge) { edge_cost(graph, edge) } else { 0 },
    route => true_cost(graph, route),
    edge => edge_users(routes, edge) * edge_cost(graph, edge),
  )
}
