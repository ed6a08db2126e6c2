// Why the routes that are traced from a cheapest flow meet the bound that its potentials give.

part of search

spec fn Solved.is_cheapest(self) -> Bool {
  @is_flow() and @flow.is_cheapest(@links, @penalty) and 0 <= @extra() <= 1 << 92
}

// What a unit pays for sharing a link.
spec fn Solved.extra(self) -> Int { @penalty else 0 }

spec fn Solved.toll_limit(self) -> Int { @penalty else (1 << 93) }

spec fn Solved.has_heights(self, heights: [Height]) -> Bool {
  heights.size == @graph.node_count and every node, height in heights {
    height.entry == @flow.potential(entry_of(@request, node))
      and height.exit == @flow.potential(exit_of(@request, node))
  }
}

spec fn Solved.heights(self) -> List<Height> {
  claim @has_heights(result)

  range_list(0, @graph.node_count).map(node => Height {
    entry: @flow.potentials.get(entry_of(@request, node)) else 0,
    exit: @flow.potentials.get(exit_of(@request, node)) else 0,
  })
}

// No part has more routes than the flow has units on it.
spec fn Solved.carries(self, routes: [Route]) -> Bool {
  (every edge in 0..@graph.edges.size {
    edge_users(routes, edge) <= max(@ahead(edge), @back(edge))
  })
    and every node in 0..@graph.node_count {
      if is_forbidden_node(@request, node) { node_users(routes, node) <= @through(node) }
    }
}

// A link's units climb just what they cost, with their penalties and the link's toll. So that's
// enough for any fewer users.
proof fn link_pays(link: Link, load: Int, users: Int, rise: Int, penalty: i128?) {
  require is_right_load(link, load, rise, penalty)
    and 0 <= users <= load
    and link.cost >= 0
    and (penalty else 0) >= 0
  claim if link.is_taken {
    users * link.cost + (penalty else 0) * users <= load * rise
  } else {
    users * link.cost + (penalty else 0) * max(users - 1, 0) + max(rise - link.cost, 0)
      <= load * rise
  }

  claim if penalty is some(extra) { rise - link.cost <= extra } else { load <= 1 }
}

proof fn edge_pays(solved: Solved, routes: [Route], heights: [Height], number: Int) {
  require solved.is_cheapest() and solved.has_heights(heights) and solved.carries(routes)
  require 0 <= number < solved.graph.edges.size
  claim edge_users(routes, number) * edge_cost(solved.graph, number)
      + solved.extra() * added_on_edge(solved.taken, routes, number)
      + free_edge_toll(solved.graph, solved.request, heights, solved.taken, number)
    <= solved.edge_climb(vertex => solved.flow.potential(vertex), number)
  claim edge_toll(solved.graph, solved.request, heights, number) <= solved.toll_limit()
  claim solved.penalty is not none or edge_overlap(routes, number) == 0

  (request, flow, edge) = (solved.request, solved.flow, solved.graph.edges[number])
  (users, ahead, back) = (edge_users(routes, number), solved.ahead(number), solved.back(number))
  rise = flow.potential(entry_of(request, edge.to)) - flow.potential(exit_of(request, edge.from))
  rise_back =
    flow.potential(entry_of(request, edge.from)) - flow.potential(exit_of(request, edge.to))
  first = edge_link(solved.graph, number)
  link_pays(solved.links[first], ahead, if ahead >= back { users } else { 0 }, rise, solved.penalty)
  if edge.direction == :two_way {
    link_pays(
      solved.links[first + 1],
      back,
      if ahead >= back { 0 } else { users },
      rise_back,
      solved.penalty,
    )
    prove edge_toll(solved.graph, request, heights, number)
      <= max(max(rise - edge.cost, rise_back - edge.cost), 0)
  }
}

proof fn node_pays(solved: Solved, routes: [Route], heights: [Height], node: Int) {
  require solved.is_cheapest() and solved.has_heights(heights) and solved.carries(routes)
  require 0 <= node < solved.graph.node_count
  claim solved.extra() * added_on_node(solved.request, solved.taken, routes, node)
      + free_node_toll(solved.request, heights, solved.taken, node)
    <= solved.node_climb(vertex => solved.flow.potential(vertex), node)
  claim node_toll(solved.request, heights, node) <= solved.toll_limit()
  claim solved.penalty is not none or node_overlap(solved.request, routes, node) == 0

  if is_forbidden_node(solved.request, node) {
    link_pays(
      solved.links[node_link(solved.graph, solved.request, node)],
      solved.through(node),
      node_users(routes, node),
      heights[node].exit - heights[node].entry,
      solved.penalty,
    )
  }
}

proof fn routes_meet_the_bound(solved: Solved, routes: [Route], heights: [Height]) {
  spec graph = solved.graph
  spec request = solved.request
  spec taken = solved.taken

  require solved.is_cheapest() and solved.has_heights(heights) and solved.carries(routes)
  require every route in routes { is_route(graph, request, route) }

  claim are_moderate(graph, request, heights)
    and has_tolls_up_to(graph, request, heights, solved.toll_limit())
  claim solved.penalty is not none or true_overlap(graph, request, routes) == 0
  claim if solved.flow.amount == request.count {
    total_cost(graph, routes) + solved.extra() * added_overlap(graph, request, taken, routes)
      <= climbs_less_tolls(graph, request, heights, taken)
  }

  prove every edge in 0..graph.edges.size {
    edge_users(routes, edge) * edge_cost(graph, edge)
          + solved.extra() * added_on_edge(taken, routes, edge)
          + free_edge_toll(graph, request, heights, taken, edge)
        <= solved.edge_climb(vertex => solved.flow.potential(vertex), edge)
      and edge_toll(graph, request, heights, edge) <= solved.toll_limit()
      and (solved.penalty is not none or edge_overlap(routes, edge) == 0)
  } by {
    edge_pays(solved, routes, heights, edge)
  }

  prove every node in 0..graph.node_count {
    solved.extra() * added_on_node(request, taken, routes, node)
          + free_node_toll(request, heights, taken, node)
        <= solved.node_climb(vertex => solved.flow.potential(vertex), node)
      and node_toll(request, heights, node) <= solved.toll_limit()
      and (solved.penalty is not none or node_overlap(request, routes, node) == 0)
  } by {
    node_pays(solved, routes, heights, node)
  }

  inequalities_add_up(
    graph.edges.size,
    solved.extra(),
    edge => edge_users(routes, edge) * edge_cost(graph, edge),
    edge => added_on_edge(taken, routes, edge),
    edge => free_edge_toll(graph, request, heights, taken, edge),
    edge => solved.edge_climb(vertex => solved.flow.potential(vertex), edge),
  )
  inequalities_add_up(
    graph.node_count,
    solved.extra(),
    _ => 0,
    node => added_on_node(request, taken, routes, node),
    node => free_node_toll(request, heights, taken, node),
    node => solved.node_climb(vertex => solved.flow.potential(vertex), node),
  )
  parts_climb(solved, vertex => solved.flow.potential(vertex))
  cost_by_edges(graph, request, routes)
}
