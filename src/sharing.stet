// Finds what a set of routes shares.

part proofs/sharing

import ./graphs { Graph }
import ./proofs/single_route { route_is_selection }
import ./proofs/sums { is_selection, zero_sum }
import ./routes { Part, Request, Route }
import ./terms {
  are_cheapest_first, are_in_order, are_independent, are_routes, edge_overlap, edge_users,
  have_true_costs, is_forbidden_node, is_shared, node_overlap, node_users, share_nothing,
  true_overlap,
}

// `shared` has each part of the forbidden kind that more than one of the routes uses, edges first.
// `overlap` counts each of those once for every route beyond the first, so it's 0 if the routes are
// independent.
pub data SharedRoutes { routes: List<Route>, shared: List<Part>, overlap: Int }

// The routes answer the request, cheapest first, and the other fields are true of them.
internal spec fn SharedRoutes.is_sound(self, graph: Graph, request: Request) -> Bool {
  are_routes(graph, request, @routes)
    and have_true_costs(graph, @routes)
    and are_cheapest_first(@routes)
    and @overlap == true_overlap(graph, request, @routes)
    and are_in_order(@shared)
    and every part: Part { @shared.has(part) == is_shared(request, @routes, part) }
}

pub fn mark_shared(graph: Graph, request: Request, take routes: List<Route>) -> SharedRoutes {
  proved require are_routes(graph, request, routes) and 0 <= request.from < graph.node_count
  proved require routes.size < 1 << 32
  claim never panics
  claim terminates
  claim result.routes == old routes
  claim result.overlap == true_overlap(graph, request, result.routes)
  claim every part: Part {
    result.shared.has(part) == is_shared(request, result.routes, part)
  }

  claim are_in_order(result.shared)

  prove every route in routes {
    is_selection(route.edges, graph.edges.size) and is_selection(route.nodes, graph.node_count)
  } by {
    route_is_selection(graph, request, route)
  }

  var on_edge = List.filled(graph.edges.size, 0), on_node = List.filled(graph.node_count, 0)
  for at, route in routes {
    invariant on_edge.size == graph.edges.size and on_node.size == graph.node_count
    invariant every edge, users in on_edge { users == edge_users(routes[..at], edge) }
    invariant every node, users in on_node { users == node_users(routes[..at], node) }

    tally(edit on_edge, route.edges)
    tally(edit on_node, route.nodes)
  }

  var shared = List<Part>(), overlap = 0
  for edge, users in on_edge {
    invariant are_in_order(shared)
    invariant 0 <= overlap <= edge * (1 << 32)
    invariant overlap == range_list(0, edge).sum(done => edge_overlap(routes, done))
    invariant every part: Part {
      shared.has(part)
        == (part is :edge(done) and 0 <= done < edge and is_shared(request, routes, part))
    }

    if users > 1 {
      shared.push(:edge(edge))
      overlap += users - 1
    }
  }

  spec of_edges = overlap
  for node, users in on_node {
    invariant are_in_order(shared)
    invariant 0 <= overlap <= (graph.edges.size + node) * (1 << 32)
    invariant overlap
      == of_edges + range_list(0, node).sum(done => node_overlap(request, routes, done))
    invariant every part: Part {
      shared.has(part)
        == (is_shared(request, routes, part) and not (part is :node(later) and later >= node))
    }

    if users > 1 and request.separates(node) {
      shared.push(:node(node))
      overlap += users - 1
    }
  }

  SharedRoutes { routes, shared, overlap }
}

fn tally(edit users: List<Int>, numbers: [Int]) {
  proved require is_selection(numbers, users.size) and every count in users { count < 1 << 32 }
  claim never panics
  claim terminates
  claim users.size == (old users).size
  claim every i, count in users { count == (old users)[i] + Int(numbers.has(i)) }

  for done, number in numbers {
    invariant every i, count in users { count == (old users)[i] + Int(numbers[..done].has(i)) }

    users[number] += 1
  }
}

// What routes add to a part's overlap, if those that are `taken` already have a user.
pub spec fn added_on_edge(taken: Set<Part>, routes: [Route], edge: Int) -> Int {
  if taken.has(:edge(edge)) { edge_users(routes, edge) } else { edge_overlap(routes, edge) }
}

pub spec fn added_on_node(request: Request, taken: Set<Part>, routes: [Route], node: Int) -> Int {
  if is_forbidden_node(request, node) and taken.has(:node(node)) {
    node_users(routes, node)
  } else {
    node_overlap(request, routes, node)
  }
}

pub spec fn added_overlap(
  graph: Graph,
  request: Request,
  taken: Set<Part>,
  routes: [Route],
) -> Int {
  range_list(0, graph.edges.size).sum(edge => added_on_edge(taken, routes, edge))
    + range_list(0, graph.node_count).sum(node => added_on_node(request, taken, routes, node))
}
