// Routes that an answer has to include, and what the others pay for meeting them.

part proofs/kept

import ./graphs { Graph }
import ./proofs/single_route { edges_settle_nodes }
import ./proofs/sums { terms_add_up, terms_grow }
import ./routes { Part, Request, Route, max_count }
import ./sharing { added_on_edge, added_on_node, added_overlap }
import ./terms {
  are_routes, copies_of, edge_overlap, edge_users, has_no_repeats, have_true_costs,
  is_forbidden_node, is_no_worse, is_route, node_overlap, node_users, total_cost, true_cost,
  true_overlap,
}

// `parts` has each part of the forbidden kind that the routes use, and `overlap` is their own.
pub data Kept { routes: List<Route> = [], parts: Set<Part> = Set(), overlap: Int = 0 }

// This takes time for just the routes, and not the graph, since a call may ask about every subset.
pub fn Kept.of(graph: Graph, request: Request, take routes: List<Route>) -> Kept {
  proved require 0 <= request.from < graph.node_count and routes.size <= request.count <= max_count
  proved require have_true_costs(graph, routes)
    and every route in routes { is_route(graph, request, route) }
  claim never panics
  claim terminates
  claim result.routes == old routes and result.suits(graph, request)

  var parts = Set<Part>(), overlap = 0
  for at, route in routes {
    invariant every part: Part { parts.has(part) == is_taken(request, routes[..at], part) }
    invariant overlap == true_overlap(graph, request, routes[..at])
      and 0 <= overlap <= at * (1 << 30)

    proof one_more_route(graph, request, routes[..at], route)
    spec before = overlap
    for step, edge in route.edges {
      invariant overlap == before + edges_taken(routes[..at], route.edges[..step])
      invariant every part: Part {
        parts.has(part)
          == (is_taken(request, routes[..at], part)
            or (part is :edge(done) and route.edges[..step].has(done)))
      }

      if not parts.add(:edge(edge)) { overlap += 1 }
    }

    spec with_edges = overlap
    for step, node in route.nodes {
      invariant overlap == with_edges + nodes_taken(request, routes[..at], route.nodes[..step])
      invariant every part: Part {
        parts.has(part)
          == (is_taken(request, routes[..at], part) or match part {
            :edge(done) => route.edges.has(done)
            :node(done) => is_forbidden_node(request, done) and route.nodes[..step].has(done)
          })
      }

      if request.separates(node) and not parts.add(:node(node)) { overlap += 1 }
    }
  }

  Kept { routes, parts, overlap }
}

// Asks for the routes that are still needed.
pub fn Kept.rest_of(self, request: Request) -> Request {
  Request { ..request, count: request.count - @routes.size }
}

// The routes could be part of an answer, and the other fields are true of them.
pub spec fn Kept.suits(self, graph: Graph, request: Request) -> Bool {
  @routes.size <= request.count
    and (every route in @routes { is_route(graph, request, route) })
    and have_true_costs(graph, @routes)
    and @overlap == true_overlap(graph, request, @routes)
    and every part: Part { @parts.has(part) == is_taken(request, @routes, part) }
}

pub spec fn is_taken(request: Request, routes: [Route], part: Part) -> Bool {
  match part {
    :node(node) => is_forbidden_node(request, node) and node_users(routes, node) > 0
    :edge(edge) => edge_users(routes, edge) > 0
  }
}

// Each kept route has one of its own among these.
pub spec fn includes(routes: [Route], kept: [Route]) -> Bool {
  every edges: List<Int> { copies_of(kept, edges) <= copies_of(routes, edges) }
}

// Of the answers that include the kept routes, none is better than this one.
pub spec fn is_best_with(graph: Graph, request: Request, kept: [Route], routes: [Route]) -> Bool {
  every other: List<Route> {
    if are_routes(graph, request, other) and includes(other, kept) {
      is_no_worse(graph, request, routes, other)
    }
  }
}
