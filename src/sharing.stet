// Finds what a set of routes shares.

import ./graphs { Graph }
import ./routes { Part, Request, Route }

// `shared` has each part of the forbidden kind that more than one of the routes uses, edges first.
// `overlap` counts each of those once for every route beyond the first, so it's 0 if the routes are
// independent.
pub data SharedRoutes { routes: List<Route>, shared: List<Part>, overlap: Int }

pub fn mark_shared(graph: Graph, request: Request, take routes: List<Route>) -> SharedRoutes {
  var edge_users = List.filled(graph.edges.size, 0), node_users = List.filled(graph.node_count, 0)
  for route in routes {
    for edge in route.edges { edge_users[edge] += 1 }
    for node in route.nodes { node_users[node] += 1 }
  }

  var shared = List<Part>(), overlap = 0
  for edge, users in edge_users {
    if users > 1 {
      shared.push(:edge(edge))
      overlap += users - 1
    }
  }

  for node, users in node_users {
    if users > 1 and request.separates(node) {
      shared.push(:node(node))
      overlap += users - 1
    }
  }

  SharedRoutes { routes, shared, overlap }
}
