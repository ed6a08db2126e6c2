// Routes that an answer has to include, and what the others pay for meeting them.

import ./graphs { Graph }
import ./routes { Part, Request, Route }
import ./sharing { mark_shared }

// `parts` has each part of the forbidden kind that the routes use, and `overlap` is their own.
pub data Kept { routes: List<Route> = [], parts: Set<Part> = Set(), overlap: Int = 0 }

pub fn Kept.of(graph: Graph, request: Request, take routes: List<Route>) -> Kept {
  var parts = Set<Part>()
  for route in routes {
    for edge in route.edges { parts.add(:edge(edge)) }
    for node in route.nodes {
      if request.separates(node) { parts.add(:node(node)) }
    }
  }

  marked = mark_shared(graph, Request { ..request, count: routes.size }, routes)
  Kept { routes: marked.routes, parts, overlap: marked.overlap }
}

// Asks for the routes that are still needed.
pub fn Kept.rest_of(self, request: Request) -> Request {
  Request { ..request, count: request.count - @routes.size }
}
