// Makes up the count around some routes that are kept, with as little sharing as they allow.

import ./bottlenecks { bottleneck }
import ./graphs { Graph }
import ./kept { Kept }
import ./optimality { check_least_shared, sharing_penalty }
import ./routes { Request }
import ./search { search }
import ./sharing { SharedRoutes, mark_shared }
import ./validity { are_valid }

// Of the sets of routes that include the kept ones, returns one that has the least overlap, and of
// those the least cost. It returns none if the ends aren't connected.
pub fn complete(graph: Graph, request: Request, kept: Kept) -> SharedRoutes? {
  // A search takes time for the whole graph, even if it has nothing to find.
  if kept.routes.size == request.count {
    return mark_shared(graph, request, kept.routes.sorted_by(route => route.cost))
  }

  rest = kept.rest_of(request)
  match take search(graph, rest, sharing_penalty(graph, rest), kept.parts) {
    :routes(found, heights) => {
      var routes = found
      routes.extend(kept.routes)
      routes.sort_by(route => route.cost)
      if not are_valid(graph, request, routes) { panic("the search finds real routes") }
      answer = mark_shared(graph, request, routes)
      if not check_least_shared(graph, request, answer, heights, kept) {
        panic("the search finds the routes that share the least")
      }

      answer
    }
    :too_few(_, is_near) => {
      if not bottleneck(graph, request, is_near).is_empty() {
        panic("one route is enough when routes may share")
      }

      none
    }
  }
}
