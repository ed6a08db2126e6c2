// Makes up the count around some routes that are kept, with as little sharing as they allow.

import ./bottlenecks { bottleneck }
import ./graphs { Graph }
import ./kept { Kept, divides, includes, is_best_with, is_made_of, overlaps_add_up }
import ./optimality { check_least_shared, sharing_penalty }
import ./routes { Request, Route, max_count }
import ./search { search }
import ./sharing { SharedRoutes, mark_shared }
import ./terms {
  are_cheapest_first, are_routes, have_true_costs, is_no_worse, is_route, makes_sense,
}
import ./validity { are_valid }

// Of the sets of routes that include the kept ones, returns one that has the least overlap, and of
// those the least cost. It returns none if the ends aren't connected.
pub fn complete(graph: Graph, request: Request, kept: Kept) -> SharedRoutes? {
  proved require makes_sense(graph, request) and request.count <= max_count
  proved require kept.suits(graph, request)
  claim never panics
  claim terminates
  claim if result is some(answer) {
    answer.is_sound(graph, request)
      and includes(answer.routes, kept.routes)
      and is_best_with(graph, request, kept.routes, answer.routes)
  }

  claim if result is none {
    request.count > 0 and every route: Route { not is_route(graph, request, route) }
  }

  // A search takes time for the whole graph, even if it has nothing to find.
  if kept.routes.size == request.count {
    routes = joined(proof_only(graph), proof_only(request), kept, [])
    proof divides(graph, request, kept, routes)
    prove every other: List<Route> {
      if are_routes(graph, request, other) and includes(other, kept.routes) {
        is_no_worse(graph, request, routes, other)
      }
    } by {
      divides(graph, request, kept, other)
    }

    return mark_shared(graph, request, routes)
  }

  rest = kept.rest_of(request)
  match take search(graph, rest, sharing_penalty(graph, rest), kept.parts) {
    :routes(found, heights) => {
      spec added = found
      routes = joined(proof_only(graph), proof_only(request), kept, found)
      proof overlaps_add_up(graph, request, kept, routes, added)
      if not are_valid(graph, request, routes) { panic("the search finds real routes") }
      answer = mark_shared(graph, request, routes)
      if not check_least_shared(graph, request, answer, heights, kept) {
        panic("the search finds the routes that share the least")
      }

      answer
    }
    :too_few(_, is_near) => {
      if not bottleneck(graph, request, is_near).is_empty() {
        panic("one route is enough when routes may share")
      }

      none
    }
  }
}

fn joined(
  graph: ProofOnly<Graph>,
  request: ProofOnly<Request>,
  kept: Kept,
  take found: List<Route>,
) -> List<Route> {
  proved require kept.suits(graph, request) and request.count <= max_count
  proved require are_routes(graph, kept.rest_of(request), found) and have_true_costs(graph, found)
  claim never panics
  claim terminates
  claim are_routes(graph, request, result)
    and have_true_costs(graph, result)
    and are_cheapest_first(result)
  claim is_made_of(graph, result, kept.routes, old found) and includes(result, kept.routes)

  found.extend(kept.routes)
  found.sort_by(route => route.cost)
  found
}
