// Turns what a search for independent routes has found into an answer, and checks it. The checks
// are proved never to fail, and are there for a change to the search that hasn't been proved yet.

import ./bottlenecks { bottleneck, bottleneck_limits_routes, has_every_gate }
import ./bounds { Height, are_moderate, climbs_less_tolls }
import ./graphs { Graph }
import ./optimality { check_cheapest }
import ./routes { Part, Request, Route }
import ./search { are_usable }
import ./sharing { mark_shared, no_overlap_is_independence }
import ./terms {
  are_cheapest, are_independent, has_independent_routes, have_true_costs, is_bottleneck, is_route,
  makes_sense, may_be_blamed, names_each_once, total_cost,
}
import ./validity { are_valid }

// Returns the same routes, once they're known to be real, independent and the cheapest.
pub fn checked_routes(
  graph: Graph,
  request: Request,
  take found: List<Route>,
  heights: [Height],
) -> List<Route> {
  proved require makes_sense(graph, request) and found.size == request.count
  proved require are_usable(graph, request, none, found) and have_true_costs(graph, found)
  proved require are_moderate(graph, request, heights)
    and total_cost(graph, found) <= climbs_less_tolls(graph, request, heights, Set())
  claim never panics
  claim terminates
  claim result == old found
  claim are_independent(request, result) and are_cheapest(graph, request, result)

  if not are_valid(graph, request, found) { panic("the search finds real routes") }
  proof no_overlap_is_independence(graph, request, found)
  marked = mark_shared(graph, request, found)
  if marked.overlap > 0 {
    panic("the search shares nothing unless it has a penalty to pay")
  }

  if not check_cheapest(graph, request, marked.routes, heights) {
    panic("the search finds the cheapest routes")
  }

  marked.routes
}

// Returns the parts between the two sides, for a search that `found` too few routes.
pub fn smallest_bottleneck(
  graph: Graph,
  request: Request,
  found: ProofOnly<List<Route>>,
  is_near: [Bool],
) -> List<Part> {
  proved require makes_sense(graph, request)
  proved require found.size < request.count and are_usable(graph, request, none, found)
  proved require is_near.size == graph.node_count
    and is_near[request.from]
    and not is_near[request.to]
  proved require any gates: List<Part> {
    gates.size == found.size and has_every_gate(graph, request, is_near, gates)
  }

  claim never panics
  claim terminates
  claim result.size < request.count and is_bottleneck(graph, request, result)
  claim names_each_once(result) and every part in result { may_be_blamed(graph, request, part) }

  // A route for each part shows that the bottleneck is as small as it can be.
  claim has_independent_routes(graph, request, result.size)
  claim every other: List<Part> {
    if is_bottleneck(graph, request, other) { result.size <= other.size }
  } by {
    bottleneck_limits_routes(graph, request, other, found)
  }

  claim every other: List<Route> {
    if (every route in other { is_route(graph, request, route) })
        and are_independent(request, other) {
      other.size <= result.size
    }
  } by {
    bottleneck_limits_routes(graph, request, result, other)
  }

  parts = bottleneck(graph, request, is_near)
  if parts.size >= request.count { panic("a smallest cut is no larger than the flow") }
  proof no_overlap_is_independence(graph, Request { ..request, count: found.size }, found)
  proof bottleneck_limits_routes(graph, request, parts, found)
  parts
}
