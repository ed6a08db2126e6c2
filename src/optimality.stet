// Checks that no other routes are better than those which the search found.

import big { Integer }
import ./bounds {
  Height, are_moderate, climbs_less_tolls, costs_at_most_all_edges, has_tolls_up_to, lower_bound,
}
import ./graphs { Graph }
import ./kept { Kept, divides, includes, is_best_with, without_kept }
import ./routes { Request, Route, combined_cost, max_count }
import ./sharing { SharedRoutes, added_overlap, no_overlap_is_independence, with_nothing_taken }
import ./terms {
  are_cheapest, are_independent, is_no_worse, are_routes, have_true_costs, makes_sense, total_cost,
  true_overlap,
}

pub fn check_cheapest(graph: Graph, request: Request, routes: [Route], heights: [Height]) -> Bool {
  proved require have_true_costs(graph, routes)
  proved require makes_sense(graph, request) and are_moderate(graph, request, heights)
  claim never panics
  claim terminates
  claim if result { are_cheapest(graph, request, routes) }
  claim if total_cost(graph, routes) <= climbs_less_tolls(graph, request, heights, Set()) { result }

  bound = lower_bound(graph, request, heights)
  prove every other: List<Route> {
    if are_routes(graph, request, other) and are_independent(request, other) {
      bound.cost.value() <= total_cost(graph, other)
    }
  } by {
    no_overlap_is_independence(graph, request, other)
    with_nothing_taken(graph, request, other)
  }

  Integer.from_i128(combined_cost(routes)).compare(bound.cost) <= 0
}

// What the search pays for each unit of overlap. It's more than any set of routes costs, so no
// saving makes up for sharing more.
pub fn sharing_penalty(graph: Graph, request: Request) -> i128 {
  claim never panics
  claim result == request.count * graph.total_cost + 1
  claim if 0 <= request.count <= max_count { 1 <= result <= 1 << 92 }

  i128(request.count) * graph.total_cost + 1
}

// Checks the answer against every other that includes the kept routes. The heights are for the
// rest.
pub fn check_least_shared(
  graph: Graph,
  request: Request,
  answer: SharedRoutes,
  heights: [Height],
  kept: Kept = Kept {},
) -> Bool {
  proved require are_routes(graph, request, answer.routes) and have_true_costs(graph, answer.routes)
  proved require answer.overlap == true_overlap(graph, request, answer.routes)
  proved require makes_sense(graph, request) and request.count <= max_count
  proved require kept.suits(graph, request) and includes(answer.routes, kept.routes)
  proved require are_moderate(graph, kept.rest_of(request), heights)
  claim never panics
  claim terminates
  claim if result { is_best_with(graph, request, kept.routes, answer.routes) }
  claim if meet_the_bound(graph, request, kept, answer.routes, heights) { result }

  proof divides(graph, request, kept, answer.routes)
  proof no_overlap_is_independence(
    graph,
    Request { ..request, count: kept.routes.size },
    kept.routes,
  )
  rest = kept.rest_of(request)
  bound = lower_bound(graph, rest, heights, kept.parts)
  penalty = sharing_penalty(graph, rest)
  if bound.highest_toll > penalty { return false }
  added_cost = Integer.from_i128(combined_cost(answer.routes) - combined_cost(kept.routes))
  penalties = Integer.from_i128(penalty).mul_int(answer.overlap - kept.overlap)
  if added_cost.add(penalties).compare(bound.cost) > 0 { return false }

  prove every other: List<Route> {
    if are_routes(graph, request, other) and includes(other, kept.routes) {
      is_no_worse(graph, request, answer.routes, other)
    }
  } by {
    (ours, theirs) = (without_kept(answer.routes, kept.routes), without_kept(other, kept.routes))
    divides(graph, request, kept, other)
    costs_at_most_all_edges(graph, rest, ours)

    // So the other routes cost less than one penalty.
    costs_at_most_all_edges(graph, rest, theirs)
    prove bound.cost.value()
      <= total_cost(graph, theirs) + penalty * added_overlap(graph, rest, kept.parts, theirs)

    // Without this step, the proof takes a long search.
    overlap_comes_first(
      penalty,
      total_cost(graph, ours),
      answer.overlap - kept.overlap,
      total_cost(graph, theirs),
      added_overlap(graph, rest, kept.parts, theirs),
    )
  }

  true
}

// If the penalty is more than the other routes cost, then paying no more than they do means having
// less overlap, or as little at no more cost.
proof fn overlap_comes_first(
  penalty: Int,
  cost: Int,
  overlap: Int,
  other_cost: Int,
  other_overlap: Int,
) {
  require cost >= 0 and 0 <= other_cost < penalty
  require cost + penalty * overlap <= other_cost + penalty * other_overlap
  claim overlap < other_overlap or (overlap == other_overlap and cost <= other_cost)
}

// With the penalty for the overlap that they add, the routes that aren't kept cost no more than the
// heights say that any must.
pub spec fn meet_the_bound(
  graph: Graph,
  request: Request,
  kept: Kept,
  routes: [Route],
  heights: [Height],
) -> Bool {
  rest = kept.rest_of(request)
  penalty = sharing_penalty(graph, rest)
  has_tolls_up_to(graph, rest, heights, penalty)
    and total_cost(graph, routes)
        - total_cost(graph, kept.routes)
        + penalty * (true_overlap(graph, request, routes) - kept.overlap)
      <= climbs_less_tolls(graph, rest, heights, kept.parts)
}
