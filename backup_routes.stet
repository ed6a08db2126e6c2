// Finds several routes between two nodes that share no edge or no intermediate node, at the least
// combined cost, or names the bottleneck that prevents it.

pub module

import ./src/completing { complete }
import ./src/graphs
import ./src/independence { checked_routes, smallest_bottleneck }
import ./src/kept { Kept }
import ./src/outages { same_bottleneck }
import ./src/plans
import ./src/repairs { Repair }
import ./src/replanning { replan, replan_without_sharing }
import ./src/routes
import ./src/search { search }
import ./src/sharing
import ./src/terms {
  accounts_for_each_route, are_best_keeping_first, are_best_up, are_cheapest, are_cheapest_first,
  are_in_order, are_independent, are_least_shared, are_routes, are_routes_up, blocks_all_up,
  can_be_replanned, has_independent_routes, has_true_fates, have_true_costs, is_bottleneck, is_kept,
  is_route, is_route_up, is_shared, is_true_of, is_true_of_replan, makes_sense, may_be_blamed,
  names_each_once, true_overlap,
}

pub type Direction = graphs.Direction
pub type Edge = graphs.Edge
pub type Fate = plans.Fate
pub type Graph = graphs.Graph
pub type GraphError = graphs.GraphError
pub type Part = routes.Part
pub type Plan = plans.Plan
pub type ReplanError = routes.ReplanError
pub type Request = routes.Request
pub type RequestError = routes.RequestError
pub type Route = routes.Route
pub type Separation = routes.Separation
pub type SharedRoutes = sharing.SharedRoutes

pub type Outcome = routes(List<Route>) | bottleneck(List<Part>)
pub type ReplanOutcome = plan(Plan) | bottleneck(List<Part>)

// Returns routes that share nothing of the forbidden kind and cost the least in total, with the
// cheapest first.
//
// If there aren't enough, it returns a smallest set of parts that together block every route. Their
// number is the most independent routes that there are, so it's empty if the ends aren't connected.
pub fn independent(graph: Graph, request: Request) -> Outcome fails RequestError uses nothing {
  // Every call ends, and none panics. So a request that makes sense always gets an answer.
  claim terminates
  claim never panics

  // It fails only for a request that makes no sense.
  claim succeeds == makes_sense(graph, request)
  claim if fails error { is_true_of(error, graph, request) }

  // There are as many routes as were asked for. Each is real, and visits no node twice.
  claim if succeeds and result is :routes(found) {
    are_routes(graph, request, found) and have_true_costs(graph, found)
  }

  // They share nothing of the forbidden kind.
  claim if succeeds and result is :routes(found) { are_independent(request, found) }

  // No other such set costs less in total.
  claim if succeeds and result is :routes(found) { are_cheapest(graph, request, found) }

  // The cheapest comes first.
  claim if succeeds and result is :routes(found) { are_cheapest_first(found) }

  // A refusal lists fewer parts than the count, and together they block every route.
  claim if succeeds and result is :bottleneck(parts) {
    parts.size < request.count and is_bottleneck(graph, request, parts)
  }

  // Nobody is refused routes that exist.
  claim if succeeds and result is :bottleneck(_) {
    every other: List<Route> {
      not (are_routes(graph, request, other) and are_independent(request, other))
    }
  }

  // It names each part once, and with node separation no edge but one that joins the two ends.
  claim if succeeds and result is :bottleneck(parts) {
    names_each_once(parts) and every part in parts { may_be_blamed(graph, request, part) }
  }

  // Its size is the most independent routes that there are.
  claim if succeeds and result is :bottleneck(parts) {
    has_independent_routes(graph, request, parts.size) and every count: Int {
      if has_independent_routes(graph, request, count) { count <= parts.size }
    }
  }

  // No bottleneck is smaller.
  claim if succeeds and result is :bottleneck(parts) {
    every other: List<Part> {
      if is_bottleneck(graph, request, other) { parts.size <= other.size }
    }
  }

  routes.validate(request, graph)
  match take search(graph, request, none) {
    :routes(found, heights) => :routes(checked_routes(graph, request, found, heights))
    :too_few(found, is_near) => :bottleneck(smallest_bottleneck(graph, request, found, is_near))
  }
}

// Returns the routes that have the least overlap, and of those the least total cost, with the
// cheapest first. They're independent if that's possible, and otherwise some may even be the same.
// It returns none if the ends aren't connected.
pub fn least_shared(graph: Graph, request: Request) -> SharedRoutes? fails RequestError
    uses nothing {
  // Every call ends, and none panics. So a request that makes sense always gets an answer.
  claim terminates
  claim never panics

  // It fails only for a request that makes no sense, or for more routes than could be held.
  claim succeeds == (makes_sense(graph, request) and request.count <= 1 << 29)
  claim if fails error { is_true_of(error, graph, request) }

  // There are as many routes as were asked for. Each is real, and visits no node twice.
  claim if succeeds and result is some(answer) {
    are_routes(graph, request, answer.routes) and have_true_costs(graph, answer.routes)
  }

  // Every shared part is marked, nothing else is, and the overlap is counted right.
  claim if succeeds and result is some(answer) {
    answer.overlap == true_overlap(graph, request, answer.routes) and every part: Part {
      answer.shared.has(part) == is_shared(request, answer.routes, part)
    }
  }

  // The cheapest route comes first, and the shared parts are in order, with none there twice.
  claim if succeeds and result is some(answer) {
    are_cheapest_first(answer.routes) and are_in_order(answer.shared)
  }

  // No other routes share less, and none that share as little cost less.
  claim if succeeds and result is some(answer) { are_least_shared(graph, request, answer.routes) }

  // It only gives up if a route is wanted and there's none at all.
  claim if succeeds and result is none {
    request.count > 0 and every route: Route { not is_route(graph, request, route) }
  }

  routes.validate(request, graph)
  if request.count > routes.max_count { fail :count_too_high }

  complete(graph, request, Kept {})
}

// Like `independent`, for the network that's still up when the parts in `outage` are down. Each
// route `in_service` is given as its edges' numbers, and the plan says what becomes of it. The plan
// keeps as many of those as independence allows, and is the cheapest that keeps so many.
//
// With `first_is_active`, keeping the first route in service comes before both of those. If it's
// broken, or no set of `count` independent routes includes it, the answer is as if no route were
// active. So check its fate before you act on the plan.
pub fn replan_independent(
  graph: Graph,
  request: Request,
  outage: [Part] = [],
  in_service: [List<Int>] = [],
  first_is_active: Bool = false,
) -> ReplanOutcome fails RequestError | ReplanError uses nothing {
  claim terminates
  claim never panics

  // It fails only for a request, an outage or routes in service that make no sense.
  claim succeeds == can_be_replanned(graph, request, outage, in_service)
  claim if fails RequestError(error) { is_true_of(error, graph, request) }
  claim if fails ReplanError(error) { is_true_of_replan(error, graph, request, outage, in_service) }

  // There are as many routes as were asked for, cheapest first. Each is real, and uses nothing
  // that's down.
  claim if succeeds and result is :plan(plan) {
    are_routes_up(graph, request, outage, plan.routes)
      and have_true_costs(graph, plan.routes)
      and are_cheapest_first(plan.routes)
  }

  // No other routes that are up share less. None that share as little keep more of those in
  // service, and none that also keep as many cost less. If an active route is kept, that's of the
  // routes that keep it.
  claim if succeeds and result is :plan(plan) {
    if first_is_active and plan.fates.first() is some(:kept(_)) {
      are_best_keeping_first(graph, request, outage, in_service, plan.routes)
    } else {
      are_best_up(graph, request, outage, in_service, plan.routes)
    }
  }

  // An active route is kept if any independent routes that are up would keep it.
  claim if succeeds and result is :plan(plan) and first_is_active {
    plan.fates.first() is some(:kept(_)) or every other: List<Route> {
      not (are_routes_up(graph, request, outage, other)
        and are_independent(request, other)
        and is_kept(in_service, other, 0))
    }
  }

  // Every route in service is reported truly, and so is which routes are new.
  claim if succeeds and result is :plan(plan) {
    has_true_fates(graph, request, outage, in_service, plan) and accounts_for_each_route(plan)
  }

  // They share nothing of the forbidden kind.
  claim if succeeds and result is :plan(plan) {
    are_independent(request, plan.routes) and plan.overlap == 0 and plan.shared.is_empty()
  }

  // A refusal lists fewer parts than the count. They're up, and block every route that's up.
  claim if succeeds and result is :bottleneck(parts) {
    parts.size < request.count
      and blocks_all_up(graph, request, outage, parts)
      and names_each_once(parts)
      and every part in parts { may_be_blamed(graph, request, part) and not outage.has(part) }
  }

  // No bottleneck is smaller, whatever is in service.
  claim if succeeds and result is :bottleneck(parts) {
    every other: List<Part> {
      if blocks_all_up(graph, request, outage, other) { parts.size <= other.size }
    }
  }

  // Nobody is refused routes that exist.
  claim if succeeds and result is :bottleneck(_) {
    every other: List<Route> {
      not (are_routes_up(graph, request, outage, other) and are_independent(request, other))
    }
  }

  repair = Repair.new(graph, request, outage, in_service)
  match take independent(repair.up, request) {
    :routes(found) => :plan(replan_without_sharing(repair, found, first_is_active))
    :bottleneck(parts) => {
      proof same_bottleneck(repair.outage, repair.up, request, parts)
      :bottleneck(parts)
    }
  }
}

// Like `least_shared`, with an outage and routes in service as for `replan_independent`. The
// least overlap comes first, then keeping the most routes, and then the cost.
//
// With `first_is_active`, keeping the first route in service comes before all of those. It's kept
// unless it's broken or the count is 0, and then the plan is as if no route were active.
pub fn replan_least_shared(
  graph: Graph,
  request: Request,
  outage: [Part] = [],
  in_service: [List<Int>] = [],
  first_is_active: Bool = false,
) -> Plan? fails RequestError | ReplanError uses nothing {
  claim terminates
  claim never panics

  // It fails as `replan_independent` does, or for more routes than could be held.
  claim succeeds
    == (can_be_replanned(graph, request, outage, in_service) and request.count <= 1 << 29)
  claim if fails RequestError(error) { is_true_of(error, graph, request) }
  claim if fails ReplanError(error) { is_true_of_replan(error, graph, request, outage, in_service) }

  // There are as many routes as were asked for, cheapest first. Each is real, and uses nothing
  // that's down.
  claim if succeeds and result is some(plan) {
    are_routes_up(graph, request, outage, plan.routes)
      and have_true_costs(graph, plan.routes)
      and are_cheapest_first(plan.routes)
  }

  // No other routes that are up share less. None that share as little keep more of those in
  // service, and none that also keep as many cost less. If an active route is kept, that's of the
  // routes that keep it.
  claim if succeeds and result is some(plan) {
    if first_is_active and plan.fates.first() is some(:kept(_)) {
      are_best_keeping_first(graph, request, outage, in_service, plan.routes)
    } else {
      are_best_up(graph, request, outage, in_service, plan.routes)
    }
  }

  // If any route is wanted, an active one is never given up.
  claim if succeeds and result is some(plan) and first_is_active and request.count > 0 {
    plan.fates.first() is not some(:given_up)
  }

  // Every route in service is reported truly, and so is which routes are new.
  claim if succeeds and result is some(plan) {
    has_true_fates(graph, request, outage, in_service, plan) and accounts_for_each_route(plan)
  }

  // Every shared part is marked, in order. Nothing else is, and the overlap is counted right.
  claim if succeeds and result is some(plan) {
    plan.overlap == true_overlap(graph, request, plan.routes)
      and are_in_order(plan.shared)
      and every part: Part {
        plan.shared.has(part) == is_shared(request, plan.routes, part)
      }
  }

  // It only gives up if a route is wanted and none is up.
  claim if succeeds and result is none {
    request.count > 0 and every route: Route { not is_route_up(graph, request, outage, route) }
  }

  repair = Repair.new(graph, request, outage, in_service)
  fresh = try least_shared(repair.up, request)
  replan(repair, fresh, first_is_active, active_may_add_overlap: true)
}
