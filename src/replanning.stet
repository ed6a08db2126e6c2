// Turns the best fresh answer for the network that's up into a plan for the routes in service.

import ./choosing { choose, is_known_in }
import ./graphs { Graph }
import ./listings { Listing, edges_of }
import ./outages { same_routes }
import ./plans { Plan, is_fate_of, plan_of }
import ./proofs/single_route { edges_settle_nodes }
import ./repairs { Repair }
import ./routes { Part, Request, Route, max_count }
import ./sharing { SharedRoutes, no_overlap_is_independence, nothing_is_shared }
import ./terms {
  accounts_for_each_route, are_best_keeping_first, are_best_up, are_cheapest, are_cheapest_first,
  are_in_order, are_independent, are_least_shared, are_routes, are_routes_up, has_true_fates,
  have_true_costs, is_kept, is_no_worse, is_route, is_shared, is_true_fate, is_up, makes_sense,
  passes, true_overlap,
}

// `fresh` is the best answer for the network that's up, with nothing in service.
pub fn replan(
  repair: Repair,
  take fresh: SharedRoutes,
  first_is_active: Bool,
  active_may_add_overlap: Bool,
) -> Plan {
  spec graph = repair.outage.graph
  spec outage = repair.outage.parts
  spec request = repair.request
  spec in_service = repair.in_service()
  proved require repair.is_true() and request.count <= max_count
  proved require fresh.is_sound(repair.up, request)
    and are_least_shared(repair.up, request, fresh.routes)
  claim never panics
  claim terminates
  claim is_right_plan(repair, first_is_active, result)
  claim active_may_add_overlap or result.overlap == old fresh.overlap
  claim if first_is_active and active_may_add_overlap and request.count > 0 {
    result.fates.first() is not some(:given_up)
  }

  claim every other: List<Route> {
    if first_is_active
        and are_routes_up(graph, request, outage, other)
        and is_kept(in_service, other, 0)
        and true_overlap(graph, request, other) == old fresh.overlap {
      result.fates.first() is some(:kept(_))
    }
  }

  prove every listing in repair.listings { is_known_in(repair.up, request, listing) } by {
    listing_is_known(repair, listing)
  }

  plan = plan_of(choose(repair, fresh, first_is_active, active_may_add_overlap), repair.listings)
  proof {
    fates_are_true(repair, plan)
    same_routes(repair.outage, repair.up, request)
  }

  prove (plan.fates.first() is some(:kept(_))) == is_kept(in_service, plan.routes, 0)
  plan
}

// `found` is the cheapest independent routes for the network that's up. The plan is independent
// too, even if that means giving up an active route.
pub fn replan_without_sharing(
  repair: Repair,
  take found: List<Route>,
  first_is_active: Bool,
) -> Plan {
  spec graph = repair.outage.graph
  spec outage = repair.outage.parts
  spec request = repair.request
  proved require repair.is_true() and are_routes(repair.up, request, found)
  proved require have_true_costs(repair.up, found) and are_cheapest_first(found)
  proved require are_independent(request, found) and are_cheapest(repair.up, request, found)
  claim never panics
  claim terminates
  claim is_right_plan(repair, first_is_active, result)
  claim are_independent(request, result.routes) and result.overlap == 0 and result.shared.size == 0
  claim every other: List<Route> {
    if first_is_active
        and are_routes_up(graph, request, outage, other)
        and are_independent(request, other)
        and is_kept(repair.in_service(), other, 0) {
      result.fates.first() is some(:kept(_))
    }
  } by {
    no_overlap_is_independence(graph, request, other)
  }

  proof independence_is_least(repair.up, request, found)
  proof nothing_is_shared(request, found)
  fresh = SharedRoutes { routes: found, shared: [], overlap: 0 }
  plan = replan(repair, fresh, first_is_active, active_may_add_overlap: false)
  proof no_overlap_is_independence(graph, request, plan.routes)
  proof nothing_is_shared(request, plan.routes)

  // Without this step, showing that no part is marked takes a long search.
  prove if plan.shared.size > 0 { is_shared(request, plan.routes, plan.shared[0]) }
  plan
}

// What both calls promise of a plan: its routes are up and are the best, and all that it says about
// them and about the routes in service is true.
pub spec fn is_right_plan(repair: Repair, first_is_active: Bool, plan: Plan) -> Bool {
  (graph, outage) = (repair.outage.graph, repair.outage.parts)
  (request, in_service) = (repair.request, repair.in_service())
  are_routes_up(graph, request, outage, plan.routes)
    and have_true_costs(graph, plan.routes)
    and are_cheapest_first(plan.routes)
    and plan.overlap == true_overlap(graph, request, plan.routes)
    and are_in_order(plan.shared)
    and (every part: Part {
      plan.shared.has(part) == is_shared(request, plan.routes, part)
    })
    and has_true_fates(graph, request, outage, in_service, plan)
    and accounts_for_each_route(plan)
    and if first_is_active and plan.fates.first() is some(:kept(_)) {
      are_best_keeping_first(graph, request, outage, in_service, plan.routes)
    } else {
      are_best_up(graph, request, outage, in_service, plan.routes)
    }
}

proof fn listing_is_known(repair: Repair, listing: Listing) {
  spec outage = repair.outage

  require repair.is_true() and listing.is_true(outage.graph, repair.request, outage.down)

  claim is_known_in(repair.up, repair.request, listing)

  same_routes(outage, repair.up, repair.request)
  if listing.broken_by.first() is some(part) {
    prove outage.parts.has(part) and passes(listing.route, part)
  } else {
    prove is_up(outage.parts, listing.route)
  }
}

proof fn fates_are_true(repair: Repair, plan: Plan) {
  spec outage = repair.outage
  spec request = repair.request
  spec listings = repair.listings

  require repair.is_true() and plan.fates.size == listings.size
  require every position, fate in plan.fates { is_fate_of(listings, position, plan.routes, fate) }

  claim has_true_fates(outage.graph, request, outage.parts, edges_of(listings), plan)

  prove every position, fate in plan.fates {
    every listed: Route {
      if is_route(outage.graph, request, listed) and listed.edges == edges_of(listings)[position] {
        is_true_fate(outage.parts, edges_of(listings), plan.routes, position, listed, fate)
      }
    }
  } by {
    edges_settle_nodes(outage.graph, request, listed, listings[position].route)
  }
}

// The cheapest independent routes are also those that share the least, and each has its own edges.
proof fn independence_is_least(graph: Graph, request: Request, routes: [Route]) {
  require makes_sense(graph, request) and are_routes(graph, request, routes)
  require are_independent(request, routes) and are_cheapest(graph, request, routes)
  claim true_overlap(graph, request, routes) == 0 and are_least_shared(graph, request, routes)
  claim request.count <= max_count

  no_overlap_is_independence(graph, request, routes)
  prove every other: List<Route> {
    if are_routes(graph, request, other) { is_no_worse(graph, request, routes, other) }
  } by {
    no_overlap_is_independence(graph, request, other)
  }

  pigeonhole_in_range(routes, route => route.edges.first() else 0, 0, graph.edges.size)
}
