// Chooses which of the routes in service to keep.
//
// A flow can't be asked to keep a route whole or not at all. So this tries the subsets of them,
// from the largest down, and has a flow make up the count around each.
//
// A listing is *hopeless* if it can't be kept even alone, or with just an active route that must
// be. Each of those would double the subsets that fail, so once many have, this looks for them.

part proofs/choosing

import ./completing { complete }
import ./graphs { Graph }
import ./kept { Kept, divides, includes, rest_remains }
import ./listings { Listing, copies_before, edges_of }
import ./plans { fate_of, is_fate_of }
import ./routes { Request, Route, combined_cost, max_count, max_in_service }
import ./sharing { SharedRoutes }
import ./terms {
  are_routes, copies_of, have_true_costs, is_kept, is_no_worse, is_no_worse_plan, is_route,
  kept_count, makes_sense, times_listed, total_cost, true_cost, true_overlap,
}

// `graph` is the network that's still up, and `fresh` is its best answer with nothing in service.
// Returns the answer with the least overlap, then the most kept, and then the least cost. Keeping
// an active route comes before the last two, and before the first if it `active_may_add_overlap`.
pub fn choose(
  graph: Graph,
  request: Request,
  listings: [Listing],
  take fresh: SharedRoutes,
  first_is_active: Bool,
  active_may_add_overlap: Bool,
) -> SharedRoutes {
  spec in_service = edges_of(listings)
  proved require makes_sense(graph, request)
    and request.count <= max_count
    and listings.size <= max_in_service
  proved require every listing in listings { is_known_in(graph, request, listing) }
  proved require is_baseline(graph, request, in_service, false, fresh)
  claim never panics
  claim terminates
  claim result.is_sound(graph, request)
    and (active_may_add_overlap or result.overlap == old fresh.overlap)
  claim every other: List<Route> {
    keeps_active = first_is_active and is_kept(in_service, result.routes, 0)
    if are_routes(graph, request, other) and is_allowed(in_service, keeps_active, other) {
      is_no_worse_plan(graph, request, in_service, result.routes, other)
    }
  }

  claim if first_is_active and active_may_add_overlap and can_keep_first(request, listings) {
    is_kept(in_service, result.routes, 0)
  }

  claim every other: List<Route> {
    if first_is_active
        and are_routes(graph, request, other)
        and is_kept(in_service, other, 0)
        and true_overlap(graph, request, other) == old fresh.overlap {
      is_kept(in_service, result.routes, 0)
    }
  }

  if first_is_active {
    // This comes first because `keep_first` searches for every other route, which can take far
    // longer than a fresh plan even if they're all in service already.
    if keep_all(graph, request, listings, fresh.overlap) is some(answer) { return answer }

    // An active route that's in the way of independent ones is given up. No bottleneck could
    // justify a refusal, since the routes exist.
    if keep_first(graph, request, listings) is some(baseline)
        and (active_may_add_overlap or baseline.overlap == fresh.overlap) {
      return keep_most(graph, request, listings, true, baseline)
    }
  }

  keep_most(graph, request, listings, false, fresh)
}

// The best answer, if it keeps every listing that's up and has the least overlap that any can have.
fn keep_all(
  graph: Graph,
  request: Request,
  listings: [Listing],
  least_overlap: Int,
) -> SharedRoutes? {
  spec in_service = edges_of(listings)
  proved require makes_sense(graph, request)
    and request.count <= max_count
    and listings.size <= max_in_service
  proved require every listing in listings { is_known_in(graph, request, listing) }
  proved require every other: List<Route> {
    if are_routes(graph, request, other) { least_overlap <= true_overlap(graph, request, other) }
  }

  claim never panics
  claim terminates
  claim if result is some(answer) {
    answer.is_sound(graph, request)
      and answer.overlap == least_overlap
      and is_kept(in_service, answer.routes, 0)
  }

  claim every other: List<Route> {
    if result is some(answer) and are_routes(graph, request, other) {
      is_no_worse_plan(graph, request, in_service, answer.routes, other)
    }
  }

  var all_up = List<Size>()
  for position, listing in listings {
    invariant all_up == positions_up(listings, position)

    if listing.is_up() { all_up.push(position) }
  }

  if not all_up.has(0) or all_up.size > request.count { return none }

  proof all_up_is_a_choice(graph, request, listings, listings.size)
  prove every other: List<Route> {
    if are_routes(graph, request, other) {
      kept_count(in_service, other) < all_up.size
        or (kept_count(in_service, other) == all_up.size
          and includes(other, routes_at(listings, all_up)))
    }
  } by {
    has_its_own_choice(graph, request, listings, other)
    none_keeps_more(listings, other, listings.size)
  }

  kept = kept_for(graph, request, listings, all_up)
  answer = try answer_keeping(graph, request, kept, least_overlap)
  prove kept_among(in_service, answer.routes, listings.size) >= all_up.size
  proof keeps_the_first(listings, all_up, answer.routes)
  answer
}

// Of the answers that keep the first listing, returns one that has the least overlap, and of those
// the least cost. It returns none if there's no such listing, it's broken, or no route is wanted.
fn keep_first(graph: Graph, request: Request, listings: [Listing]) -> SharedRoutes? {
  proved require makes_sense(graph, request) and request.count <= max_count
  proved require every listing in listings { is_known_in(graph, request, listing) }
  claim never panics
  claim terminates
  claim (result is not none) == can_keep_first(request, listings)
  claim if result is none {
    every other: List<Route> {
      not (are_routes(graph, request, other) and is_kept(edges_of(listings), other, 0))
    }
  }

  claim if result is some(answer) {
    is_baseline(graph, request, edges_of(listings), true, answer)
  }

  first = try listings.first()
  if request.count == 0 or not first.is_up() { return none }
  complete(graph, request, Kept.of(graph, request, [first.route]))
}

// An answer is allowed unless it gives up the first listing
// and `must_keep_first` is set. `baseline` is the best allowed answer by overlap and then cost. Of
// those that share as little, returns one that keeps the most, and of those the cheapest.
fn keep_most(
  graph: Graph,
  request: Request,
  listings: [Listing],
  must_keep_first: Bool,
  take baseline: SharedRoutes,
) -> SharedRoutes {
  spec in_service = edges_of(listings)
  proved require makes_sense(graph, request)
    and request.count <= max_count
    and listings.size <= max_in_service
  proved require every listing in listings { is_known_in(graph, request, listing) }
  proved require is_baseline(graph, request, in_service, must_keep_first, baseline)
  claim never panics
  claim terminates
  claim result.is_sound(graph, request) and result.overlap == old baseline.overlap
  claim is_allowed(in_service, must_keep_first, result.routes)
  claim every other: List<Route> {
    if are_routes(graph, request, other) and is_allowed(in_service, must_keep_first, other) {
      is_no_worse_plan(graph, request, in_service, result.routes, other)
    }
  }

  spec first = baseline
  choices = choices_of(listings).sorted_by(choice => -choice.size)
  prove every other: List<Route> {
    if are_routes(graph, request, other) {
      own = kept_positions(in_service, other, listings.size)
      choices.has(own)
        and own.size == kept_count(in_service, other)
        and own.size <= request.count
        and is_allowed(in_service, must_keep_first, other) == (not must_keep_first or own.has(0))
        and includes(other, routes_at(listings, own))
    }
  } by {
    has_its_own_choice(graph, request, listings, other)
  }

  // The baseline is already the best answer for the choice of just what must be kept.
  least_kept = if must_keep_first { 1 } else { 0 }
  var best = baseline, most_kept = least_kept

  // Looking for hopeless listings can take a plan for each, which would slow an ordinary repair. So
  // it waits until failed choices have taken more work than that, counted in parts. A repair that
  // gives up just one of the routes that are up never gets so far.
  part_count = graph.node_count + graph.edges.size
  var patience = max_in_service * part_count, hopeless = List<Size>()
  for done, choice in choices {
    invariant best.is_sound(graph, request) and best.overlap == first.overlap
    invariant least_kept <= most_kept <= kept_count(in_service, best.routes)
    invariant most_kept > least_kept
      or total_cost(graph, best.routes) == total_cost(graph, first.routes)

    // If the first listing must be kept, the baseline keeps it, and so does each choice that's
    // tried.
    invariant is_allowed(in_service, must_keep_first, best.routes)

    invariant are_hopeless(graph, request, in_service, must_keep_first, first.overlap, hopeless)

    // No allowed answer whose own choice has been tried is better.
    invariant every other: List<Route> {
      own = kept_positions(in_service, other, listings.size)
      if are_routes(graph, request, other)
          and is_allowed(in_service, must_keep_first, other)
          and true_overlap(graph, request, other) == first.overlap
          and choices[..done].has(own) {
        own.size < most_kept
          or (own.size == most_kept and total_cost(graph, best.routes) <= total_cost(graph, other))
      }
    }

    if must_keep_first and not choice.has(0) { continue }
    if choice.size == least_kept or not most_kept <= choice.size <= request.count { continue }
    if choice.any(position => hopeless.has(position)) { continue }

    kept = kept_for(graph, request, listings, choice)
    answer = answer_keeping(graph, request, kept, best.overlap) else {
      // The smallest choices come last, and leave nothing to rule out.
      if patience >= 0 and choice.size > least_kept + 1 {
        patience -= if kept.overlap > best.overlap { kept.parts.size } else { part_count }
        if patience < 0 {
          hopeless = find_hopeless(graph, request, listings, must_keep_first, best)
        }
      }

      continue
    }

    proof keeps_the_first(listings, choice, answer.routes)
    prove answer.overlap == first.overlap
    if choice.size > most_kept or combined_cost(answer.routes) < combined_cost(best.routes) {
      best = answer
      most_kept = choice.size
    }
  }

  best
}

// The positions of listings that no allowed answer keeps, unless it has more overlap than `best`.
fn find_hopeless(
  graph: Graph,
  request: Request,
  listings: [Listing],
  must_keep_first: Bool,
  best: SharedRoutes,
) -> List<Size> {
  spec in_service = edges_of(listings)
  proved require makes_sense(graph, request) and 2 <= request.count <= max_count
  proved require every listing in listings { is_known_in(graph, request, listing) }
  proved require best.is_sound(graph, request)
    and is_allowed(in_service, must_keep_first, best.routes)
  claim never panics
  claim terminates
  claim are_hopeless(graph, request, in_service, must_keep_first, best.overlap, result)

  proof if must_keep_first { first_is_up(graph, request, listings, best.routes) }
  var hopeless = List<Size>()
  for position in Int(must_keep_first)..listings.size {
    // A listing is only added once a plan has shown that it can't be kept.
    invariant are_hopeless(graph, request, in_service, must_keep_first, best.overlap, hopeless)

    // A listing that's broken, or that `best` keeps, needs no plan.
    if fate_of(listings, position, best.routes) != :given_up { continue }

    alone: List<Size> = if must_keep_first { [0, position] } else { [position] }
    prove every other: List<Route> {
      if is_allowed(in_service, must_keep_first, other) and is_kept(in_service, other, position) {
        includes(other, routes_at(listings, alone))
      }
    } by {
      includes_alone(listings, must_keep_first, position, alone, other)
    }

    kept = kept_for(graph, request, listings, alone)
    if answer_keeping(graph, request, kept, best.overlap) is none { hopeless.push(position) }
  }

  hopeless
}

fn kept_for(graph: Graph, request: Request, listings: [Listing], choice: [Size]) -> Kept {
  proved require makes_sense(graph, request) and choice.size <= request.count <= max_count
  proved require every listing in listings { is_known_in(graph, request, listing) }
  proved require are_up(listings, choice)
  claim never panics
  claim terminates
  claim result.routes == routes_at(listings, choice) and result.suits(graph, request)

  Kept.of(graph, request, choice.map(position => listings[position].route))
}

// The best answer that includes the kept routes, or none if its overlap would be over the limit.
fn answer_keeping(graph: Graph, request: Request, kept: Kept, most_overlap: Int) -> SharedRoutes? {
  proved require makes_sense(graph, request) and request.count <= max_count
  proved require kept.suits(graph, request) and kept.routes.size > 0
  claim never panics
  claim terminates
  claim if result is some(answer) {
    answer.is_sound(graph, request)
      and answer.overlap <= most_overlap
      and includes(answer.routes, kept.routes)
  }

  claim every other: List<Route> {
    if are_routes(graph, request, other)
        and includes(other, kept.routes)
        and true_overlap(graph, request, other) <= most_overlap {
      result is some(answer)
        and (answer.overlap < true_overlap(graph, request, other)
          or total_cost(graph, answer.routes) <= total_cost(graph, other))
    }
  }

  // More routes can only add to the overlap.
  prove every other: List<Route> {
    if are_routes(graph, request, other) and includes(other, kept.routes) {
      true_overlap(graph, request, other) >= kept.overlap
    }
  } by {
    divides(graph, request, kept, other)
  }

  if kept.overlap > most_overlap { return none }

  answer = complete(graph, request, kept) else panic("a kept route connects the ends")
  if answer.overlap > most_overlap { return none }
  answer
}

// Each subset of the listings that are up, as their positions. Of identical listings, a subset only
// has the first few, since any others would give the same routes.
fn choices_of(listings: [Listing]) -> List<List<Size>> {
  proved require listings.size <= max_in_service
  claim never panics
  claim terminates
  claim are_all_choices(listings, result, listings.size)

  var choices: List<List<Size>> = [[]]
  for position, listing in listings {
    invariant are_all_choices(listings, choices, position)

    spec before = choices
    if listing.is_up() {
      copies = copies_before(listings, position)
      for index in 0..choices.size {
        if copies_chosen(listings, choices[index], listing.route.edges) == copies {
          choices.push(choices[index] + [position])
        }
      }
    }

    proof one_more_listing(listings, before, choices, position)
  }

  choices
}

fn copies_chosen(listings: [Listing], choice: [Size], edges: List<Int>) -> Size {
  proved require every position in choice { position < listings.size }
  claim never panics
  claim terminates
  claim result == copies_of(routes_at(listings, choice), edges)

  choice.count(position => listings[position].route.edges == edges)
}

// A route is wanted, and the first listing is up.
spec fn can_keep_first(request: Request, listings: [Listing]) -> Bool {
  request.count > 0 and listings.first() is some(first) and first.is_up()
}

spec fn is_allowed(in_service: [List<Int>], must_keep_first: Bool, routes: [Route]) -> Bool {
  not must_keep_first or is_kept(in_service, routes, 0)
}

// No allowed answer within the limit on overlap keeps a listing at any of these positions.
spec fn are_hopeless(
  graph: Graph,
  request: Request,
  in_service: [List<Int>],
  must_keep_first: Bool,
  most_overlap: Int,
  positions: [Size],
) -> Bool {
  every other: List<Route> {
    if are_routes(graph, request, other)
        and is_allowed(in_service, must_keep_first, other)
        and true_overlap(graph, request, other) <= most_overlap {
      every position in positions { not is_kept(in_service, other, position) }
    }
  }
}

// The answer is allowed. No other that is has less overlap, and none with as little costs less.
spec fn is_baseline(
  graph: Graph,
  request: Request,
  in_service: [List<Int>],
  must_keep_first: Bool,
  answer: SharedRoutes,
) -> Bool {
  answer.is_sound(graph, request)
    and is_allowed(in_service, must_keep_first, answer.routes)
    and every other: List<Route> {
      if are_routes(graph, request, other) and is_allowed(in_service, must_keep_first, other) {
        is_no_worse(graph, request, answer.routes, other)
      }
    }
}

// The listing is one of the graph's routes if it's up, and otherwise none has its edges.
pub spec fn is_known_in(graph: Graph, request: Request, listing: Listing) -> Bool {
  if listing.is_up() {
    is_route(graph, request, listing.route)
      and listing.route.cost == true_cost(graph, listing.route)
  } else {
    every route: Route {
      not (is_route(graph, request, route) and route.edges == listing.route.edges)
    }
  }
}
