// Chooses which of the routes in service to keep.
//
// A flow can't be asked to keep a route whole or not at all. So the *search* goes through the
// *choices*, which are subsets of the listings, from the largest down, and has a flow make up the
// count around each.
//
// It starts from a *baseline*, which is the best answer by overlap and cost alone, and so sets the
// overlap that a choice has to meet. That's the fresh answer, unless an active route is *pinned*,
// and then it's the best that keeps that route. Finding such a baseline can be slow, so a
// *shortcut* first tries to keep every listing that's up.

part choices, hopeless, proofs/choosing

import ./completing { complete }
import ./graphs { Graph }
import ./kept { Kept, divides, includes, rest_remains }
import ./listings { Listing, copies_before, edges_of }
import ./plans { fate_of }
import ./repairs { Repair }
import ./routes { Request, Route, combined_cost, max_count, max_in_service }
import ./sharing { SharedRoutes }
import ./terms {
  are_routes, copies_of, is_kept, is_no_worse, is_no_worse_plan, is_route, kept_count, makes_sense,
  times_listed, total_cost, true_cost, true_overlap,
}

// The positions of the listings that an answer has to keep. Only the active route is ever pinned.
type Pinned = List<Size> where it.size <= 1 and every position in it { position == 0 }

const active_route: Pinned = [0]

// `fresh` is the best answer with nothing in service. Returns the answer with the least overlap,
// then the most kept, and then the least cost. Keeping an active route comes before the last two,
// and before the first if `active_may_add_overlap`.
pub fn choose(
  repair: Repair,
  take fresh: SharedRoutes,
  first_is_active: Bool,
  active_may_add_overlap: Bool,
) -> SharedRoutes {
  spec graph = repair.up
  spec request = repair.request
  spec in_service = repair.in_service()
  proved require is_ready(repair) and is_baseline(repair, [], fresh)
  claim never panics
  claim terminates
  claim result.is_sound(graph, request)
    and (active_may_add_overlap or result.overlap == old fresh.overlap)
  claim if first_is_active and is_kept(in_service, result.routes, 0) {
    is_best_allowed(repair, active_route, result)
  } else {
    is_best_allowed(repair, [], result)
  }

  claim if first_is_active and active_may_add_overlap and can_keep_active(repair) {
    is_kept(in_service, result.routes, 0)
  }

  claim every other: List<Route> {
    if first_is_active
        and are_routes(graph, request, other)
        and is_kept(in_service, other, 0)
        and true_overlap(graph, request, other) == old fresh.overlap {
      is_kept(in_service, result.routes, 0)
    }
  }

  if first_is_active and can_keep_active(repair) {
    // This comes first because the baseline searches for every other route, which can take far
    // longer than a fresh plan even if they're all in service already.
    if try_shortcut(repair, fresh.overlap) is some(answer) { return answer }

    // An active route that's in the way of independent ones is given up. No bottleneck could
    // justify a refusal, since the routes exist.
    if find_baseline(repair) is some(baseline)
        and (active_may_add_overlap or baseline.overlap == fresh.overlap) {
      return search_choices(repair, active_route, baseline)
    }
  }

  search_choices(repair, [], fresh)
}

// A route is wanted, and the first listing is up.
fn can_keep_active(repair: Repair) -> Bool {
  repair.request.count > 0 and repair.listings.first() is some(first) and first.is_up()
}

// The best answer, if it keeps every listing that's up and has the least overlap that any can have.
fn try_shortcut(repair: Repair, least_overlap: Int) -> SharedRoutes? {
  spec graph = repair.up
  spec request = repair.request
  spec in_service = repair.in_service()
  proved require is_ready(repair) and can_keep_active(repair)
  proved require every other: List<Route> {
    if are_routes(graph, request, other) { least_overlap <= true_overlap(graph, request, other) }
  }

  claim never panics
  claim terminates
  claim if result is some(answer) {
    is_best_allowed(repair, [], answer)
      and answer.overlap == least_overlap
      and is_kept(in_service, answer.routes, 0)
  }

  listings = repair.listings
  var all_up = List<Size>()
  for position, listing in listings {
    invariant all_up == positions_up(listings, position) and (position == 0 or all_up.has(0))

    if listing.is_up() { all_up.push(position) }
  }

  if all_up.size > repair.request.count { return none }

  proof all_up_is_a_choice(graph, request, listings, listings.size)
  prove every other: List<Route> {
    if are_routes(graph, request, other) {
      kept_count(in_service, other) < all_up.size
        or (kept_count(in_service, other) == all_up.size
          and includes(other, routes_at(listings, all_up)))
    }
  } by {
    has_its_own_choice(graph, request, listings, other)
    none_keeps_more(listings, other, listings.size)
  }

  answer = try answer_keeping(repair, kept_for(repair, all_up), least_overlap)
  proof keeps_what_is_pinned(listings, active_route, all_up, answer.routes)
  answer
}

// Of the answers that keep the active route, returns one that has the least overlap, and of those
// the least cost.
fn find_baseline(repair: Repair) -> SharedRoutes? {
  proved require is_ready(repair) and can_keep_active(repair)
  claim never panics
  claim terminates
  claim result is some(answer) and is_baseline(repair, active_route, answer)

  complete(repair.up, repair.request, kept_for(repair, active_route))
}

// Of the answers that keep what's pinned and share as little as the baseline, returns one that
// keeps the most, and of those the cheapest.
fn search_choices(repair: Repair, pinned: Pinned, take baseline: SharedRoutes) -> SharedRoutes {
  spec graph = repair.up
  spec request = repair.request
  spec listings = repair.listings
  spec in_service = repair.in_service()
  proved require is_ready(repair) and is_baseline(repair, pinned, baseline)
  claim never panics
  claim terminates
  claim is_best_allowed(repair, pinned, result) and result.overlap == old baseline.overlap

  choices = choices_to_try(repair, pinned)
  overlap = baseline.overlap
  spec first = baseline

  // The baseline is already the best answer for the choice of just what's pinned.
  var best = Candidate { answer: baseline, keeps: pinned.size }
  var patience = Patience.new(repair.up), hopeless = List<Size>()
  for done, choice in choices {
    invariant best.answer.is_sound(graph, request) and best.answer.overlap == overlap
    invariant pinned.size <= best.keeps <= kept_count(in_service, best.answer.routes)
    invariant best.keeps > pinned.size
      or total_cost(graph, best.answer.routes) == total_cost(graph, first.routes)
    invariant are_hopeless(repair, pinned, overlap, hopeless)
    invariant is_best_of(repair, pinned, choices[..done], best)

    // The baseline keeps what's pinned, and so does each choice.
    invariant is_allowed(in_service, pinned, best.answer.routes)

    if choice.size < best.keeps or choice.any(position => hopeless.has(position)) { continue }

    kept = kept_for(repair, choice)
    answer = answer_keeping(repair, kept, overlap) else {
      // The smallest choices come last, and leave nothing to rule out.
      if choice.size > pinned.size + 1 and patience.runs_out(kept, overlap) {
        hopeless = find_hopeless(repair, pinned, best.answer)
      }

      continue
    }

    proof keeps_what_is_pinned(listings, pinned, choice, answer.routes)
    candidate = Candidate { answer, keeps: choice.size }
    if candidate.beats(best) { best = candidate }
  }

  best.answer
}

// The best answer for a choice, and how many listings that choice has.
data Candidate { answer: SharedRoutes, keeps: Size }

// Candidates all have the same overlap. In a tie, neither beats the other, so the earlier stays.
fn Candidate.beats(self, other: Candidate) -> Bool {
  if @keeps != other.keeps { return @keeps > other.keeps }
  combined_cost(@answer.routes) < combined_cost(other.answer.routes)
}

fn kept_for(repair: Repair, choice: [Size]) -> Kept {
  proved require is_ready(repair)
  proved require are_up(repair.listings, choice) and choice.size <= repair.request.count
  claim never panics
  claim terminates
  claim result.routes == routes_at(repair.listings, choice)
    and result.suits(repair.up, repair.request)

  Kept.of(repair.up, repair.request, choice.map(position => repair.listings[position].route))
}

// The best answer that includes the kept routes, or none if its overlap would be over the limit.
fn answer_keeping(repair: Repair, kept: Kept, most_overlap: Int) -> SharedRoutes? {
  spec graph = repair.up
  spec request = repair.request
  proved require is_ready(repair) and kept.suits(graph, request) and kept.routes.size > 0
  claim never panics
  claim terminates
  claim if result is some(answer) {
    answer.is_sound(graph, request)
      and answer.overlap <= most_overlap
      and includes(answer.routes, kept.routes)
  }

  claim every other: List<Route> {
    if are_routes(graph, request, other)
        and includes(other, kept.routes)
        and true_overlap(graph, request, other) <= most_overlap {
      result is some(answer)
        and (answer.overlap < true_overlap(graph, request, other)
          or total_cost(graph, answer.routes) <= total_cost(graph, other))
    }
  }

  // More routes can only add to the overlap.
  prove every other: List<Route> {
    if are_routes(graph, request, other) and includes(other, kept.routes) {
      true_overlap(graph, request, other) >= kept.overlap
    }
  } by {
    divides(graph, request, kept, other)
  }

  if kept.overlap > most_overlap { return none }

  answer = complete(repair.up, repair.request, kept) else panic("a kept route connects the ends")
  if answer.overlap > most_overlap { return none }
  answer
}

// The request is within the limits, and the listings are true of the network that's up.
spec fn is_ready(repair: Repair) -> Bool {
  makes_sense(repair.up, repair.request)
    and repair.request.count <= max_count
    and repair.listings.size <= max_in_service
    and every listing in repair.listings { is_known_in(repair.up, repair.request, listing) }
}

// The routes keep what's pinned.
spec fn is_allowed(in_service: [List<Int>], pinned: [Size], routes: [Route]) -> Bool {
  every position in pinned { is_kept(in_service, routes, position) }
}

// The answer is allowed. No other that is has less overlap, and none with as little costs less.
spec fn is_baseline(repair: Repair, pinned: [Size], answer: SharedRoutes) -> Bool {
  (graph, request, in_service) = (repair.up, repair.request, repair.in_service())
  answer.is_sound(graph, request)
    and is_allowed(in_service, pinned, answer.routes)
    and every other: List<Route> {
      if are_routes(graph, request, other) and is_allowed(in_service, pinned, other) {
        is_no_worse(graph, request, answer.routes, other)
      }
    }
}

// The answer is allowed, and no other that is makes a better plan.
spec fn is_best_allowed(repair: Repair, pinned: [Size], answer: SharedRoutes) -> Bool {
  (graph, request, in_service) = (repair.up, repair.request, repair.in_service())
  answer.is_sound(graph, request)
    and is_allowed(in_service, pinned, answer.routes)
    and every other: List<Route> {
      if are_routes(graph, request, other) and is_allowed(in_service, pinned, other) {
        is_no_worse_plan(graph, request, in_service, answer.routes, other)
      }
    }
}

// No allowed answer with the same overlap is better, if its own choice is one of these.
spec fn is_best_of(repair: Repair, pinned: [Size], choices: [List<Size>], best: Candidate) -> Bool {
  (graph, request, in_service) = (repair.up, repair.request, repair.in_service())
  every other: List<Route> {
    own = kept_positions(in_service, other, repair.listings.size)
    if are_routes(graph, request, other)
        and is_allowed(in_service, pinned, other)
        and true_overlap(graph, request, other) == best.answer.overlap
        and choices.has(own) {
      own.size < best.keeps
        or (own.size == best.keeps
          and total_cost(graph, best.answer.routes) <= total_cost(graph, other))
    }
  }
}

// The listing is one of the graph's routes if it's up, and otherwise none has its edges.
pub spec fn is_known_in(graph: Graph, request: Request, listing: Listing) -> Bool {
  if listing.is_up() {
    is_route(graph, request, listing.route)
      and listing.route.cost == true_cost(graph, listing.route)
  } else {
    every route: Route {
      not (is_route(graph, request, route) and route.edges == listing.route.edges)
    }
  }
}
