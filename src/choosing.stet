// Chooses which of the routes in service to keep.
//
// A flow can't be asked to keep a route whole or not at all. So this tries the subsets of them,
// from the largest down, and has a flow make up the count around each.

part proofs/choosing

import ./completing { complete }
import ./graphs { Graph }
import ./kept { Kept, divides, includes, rest_remains }
import ./listings { Listing, copies_before, edges_of }
import ./routes { Request, Route }
import ./sharing { SharedRoutes }
import ./terms {
  are_least_shared, are_routes, copies_of, have_true_costs, is_kept, is_no_worse_plan, is_route,
  kept_count, makes_sense, times_listed, total_cost, true_cost, true_overlap,
}

// `graph` is the network that's still up, and `fresh` is its best answer with nothing in service.
// Of the answers that share as little, returns one that keeps the most, and of those the cheapest.
pub fn keep_most(
  graph: Graph,
  request: Request,
  listings: [Listing],
  take fresh: SharedRoutes,
) -> SharedRoutes {
  spec in_service = edges_of(listings)
  proved require makes_sense(graph, request) and request.count <= 1 << 29 and listings.size <= 8
  proved require every listing in listings { is_known_in(graph, request, listing) }
  proved require fresh.is_sound(graph, request) and are_least_shared(graph, request, fresh.routes)
  claim never panics
  claim terminates
  claim result.is_sound(graph, request) and result.overlap == old fresh.overlap
  claim every other: List<Route> {
    if are_routes(graph, request, other) {
      is_no_worse_plan(graph, request, in_service, result.routes, other)
    }
  }

  spec first = fresh
  choices = choices_of(listings).sorted_by(choice => -choice.size)
  prove every other: List<Route> {
    if are_routes(graph, request, other) {
      own = kept_positions(in_service, other, listings.size)
      choices.has(own)
        and own.size == kept_count(in_service, other)
        and own.size <= request.count
        and includes(other, routes_at(listings, own))
    }
  } by {
    has_its_own_choice(graph, request, listings, other)
  }

  var best = fresh, most_kept = 0
  for done, choice in choices {
    invariant best.is_sound(graph, request) and best.overlap == first.overlap
    invariant 0 <= most_kept <= kept_count(in_service, best.routes)
    invariant most_kept > 0 or total_cost(graph, best.routes) == total_cost(graph, first.routes)

    // No answer whose own choice has been tried is better.
    invariant every other: List<Route> {
      own = kept_positions(in_service, other, listings.size)
      if are_routes(graph, request, other)
          and true_overlap(graph, request, other) == first.overlap
          and choices[..done].has(own) {
        own.size < most_kept
          or (own.size == most_kept and total_cost(graph, best.routes) <= total_cost(graph, other))
      }
    }

    if choice.is_empty() or not most_kept <= choice.size <= request.count { continue }

    answer = answer_keeping(graph, request, listings, choice, best.overlap) else continue
    if choice.size > most_kept
        or cost_of(proof_only(graph), answer.routes) < cost_of(proof_only(graph), best.routes) {
      best = answer
      most_kept = choice.size
    }
  }

  best
}

// The best answer that keeps the chosen listings, or none if its overlap would be over the limit.
fn answer_keeping(
  graph: Graph,
  request: Request,
  listings: [Listing],
  choice: [Size],
  most_overlap: Int,
) -> SharedRoutes? {
  proved require makes_sense(graph, request) and 0 < choice.size <= request.count <= 1 << 29
  proved require every listing in listings { is_known_in(graph, request, listing) }
  proved require is_choice(listings, choice, listings.size)
  claim never panics
  claim terminates
  claim if result is some(answer) {
    answer.is_sound(graph, request)
      and answer.overlap <= most_overlap
      and kept_count(edges_of(listings), answer.routes) >= choice.size
  }

  claim every other: List<Route> {
    if are_routes(graph, request, other)
        and includes(other, routes_at(listings, choice))
        and true_overlap(graph, request, other) <= most_overlap {
      result is some(answer)
        and (answer.overlap < true_overlap(graph, request, other)
          or total_cost(graph, answer.routes) <= total_cost(graph, other))
    }
  }

  kept = Kept.of(graph, request, choice.map(position => listings[position].route))
  prove kept.routes == routes_at(listings, choice)

  // More routes can only add to the overlap.
  prove every other: List<Route> {
    if are_routes(graph, request, other) and includes(other, kept.routes) {
      true_overlap(graph, request, other) >= kept.overlap
    }
  } by {
    divides(graph, request, kept, other)
  }

  if kept.overlap > most_overlap { return none }

  answer = complete(graph, request, kept) else panic("a kept route connects the ends")
  if answer.overlap > most_overlap { return none }
  answer
}

// Each subset of the listings that are up, as their positions. Of identical listings, a subset only
// has the first few, since any others would give the same routes.
fn choices_of(listings: [Listing]) -> List<List<Size>> {
  claim never panics
  claim terminates
  claim are_all_choices(listings, result, listings.size)

  var choices: List<List<Size>> = [[]]
  for position, listing in listings {
    invariant are_all_choices(listings, choices, position)

    spec before = choices
    if listing.broken_by.is_empty() {
      copies = copies_before(listings, position)
      for index in 0..choices.size {
        if copies_chosen(listings, choices[index], listing.route.edges) == copies {
          choices.push(choices[index] + [position])
        }
      }
    }

    proof one_more_listing(listings, before, choices, position)
  }

  choices
}

fn copies_chosen(listings: [Listing], choice: [Size], edges: List<Int>) -> Size {
  proved require every position in choice { position < listings.size }
  claim never panics
  claim terminates
  claim result == copies_of(routes_at(listings, choice), edges)

  choice.count(position => listings[position].route.edges == edges)
}

fn cost_of(graph: ProofOnly<Graph>, routes: [Route]) -> i128 {
  claim never panics
  claim terminates
  claim if have_true_costs(graph, routes) { result == total_cost(graph, routes) }

  routes.sum(route => i128(route.cost))
}

// The listing is one of the graph's routes if it's up, and otherwise none has its edges.
pub spec fn is_known_in(graph: Graph, request: Request, listing: Listing) -> Bool {
  if listing.broken_by.size == 0 {
    is_route(graph, request, listing.route)
      and listing.route.cost == true_cost(graph, listing.route)
  } else {
    every route: Route {
      not (is_route(graph, request, route) and route.edges == listing.route.edges)
    }
  }
}
