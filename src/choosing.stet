// Chooses which of the routes in service to keep.
//
// A flow can't be asked to keep a route whole or not at all. So this tries the subsets of them,
// from the largest down, and has a flow make up the count around each.

import ./completing { complete }
import ./graphs { Graph }
import ./kept { Kept }
import ./listings { Listing, copies_before }
import ./routes { Request, Route }
import ./sharing { SharedRoutes }

// `graph` is the network that's still up, and `fresh` is its best answer with nothing in service.
// Of the answers that share as little, returns one that keeps the most, and of those the cheapest.
pub fn keep_most(
  graph: Graph,
  request: Request,
  listings: [Listing],
  take fresh: SharedRoutes,
) -> SharedRoutes {
  var best = fresh, most_kept = 0
  for choice in choices_of(listings).sorted_by(choice => -choice.size) {
    if choice.is_empty() or not most_kept <= choice.size <= request.count { continue }

    // More routes can only add to the overlap.
    kept = Kept.of(graph, request, choice.map(position => listings[position].route))
    if kept.overlap > best.overlap { continue }

    answer = complete(graph, request, kept) else panic("a kept route connects the ends")
    if answer.overlap > best.overlap { continue }
    if choice.size > most_kept or cost_of(answer.routes) < cost_of(best.routes) {
      best = answer
      most_kept = choice.size
    }
  }

  best
}

// Each subset of the listings that are up, as their positions. Of identical listings, a subset only
// has the first few, since any others would give the same routes.
fn choices_of(listings: [Listing]) -> List<List<Size>> {
  var choices: List<List<Size>> = [[]]
  for position, listing in listings {
    if not listing.broken_by.is_empty() { continue }

    copies = copies_before(listings, position)
    longer = choices
      .filter(
        choice => choice.count(at => listings[at].route.edges == listing.route.edges) == copies
      )
      .map(choice => choice + [position])
    choices.append(longer)
  }

  choices
}

fn cost_of(routes: [Route]) -> i128 { routes.sum(route => i128(route.cost)) }
