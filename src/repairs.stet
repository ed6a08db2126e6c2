// Checks the arguments of a replanning call, and works out what the outage has left.

import ./graphs { Graph }
import ./listings { Listing, edges_of, listings_of }
import ./outages { Outage, parts_down, same_routes, still_up }
import ./routes { Part, ReplanError, Request, RequestError, Route, max_in_service, validate }
import ./terms {
  can_be_replanned, is_route, is_route_up, is_true_of, is_true_of_replan, makes_sense,
}

// What replanning starts from. `up` is the network that's still up, and only proofs need to know
// the graph and the `outage` that it came from.
pub data Repair { up: Graph, request: Request, listings: List<Listing>, outage: ProofOnly<Outage> }

pub fn Repair.new(graph: Graph, request: Request, outage: [Part], in_service: [List<Int>]) -> Repair
    fails RequestError | ReplanError {
  claim never panics
  claim terminates
  claim succeeds == can_be_replanned(graph, request, outage, in_service)
  claim if fails RequestError(error) { is_true_of(error, graph, request) }
  claim if fails ReplanError(error) { is_true_of_replan(error, graph, request, outage, in_service) }
  claim if succeeds {
    result.is_true()
      and identical(result.outage.graph, graph)
      and result.request == request
      and result.outage.parts == outage
      and result.in_service() == in_service
  }

  claim if succeeds {
    every route: Route {
      is_route(result.up, request, route) == is_route_up(graph, request, outage, route)
    }
  }

  validate(request, graph)
  down = parts_down(graph, outage)
  listings = listings_of(graph, request, down, in_service)
  up = still_up(graph, down)
  spec applied = Outage { graph, parts: outage, down }
  proof same_routes(applied, up, request)
  Repair { up, request, listings, outage: proof_only(applied) }
}

pub spec fn Repair.in_service(self) -> List<List<Int>> { edges_of(@listings) }

// The request is valid, and `up` and the listings show just what the outage has done.
pub spec fn Repair.is_true(self) -> Bool {
  makes_sense(@outage.graph, @request)
    and @outage.leaves(@up)
    and @listings.size <= max_in_service
    and every listing in @listings { listing.is_true(@outage.graph, @request, @outage.down) }
}
