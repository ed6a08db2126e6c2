// Reads the routes in service, and finds what the outage has done to each.

import ./graphs { Graph }
import ./routes { Part, ReplanError, Request, Route, max_in_service }
import ./validity { follow }

// A route in service. `broken_by` has its parts that are down, so it's empty if the route is up.
pub data Listing { route: Route, broken_by: List<Part> }

pub fn listings_of(
  graph: Graph,
  request: Request,
  down: Set<Part>,
  in_service: [List<Int>],
) -> List<Listing> fails ReplanError {
  if in_service.size > max_in_service { fail :too_many_in_service }

  var listings = List<Listing>()
  for position, edges in in_service {
    route = follow(graph, request, edges) else fail :invalid_route(position)
    listings.push(Listing { broken_by: broken_by(route, down), route })
  }

  listings
}

fn broken_by(route: Route, down: Set<Part>) -> List<Part> {
  edges = route.edges.filter(edge => down.has(:edge(edge))).sorted()
  nodes = route.nodes.filter(node => down.has(:node(node))).sorted()
  edges.map(edge => Part.edge(edge)) + nodes.map(node => Part.node(node))
}

// How many of the listings before this one are identical to it.
pub fn copies_before(listings: [Listing], position: Size) -> Size {
  listings[..position].count(earlier => earlier.route.edges == listings[position].route.edges)
}
