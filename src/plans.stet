// Says what to do about the routes in service, once the routes have been chosen.

import ./listings { Listing, copies_before }
import ./routes { Part, Route }
import ./sharing { SharedRoutes }

// What becomes of a route in service. `kept` has its index in the plan's routes. `broken` has its
// parts that are down, edges and then nodes, each in order of their numbers. One that's given up is
// up, but isn't in the plan.
pub type Fate = kept(Size) | broken(List<Part>) | given_up

// `routes`, `shared` and `overlap` are as in SharedRoutes, and cover kept and new routes alike.
// `fates` has an item for each route in service, in the order that they were given. `new_routes`
// has the indexes of the routes that aren't kept ones, from the lowest.
pub data Plan {
  routes: List<Route>,
  shared: List<Part>,
  overlap: Int,
  fates: List<Fate>,
  new_routes: List<Size>,
}

pub fn plan_of(take chosen: SharedRoutes, listings: [Listing]) -> Plan {
  SharedRoutes { routes, shared, overlap } = take chosen
  fates = List.filled_by(listings.size, position => fate_of(listings, position, routes))

  var new_routes = List<Size>()
  for index in 0..routes.size {
    if not fates.has(:kept(index)) { new_routes.push(index) }
  }

  Plan { routes, shared, overlap, fates, new_routes }
}

// Identical listings take the route's copies in turn, until those run out.
fn fate_of(listings: [Listing], position: Size, routes: [Route]) -> Fate {
  listing = listings[position]
  if not listing.broken_by.is_empty() { return :broken(listing.broken_by) }

  var to_skip = copies_before(listings, position)
  for index, route in routes {
    if route.edges == listing.route.edges {
      if to_skip == 0 { return :kept(index) }
      to_skip -= 1
    }
  }

  :given_up
}
