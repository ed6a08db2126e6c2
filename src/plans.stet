// Says what to do about the routes in service, once the routes have been chosen.

import ./listings { Listing, copies_before, edges_of }
import ./routes { Part, Route }
import ./sharing { SharedRoutes }
import ./terms { accounts_for_each_route, copies_of, is_kept, times_listed }

// What becomes of a route in service. `kept` has its index in the plan's routes. `broken` has its
// parts that are down, edges and then nodes, each in order of their numbers. One that's given up is
// up, and isn't in the plan unless it's kept there for an earlier, identical listing.
pub type Fate = kept(Size) | broken(List<Part>) | given_up

// `routes`, `shared` and `overlap` are as in SharedRoutes, and cover kept and new routes alike.
// `fates` has an item for each route in service, in the order that they were given. `new_routes`
// has the indexes of the routes that aren't kept ones, from the lowest.
pub data Plan {
  routes: List<Route>,
  shared: List<Part>,
  overlap: Int,
  fates: List<Fate>,
  new_routes: List<Size>,
}

pub fn plan_of(take chosen: SharedRoutes, listings: [Listing]) -> Plan {
  claim never panics
  claim terminates
  claim result.routes == old chosen.routes
    and result.shared == old chosen.shared
    and result.overlap == old chosen.overlap
  claim result.fates.size == listings.size and accounts_for_each_route(result)
  claim every position, fate in result.fates { is_fate_of(listings, position, result.routes, fate) }

  SharedRoutes { routes, shared, overlap } = take chosen
  fates = List.filled_by(listings.size, position => fate_of(listings, position, routes))

  prove every position, fate in fates { is_fate_of(listings, position, routes, fate) }
  prove every j, fate in fates {
    every i in 0..j { not (fate is :kept(_) and fates[i] == fate) }
  } by {
    listed_again(edges_of(listings), j)
  }

  var new_routes = List<Size>()
  for index in 0..routes.size {
    invariant every done: Size {
      new_routes.has(done) == (done < index and not fates.has(:kept(done)))
    }

    if not fates.has(:kept(index)) { new_routes.push(index) }
  }

  Plan { routes, shared, overlap, fates, new_routes }
}

// Identical listings take the route's copies in turn, until those run out.
pub fn fate_of(listings: [Listing], position: Size, routes: [Route]) -> Fate {
  proved require position < listings.size
  claim never panics
  claim terminates
  claim is_fate_of(listings, position, routes, result)

  listing = listings[position]
  if not listing.is_up() { return :broken(listing.broken_by) }

  var to_skip = copies_before(listings, position)
  for index, route in routes {
    invariant to_skip + copies_of(routes[..index], listing.route.edges)
      == times_listed(edges_of(listings), position, listing.route.edges)

    if route.edges == listing.route.edges {
      if to_skip == 0 { return :kept(index) }
      to_skip -= 1
    }
  }

  :given_up
}

pub spec fn is_fate_of(listings: [Listing], position: Int, routes: [Route], fate: Fate) -> Bool {
  listing = listings.get(position) else return false
  (in_service, edges) = (edges_of(listings), listing.route.edges)
  match fate {
    :kept(index) => is_kept(in_service, routes, position)
      and index < routes.size
      and routes[index].edges == edges
      and copies_of(routes[..index], edges) == times_listed(in_service, position, edges)
    :broken(parts) => parts.size > 0 and parts == listing.broken_by
    :given_up => listing.is_up() and not is_kept(in_service, routes, position)
  }
}

// Identical listings have different numbers of copies before them.
proof fn listed_again(in_service: [List<Int>], count: Int) {
  require 0 <= count <= in_service.size
  decreases count
  claim every i in 0..count {
    times_listed(in_service, i, in_service[i]) < times_listed(in_service, count, in_service[i])
  }

  if count > 0 { listed_again(in_service, count - 1) }
}
