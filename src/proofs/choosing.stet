// Why some choice of listings leads to the best answer.

part of choosing

spec fn route_at(listings: [Listing], position: Int) -> Route {
  if listings.get(position) is some(listing) {
    listing.route
  } else {
    Route { nodes: [], edges: [], cost: 0 }
  }
}

spec fn routes_at(listings: [Listing], choice: [Size]) -> List<Route> {
  choice.map(position => route_at(listings, position))
}

spec fn kept_among(in_service: [List<Int>], routes: [Route], count: Int) -> Int {
  range_list(0, count).count(position => is_kept(in_service, routes, position))
}

// Which of the first `count` listings the routes keep.
spec fn kept_positions(in_service: [List<Int>], routes: [Route], count: Size) -> List<Size> {
  decreases count
  claim result.size == kept_among(in_service, routes, count)
  claim every position in result { is_kept(in_service, routes, position) }
  claim result.has(0) == (count > 0 and is_kept(in_service, routes, 0))

  if count == 0 { return [] }
  last: Size = count - 1
  before = kept_positions(in_service, routes, last)
  if is_kept(in_service, routes, last) { before + [last] } else { before }
}

// Routes keep as many listings of some edges as there are, or as they have copies for.
proof fn keeps_all_it_can(listings: [Listing], routes: [Route], count: Size, edges: List<Int>) {
  require count <= listings.size
  decreases count
  claim copies_of(routes_at(listings, kept_positions(edges_of(listings), routes, count)), edges)
    == min(times_listed(edges_of(listings), count, edges), copies_of(routes, edges))

  if count > 0 { keeps_all_it_can(listings, routes, count - 1, edges) }
}

spec fn are_up(listings: [Listing], choice: [Size]) -> Bool {
  every position in choice { position < listings.size and listings[position].is_up() }
}

// Its listings are up, and routes that include them keep at least that many of the first `count`.
spec fn is_choice(listings: [Listing], choice: [Size], count: Int) -> Bool {
  are_up(listings, choice) and every routes: List<Route> {
    if includes(routes, routes_at(listings, choice)) {
      kept_among(edges_of(listings), routes, count) >= choice.size
    }
  }
}

proof fn keeps_what_is_pinned(
  listings: [Listing],
  pinned: Pinned,
  choice: [Size],
  routes: [Route],
) {
  require are_up(listings, choice) and includes(routes, routes_at(listings, choice))
  require every position in pinned { choice.has(position) }
  claim is_allowed(edges_of(listings), pinned, routes)
}

proof fn pinned_are_up(repair: Repair, pinned: Pinned, routes: [Route]) {
  require is_ready(repair) and are_routes(repair.up, repair.request, routes)
  require is_allowed(repair.in_service(), pinned, routes)
  claim are_up(repair.listings, pinned)
}

// Routes that keep what's pinned, and one more listing, include just those.
proof fn includes_alone(listings: [Listing], pinned: Pinned, position: Size, routes: [Route]) {
  spec alone = pinned + [position]

  require pinned.size <= position < listings.size
  require is_allowed(edges_of(listings), pinned, routes)
    and is_kept(edges_of(listings), routes, position)

  claim includes(routes, routes_at(listings, alone))

  (first, listed) = (listings[0].route, listings[position].route)
  prove routes_at(listings, alone) == if pinned.size > 0 { [first, listed] } else { [listed] }
  prove if position > 0 and first.edges == listed.edges {
    times_listed(edges_of(listings), position, listed.edges) >= 1
  }
}

spec fn keep_nothing_broken(listings: [Listing], routes: [Route]) -> Bool {
  every listing in listings {
    listing.is_up() or copies_of(routes, listing.route.edges) == 0
  }
}

spec fn are_all_choices(listings: [Listing], choices: [List<Size>], count: Size) -> Bool {
  (every choice in choices { is_choice(listings, choice, count) }) and every routes: List<Route> {
    if keep_nothing_broken(listings, routes) {
      choices.has(kept_positions(edges_of(listings), routes, count))
    }
  }
}

// The choice has every listing before this one that's identical to it.
spec fn can_take(listings: [Listing], choice: [Size], position: Int) -> Bool {
  edges = route_at(listings, position).edges
  copies_of(routes_at(listings, choice), edges) == times_listed(edges_of(listings), position, edges)
}

// `after` adds a longer choice for each of the first `done` that can take this listing.
spec fn is_extended(
  listings: [Listing],
  before: [List<Size>],
  after: [List<Size>],
  position: Size,
  done: Int,
) -> Bool {
  after == before + longer_choices(listings, before, position, done)
}

spec fn longer_choices(
  listings: [Listing],
  choices: [List<Size>],
  position: Size,
  done: Int,
) -> List<List<Size>> {
  decreases done
  claim every longer in result {
    any choice in choices {
      can_take(listings, choice, position) and longer == choice + [position]
    }
  }

  claim every index in 0..min(done, choices.size) {
    if can_take(listings, choices[index], position) { result.has(choices[index] + [position]) }
  }

  if done <= 0 { return [] }
  earlier = longer_choices(listings, choices, position, done - 1)
  if choices.get(done - 1) is some(choice) and can_take(listings, choice, position) {
    earlier + [choice + [position]]
  } else {
    earlier
  }
}

proof fn choice_grows(listings: [Listing], choice: [Size], position: Size) {
  require position < listings.size and is_choice(listings, choice, position)
  claim is_choice(listings, choice, position + 1)
  claim if listings[position].is_up() and can_take(listings, choice, position) {
    is_choice(listings, choice + [position], position + 1)
  }
}

proof fn one_more_listing(
  listings: [Listing],
  before: [List<Size>],
  after: [List<Size>],
  position: Size,
) {
  // A proof's lists can be of any size. Without a limit, a caller's release can't show that
  // `position + 1` is a Size, though the package's own does.
  require position < listings.size <= max_in_service and are_all_choices(listings, before, position)
  require if listings[position].is_up() {
    is_extended(listings, before, after, position, before.size)
  } else {
    after == before
  }

  claim are_all_choices(listings, after, position + 1)

  prove every choice in before {
    is_choice(listings, choice, position + 1)
      and if listings[position].is_up() and can_take(listings, choice, position) {
        is_choice(listings, choice + [position], position + 1)
      }
  } by {
    choice_grows(listings, choice, position)
  }

  prove every routes: List<Route> {
    if keep_nothing_broken(listings, routes) {
      after.has(kept_positions(edges_of(listings), routes, position + 1))
    }
  } by {
    keeps_all_it_can(listings, routes, position, listings[position].route.edges)
  }
}

// Any answer includes the listings that it keeps, and those are up.
proof fn has_its_own_choice(graph: Graph, request: Request, listings: [Listing], routes: [Route]) {
  spec own = kept_positions(edges_of(listings), routes, listings.size)

  require listings.size <= max_in_service and are_routes(graph, request, routes)
  require every listing in listings { is_known_in(graph, request, listing) }

  claim keep_nothing_broken(listings, routes) and includes(routes, routes_at(listings, own))
  claim if is_choice(listings, own, listings.size) { own.size <= request.count }

  prove every edges: List<Int> {
    copies_of(routes_at(listings, own), edges) <= copies_of(routes, edges)
  } by {
    keeps_all_it_can(listings, routes, listings.size, edges)
  }

  if is_choice(listings, own, listings.size) {
    rest_remains(graph, request, routes, routes_at(listings, own))
  }
}

// Which of the first `count` listings are up.
spec fn positions_up(listings: [Listing], count: Size) -> List<Size> {
  decreases count

  if count == 0 { return [] }
  last: Size = count - 1
  before = positions_up(listings, last)
  if listings.get(last) is some(listing) and listing.is_up() { before + [last] } else { before }
}

// Identical listings are all up or all broken, so these have each one's earlier copies.
proof fn all_up_is_a_choice(graph: Graph, request: Request, listings: [Listing], count: Size) {
  require count <= listings.size
    and every listing in listings { is_known_in(graph, request, listing) }
  decreases count
  claim is_choice(listings, positions_up(listings, count), count)
  claim every listing in listings {
    if listing.is_up() {
      copies_of(routes_at(listings, positions_up(listings, count)), listing.route.edges)
        == times_listed(edges_of(listings), count, listing.route.edges)
    }
  }

  if count > 0 {
    all_up_is_a_choice(graph, request, listings, count - 1)
    choice_grows(listings, positions_up(listings, count - 1), count - 1)
  }
}

// Routes keep just the listings that are up, or else fewer.
proof fn none_keeps_more(listings: [Listing], routes: [Route], count: Size) {
  spec own = kept_positions(edges_of(listings), routes, count)

  require count <= listings.size and keep_nothing_broken(listings, routes)
  decreases count

  claim own == positions_up(listings, count) or own.size < positions_up(listings, count).size

  if count > 0 { none_keeps_more(listings, routes, count - 1) }
}
