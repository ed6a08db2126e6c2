// A listing is *hopeless* if it can't be kept even with just what's pinned. Each of those would
// double the choices that fail, so once many have, the search looks for them and skips them.

part of choosing

// Looking for hopeless listings can take a plan for each, which would slow an ordinary repair. So
// it waits until failed choices have taken more work than that, counted in parts. A repair that
// gives up just one of the routes that are up never gets so far.
type Patience { work_per_plan: Size, work_left: Int }

fn Patience.new(graph: Graph) -> Patience {
  work_per_plan = graph.node_count + graph.edges.size
  Patience { work_per_plan, work_left: max_in_service * work_per_plan }
}

// Counts a choice that failed. It returns true just once, when it's time to look.
fn Patience.runs_out(edit self, kept: Kept, most_overlap: Int) -> Bool {
  if @work_left < 0 { return false }

  // Routes that share too much among themselves fail without a plan.
  @work_left -= if kept.overlap > most_overlap { kept.parts.size } else { @work_per_plan }
  @work_left < 0
}

// The positions of listings that no allowed answer keeps, unless it has more overlap than `best`.
fn find_hopeless(repair: Repair, pinned: Pinned, best: SharedRoutes) -> List<Size> {
  spec listings = repair.listings
  spec in_service = repair.in_service()
  proved require is_ready(repair) and pinned.size < repair.request.count
  proved require best.is_sound(repair.up, repair.request)
    and is_allowed(in_service, pinned, best.routes)
  claim never panics
  claim terminates
  claim are_hopeless(repair, pinned, best.overlap, result)

  proof pinned_are_up(repair, pinned, best.routes)
  var hopeless = List<Size>()
  for position in pinned.size..repair.listings.size {
    // A listing is only added once a plan has shown that it can't be kept.
    invariant are_hopeless(repair, pinned, best.overlap, hopeless)

    // A listing that's broken, or that `best` keeps, needs no plan.
    if fate_of(repair.listings, position, best.routes) != :given_up { continue }

    alone: List<Size> = copy pinned + [position]
    prove every other: List<Route> {
      if is_allowed(in_service, pinned, other) and is_kept(in_service, other, position) {
        includes(other, routes_at(listings, alone))
      }
    } by {
      includes_alone(listings, pinned, position, other)
    }

    kept = kept_for(repair, alone)
    if answer_keeping(repair, kept, best.overlap) is none { hopeless.push(position) }
  }

  hopeless
}

// No allowed answer within the limit on overlap keeps a listing at any of these positions.
spec fn are_hopeless(repair: Repair, pinned: [Size], most_overlap: Int, positions: [Size]) -> Bool {
  (graph, request, in_service) = (repair.up, repair.request, repair.in_service())
  every other: List<Route> {
    if are_routes(graph, request, other)
        and is_allowed(in_service, pinned, other)
        and true_overlap(graph, request, other) <= most_overlap {
      every position in positions { not is_kept(in_service, other, position) }
    }
  }
}
