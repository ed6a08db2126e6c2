// Lists the choices that the search goes through. Each is the positions of some listings.

part of choosing

// The choices that add something to what's pinned and don't outnumber the count, largest first.
// Their order decides which answer wins a tie.
fn choices_to_try(repair: Repair, pinned: Pinned) -> List<List<Size>> {
  spec listings = repair.listings
  spec in_service = repair.in_service()
  proved require is_ready(repair)
  claim never panics
  claim terminates
  claim every choice in result {
    is_choice(listings, choice, listings.size)
      and pinned.size < choice.size <= repair.request.count
      and every position in pinned { choice.has(position) }
  }

  // An allowed answer's own choice is among them, unless it keeps only what's pinned.
  claim every other: List<Route> {
    if are_routes(repair.up, repair.request, other) and is_allowed(in_service, pinned, other) {
      own = kept_positions(in_service, other, listings.size)
      (own.size <= pinned.size or result.has(own))
        and own.size == kept_count(in_service, other)
        and includes(other, routes_at(listings, own))
    }
  } by {
    has_its_own_choice(repair.up, repair.request, listings, other)
  }

  var choices = choices_of(repair.listings)
  choices.retain(choice => {
    pinned.size < choice.size <= repair.request.count
      and pinned.all(position => choice.has(position))
  })

  choices.sort_by(choice => -choice.size)
  choices
}

// Each subset of the listings that are up, as their positions. Of identical listings, a subset only
// has the first few, since any others would give the same routes.
fn choices_of(listings: [Listing]) -> List<List<Size>> {
  proved require listings.size <= max_in_service
  claim never panics
  claim terminates
  claim are_all_choices(listings, result, listings.size)

  var choices: List<List<Size>> = [[]]
  for position, listing in listings {
    invariant are_all_choices(listings, choices, position)

    spec before = choices
    if listing.is_up() {
      copies = copies_before(listings, position)
      for index in 0..choices.size {
        if copies_chosen(listings, choices[index], listing.route.edges) == copies {
          choices.push(choices[index] + [position])
        }
      }
    }

    proof one_more_listing(listings, before, choices, position)
  }

  choices
}

fn copies_chosen(listings: [Listing], choice: [Size], edges: List<Int>) -> Size {
  proved require every position in choice { position < listings.size }
  claim never panics
  claim terminates
  claim result == copies_of(routes_at(listings, choice), edges)

  choice.count(position => listings[position].route.edges == edges)
}
