import ./graphs { Edge }

// The two ends are joined by edges that cost 1, 2 and 5.
fn parallel() -> Graph {
  Graph.new(2, [1, 2, 5].map(cost => Edge.two_way(0, 1, cost)))
}

const pair = Request { from: 0, to: 1, count: 2, separation: :edges }

fn along(edges: [Int]) -> List<Route> {
  edges.map(edge => Route { nodes: [0, 1], edges: [edge], cost: parallel().edges[edge].cost })
}

fn rising_by(rise: i128) -> List<Height> {
  [Height { entry: 0, exit: 0 }, Height { entry: rise, exit: rise }]
}

test "the cheapest pair is accepted, given the right heights" {
  expect check_cheapest(parallel(), pair, along([0, 1]), rising_by(2))
}

test "no heights make a dearer pair pass" (rise: i8) {
  expect not check_cheapest(parallel(), pair, along([0, 2]), rising_by(rise))
}

fn passes_as_least_shared(edges: [Int], overlap: Int, rise: i128) -> Bool {
  four = Request { ..pair, count: 4 }
  answer = SharedRoutes { routes: along(edges), shared: [], overlap }
  check_least_shared(parallel(), four, answer, rising_by(rise))
}

test "four routes are best when they use each edge, and the cheapest twice" {
  // The penalty is 33, and the fourth route pays that on top of its edge.
  expect passes_as_least_shared([0, 0, 1, 2], 1, 34)
}

test "no heights make a dearer set pass, or a cheaper one that shares more" {
  rise = each(-10..100)
  expect not passes_as_least_shared([0, 1, 1, 2], 1, rise)
  expect not passes_as_least_shared([0, 0, 0, 1], 2, rise)
}

fn passes_around_kept(edges: [Int], overlap: Int, rise: i128) -> Bool {
  answer = SharedRoutes { routes: along(edges), shared: [], overlap }
  check_least_shared(
    parallel(),
    pair,
    answer,
    rising_by(rise),
    Kept.of(parallel(), pair, along([0])),
  )
}

test "beside a kept route, only the cheapest one that's free passes" {
  expect passes_around_kept([0, 1], 0, 2)

  rise = each(-10..100)
  expect not passes_around_kept([0, 2], 0, rise) and not passes_around_kept([0, 0], 1, rise)
}
