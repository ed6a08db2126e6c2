import ./graphs { Edge }

// The two ends are joined by edges that cost 1, 2 and 5.
fn parallel() -> Graph {
  Graph.new(2, [1, 2, 5].map(cost => Edge.two_way(0, 1, cost)))
}

const pair = Request { from: 0, to: 1, count: 2, separation: :edges }

fn along(edges: [Int]) -> List<Route> {
  edges.map(edge => Route { nodes: [0, 1], edges: [edge], cost: parallel().edges[edge].cost })
}

fn rising_by(rise: i128) -> List<Height> {
  [Height { entry: 0, exit: 0 }, Height { entry: rise, exit: rise }]
}

test "the cheapest pair is accepted, given the right heights" {
  expect check_cheapest(parallel(), pair, along([0, 1]), rising_by(2))
}

test "no heights make a dearer pair pass" (rise: i8) {
  expect not check_cheapest(parallel(), pair, along([0, 2]), rising_by(rise))
}
