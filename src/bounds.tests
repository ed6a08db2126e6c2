// The cheapest pair from 0 to 3 costs 12.
fn trap() -> Graph {
  cheapest = [Edge.two_way(0, 1, 1), Edge.two_way(1, 2, 1), Edge.two_way(2, 3, 1)]
  Graph.new(4, cheapest[..] + [Edge.two_way(0, 2, 5), Edge.two_way(1, 3, 5)])
}

fn bound_for(heights: [i128]) -> Bound {
  pair = Request { from: 0, to: 3, count: 2, separation: :edges }
  lower_bound(trap(), pair, heights.map(height => Height { entry: height, exit: height }))
}

test "the right heights give the exact cost" {
  expect bound_for([0, 4, 5, 9]) == Bound { cost: 12, highest_toll: 3 }
}

test "wrong heights never give more" (a: i8, b: i8, c: i8, d: i8) {
  expect bound_for([a, b, c, d]).cost <= 12
}
