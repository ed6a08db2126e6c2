// The cheapest pair from 0 to 3 costs 12.
fn trap() -> Graph {
  cheapest = [Edge.two_way(0, 1, 1), Edge.two_way(1, 2, 1), Edge.two_way(2, 3, 1)]
  Graph.new(4, cheapest[..] + [Edge.two_way(0, 2, 5), Edge.two_way(1, 3, 5)])
}

fn bound_for(heights: [i128]) -> Bound {
  pair = Request { from: 0, to: 3, count: 2, separation: :edges }
  lower_bound(trap(), pair, heights.map(height => Height { entry: height, exit: height }))
}

test "the right heights give the exact cost" {
  expect bound_for([0, 4, 5, 9]) == Bound { cost: Integer.from_int(12), highest_toll: 3 }
}

test "wrong heights never give more" (a: i8, b: i8, c: i8, d: i8) {
  expect bound_for([a, b, c, d]).cost.compare(Integer.from_int(12)) <= 0
}

// These are the heights that the search gives the most routes that can be asked for, along a chain
// whose costs add up to the limit. The routes themselves are too many to hold in a test.
test "the bound is exact for the most routes at the highest costs" {
  (count, length) = (1 << 29, 100)
  cost = Int.max_value() / length
  chain = Graph.new(length + 1, List.filled_by(length, at => Edge.one_way(at, at + 1, cost)))
  penalty = i128(count) * chain.total_cost + 1
  levels = List.filled_by(length + 1, at => (cost + penalty) * at)
  heights = levels.map(level => Height { entry: level, exit: level })

  bound = lower_bound(chain, Request { from: 0, to: length, count, separation: :edges }, heights)
  expect bound.highest_toll == penalty
  expect bound.cost
    == Integer.from_i128(penalty).mul_int(length * (count - 1)).add(Integer.from_i128(penalty - 1))
}
