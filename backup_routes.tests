// The cheapest route is 0, 1, 2, 3, and it leaves no way for a backup.
fn trap() -> Graph {
  cheapest = [Edge.two_way(0, 1, 1), Edge.two_way(1, 2, 1), Edge.two_way(2, 3, 1)]
  Graph.new(4, cheapest[..] + [Edge.two_way(0, 2, 5), Edge.two_way(1, 3, 4)])
}

test "one route is the cheapest path" {
  expect independent(trap(), Request { from: 0, to: 3, count: 1 })
    == [Route { nodes: [0, 1, 2, 3], edges: [0, 1, 2], cost: 3 }]
}

test "a pair is found where the cheapest route has no backup" {
  expect independent(trap(), Request { from: 0, to: 3, count: 2 }) == [
    Route { nodes: [0, 1, 3], edges: [0, 4], cost: 5 },
    Route { nodes: [0, 2, 3], edges: [3, 2], cost: 6 },
  ]
}

test "a one-way edge is never crossed backward" {
  graph = Graph.new(2, [Edge.one_way(1, 0, 1), Edge.two_way(1, 0, 9)])
  expect independent(graph, Request { from: 0, to: 1, count: 1 })
    == [Route { nodes: [0, 1], edges: [1], cost: 9 }]
}

test "a request that makes no sense fails" {
  outside = each(-1, 4, Int.max_value())
  expect independent(trap(), Request { from: outside, to: 3, count: 2 }) fails :no_such_node(_)
  expect independent(trap(), Request { from: 0, to: outside, count: 2 }) fails :no_such_node(_)
  expect independent(trap(), Request { from: 1, to: 1, count: 2 }) fails :same_ends
  expect independent(trap(), Request { from: 0, to: 3, count: -1 }) fails :negative_count
}
