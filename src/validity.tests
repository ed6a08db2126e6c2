import ./graphs { Edge }

fn accepts(nodes: [Int], edges: [Int], cost: Int, count: Int = 1) -> Bool {
  graph = Graph.new(3, [Edge.two_way(1, 0, 1), Edge.one_way(1, 2, 2), Edge.one_way(2, 0, 4)])
  request = Request { from: 0, to: 2, count, separation: :edges }
  are_valid(graph, request, [Route { nodes, edges, cost }])
}

test "a real route is accepted" { expect accepts([0, 1, 2], [0, 1], 3) }

test "a wrong count or cost is rejected" {
  expect not accepts([0, 1, 2], [0, 1], 3, count: 2)
  expect not accepts([0, 1, 2], [0, 1], 2)
}

test "a route that misses an end is rejected" {
  expect not accepts([], [], 0) and not accepts([0, 1], [0], 1) and not accepts([1, 2], [1], 2)
}

test "a route along an edge that isn't there, or the wrong way along one, is rejected" {
  expect not accepts([0, 2], [3], 0) and not accepts([0, 2], [0], 1) and not accepts([0, 2], [2], 4)
}

test "a route that visits a node twice is rejected" {
  expect not accepts([0, 1, 0, 1, 2], [0, 0, 0, 1], 5)
}
