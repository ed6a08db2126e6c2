import ./graphs { Edge }

test "a negative load crosses an edge backward, and the cheapest route comes first" {
  graph = Graph.new(3, [Edge.two_way(1, 0, 1), Edge.two_way(1, 2, 1), Edge.two_way(0, 2, 7)])
  expect trace_routes(graph, [-1, 1, 1], 0, 2, 2) == [
    Route { nodes: [0, 1, 2], edges: [0, 1], cost: 2 },
    Route { nodes: [0, 2], edges: [2], cost: 7 },
  ]
}

test "a cycle in the flow is left out of the route" {
  through = [Edge.one_way(0, 1, 1), Edge.one_way(1, 4, 1)]
  cycle = [Edge.one_way(1, 2, 0), Edge.one_way(2, 3, 0), Edge.one_way(3, 1, 0)]
  graph = Graph.new(5, through[..] + cycle)
  expect trace_routes(graph, [1, 1, 1, 1, 1], 0, 4, 1)
    == [Route { nodes: [0, 1, 4], edges: [0, 1], cost: 2 }]
}
