import ./graphs { Edge }
import ./routes { Route }

// Edges 0 and 1 lead from node 0 to node 1, edges 2 and 3 on to node 2, and edge 4 goes directly.
fn network() -> Graph {
  Graph.new(3, [
    Edge.two_way(0, 1, 1),
    Edge.two_way(1, 0, 2),
    Edge.two_way(1, 2, 4),
    Edge.two_way(2, 1, 8),
    Edge.one_way(0, 2, 100),
  ])
}

// The edges of the routes that complete these, and their overlap.
fn completed(request: Request, listings: [List<Int>]) -> (List<List<Int>>, Int) {
  graph = network()
  routes = listings.map(edges => Route {
    nodes: [0, 1, 2],
    edges,
    cost: edges.sum(edge => graph.edges[edge].cost),
  })

  answer = complete(graph, request, Kept.of(graph, request, routes)) else panic("they're connected")
  (answer.routes.map(route => route.edges), answer.overlap)
}

const pair = Request { from: 0, to: 2, count: 2, separation: :edges }

test "a new route stays off a kept one's edges, in either direction" {
  expect completed(pair, [[0, 3]]) == ([[1, 2], [0, 3]], 0)
}

test "it stays off its nodes too, if those are kept apart" {
  expect completed(Request { ..pair, separation: :nodes }, [[0, 3]]) == ([[0, 3], [4]], 0)
}

test "where it has to share, it takes the cheaper part, whether a kept route has that or a new one" {
  graph = Graph.new(2, [Edge.two_way(0, 1, 1), Edge.two_way(0, 1, 2)])
  request = Request { from: 0, to: 1, count: 4, separation: :edges }
  edge = each(0, 1)
  kept = Kept.of(graph, request, [Route { nodes: [0, 1], edges: [edge], cost: edge + 1 }])
  expect complete(graph, request, kept) is some(answer)
    and answer.routes.map(route => route.cost) == [1, 1, 1, 2]
    and answer.overlap == 2
}

test "kept routes that make up the count are just put in order" {
  expect completed(pair, [[1, 3], [0, 3]]) == ([[0, 3], [1, 3]], 1)
}
