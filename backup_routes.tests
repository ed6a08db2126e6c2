fn by_edges(from: Int, to: Int, count: Int) -> Request {
  Request { from, to, count, separation: :edges }
}

fn by_nodes(from: Int, to: Int, count: Int) -> Request {
  Request { from, to, count, separation: :nodes }
}

// The cheapest route is 0, 1, 2, 3, and it leaves no way for a backup.
fn trap() -> Graph {
  cheapest = [Edge.two_way(0, 1, 1), Edge.two_way(1, 2, 1), Edge.two_way(2, 3, 1)]
  Graph.new(4, cheapest[..] + [Edge.two_way(0, 2, 5), Edge.two_way(1, 3, 4)])
}

test "one route is the cheapest path" {
  expect independent(trap(), by_edges(0, 3, 1))
    == :routes([Route { nodes: [0, 1, 2, 3], edges: [0, 1, 2], cost: 3 }])
}

test "a pair is found where the cheapest route has no backup" {
  expect independent(trap(), by_edges(0, 3, 2)) == :routes([
    Route { nodes: [0, 1, 3], edges: [0, 4], cost: 5 },
    Route { nodes: [0, 2, 3], edges: [3, 2], cost: 6 },
  ])
}

test "a one-way edge is never crossed backward" {
  graph = Graph.new(2, [Edge.one_way(1, 0, 1), Edge.two_way(1, 0, 9)])
  expect independent(graph, by_edges(0, 1, 1))
    == :routes([Route { nodes: [0, 1], edges: [1], cost: 9 }])
}

// Two cheap routes from 0 to 2 meet at node 1, and a dear one goes through node 3.
fn hub() -> Graph {
  Graph.new(4, [
    Edge.two_way(0, 1, 1),
    Edge.two_way(0, 1, 1),
    Edge.two_way(1, 2, 1),
    Edge.two_way(1, 2, 1),
    Edge.two_way(0, 3, 10),
    Edge.two_way(3, 2, 10),
  ])
}

test "routes may meet at a node unless that's forbidden" {
  expect independent(hub(), by_edges(0, 2, 2)) is :routes([a, b])
    and a.nodes == [0, 1, 2]
    and b.nodes == [0, 1, 2]
  expect independent(hub(), by_nodes(0, 2, 2)) is :routes([a, b])
    and a.nodes == [0, 1, 2]
    and b.nodes == [0, 3, 2]
}

test "an edge between the two ends is only one route, though it has no intermediate node" {
  graph = Graph.new(2, [Edge.two_way(0, 1, 1), Edge.two_way(0, 1, 8)])
  expect independent(graph, by_nodes(0, 1, 2)) is :routes([a, b])
    and a.edges == [0]
    and b.edges == [1]
}

// Two edges lead from 0 to 1, a bridge from there to 2, and two more edges to 3.
fn bridged() -> Graph {
  left = [Edge.two_way(0, 1, 1), Edge.two_way(0, 1, 100)]
  right = [Edge.two_way(2, 3, 1), Edge.two_way(2, 3, 100)]
  Graph.new(4, left[..] + [Edge.two_way(2, 1, 1)] + right)
}

test "a bridge is named, or a node of it if nodes are to be kept apart" {
  expect independent(bridged(), by_edges(0, 3, 2)) == :bottleneck([:edge(2)])
  expect independent(bridged(), by_nodes(0, 3, 2)) == :bottleneck([:node(1)])
}

test "an edge between the two ends is named beside the nodes" {
  graph = Graph.new(3, [Edge.two_way(0, 2, 1), Edge.two_way(0, 1, 1), Edge.two_way(1, 2, 1)])
  expect independent(graph, by_nodes(0, 2, 3)) == :bottleneck([:edge(0), :node(1)])
}

test "ends that aren't connected have an empty bottleneck" {
  graph = Graph.new(2, [Edge.one_way(1, 0, 1)])
  expect independent(graph, by_edges(0, 1, 1)) == :bottleneck([])
  expect independent(graph, by_edges(0, 1, 0)) == :routes([])
}

test "a huge count is refused as soon as the routes run out" {
  expect independent(hub(), by_nodes(0, 2, Int.max_value())) == :bottleneck([:node(1), :node(3)])
}

test "routes share only the bridge, though sharing more would cost less" {
  answer = least_shared(bridged(), by_edges(0, 3, 2)) else panic("the ends are connected")
  expect answer.shared == [:edge(2)] and answer.overlap == 1
  expect answer.routes.sum(route => route.cost) == 204
  expect answer.routes.all(route => route.uses(:edge(2)))
}

test "the bridge's nodes are marked too if nodes are to be kept apart" {
  answer = least_shared(bridged(), by_nodes(0, 3, 2)) else panic("the ends are connected")
  expect answer.shared == [:edge(2), :node(1), :node(2)] and answer.overlap == 3
}

test "a route uses its own nodes and edges, and no others" {
  route = Route { nodes: [0, 1, 3], edges: [0, 4], cost: 5 }
  expect route.uses(:node(1)) and route.uses(:edge(4))
  expect not route.uses(:node(4)) and not route.uses(:edge(1))
}

test "routes that could be independent share nothing" {
  answer = least_shared(trap(), by_nodes(0, 3, 2)) else panic("the ends are connected")
  expect answer.shared == [] and answer.overlap == 0
  expect independent(trap(), by_nodes(0, 3, 2)) == :routes(answer.routes)
}

test "sharing doesn't help if the ends aren't connected" {
  expect least_shared(Graph.new(2, [Edge.one_way(1, 0, 1)]), by_edges(0, 1, 2)) is none
  expect least_shared(Graph.new(2, []), by_nodes(0, 1, 0))
    == SharedRoutes { routes: [], shared: [], overlap: 0 }
}

test "the highest costs are exact, and still don't outweigh sharing" {
  dear = Int.max_value() - 1
  graph = Graph.new(3, [Edge.two_way(0, 1, 1), Edge.two_way(1, 2, 0), Edge.two_way(1, 2, dear)])
  answer = least_shared(graph, by_edges(0, 2, 3)) else panic("the ends are connected")
  expect answer.routes.map(route => route.cost) == [1, 1, Int.max_value()] and answer.overlap == 3
}

// The trap again, with costs that add up to the largest Int.
fn dear_trap() -> Graph {
  half = Int.max_value() / 2
  cheapest = [Edge.two_way(0, 1, 1), Edge.two_way(1, 2, 1), Edge.two_way(2, 3, 1)]
  Graph.new(4, cheapest[..] + [Edge.two_way(0, 2, half), Edge.two_way(1, 3, half - 2)])
}

test "the cheapest route is undone at the highest costs, with nodes kept apart" {
  half = Int.max_value() / 2
  expect dear_trap().total_cost == Int.max_value()
  expect independent(dear_trap(), by_nodes(0, 3, 2)) == :routes([
    Route { nodes: [0, 1, 3], edges: [0, 4], cost: half - 1 },
    Route { nodes: [0, 2, 3], edges: [3, 2], cost: half + 1 },
  ])
}

test "a crowd of routes at the highest costs takes the cheaper side" {
  answer = least_shared(dear_trap(), by_nodes(0, 3, 50_000)) else panic("the ends are connected")
  expect answer.routes.count(route => route.edges == [0, 4]) == 49_999
  expect answer.routes[49_999].edges == [3, 2]
  expect answer.shared == [:edge(0), :edge(4), :node(1)] and answer.overlap == 3 * 49_998
}

test "more shared routes than could be held are refused" {
  expect least_shared(trap(), by_edges(0, 3, Int.max_value())) fails :count_too_high
  expect least_shared(trap(), by_edges(0, 0, 2)) fails :same_ends
}

test "a request that makes no sense fails" {
  outside = each(-1, 4, Int.max_value())
  expect independent(trap(), by_edges(outside, 3, 2)) fails :no_such_node(_)
  expect independent(trap(), by_edges(0, outside, 2)) fails :no_such_node(_)
  expect independent(trap(), by_edges(1, 1, 2)) fails :same_ends
  expect independent(trap(), by_edges(0, 3, -1)) fails :negative_count
}

test "each error says what's wrong with the request" {
  expect "{RequestError.no_such_node(-1)}" == "node -1 isn't in the graph"
  expect "{RequestError.same_ends}" == "the two ends are the same node"
  expect "{RequestError.negative_count}" == "the number of routes is negative"
  expect "{RequestError.count_too_high}" == "at most 536870912 routes can be returned"
}
