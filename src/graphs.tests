test "a graph keeps its edges in order, including parallel ones and loops" {
  edges = [Edge.two_way(0, 1, 5), Edge.one_way(0, 1, 0), Edge.two_way(1, 1, 2)]
  graph = Graph.new(2, edges)
  expect graph.node_count == 2 and graph.edges == edges and graph.total_cost == 7
}

// An edge that hid a bad number would get past `Graph.new`, whose claims only see the edge.
test "an edge keeps what it's given, even if a graph would refuse it" (
  from: Int,
  to: Int,
  cost: Int,
) {
  expect Edge.one_way(from, to, cost) == Edge { from, to, cost, direction: :one_way }
  expect Edge.two_way(from, to, cost) == Edge { from, to, cost, direction: :two_way }
}

test "a faulty edge is named" {
  good = Edge.two_way(0, 1, 1)
  outside = each(-1, 2, Int.min_value(), Int.max_value())
  expect Graph.new(2, [good, Edge.two_way(outside, 1, 1)]) fails :no_such_node(1)
  expect Graph.new(2, [good, Edge.one_way(0, outside, 1)]) fails :no_such_node(1)
  expect Graph.new(2, [good, good, Edge.one_way(0, 1, -1)]) fails :negative_cost(2)
}

test "the costs may add up to the largest Int, and no more" {
  dear = Edge.two_way(0, 1, Int.max_value() - 1)
  expect Graph.new(2, [dear, Edge.two_way(0, 1, 1)]).total_cost == Int.max_value()
  expect Graph.new(2, [dear, Edge.two_way(0, 1, 2)]) fails :costs_too_high
}

expect Graph.new(0, []).node_count == 0
expect Graph.new(max_size, []).node_count == max_size
expect Graph.new(-1, []) fails :negative_node_count
expect Graph.new(max_size + 1, []) fails :too_large

test "each error says what's wrong with the graph" {
  expect "{GraphError.negative_node_count}" == "the number of nodes is negative"
  expect "{GraphError.too_large}" == "a graph can have at most 536870912 nodes and 536870912 edges"
  expect "{GraphError.no_such_node(3)}" == "edge 3 names a node that isn't in the graph"
  expect "{GraphError.negative_cost(3)}" == "edge 3 has a negative cost"
  expect "{GraphError.costs_too_high}" == "the edges' costs add up to more than an Int can hold"
}

test "of several faults, the first edge's comes first, and its nodes come before its cost" {
  expect Graph.new(2, [Edge.two_way(0, 1, -1), Edge.two_way(0, 5, 1)]) fails :negative_cost(0)
  expect Graph.new(2, [Edge.two_way(0, 5, -1)]) fails :no_such_node(0)
}
