// Why a flow that falls short has a unit for each part of the bottleneck.

part of search

spec fn Solved.is_short(self) -> Bool {
  @is_flow()
    and @flow.is_blocked(
      @links,
      exit_of(@request, @request.from),
      entry_of(@request, @request.to),
      @penalty,
    )
}

// Levels that step up by 1 beyond the vertices that the flow could reach.
spec fn Solved.side(self, vertex: Int) -> Int {
  if @flow.reaches(vertex) { 0 } else { 1 }
}

spec fn Solved.is_cut(self, from: Int, to: Int) -> Bool {
  @flow.reaches(from) and not @flow.reaches(to)
}

// The gate for each of the edge's links that's cut.
spec fn Solved.edge_gates(self, number: Int) -> List<Part> {
  if not 0 <= number < @graph.edges.size { return [] }

  edge = @graph.edges[number]
  is_cut_ahead = @is_cut(exit_of(@request, edge.from), entry_of(@request, edge.to))
  is_cut_back = edge.direction == :two_way
    and @is_cut(exit_of(@request, edge.to), entry_of(@request, edge.from))
  (if is_cut_ahead { [gate(@request, number, edge.from, edge.to)] } else { [] })
    + (if is_cut_back { [gate(@request, number, edge.to, edge.from)] } else { [] })
}

spec fn Solved.node_gates(self, node: Int) -> List<Part> {
  if 0 <= node < @graph.node_count and @is_cut(entry_of(@request, node), exit_of(@request, node)) {
    [Part.node(node)]
  } else {
    []
  }
}

spec fn gathered(count: Int, gates_of: fn(Int) -> List<Part>) -> List<Part> {
  decreases count
  claim result.size == range_list(0, count).sum(number => gates_of(number).size)
  claim every number in 0..count {
    every part in gates_of(number) { result.has(part) }
  }

  if count <= 0 { [] } else { gathered(count - 1, gates_of) + gates_of(count - 1) }
}

// A part for each link that's cut.
spec fn Solved.cut(self) -> List<Part> {
  gathered(@graph.edges.size, edge => @edge_gates(edge))
    + gathered(@graph.node_count, node => @node_gates(node))
}

// Each link that's cut carries one unit, and no unit comes back. With a penalty, none is cut.
proof fn cut_is_small(solved: Solved) {
  require solved.is_short()
  claim solved.cut().size == solved.flow.amount
  claim solved.penalty is none or solved.flow.amount == 0

  (graph, request) = (solved.graph, solved.request)
  (edges, nodes) = (range_list(0, graph.edges.size), range_list(0, graph.node_count))
  prove every edge in 0..graph.edges.size {
    solved.edge_gates(edge).size == solved.edge_climb(vertex => solved.side(vertex), edge)
      and (solved.penalty is none or solved.edge_gates(edge).size == 0)
  }

  prove every node in 0..graph.node_count {
    solved.node_gates(node).size == solved.node_climb(vertex => solved.side(vertex), node)
      and (solved.penalty is none or solved.node_gates(node).size == 0)
  }

  parts_climb(solved, vertex => solved.side(vertex))
  sum_same(
    nodes,
    node => solved.node_gates(node).size,
    node => solved.node_climb(vertex => solved.side(vertex), node),
  )
  if solved.penalty is not none {
    sum_bounds(edges, edge => solved.edge_gates(edge).size, 0, 0)
    sum_bounds(nodes, node => solved.node_gates(node).size, 0, 0)
  }
}

// A way across is cut either on its edge, or inside the node that it reaches.
proof fn cut_has_every_gate(solved: Solved, is_near: [Bool]) {
  require solved.is_short() and is_near.size == solved.graph.node_count
  require every node, near in is_near { near == solved.flow.reaches(exit_of(solved.request, node)) }
  claim has_every_gate(solved.graph, solved.request, is_near, solved.cut())

  prove every number, edge in solved.graph.edges {
    is_gated(solved.graph, solved.request, is_near, solved.cut(), number)
  } by {
    prove every part in solved.edge_gates(number) { solved.cut().has(part) }
    prove every part in solved.node_gates(edge.from) { solved.cut().has(part) }
    prove every part in solved.node_gates(edge.to) { solved.cut().has(part) }
  }
}
