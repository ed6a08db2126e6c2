// Why a unit can always be followed to its end.

part of tracing

spec fn steps_at(exits: Map<Int, List<Step>>, node: Int) -> List<Step> { exits.get(node) else [] }

// Each step is listed under the node that it leaves, and crosses a loaded edge the right way.
spec fn are_exits(graph: Graph, loads: [Int], exits: Map<Int, List<Step>>) -> Bool {
  every node: Int {
    every step in steps_at(exits, node) {
      0 <= step.edge < graph.edges.size
        and tail_of(graph, loads, step.edge) == node
        and head_of(graph, loads, step.edge) == step.to
    }
  }
}

// How many of an edge's units are still to be followed.
spec fn units_left(graph: Graph, loads: [Int], exits: Map<Int, List<Step>>, edge: Int) -> Int {
  steps_at(exits, tail_of(graph, loads, edge)).count(step => step.edge == edge)
}

spec fn all_left(graph: Graph, loads: [Int], exits: Map<Int, List<Step>>) -> Int {
  range_list(0, graph.edges.size).sum(edge => units_left(graph, loads, exits, edge))
}

// How many more of those units leave the node than enter it.
spec fn balance(graph: Graph, loads: [Int], exits: Map<Int, List<Step>>, node: Int) -> Int {
  range_list(0, graph.edges.size)
    .sum(edge => net(graph, loads, edge, units_left(graph, loads, exits, edge), node))
}

// The steps that remain carry `count` units to `to`. One starts at `at`, and the rest at `from`.
spec fn carry(
  graph: Graph,
  loads: [Int],
  exits: Map<Int, List<Step>>,
  from: Int,
  at: Int,
  to: Int,
  count: Int,
) -> Bool {
  every node in 0..graph.node_count {
    balance(graph, loads, exits, node)
      == (if node == from { count - 1 } else { 0 })
        + Int(node == at)
        - (if node == to { count } else { 0 })
  }
}

proof fn has_a_way_out(graph: Graph, loads: [Int], exits: Map<Int, List<Step>>, node: Int) {
  claim if steps_at(exits, node).size == 0 { balance(graph, loads, exits, node) <= 0 }
}

proof fn one_unit_fewer(
  graph: Graph,
  loads: [Int],
  before: Map<Int, List<Step>>,
  after: Map<Int, List<Step>>,
  taken: Int,
) {
  require 0 <= taken < graph.edges.size and every edge in 0..graph.edges.size {
    units_left(graph, loads, after, edge)
      == units_left(graph, loads, before, edge) - Int(edge == taken)
  }

  claim 0 <= all_left(graph, loads, after) < all_left(graph, loads, before)
  claim every node in 0..graph.node_count {
    balance(graph, loads, after, node)
      == balance(graph, loads, before, node) - net(graph, loads, taken, 1, node)
  } by {
    sum_differs_at(
      range_list(0, graph.edges.size),
      taken,
      edge => net(graph, loads, edge, units_left(graph, loads, after, edge), node),
      edge => net(graph, loads, edge, units_left(graph, loads, before, edge), node),
    )
  }

  sum_differs_at(
    range_list(0, graph.edges.size),
    taken,
    edge => units_left(graph, loads, after, edge),
    edge => units_left(graph, loads, before, edge),
  )
}

// The start of a route, which has visited just the nodes in `visited`.
spec fn is_trail(graph: Graph, from: Int, nodes: [Int], edges: [Int], visited: Set<Int>) -> Bool {
  nodes.size == edges.size + 1
    and nodes[0] == from
    and (every i, edge in edges { leads(graph, edge, nodes[i], nodes[i + 1]) })
    and has_no_repeats(nodes)
    and every node: Int { visited.has(node) == nodes.has(node) }
}
