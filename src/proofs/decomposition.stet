// Shows that a flow holds as many routes as it has units, for a refusal that doesn't trace them.

part of tracing

// A route, and the loads that it leaves.
spec data Walk { nodes: List<Int>, edges: List<Int>, rest: List<Int> }

spec fn all_units(graph: Graph, loads: [Int]) -> Int {
  range_list(0, graph.edges.size).sum(edge => units_on(loads, edge))
}

spec fn one_fewer(loads: [Int], edge: Int) -> List<Int> {
  load = loads.get(edge) else return loads
  loads.with_item_at(edge, if load > 0 { load - 1 } else { load + 1 })
}

// An edge on which a unit leaves the node.
spec fn way_out(graph: Graph, loads: [Int], node: Int) -> Int {
  require net_outflow(graph, loads, node) > 0
  claim 0 <= result < graph.edges.size and leaving(graph, loads, result, node) > 0

  range_list(0, graph.edges.size).find_where(edge => leaving(graph, loads, edge, node) > 0) else 0
}

proof fn unit_is_taken(graph: Graph, loads: [Int], taken: Int) {
  spec rest = one_fewer(loads, taken)

  require are_loads(graph, loads) and 0 <= taken < loads.size and loads[taken] != 0

  claim are_loads(graph, rest) and 0 <= all_units(graph, rest) < all_units(graph, loads)
  claim every node in 0..graph.node_count {
    net_outflow(graph, rest, node)
        == net_outflow(graph, loads, node) - net(graph, loads, taken, 1, node)
      and outflow(graph, rest, node)
        == outflow(graph, loads, node) - Int(tail_of(graph, loads, taken) == node)
  } by {
    sum_differs_at(
      range_list(0, loads.size),
      taken,
      edge => net(graph, rest, edge, units_on(rest, edge), node),
      edge => net(graph, loads, edge, units_on(loads, edge), node),
    )
    sum_differs_at(
      range_list(0, loads.size),
      taken,
      edge => leaving(graph, rest, edge, node),
      edge => leaving(graph, loads, edge, node),
    )
  }

  sum_differs_at(
    range_list(0, loads.size),
    taken,
    edge => units_on(rest, edge),
    edge => units_on(loads, edge),
  )
}

// Follows a unit from `at` to `to`, and leaves out any cycle.
spec fn walk(graph: Graph, loads: [Int], at: Int, to: Int) -> Walk {
  require are_loads(graph, loads) and 0 <= at < graph.node_count
  require every node in 0..graph.node_count {
    node == to or net_outflow(graph, loads, node) >= Int(node == at)
  }

  decreases all_units(graph, loads)
  claim is_walk(graph, loads, at, to, result)

  if at == to { return Walk { nodes: [to], edges: [], rest: loads } }

  edge = way_out(graph, loads, at)
  proof unit_is_taken(graph, loads, edge)
  onward = walk(graph, one_fewer(loads, edge), head_of(graph, loads, edge), to)
  match onward.nodes.find(at) {
    some(again) => Walk {
      nodes: onward.nodes[again..],
      edges: onward.edges[again..],
      rest: onward.rest,
    }
    none => Walk { nodes: [at] + onward.nodes, edges: [edge] + onward.edges, rest: onward.rest }
  }
}

spec fn is_walk(graph: Graph, loads: [Int], at: Int, to: Int, found: Walk) -> Bool {
  found.nodes.size == found.edges.size + 1
    and found.nodes[0] == at
    and found.nodes[found.edges.size] == to
    and (every node in found.nodes { 0 <= node < graph.node_count })
    and (every i, edge in found.edges { leads(graph, edge, found.nodes[i], found.nodes[i + 1]) })
    and has_no_repeats(found.nodes)
    and are_loads(graph, found.rest)
    and (every edge in 0..graph.edges.size {
      Int(found.edges.has(edge)) + units_on(found.rest, edge) <= units_on(loads, edge)
    })
    and every node in 0..graph.node_count {
      node == to
        or (net_outflow(graph, found.rest, node)
            == net_outflow(graph, loads, node) - Int(node == at)
          and Int(found.nodes.has(node)) + outflow(graph, found.rest, node)
            <= outflow(graph, loads, node))
    }
}

pub spec fn routes_within(
  graph: Graph,
  loads: [Int],
  from: Int,
  to: Int,
  count: Int,
) -> List<Route> {
  require are_loads(graph, loads) and 0 <= from < graph.node_count and count >= 0
  require 0 <= to < graph.node_count
  require every node in 0..graph.node_count {
    node == to or net_outflow(graph, loads, node) == if node == from { count } else { 0 }
  }

  decreases count
  claim result.size == count and every route in result { is_route(graph, between(from, to), route) }
  claim every edge in 0..graph.edges.size { edge_users(result, edge) <= units_on(loads, edge) }
  claim every node in 0..graph.node_count {
    node == to or node_users(result, node) <= outflow(graph, loads, node)
  }

  if count == 0 { return [] }

  last = walk(graph, loads, from, to)
  proof pigeonhole_in_range(last.nodes, node => node, 0, graph.node_count)
  routes_within(graph, last.rest, from, to, count - 1)
    + [Route { nodes: last.nodes, edges: last.edges, cost: 0 }]
}
