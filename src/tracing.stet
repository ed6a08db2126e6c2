// Takes a flow apart into routes.

part proofs/tracing, proofs/decomposition

import ./graphs { Graph }
import ./proofs/single_route { route_is_selection, selection_costs_less }
import ./proofs/sums { is_selection }
import ./routes { Request, Route }
import ./terms {
  are_cheapest_first, edge_cost, edge_users, has_no_repeats, have_true_costs, is_route, leads,
  node_users, true_cost,
}

data Step { edge: Int, to: Int }

// Returns `count` routes, cheapest first. `loads` has the units on each edge, and is negative where
// they cross it from its `to` to its `from`. Those have to add up to a flow of `count` units.
pub fn trace_routes(graph: Graph, loads: [Int], from: Int, to: Int, count: Size) -> List<Route> {
  proved require are_loads(graph, loads)
    and 0 <= from < graph.node_count
    and 0 <= to < graph.node_count
  proved require every node in 0..graph.node_count {
    net_outflow(graph, loads, node)
      == (if node == from { count } else { 0 }) - (if node == to { count } else { 0 })
  }

  claim never panics
  claim terminates
  claim result.size == count and every route in result { is_route(graph, between(from, to), route) }
  claim have_true_costs(graph, result) and are_cheapest_first(result)

  // No part has more routes than it had units.
  claim every edge in 0..graph.edges.size { edge_users(result, edge) <= units_on(loads, edge) }
  claim every node in 0..graph.node_count {
    node == to or node_users(result, node) <= outflow(graph, loads, node)
  }

  var exits = exits_of(graph, loads)
  prove every node in 0..graph.node_count {
    balance(graph, loads, exits, node) == net_outflow(graph, loads, node)
  }

  var routes = List<Route>()
  for done in 0..count {
    // The steps that remain are a flow of the units that remain.
    invariant are_exits(graph, loads, exits)
      and carry(graph, loads, exits, from, from, to, count - done)
    invariant routes.size == done and have_true_costs(graph, routes)
    invariant every edge in 0..graph.edges.size {
      edge_users(routes, edge) + units_left(graph, loads, exits, edge) <= units_on(loads, edge)
    }

    invariant every node in 0..graph.node_count {
      node == to
        or node_users(routes, node) + steps_at(exits, node).size <= outflow(graph, loads, node)
    }

    routes.push(
      trace_route(graph, edit exits, from, to, proof_only(loads), proof_only(count - done))
    )
  }

  routes.sort_by(route => route.cost)
  routes
}

// Lists a step for each unit on each edge, under the node that it leaves.
fn exits_of(graph: Graph, loads: [Int]) -> Map<Int, List<Step>> {
  proved require are_loads(graph, loads)
  claim never panics
  claim terminates
  claim are_exits(graph, loads, result)
  claim every edge in 0..graph.edges.size {
    units_left(graph, loads, result, edge) == units_on(loads, edge)
  }

  claim every node in 0..graph.node_count {
    steps_at(result, node).size == outflow(graph, loads, node)
  }

  var exits = Map<Int, List<Step>>()
  for index, edge in graph.edges {
    invariant are_exits(graph, loads, exits)
    invariant every other in 0..graph.edges.size {
      units_left(graph, loads, exits, other)
        == if other < index { units_on(loads, other) } else { 0 }
    }

    invariant every node in 0..graph.node_count {
      steps_at(exits, node).size
        == range_list(0, index).sum(done => leaving(graph, loads, done, node))
    }

    (tail, head) = if loads[index] > 0 { (edge.from, edge.to) } else { (edge.to, edge.from) }
    spec before = exits
    for added in 0..loads[index].abs() {
      invariant are_exits(graph, loads, exits)
      invariant every other in 0..graph.edges.size {
        units_left(graph, loads, exits, other)
          == units_left(graph, loads, before, other) + if other == index { added } else { 0 }
      }

      invariant every node in 0..graph.node_count {
        steps_at(exits, node).size
          == steps_at(before, node).size + if node == tail { added } else { 0 }
      }

      exits.get_or_insert(tail, []).push(Step { edge: index, to: head })
    }
  }

  exits
}

// Follows one of the `count` units that remain, and removes its steps from `exits`.
fn trace_route(
  graph: Graph,
  edit exits: Map<Int, List<Step>>,
  from: Int,
  to: Int,
  loads: ProofOnly<List<Int>>,
  count: ProofOnly<Int>,
) -> Route {
  proved require are_loads(graph, loads) and 0 <= from < graph.node_count and count >= 1
  proved require are_exits(graph, loads, exits)
    and carry(graph, loads, exits, from, from, to, count)
  claim never panics
  claim terminates
  claim are_exits(graph, loads, exits) and carry(graph, loads, exits, from, from, to, count - 1)
  claim is_route(graph, between(from, to), result) and result.cost == true_cost(graph, result)
  claim every edge in 0..graph.edges.size {
    Int(result.edges.has(edge)) + units_left(graph, loads, exits, edge)
      <= units_left(graph, loads, old exits, edge)
  }

  claim every node in 0..graph.node_count {
    node == to
      or Int(result.nodes.has(node)) + steps_at(exits, node).size <= steps_at(old exits, node).size
  }

  var nodes: List<Int> = [from], edges = List<Int>(), visited = Set.of([from]), at = from
  while at != to {
    decreases all_left(graph, loads, exits)
    invariant are_exits(graph, loads, exits) and carry(graph, loads, exits, from, at, to, count)
    invariant is_trail(graph, from, nodes, edges, visited)
    invariant nodes[edges.size] == at and 0 <= at < graph.node_count
    invariant every edge in 0..graph.edges.size {
      Int(edges.has(edge)) + units_left(graph, loads, exits, edge)
        <= units_left(graph, loads, old exits, edge)
    }

    invariant every node in 0..graph.node_count {
      Int(node != at and nodes.has(node)) + steps_at(exits, node).size
        <= steps_at(old exits, node).size
    }

    proof has_a_way_out(graph, loads, exits, at)
    spec before = exits
    step = take_step(edit exits, at)
    proof one_unit_fewer(graph, loads, before, exits, step.edge)
    at = step.to
    if visited.has(at) {
      // Even a cheapest flow may go around a cycle that costs nothing. The route leaves that out.
      spec (all_nodes, all_edges) = (nodes, edges)
      while nodes[nodes.size - 1] != at {
        decreases nodes.size
        invariant is_trail(graph, from, nodes, edges, visited) and nodes.has(at)
        invariant nodes.is_prefix_of(all_nodes) and edges.is_prefix_of(all_edges)

        _ = visited.swap_remove(nodes.remove(nodes.size - 1))
        _ = edges.pop()
      }
    } else {
      visited.add(at)
      nodes.push(at)
      edges.push(step.edge)
    }
  }

  proof route_is_selection(graph, between(from, to), Route { nodes, edges, cost: 0 })
  Route { cost: cost_along(graph, edges), nodes, edges }
}

fn cost_along(graph: Graph, edges: [Int]) -> Int {
  proved require is_selection(edges, graph.edges.size)
  claim never panics
  claim terminates
  claim result == edges.sum(edge => edge_cost(graph, edge))

  var cost = 0
  for done, edge in edges {
    proof selection_costs_less(graph, edges[..done + 1])
    cost += graph.edges[edge].cost
  }

  cost
}

inline fn take_step(edit exits: Map<Int, List<Step>>, at: Int) -> Step {
  proved require steps_at(exits, at).size > 0
  claim never panics
  claim terminates
  claim steps_at(old exits, at) == steps_at(exits, at) + [result]
  claim every node: Int {
    node == at or steps_at(exits, node) == steps_at(old exits, node)
  }

  edit steps = exits.get(at) else panic("a flow leaves each node that it enters")
  steps.pop() else panic("a flow leaves a node as often as it enters it")
}

// Whether something is a route depends only on a request's ends.
pub spec fn between(from: Int, to: Int) -> Request {
  Request { from, to, count: 1, separation: :edges }
}

// There's a load for each edge, and only a two-way edge is crossed backward.
pub spec fn are_loads(graph: Graph, loads: [Int]) -> Bool {
  loads.size == graph.edges.size and every edge, load in loads {
    -(1 << 32) < load < 1 << 32 and (load >= 0 or graph.edges[edge].direction == :two_way)
  }
}

pub spec fn units_on(loads: [Int], edge: Int) -> Int {
  load = loads.get(edge) else 0
  max(load, -load)
}

// The node where an edge's units start.
pub spec fn tail_of(graph: Graph, loads: [Int], number: Int) -> Int {
  edge = graph.edges.get(number) else return 0
  if (loads.get(number) else 0) >= 0 { edge.from } else { edge.to }
}

pub spec fn head_of(graph: Graph, loads: [Int], number: Int) -> Int {
  edge = graph.edges.get(number) else return 0
  if (loads.get(number) else 0) >= 0 { edge.to } else { edge.from }
}

pub spec fn leaving(graph: Graph, loads: [Int], edge: Int, node: Int) -> Int {
  if tail_of(graph, loads, edge) == node { units_on(loads, edge) } else { 0 }
}

pub spec fn outflow(graph: Graph, loads: [Int], node: Int) -> Int {
  range_list(0, graph.edges.size).sum(edge => leaving(graph, loads, edge, node))
}

// What this many units on the edge take away from the node.
pub spec fn net(graph: Graph, loads: [Int], edge: Int, units: Int, node: Int) -> Int {
  (if tail_of(graph, loads, edge) == node { units } else { 0 })
    - (if head_of(graph, loads, edge) == node { units } else { 0 })
}

pub spec fn net_outflow(graph: Graph, loads: [Int], node: Int) -> Int {
  range_list(0, graph.edges.size).sum(edge => net(graph, loads, edge, units_on(loads, edge), node))
}
