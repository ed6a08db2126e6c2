// Takes a flow apart into routes.

import ./graphs { Graph }
import ./routes { Route }
import ./terms { are_cheapest_first }

data Step { edge: Int, to: Int }

// Returns `count` routes, cheapest first. `loads` has the units on each edge, and is negative where
// they cross it from its `to` to its `from`. Those have to add up to a flow of `count` units.
pub fn trace_routes(graph: Graph, loads: [Int], from: Int, to: Int, count: Size) -> List<Route> {
  claim are_cheapest_first(result)

  var exits = Map<Int, List<Step>>()
  for index, edge in graph.edges {
    (tail, head) = if loads[index] > 0 { (edge.from, edge.to) } else { (edge.to, edge.from) }
    for _ in 0..loads[index].abs() {
      exits.get_or_insert(tail, []).push(Step { edge: index, to: head })
    }
  }

  var routes = List<Route>()
  for _ in 0..count { routes.push(trace_route(graph, edit exits, from, to)) }
  routes.sort_by(route => route.cost)
  routes
}

// Follows one unit, and removes its steps from `exits`.
fn trace_route(graph: Graph, edit exits: Map<Int, List<Step>>, from: Int, to: Int) -> Route {
  var nodes: List<Int> = [from], edges = List<Int>(), visited = Set.of([from]), at = from
  while at != to {
    edit steps = exits.get(at) else panic("a flow leaves each node that it enters")
    step = steps.pop() else panic("a flow leaves a node as often as it enters it")
    at = step.to
    if visited.has(at) {
      // Even a cheapest flow may go around a cycle that costs nothing. The route leaves that out.
      while nodes[nodes.size - 1] != at {
        _ = visited.swap_remove(nodes.remove(nodes.size - 1))
        _ = edges.pop()
      }
    } else {
      visited.add(at)
      nodes.push(at)
      edges.push(step.edge)
    }
  }

  Route { cost: edges.sum(edge => graph.edges[edge].cost), nodes, edges }
}
