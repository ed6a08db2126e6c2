// A slow, plain model, written from the spec. It lists every route and tries every set of them,
// and calls none of the package's code.

import backup_routes { Graph, Request, Route }

// Every route that visits no node twice.
pub fn all_routes(graph: Graph, request: Request) -> List<Route> {
  continuations(graph, Route { nodes: [request.from], edges: [], cost: 0 }, request.to)
}

fn continuations(graph: Graph, start: Route, to: Int) -> List<Route> {
  at = start.nodes[start.nodes.size - 1]
  if at == to { return [start] }

  var found = List<Route>()
  for index, edge in graph.edges {
    can_leave = edge.from == at or (edge.to == at and edge.direction == :two_way)
    next = if edge.from == at { edge.to } else { edge.from }
    if can_leave and not start.nodes.has(next) {
      longer = Route {
        nodes: start.nodes + [next],
        edges: start.edges + [index],
        cost: start.cost + edge.cost,
      }

      found.append(continuations(graph, longer, to))
    }
  }

  found
}

// How many uses of a part that mustn't be shared are beyond its first.
pub fn overlap(request: Request, routes: [Route]) -> Int {
  edges = routes.flat_map(route => route.edges)
  nodes = routes.flat_map(route => route.nodes[1..route.nodes.size - 1])
  repeats(edges) + if request.separation == :nodes { repeats(nodes) } else { 0 }
}

fn repeats(items: [Int]) -> Int { items.size - Set.of(items).size }

// The least that the requested number of independent routes can cost.
pub fn least_cost(request: Request, candidates: [Route], chosen: List<Route> = []) -> Int? {
  if overlap(request, chosen) > 0 { return none }
  if chosen.size == request.count { return chosen.sum(route => route.cost) }

  var costs = List<Int>()
  for index, route in candidates {
    if least_cost(request, candidates[index + 1..], chosen + [route]) is some(cost) {
      costs.push(cost)
    }
  }

  costs.min()
}
