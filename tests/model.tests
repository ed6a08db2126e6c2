// A slow, plain model, written from the spec. It lists every route and tries every set of them,
// and calls none of the package's code.

import backup_routes { Graph, Part, Request, Route }

// Every route that visits no node twice.
pub fn all_routes(graph: Graph, request: Request) -> List<Route> {
  continuations(graph, Route { nodes: [request.from], edges: [], cost: 0 }, request.to)
}

fn continuations(graph: Graph, start: Route, to: Int) -> List<Route> {
  at = start.nodes[start.nodes.size - 1]
  if at == to { return [start] }

  var found = List<Route>()
  for index, edge in graph.edges {
    can_leave = edge.from == at or (edge.to == at and edge.direction == :two_way)
    next = if edge.from == at { edge.to } else { edge.from }
    if can_leave and not start.nodes.has(next) {
      longer = Route {
        nodes: start.nodes + [next],
        edges: start.edges + [index],
        cost: start.cost + edge.cost,
      }

      found.append(continuations(graph, longer, to))
    }
  }

  found
}

// The route's parts that are down: edges and then nodes, each in order of their numbers.
pub fn broken_by(route: Route, outage: [Part]) -> List<Part> {
  parts = route.edges.sorted().map(edge => Part.edge(edge))
    + route.nodes.sorted().map(node => Part.node(node))
  parts.filter(part => outage.has(part))
}

pub fn routes_up(graph: Graph, request: Request, outage: [Part]) -> List<Route> {
  all_routes(graph, request).filter(route => broken_by(route, outage).is_empty())
}

// The parts of a route that no other may use.
pub fn forbidden_parts(request: Request, route: Route) -> List<Part> {
  edges = route.edges.map(edge => Part.edge(edge))
  if request.separation == :edges { return edges }
  edges + route.nodes[1..route.nodes.size - 1].map(node => Part.node(node))
}

// How many uses of such a part are beyond its first.
pub fn overlap(request: Request, routes: [Route]) -> Int {
  used = routes.flat_map(route => forbidden_parts(request, route))
  used.size - Set.of(used).size
}

// Routes that share an edge each pay for it, so together they may cost more than an Int holds.
pub fn total_cost(routes: [Route]) -> i128 { routes.sum(route => i128(route.cost)) }

// The least that the requested number of independent routes can cost.
pub fn least_cost(request: Request, candidates: [Route], chosen: List<Route> = []) -> i128? {
  if overlap(request, chosen) > 0 { return none }
  if chosen.size == request.count { return total_cost(chosen) }

  var costs = List<i128>()
  for index, route in candidates {
    if least_cost(request, candidates[index + 1..], chosen + [route]) is some(cost) {
      costs.push(cost)
    }
  }

  costs.min()
}

// How many listings can be given a route of their own.
pub fn kept_count(in_service: [List<Int>], routes: [Route]) -> Int {
  var free = routes.map(route => route.edges)
  for edges in in_service {
    if free.find(edges) is some(index) { _ = free.remove(index) }
  }

  routes.size - free.size
}

// The lowest score is best: the least overlap, then the most kept, and then the least cost.
pub fn score(request: Request, in_service: [List<Int>], routes: [Route]) -> (Int, Int, i128) {
  (overlap(request, routes), -kept_count(in_service, routes), total_cost(routes))
}

// The best score that the requested number of routes can have. A route may be chosen more than
// once.
pub fn best_score(
  request: Request,
  in_service: [List<Int>],
  candidates: [Route],
  chosen: List<Route> = [],
) -> (Int, Int, i128)? {
  if chosen.size == request.count { return score(request, in_service, chosen) }

  var scores = List<(Int, Int, i128)>()
  for index, route in candidates {
    if best_score(request, in_service, candidates[index..], chosen + [route]) is some(best) {
      scores.push(best)
    }
  }

  scores.min()
}

// The best score of the answers that have this route, or none if there aren't any.
pub fn best_score_keeping(
  request: Request,
  in_service: [List<Int>],
  candidates: [Route],
  edges: List<Int>,
) -> (Int, Int, i128)? {
  if request.count == 0 { return none }
  route = try candidates.first_where(candidate => candidate.edges == edges)
  best_score(request, in_service, candidates, [route])
}

// Edges and then nodes, each in order of their numbers.
pub fn shared_parts(graph: Graph, request: Request, routes: [Route]) -> List<Part> {
  parts = List.filled_by(graph.edges.size, edge => Part.edge(edge))
    + List.filled_by(graph.node_count, node => Part.node(node))
  used = routes.flat_map(route => forbidden_parts(request, route))
  parts.filter(part => used.count(other => other == part) > 1)
}
