// Names the parts that stand between the two ends.

import ./graphs { Graph }
import ./routes { Part, Request, Route }
import ./terms {
  are_independent, is_bottleneck, is_forbidden, is_route, leads, may_be_blamed, names_each_once,
  passes,
}

// `is_near` divides the nodes into two sides, with one end on each. Returns a part for each way
// across. However the sides were chosen, those parts block every route.
pub fn bottleneck(graph: Graph, request: Request, is_near: [Bool]) -> List<Part> {
  require is_near.size == graph.node_count
  require is_near.get(request.from) == true and is_near.get(request.to) == false
  claim never panics
  claim terminates
  claim is_bottleneck(graph, request, result) and names_each_once(result)
  claim every part in result { may_be_blamed(graph, request, part) }

  // It has nothing but the gates.
  claim every other: List<Part> {
    if has_every_gate(graph, request, is_near, other) { result.size <= other.size }
  } by {
    pigeonhole(result, part => part, other)
  }

  var parts = Set<Part>()
  for index, edge in graph.edges {
    invariant every part in parts {
      is_forbidden(request, part) and may_be_blamed(graph, request, part)
    }

    invariant every done in 0..index { is_gated(graph, request, is_near, parts.keys(), done) }
    invariant every other: List<Part> {
      if has_every_gate(graph, request, is_near, other) {
        every part in parts { other.has(part) }
      }
    }

    prove leads(graph, index, edge.from, edge.to)
    prove edge.direction == :one_way or leads(graph, index, edge.to, edge.from)
    if is_near[edge.from] and not is_near[edge.to] {
      parts.add(gate(request, index, edge.from, edge.to))
    } else if edge.direction == :two_way and is_near[edge.to] and not is_near[edge.from] {
      parts.add(gate(request, index, edge.to, edge.from))
    }
  }

  gates = parts.keys()
  prove every route: Route {
    if is_route(graph, request, route) {
      any part in gates { passes(route, part) }
    }
  } by {
    meets_a_gate(graph, request, is_near, gates, route, 0)
  }

  gates
}

// The part to blame for a way across. A node that mustn't be shared comes before the edge, since it
// may block other ways across as well.
pub fn gate(request: Request, edge: Int, near: Int, far: Int) -> Part {
  if request.separates(far) {
    :node(far)
  } else if request.separates(near) {
    :node(near)
  } else {
    :edge(edge)
  }
}

pub spec fn has_every_gate(graph: Graph, request: Request, is_near: [Bool], parts: [Part]) -> Bool {
  every number in 0..graph.edges.size { is_gated(graph, request, is_near, parts, number) }
}

// If the edge is a way across, then its gate is among the parts.
pub spec fn is_gated(
  graph: Graph,
  request: Request,
  is_near: [Bool],
  parts: [Part],
  number: Int,
) -> Bool {
  every near in 0..is_near.size {
    every far in 0..is_near.size {
      if leads(graph, number, near, far) and is_near[near] and not is_near[far] {
        parts.has(gate(request, number, near, far))
      }
    }
  }
}

// A route that's on the near side after `at` steps still has to cross.
proof fn meets_a_gate(
  graph: Graph,
  request: Request,
  is_near: [Bool],
  parts: [Part],
  route: Route,
  at: Int,
) {
  require is_near.size == graph.node_count and is_near.get(request.to) == false
  require has_every_gate(graph, request, is_near, parts)
  require is_route(graph, request, route)
  require 0 <= at <= route.edges.size and is_near.get(route.nodes[at]) == true
  decreases route.edges.size - at
  claim any part in parts { passes(route, part) }

  (near, far) = (route.nodes[at], route.nodes[at + 1])
  prove leads(graph, route.edges[at], near, far)
  if is_near[far] { meets_a_gate(graph, request, is_near, parts, route, at + 1) }
}

// Independent routes each need a part of the bottleneck to themselves.
pub proof fn bottleneck_limits_routes(
  graph: Graph,
  request: Request,
  parts: [Part],
  routes: [Route],
) {
  require is_bottleneck(graph, request, parts)
  require every route in routes { is_route(graph, request, route) }
  require are_independent(request, routes)
  claim routes.size <= parts.size

  pigeonhole_in_range(routes, route => first_met(parts, route), 0, parts.size)
}

spec fn first_met(parts: [Part], route: Route) -> Int {
  parts.find_where(part => passes(route, part)) else parts.size
}
