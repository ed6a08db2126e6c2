// Compares the package's answers with each other, on small graphs. The model only supplies routes
// to put in service, and judges nothing here.

import backup_routes {
  Graph, Part, Request, independent, least_shared, replan_independent, replan_least_shared,
}
import random
import ./generators { random_graph, random_outage, random_request, random_service }
import ./model

test "the same graph and request give the same answer, even where many tie" (seed: u32) {
  var rng = random.new(seed)
  graph = random_graph(edit rng)
  request = random_request(edit rng, graph)
  rebuilt = Graph.new(graph.node_count, graph.edges)
  expect independent(graph, request) == independent(rebuilt, request)
  expect least_shared(graph, request) == least_shared(rebuilt, request)
}

test "with nothing down, replanning gives the very routes that planning does" (seed: u32) {
  var rng = random.new(seed)
  graph = random_graph(edit rng)
  request = random_request(edit rng, graph)
  expect replan_least_shared(graph, request)?.routes == least_shared(graph, request)?.routes
  expect match replan_independent(graph, request) {
    :plan(plan) => independent(graph, request) == :routes(plan.routes)
    :bottleneck(parts) => independent(graph, request) == :bottleneck(parts)
  }
}

// This would catch a ranking that moved traffic for nothing.
test "a plan that's in service stays as it is, and repeats, until something else fails" (
  seed: u32,
) {
  var rng = random.new(seed)
  for _ in 0..20 {
    graph = random_graph(edit rng)
    request = random_request(edit rng, graph)
    (outage, in_service) =
      (random_outage(edit rng, graph), random_service(edit rng, graph, request))
    plan = replan_least_shared(graph, request, outage, in_service) else continue
    expect replan_least_shared(graph, request, outage, in_service) == plan

    again = replan_least_shared(graph, request, outage, plan.routes.map(route => route.edges))
    expect again?.new_routes == some([])
  }
}

// This follows the traffic through one failure after another.
test "traffic stays on its route through any repairs, until that route itself fails" (seed: u32) {
  var rng = random.new(seed)
  for _ in 0..10 {
    graph = random_graph(edit rng)
    request = Request { ..random_request(edit rng, graph), count: 1 + rng.below(8) }
    routes = model.all_routes(graph, request)
    active = rng.choice(routes) else continue
    var in_service: List<List<Int>> = [active.edges], outage = List<Part>()
    for _ in 0..4 {
      outage.append(random_outage(edit rng, graph))
      if outage.any(part => active.uses(part)) { break }

      plan = replan_least_shared(graph, request, outage, in_service, first_is_active: true)
        else panic("the active route connects the ends")
      :kept(index) = plan.fates[0] else panic("the traffic was moved")
      expect plan.routes[index] == active
      in_service = plan.routes.map(route => route.edges)
      in_service.swap(0, index)
    }
  }
}
