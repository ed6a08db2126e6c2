// Compares the package with the model on small graphs.

import backup_routes {
  Graph, Part, Plan, Request, Route, independent, least_shared, replan_independent,
  replan_least_shared,
}
import random
import ./generators {
  random_graph, random_outage, random_request, random_service, with_highest_total,
}
import ./model

fn check_independent(graph: Graph, request: Request) {
  candidates = model.all_routes(graph, request)
  least_cost = model.least_cost(request, candidates)
  match independent(graph, request) {
    :routes(routes) => {
      expect routes.size == request.count and routes.all(route => candidates.has(route))
      expect model.overlap(request, routes) == 0
      expect least_cost == model.total_cost(routes)
      expect routes.map(route => route.cost).is_sorted()
    }
    :bottleneck(parts) => check_bottleneck(request, candidates, parts)
  }
}

fn check_bottleneck(request: Request, candidates: [Route], parts: [Part]) {
  expect model.least_cost(request, candidates) is none and parts.size < request.count
  expect Set.of(parts).size == parts.size
  expect candidates.all(route => model.forbidden_parts(request, route).any(part => parts.has(part)))

  // No bottleneck is smaller, since there are this many independent routes.
  expect model.least_cost(Request { ..request, count: parts.size }, candidates) is not none

  // Where nodes are kept apart, only an edge that joins the two ends is named.
  for part in parts {
    if request.separation == :nodes and part is :edge(edge) {
      expect candidates.any(route => route.edges == [edge])
    }
  }
}

test "independent routes and refusals agree with the model" (seed: u32) {
  var rng = random.new(seed)
  for _ in 0..20 {
    graph = random_graph(edit rng)
    check_independent(graph, random_request(edit rng, graph))
  }
}

fn check_least_shared(graph: Graph, request: Request) {
  candidates = model.all_routes(graph, request)
  best = model.best_score(request, [], candidates)
  answer = least_shared(graph, request) else {
    expect best is none
    return
  }

  routes = answer.routes
  expect routes.size == request.count and routes.all(route => candidates.has(route))
  expect answer.overlap == model.overlap(request, routes)
  expect best == (answer.overlap, 0, model.total_cost(routes))
  expect routes.map(route => route.cost).is_sorted()
  expect answer.shared == model.shared_parts(graph, request, routes)
}

test "the routes that share the least agree with the model" (seed: u32) {
  var rng = random.new(seed)
  for _ in 0..20 {
    graph = random_graph(edit rng)
    check_least_shared(graph, random_request(edit rng, graph))
  }
}

// This doesn't use the overlap, so it would catch a measure of sharing that left no real backup.
test "no one part takes out all the shared routes, if any route avoids it" (seed: u32) {
  var rng = random.new(seed)
  for _ in 0..20 {
    graph = random_graph(edit rng)
    request = Request { ..random_request(edit rng, graph), count: 2 + rng.below(20) }
    answer = least_shared(graph, request) else continue
    candidates = model.all_routes(graph, request)
    for part in model.forbidden_parts(request, answer.routes[0]) {
      expect answer.routes.all(route => route.uses(part))
        == candidates.all(route => route.uses(part))
    }
  }
}

test "both calls agree with the model when the costs add up to the limit" (seed: u32) {
  var rng = random.new(seed)
  for _ in 0..10 {
    cheap = random_graph(edit rng)
    graph = with_highest_total(edit rng, cheap)
    expect graph.edges.is_empty() or graph.total_cost == Int.max_value()

    request = random_request(edit rng, graph)
    check_independent(graph, request)
    check_least_shared(graph, request)
  }
}

fn check_replanning(graph: Graph, request: Request, outage: [Part], in_service: [List<Int>]) {
  candidates = model.routes_up(graph, request, outage)
  match replan_independent(graph, request, outage, in_service) {
    :plan(plan) => {
      expect plan.overlap == 0
      check_plan(graph, request, outage, in_service, plan)
    }
    :bottleneck(parts) => {
      check_bottleneck(request, candidates, parts)
      expect not parts.any(part => outage.has(part))
    }
  }

  match replan_least_shared(graph, request, outage, in_service) {
    some(plan) => check_plan(graph, request, outage, in_service, plan)
    none => expect candidates.is_empty() and request.count > 0
  }
}

// With `keeps_first`, the plan has to keep the first route in service, and be the best that does.
fn check_plan(
  graph: Graph,
  request: Request,
  outage: [Part],
  in_service: [List<Int>],
  plan: Plan,
  keeps_first: Bool = false,
) {
  (routes, candidates) = (plan.routes, model.routes_up(graph, request, outage))
  expect routes.size == request.count and routes.all(route => candidates.has(route))
  expect routes.map(route => route.cost).is_sorted()
  expect plan.overlap == model.overlap(request, routes)
  expect plan.shared == model.shared_parts(graph, request, routes)

  score = model.score(request, in_service, routes)
  if keeps_first {
    expect plan.fates[0] is :kept(_)
    expect model.best_score_keeping(request, in_service, candidates, in_service[0]) == score
  } else {
    expect model.best_score(request, in_service, candidates) == score
  }

  // Each listing in turn gets a route of its own, if one is left. The rest of the routes are new.
  expect plan.fates.size == in_service.size
  var free = List.filled_by(routes.size, index => index)
  for position, edges in in_service {
    listed = model.all_routes(graph, request).filter(route => route.edges == edges)[0]
    down = model.broken_by(listed, outage)
    match plan.fates[position] {
      :kept(index) => {
        expect routes[index] == listed and free.has(index)
        free.retain(other => other != index)
      }
      :broken(parts) => expect parts == down and not down.is_empty()
      :given_up => expect down.is_empty() and not free.any(index => routes[index] == listed)
    }
  }

  expect plan.new_routes == free
}

test "replanning agrees with the model, also when the costs add up to the limit" (seed: u32) {
  var rng = random.new(seed)
  for round in 0..20 {
    cheap = random_graph(edit rng)
    graph = if round % 4 == 0 { with_highest_total(edit rng, cheap) } else { cheap }
    request = random_request(edit rng, graph)
    outage = random_outage(edit rng, graph)
    check_replanning(graph, request, outage, random_service(edit rng, graph, request))
  }
}

// Where no answer could keep the active route, saying that it's active changes nothing.
fn check_active(graph: Graph, request: Request, outage: [Part], in_service: [List<Int>]) {
  candidates = model.routes_up(graph, request, outage)
  best = if in_service.is_empty() {
    none
  } else {
    model.best_score_keeping(request, in_service, candidates, in_service[0])
  }

  shared = replan_least_shared(graph, request, outage, in_service, first_is_active: true)
  if best is none {
    expect shared == replan_least_shared(graph, request, outage, in_service)
  } else {
    plan = shared else panic("the active route connects the ends")
    check_plan(graph, request, outage, in_service, plan, keeps_first: true)
  }

  outcome = replan_independent(graph, request, outage, in_service, first_is_active: true)
  if best is some((0, _, _)) {
    :plan(plan) = outcome else panic("there are enough independent routes")
    check_plan(graph, request, outage, in_service, plan, keeps_first: true)
  } else {
    expect outcome == replan_independent(graph, request, outage, in_service)
  }
}

test "replanning with an active route agrees with the model, also at the highest costs" (
  seed: u32,
) {
  var rng = random.new(seed)
  for round in 0..20 {
    cheap = random_graph(edit rng)
    graph = if round % 4 == 0 { with_highest_total(edit rng, cheap) } else { cheap }
    request = random_request(edit rng, graph)
    outage = random_outage(edit rng, graph)
    check_active(graph, request, outage, random_service(edit rng, graph, request))
  }
}

test "a list of edges is accepted as in service just if it's one of the model's routes" (
  seed: u32,
) {
  var rng = random.new(seed)
  graph = random_graph(edit rng)
  request = random_request(edit rng, graph)
  valid = model.all_routes(graph, request).map(route => route.edges)
  for _ in 0..50 {
    edges = List.filled_by(rng.below(4), _ => rng.below(graph.edges.size + 1))
    if valid.has(edges) {
      expect replan_least_shared(graph, request, in_service: [edges]) is not none
    } else {
      expect replan_least_shared(graph, request, in_service: [edges]) fails :invalid_route(0)
    }
  }
}
