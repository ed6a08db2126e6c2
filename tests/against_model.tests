// Compares the package with the model on small graphs.

import backup_routes {
  Edge, Graph, Part, Plan, Request, Route, Separation, independent, least_shared,
  replan_independent, replan_least_shared,
}
import codec
import random
import sha256
import ./model

// Costs are drawn from a narrow range, or are all 0, so that ties and free cycles are common.
fn random_graph(edit rng: random.Rng) -> Graph {
  node_count = 2 + rng.below(6)
  cost_limit = [1, 2, 4, 100][rng.below(4)]
  one_way_share = rng.below(3)
  var edges = List<Edge>()
  for _ in 0..rng.below(14) {
    edges.push(Edge {
      from: rng.below(node_count),
      to: rng.below(node_count),
      cost: rng.below(cost_limit),
      direction: if rng.below(2) < one_way_share { :one_way } else { :two_way },
    })
  }

  Graph.new(node_count, edges)
}

fn random_request(edit rng: random.Rng, graph: Graph) -> Request {
  from = rng.below(graph.node_count)
  to = (from + 1 + rng.below(graph.node_count - 1)) % graph.node_count
  Request { from, to, count: rng.below(5), separation: Separation.all[rng.below(2)] }
}

fn check_independent(graph: Graph, request: Request) {
  candidates = model.all_routes(graph, request)
  least_cost = model.least_cost(request, candidates)
  match independent(graph, request) {
    :routes(routes) => {
      expect routes.size == request.count and routes.all(route => candidates.has(route))
      expect model.overlap(request, routes) == 0
      expect least_cost == model.total_cost(routes)
      expect routes.map(route => route.cost).is_sorted()
    }
    :bottleneck(parts) => check_bottleneck(request, candidates, parts)
  }
}

fn check_bottleneck(request: Request, candidates: [Route], parts: [Part]) {
  expect model.least_cost(request, candidates) is none and parts.size < request.count
  expect Set.of(parts).size == parts.size
  expect candidates.all(route => model.forbidden_parts(request, route).any(part => parts.has(part)))

  // No bottleneck is smaller, since there are this many independent routes.
  expect model.least_cost(Request { ..request, count: parts.size }, candidates) is not none

  // Where nodes are kept apart, only an edge that joins the two ends is named.
  for part in parts {
    if request.separation == :nodes and part is :edge(edge) {
      expect candidates.any(route => route.edges == [edge])
    }
  }
}

test "independent routes and refusals agree with the model" (seed: u32) {
  var rng = random.new(seed)
  for _ in 0..20 {
    graph = random_graph(edit rng)
    check_independent(graph, random_request(edit rng, graph))
  }
}

fn check_least_shared(graph: Graph, request: Request) {
  candidates = model.all_routes(graph, request)
  best = model.least_overlap_and_cost(request, candidates)
  answer = least_shared(graph, request) else {
    expect best is none
    return
  }

  routes = answer.routes
  expect routes.size == request.count and routes.all(route => candidates.has(route))
  expect answer.overlap == model.overlap(request, routes)
  expect best == (answer.overlap, model.total_cost(routes))
  expect routes.map(route => route.cost).is_sorted()
  expect answer.shared == model.shared_parts(graph, request, routes)
}

test "the routes that share the least agree with the model" (seed: u32) {
  var rng = random.new(seed)
  for _ in 0..20 {
    graph = random_graph(edit rng)
    check_least_shared(graph, random_request(edit rng, graph))
  }
}

// This doesn't use the overlap, so it would catch a measure of sharing that left no real backup.
test "no one part takes out all the shared routes, if any route avoids it" (seed: u32) {
  var rng = random.new(seed)
  for _ in 0..20 {
    graph = random_graph(edit rng)
    request = Request { ..random_request(edit rng, graph), count: 2 + rng.below(20) }
    answer = least_shared(graph, request) else continue
    candidates = model.all_routes(graph, request)
    for part in model.forbidden_parts(request, answer.routes[0]) {
      expect answer.routes.all(route => route.uses(part))
        == candidates.all(route => route.uses(part))
    }
  }
}

test "the same graph and request give the same answer, even where many tie" (seed: u32) {
  var rng = random.new(seed)
  graph = random_graph(edit rng)
  request = random_request(edit rng, graph)
  rebuilt = Graph.new(graph.node_count, graph.edges)
  expect independent(graph, request) == independent(rebuilt, request)
  expect least_shared(graph, request) == least_shared(rebuilt, request)
}

// Shares out what's left of the largest Int among a few edges, or among many. The rest stay cheap,
// so a difference of 1 may decide between routes that each cost about 2^63.
fn with_highest_total(edit rng: random.Rng, graph: Graph) -> Graph {
  if graph.edges.is_empty() { return graph }

  var edges = copy graph.edges
  (room, shares) = (Int.max_value() - graph.total_cost, 1 + rng.below(2 * edges.size))
  for _ in 0..shares { edges[rng.below(graph.edges.size)].cost += room / shares }
  edges[0].cost += room % shares
  Graph.new(graph.node_count, edges)
}

test "both calls agree with the model when the costs add up to the limit" (seed: u32) {
  var rng = random.new(seed)
  for _ in 0..10 {
    cheap = random_graph(edit rng)
    graph = with_highest_total(edit rng, cheap)
    expect graph.edges.is_empty() or graph.total_cost == Int.max_value()

    request = random_request(edit rng, graph)
    check_independent(graph, request)
    check_least_shared(graph, request)
  }
}

// Parts may repeat, and may be the ends.
fn random_outage(edit rng: random.Rng, graph: Graph) -> List<Part> {
  var outage = List<Part>()
  for _ in 0..rng.below(4) {
    if graph.edges.is_empty() or rng.below(4) == 0 {
      outage.push(:node(rng.below(graph.node_count)))
    } else {
      outage.push(:edge(rng.below(graph.edges.size)))
    }
  }

  outage
}

// Up to 8 routes, which may be identical.
fn random_service(edit rng: random.Rng, graph: Graph, request: Request) -> List<List<Int>> {
  routes = model.all_routes(graph, request)
  if routes.is_empty() { return [] }
  List.filled_by(rng.below(9), _ => routes[rng.below(routes.size)].edges)
}

fn check_replanning(graph: Graph, request: Request, outage: [Part], in_service: [List<Int>]) {
  candidates = model.routes_up(graph, request, outage)
  match replan_independent(graph, request, outage, in_service) {
    :plan(plan) => {
      expect plan.overlap == 0
      check_plan(graph, request, outage, in_service, plan)
    }
    :bottleneck(parts) => {
      check_bottleneck(request, candidates, parts)
      expect not parts.any(part => outage.has(part))
    }
  }

  match replan_least_shared(graph, request, outage, in_service) {
    some(plan) => check_plan(graph, request, outage, in_service, plan)
    none => expect candidates.is_empty() and request.count > 0
  }
}

// With `keeps_first`, the plan has to keep the first route in service, and be the best that does.
fn check_plan(
  graph: Graph,
  request: Request,
  outage: [Part],
  in_service: [List<Int>],
  plan: Plan,
  keeps_first: Bool = false,
) {
  (routes, candidates) = (plan.routes, model.routes_up(graph, request, outage))
  expect routes.size == request.count and routes.all(route => candidates.has(route))
  expect routes.map(route => route.cost).is_sorted()
  expect plan.overlap == model.overlap(request, routes)
  expect plan.shared == model.shared_parts(graph, request, routes)

  score = model.score(request, in_service, routes)
  if keeps_first {
    expect plan.fates[0] is :kept(_)
    expect model.best_score_keeping(request, in_service, candidates, in_service[0]) == score
  } else {
    expect model.best_score(request, in_service, candidates) == score
  }

  // Each listing in turn gets a route of its own, if one is left. The rest of the routes are new.
  expect plan.fates.size == in_service.size
  var free = List.filled_by(routes.size, index => index)
  for position, edges in in_service {
    listed = model.all_routes(graph, request).filter(route => route.edges == edges)[0]
    down = model.broken_by(listed, outage)
    match plan.fates[position] {
      :kept(index) => {
        expect routes[index] == listed and free.has(index)
        free.retain(other => other != index)
      }
      :broken(parts) => expect parts == down and not down.is_empty()
      :given_up => expect down.is_empty() and not free.any(index => routes[index] == listed)
    }
  }

  expect plan.new_routes == free
}

test "replanning agrees with the model, also when the costs add up to the limit" (seed: u32) {
  var rng = random.new(seed)
  for round in 0..20 {
    cheap = random_graph(edit rng)
    graph = if round % 4 == 0 { with_highest_total(edit rng, cheap) } else { cheap }
    request = random_request(edit rng, graph)
    outage = random_outage(edit rng, graph)
    check_replanning(graph, request, outage, random_service(edit rng, graph, request))
  }
}

// Where no answer could keep the active route, saying that it's active changes nothing.
fn check_active(graph: Graph, request: Request, outage: [Part], in_service: [List<Int>]) {
  candidates = model.routes_up(graph, request, outage)
  best = if in_service.is_empty() {
    none
  } else {
    model.best_score_keeping(request, in_service, candidates, in_service[0])
  }

  shared = replan_least_shared(graph, request, outage, in_service, first_is_active: true)
  if best is none {
    expect shared == replan_least_shared(graph, request, outage, in_service)
  } else {
    plan = shared else panic("the active route connects the ends")
    check_plan(graph, request, outage, in_service, plan, keeps_first: true)
  }

  outcome = replan_independent(graph, request, outage, in_service, first_is_active: true)
  if best is some((0, _, _)) {
    :plan(plan) = outcome else panic("there are enough independent routes")
    check_plan(graph, request, outage, in_service, plan, keeps_first: true)
  } else {
    expect outcome == replan_independent(graph, request, outage, in_service)
  }
}

test "replanning with an active route agrees with the model, also at the highest costs" (
  seed: u32,
) {
  var rng = random.new(seed)
  for round in 0..20 {
    cheap = random_graph(edit rng)
    graph = if round % 4 == 0 { with_highest_total(edit rng, cheap) } else { cheap }
    request = random_request(edit rng, graph)
    outage = random_outage(edit rng, graph)
    check_active(graph, request, outage, random_service(edit rng, graph, request))
  }
}

test "a list of edges is accepted as in service just if it's one of the model's routes" (
  seed: u32,
) {
  var rng = random.new(seed)
  graph = random_graph(edit rng)
  request = random_request(edit rng, graph)
  valid = model.all_routes(graph, request).map(route => route.edges)
  for _ in 0..50 {
    edges = List.filled_by(rng.below(4), _ => rng.below(graph.edges.size + 1))
    if valid.has(edges) {
      expect replan_least_shared(graph, request, in_service: [edges]) is not none
    } else {
      expect replan_least_shared(graph, request, in_service: [edges]) fails :invalid_route(0)
    }
  }
}

// This doesn't use the model's ranking, so it would catch one that moved traffic for nothing.
test "a plan that's in service stays as it is, and repeats, until something else fails" (
  seed: u32,
) {
  var rng = random.new(seed)
  for _ in 0..20 {
    graph = random_graph(edit rng)
    request = random_request(edit rng, graph)
    (outage, in_service) =
      (random_outage(edit rng, graph), random_service(edit rng, graph, request))
    plan = replan_least_shared(graph, request, outage, in_service) else continue
    expect replan_least_shared(graph, request, outage, in_service) == plan

    again = replan_least_shared(graph, request, outage, plan.routes.map(route => route.edges))
    expect again?.new_routes == some([])
  }
}

// This doesn't use the model's ranking either. It follows the traffic through one failure after
// another.
test "traffic stays on its route through any repairs, until that route itself fails" (seed: u32) {
  var rng = random.new(seed)
  for _ in 0..10 {
    graph = random_graph(edit rng)
    request = Request { ..random_request(edit rng, graph), count: 1 + rng.below(8) }
    routes = model.all_routes(graph, request)
    active = rng.choice(routes) else continue
    var in_service: List<List<Int>> = [active.edges], outage = List<Part>()
    for _ in 0..4 {
      outage.append(random_outage(edit rng, graph))
      if outage.any(part => active.uses(part)) { break }

      plan = replan_least_shared(graph, request, outage, in_service, first_is_active: true)
        else panic("the active route connects the ends")
      :kept(index) = plan.fates[0] else panic("the traffic was moved")
      expect plan.routes[index] == active
      in_service = plan.routes.map(route => route.edges)
      in_service.swap(0, index)
    }
  }
}

test "with nothing down, replanning gives the very routes that planning does" (seed: u32) {
  var rng = random.new(seed)
  graph = random_graph(edit rng)
  request = random_request(edit rng, graph)
  expect replan_least_shared(graph, request)?.routes == least_shared(graph, request)?.routes
  expect match replan_independent(graph, request) {
    :plan(plan) => independent(graph, request) == :routes(plan.routes)
    :bottleneck(parts) => independent(graph, request) == :bottleneck(parts)
  }
}

// Where plans tie, the model allows any of them, so it wouldn't notice a change in which is chosen.
// This digest is of the answers that the package gave before a route could be active.
test "with no active route, replanning gives the answers that it always has" {
  var rng = random.new(1), answers = ""
  for _ in 0..2000 {
    graph = random_graph(edit rng)
    request = random_request(edit rng, graph)
    (outage, in_service) =
      (random_outage(edit rng, graph), random_service(edit rng, graph, request))
    answers.add("{replan_independent(graph, request, outage, in_service)}\n")
    if replan_least_shared(graph, request, outage, in_service) is some(plan) {
      answers.add("{plan}\n")
    }
  }

  expect codec.hex(sha256.sha256(answers))
    == "09cc475c0bebdab117e7a6215e6cda819647181308a45e199e3e44d504cbafe2"
}
