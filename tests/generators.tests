// Draws graphs and requests at random. tests/ties.tests pins the answers to some, so a change to
// what's drawn, or in what order, changes its digests.

import backup_routes {
  Edge, Graph, Part, Plan, Request, Separation, replan_independent, replan_least_shared,
}
import random
import ./helpers { plan_in }
import ./model

// Costs are drawn from a narrow range, or are all 0, so that ties and free cycles are common.
pub fn random_graph(edit rng: random.Rng) -> Graph {
  node_count = 2 + rng.below(6)
  cost_limit = [1, 2, 4, 100][rng.below(4)]
  one_way_share = rng.below(3)
  var edges = List<Edge>()
  for _ in 0..rng.below(14) {
    edges.push(Edge {
      from: rng.below(node_count),
      to: rng.below(node_count),
      cost: rng.below(cost_limit),
      direction: if rng.below(2) < one_way_share { :one_way } else { :two_way },
    })
  }

  Graph.new(node_count, edges)
}

// Shares out what's left of the largest Int among a few edges, or among many. The rest stay cheap,
// so a difference of 1 may decide between routes that each cost about 2^63.
pub fn with_highest_total(edit rng: random.Rng, graph: Graph) -> Graph {
  if graph.edges.is_empty() { return graph }

  var edges = copy graph.edges
  (room, shares) = (Int.max_value() - graph.total_cost, 1 + rng.below(2 * edges.size))
  for _ in 0..shares { edges[rng.below(graph.edges.size)].cost += room / shares }
  edges[0].cost += room % shares
  Graph.new(graph.node_count, edges)
}

pub fn random_request(edit rng: random.Rng, graph: Graph) -> Request {
  from = rng.below(graph.node_count)
  to = (from + 1 + rng.below(graph.node_count - 1)) % graph.node_count
  Request { from, to, count: rng.below(5), separation: Separation.all[rng.below(2)] }
}

// Parts may repeat, and may be the ends.
pub fn random_outage(edit rng: random.Rng, graph: Graph) -> List<Part> {
  var outage = List<Part>()
  for _ in 0..rng.below(4) {
    if graph.edges.is_empty() or rng.below(4) == 0 {
      outage.push(:node(rng.below(graph.node_count)))
    } else {
      outage.push(:edge(rng.below(graph.edges.size)))
    }
  }

  outage
}

// Up to 8 routes, which may be identical.
pub fn random_service(edit rng: random.Rng, graph: Graph, request: Request) -> List<List<Int>> {
  routes = model.all_routes(graph, request)
  if routes.is_empty() { return [] }
  List.filled_by(rng.below(9), _ => routes[rng.below(routes.size)].edges)
}

// The arguments of a replanning call. `may_share` says which of the two it is.
pub data Repair {
  graph: Graph,
  request: Request,
  outage: List<Part>,
  in_service: List<List<Int>>,
  first_is_active: Bool,
  may_share: Bool,
}

pub fn Repair.plan(self, in_service: [List<Int>], first_is_active: Bool) -> Plan? {
  if @may_share {
    return replan_least_shared(@graph, @request, @outage, in_service, first_is_active)
  }

  plan_in(replan_independent(@graph, @request, @outage, in_service, first_is_active))
}

// Eight lanes lead from node 0 to node 1, each with a way around its middle edge. Up to three spare
// paths each need some of those middle edges, and the count needs some or all of the spares. Most
// routes in service follow a lane, but some merge into another, or repeat one.
pub fn random_repair(edit rng: random.Rng, node_count: Int) -> Repair {
  var edges = List<Edge>(), lanes = List<List<Int>>()
  for lane in 0..8 {
    lanes.push(add_path(edit rng, edit edges, [0, 10 + lane, 20 + lane, 30 + lane, 40 + lane, 1]))
    _ = add_path(edit rng, edit edges, [10 + lane, 40 + lane])
  }

  spares = 1 + rng.below(3)
  crossed_by = List.filled_by(8, _ => rng.below(spares + 1))
  for spare in 0..spares {
    var from = 0
    for lane in 0..8 {
      if crossed_by[lane] == spare {
        _ = add_path(edit rng, edit edges, [from, 20 + lane])
        from = 30 + lane
      }
    }

    _ = add_path(edit rng, edit edges, [from, 1])
  }

  var in_service = List<List<Int>>()
  for lane in 0..8 {
    other = rng.below(8)
    in_service.push(match rng.below(10) {
      0 => lanes[other]
      1 => copy lanes[lane][..3]
        + add_path(edit rng, edit edges, [30 + lane, 40 + other])
        + [lanes[other][4]]
      else => lanes[lane]
    })
  }

  Repair {
    graph: Graph.new(node_count, edges),
    request: Request {
      from: 0,
      to: 1,
      count: 8 + spares + [0, 0, 0, -1, 1][rng.below(5)],
      separation: Separation.all[rng.below(2)],
    },
    outage: if rng.below(4) == 0 { [:edge(rng.below(edges.size))] } else { [] },
    in_service,
    first_is_active: rng.below(2) == 0,
    may_share: rng.below(2) == 0,
  }
}

// Adds edges through the nodes, and returns their numbers. The costs often tie.
fn add_path(edit rng: random.Rng, edit edges: List<Edge>, nodes: [Int]) -> List<Int> {
  var path = List<Int>()
  for at in 1..nodes.size {
    path.push(edges.size)
    edges.push(Edge.one_way(nodes[at - 1], nodes[at], rng.below(2)))
  }

  path
}
