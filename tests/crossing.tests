// Replans on networks where many of the routes in service are in the way of new ones.

import backup_routes {
  Edge, Graph, Part, Plan, Request, Separation, replan_independent, replan_least_shared,
}
import codec
import random
import sha256
import sim
import ./outcomes { plan_in }

data Repair {
  graph: Graph,
  request: Request,
  outage: List<Part>,
  in_service: List<List<Int>>,
  first_is_active: Bool,
  may_share: Bool,
}

fn Repair.plan(self, in_service: [List<Int>], first_is_active: Bool) -> Plan? {
  if @may_share {
    return replan_least_shared(@graph, @request, @outage, in_service, first_is_active)
  }

  plan_in(replan_independent(@graph, @request, @outage, in_service, first_is_active))
}

// Adds edges through the nodes, and returns their numbers. The costs often tie.
fn add_path(edit rng: random.Rng, edit edges: List<Edge>, nodes: [Int]) -> List<Int> {
  var path = List<Int>()
  for at in 1..nodes.size {
    path.push(edges.size)
    edges.push(Edge.one_way(nodes[at - 1], nodes[at], rng.below(2)))
  }

  path
}

// Eight lanes lead from node 0 to node 1, each with a way around its middle edge. Up to three spare
// paths each need some of those middle edges, and the count needs some or all of the spares. Most
// routes in service follow a lane, but some merge into another, or repeat one.
fn random_repair(edit rng: random.Rng, node_count: Int) -> Repair {
  var edges = List<Edge>(), lanes = List<List<Int>>()
  for lane in 0..8 {
    lanes.push(add_path(edit rng, edit edges, [0, 10 + lane, 20 + lane, 30 + lane, 40 + lane, 1]))
    _ = add_path(edit rng, edit edges, [10 + lane, 40 + lane])
  }

  spares = 1 + rng.below(3)
  crossed_by = List.filled_by(8, _ => rng.below(spares + 1))
  for spare in 0..spares {
    var from = 0
    for lane in 0..8 {
      if crossed_by[lane] == spare {
        _ = add_path(edit rng, edit edges, [from, 20 + lane])
        from = 30 + lane
      }
    }

    _ = add_path(edit rng, edit edges, [from, 1])
  }

  var in_service = List<List<Int>>()
  for lane in 0..8 {
    other = rng.below(8)
    in_service.push(match rng.below(10) {
      0 => lanes[other]
      1 => copy lanes[lane][..3]
        + add_path(edit rng, edit edges, [30 + lane, 40 + other])
        + [lanes[other][4]]
      else => lanes[lane]
    })
  }

  Repair {
    graph: Graph.new(node_count, edges),
    request: Request {
      from: 0,
      to: 1,
      count: 8 + spares + [0, 0, 0, -1, 1][rng.below(5)],
      separation: Separation.all[rng.below(2)],
    },
    outage: if rng.below(4) == 0 { [:edge(rng.below(edges.size))] } else { [] },
    in_service,
    first_is_active: rng.below(2) == 0,
    may_share: rng.below(2) == 0,
  }
}

// Where plans tie, any of them would meet the claims. This digest is of the answers that the
// package gave when it tried every subset.
test "replanning gives the answers that it always has, however many routes are given up" {
  var rng = random.new(1), answers = ""
  for _ in 0..400 {
    repair = random_repair(edit rng, 48)
    if repair.plan(repair.in_service, repair.first_is_active) is some(plan) {
      answers.add("{plan}\n")
    }
  }

  expect codec.hex(sha256.sha256(answers))
    == "4b33d568c9ccbb04702b0e2194f42d76d6549587cdaf0e4c98c6ffe3c3df9f89"
}

// Each plan builds its own network, so the bytes that a call allocates show how many it made.
// Unlike a time, they're the same in every run.
fn Repair.work(self, in_service: [List<Int>], first_is_active: Bool) -> Int {
  sim.bytes_allocated(() => { _ = @plan(in_service, first_is_active) })
}

// README.md allows them the time of 20 plans.
fn check_added_work(seed: u32) {
  var rng = random.new(seed)
  repair = random_repair(edit rng, 2000)
  plan = repair.plan(repair.in_service, repair.first_is_active) else return
  keeps_active = repair.first_is_active and plan.fates[0] is :kept(_)
  active = repair.in_service[..Int(keeps_active)]
  hopeful = copy active + repair.in_service[active.size..].filter(edges => {
    repair.plan(copy active + [edges], keeps_active)?.fates.last() is some(:kept(_))
  })

  added =
    repair.work(repair.in_service, repair.first_is_active) - repair.work(hopeful, keeps_active)
  plans_added = added / repair.work([], false)
  expect plans_added <= 20
}

test "routes that can't be kept even alone add little work, however many there are" (seed: u32) {
  check_added_work(seed)
}

// In this repair, most subsets share too much among themselves.
test "subsets that need no search add little work too" { check_added_work(1282) }
