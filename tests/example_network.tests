// The network that most examples of replanning use, and the helpers that they share.

import backup_routes {
  Edge, Graph, Part, Plan, Request, Separation, replan_independent, replan_least_shared,
}
import ./helpers { plan_in }

// From 0 to 3, the cheapest route is [0, 1, 2], and its only backup is the dear edge 5.
pub fn network() -> Graph {
  Graph.new(4, [
    Edge.two_way(0, 1, 1),
    Edge.two_way(1, 2, 1),
    Edge.two_way(2, 3, 1),
    Edge.two_way(0, 2, 5),
    Edge.one_way(1, 3, 4),
    Edge.two_way(0, 3, 20),
  ])
}

pub fn across(count: Int, separation: Separation = :nodes) -> Request {
  Request { from: 0, to: 3, count, separation }
}

pub fn edges_and_costs(plan: Plan) -> List<(List<Int>, Int)> {
  plan.routes.map(route => (route.edges, route.cost))
}

// The plan across the network, for an example that needs no sharing. Both calls have to give it,
// with either separation.
pub fn replanned(
  count: Int,
  in_service: [List<Int>],
  outage: [Part] = [],
  first_is_active: Bool = false,
) -> Plan {
  plan = plan_in(replan_independent(network(), across(count), outage, in_service, first_is_active))
    else panic("there are enough routes")
  expect plan.shared == [] and plan.overlap == 0
  for separation in Separation.all {
    request = across(count, separation)
    expect replan_independent(network(), request, outage, in_service, first_is_active)
      == :plan(plan)
    expect replan_least_shared(network(), request, outage, in_service, first_is_active) == plan
  }

  plan
}
