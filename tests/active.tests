// Examples of replanning when the first route in service is active.

import backup_routes { Part, Plan, Request, replan_least_shared }
import ./replanning { across, edges_and_costs, network }

fn shared_plan(request: Request, in_service: [List<Int>], outage: [Part] = []) -> Plan {
  replan_least_shared(network(), request, outage, in_service, first_is_active: true)
    else panic("the ends are connected")
}

test "keeping the active route comes before the overlap" {
  (by_nodes, by_edges) = (
    shared_plan(across(2), [[0, 1, 2]], [:edge(5)]),
    shared_plan(across(2, :edges), [[0, 1, 2]], [:edge(5)]),
  )

  for plan in [by_nodes, by_edges] {
    expect edges_and_costs(plan) == [([0, 1, 2], 3), ([0, 4], 5)]
    expect plan.fates == [:kept(0)] and plan.new_routes == [1]
  }

  expect by_nodes.shared == [:edge(0), :node(1)] and by_nodes.overlap == 2
  expect by_edges.shared == [:edge(0)] and by_edges.overlap == 1
}

test "around the active route, the overlap comes first, then keeping the most, then the cost" {
  plan = shared_plan(across(2), [[0, 1, 2], [3, 1, 4], [3, 2]], [:edge(5)])
  expect edges_and_costs(plan) == [([0, 1, 2], 3), ([3, 2], 6)]
  expect plan.shared == [:edge(2), :node(2)] and plan.overlap == 2
  expect plan.fates == [:kept(0), :given_up, :kept(1)] and plan.new_routes == []
}

test "a count that's too high fails with an active route too, after any other fault" {
  request = across(each((1 << 29) + 1, Int.max_value()))
  expect replan_least_shared(
    network(),
    request,
    [],
    [[5]],
    first_is_active: true,
  ) fails :count_too_high
  expect replan_least_shared(
    network(),
    request,
    [],
    [[6]],
    first_is_active: true,
  ) fails :invalid_route(0)
}
