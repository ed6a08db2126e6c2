// Examples of replanning when the first route in service is active.

import backup_routes {
  Graph, Part, Plan, Request, Separation, replan_independent, replan_least_shared,
}
import ./example_network { across, edges_and_costs, network, replanned }
import ./helpers { lane_edges, lane_routes, path_through, plan_in }

fn shared_plan(request: Request, in_service: [List<Int>], outage: [Part] = []) -> Plan {
  replan_least_shared(network(), request, outage, in_service, first_is_active: true)
    else panic("the ends are connected")
}

test "keeping the active route comes before keeping the most" {
  in_service: List<List<Int>> = [[0, 1, 2], [0, 4], [3, 2]]
  plan = replanned(2, in_service, first_is_active: true)
  expect edges_and_costs(plan) == [([0, 1, 2], 3), ([5], 20)]
  expect plan.fates == [:kept(0), :given_up, :given_up] and plan.new_routes == [1]

  expect replan_independent(network(), across(2), [], in_service, first_is_active: false)
      is :plan(usual)
    and edges_and_costs(usual) == [([0, 4], 5), ([3, 2], 6)]
}

test "keeping the active route comes before the cost, and it needn't be route 0" {
  in_service: List<List<Int>> = [[5], [3, 2], [0, 4]]
  alone = replanned(1, in_service, first_is_active: true)
  expect edges_and_costs(alone) == [([5], 20)]
  expect alone.fates == [:kept(0), :given_up, :given_up] and alone.new_routes == []

  pair = replanned(2, in_service, first_is_active: true)
  expect edges_and_costs(pair) == [([0, 4], 5), ([5], 20)]
  expect pair.fates == [:kept(1), :given_up, :kept(0)] and pair.new_routes == []
}

test "keeping the active route comes before the overlap" {
  (by_nodes, by_edges) = (
    shared_plan(across(2), [[0, 1, 2]], [:edge(5)]),
    shared_plan(across(2, :edges), [[0, 1, 2]], [:edge(5)]),
  )

  for plan in [by_nodes, by_edges] {
    expect edges_and_costs(plan) == [([0, 1, 2], 3), ([0, 4], 5)]
    expect plan.fates == [:kept(0)] and plan.new_routes == [1]
  }

  expect by_nodes.shared == [:edge(0), :node(1)] and by_nodes.overlap == 2
  expect by_edges.shared == [:edge(0)] and by_edges.overlap == 1
}

test "around the active route, the overlap comes first, then keeping the most, then the cost" {
  plan = shared_plan(across(2), [[0, 1, 2], [3, 1, 4], [3, 2]], [:edge(5)])
  expect edges_and_costs(plan) == [([0, 1, 2], 3), ([3, 2], 6)]
  expect plan.shared == [:edge(2), :node(2)] and plan.overlap == 2
  expect plan.fates == [:kept(0), :given_up, :kept(1)] and plan.new_routes == []
}

test "a broken standby is replaced" {
  plan = replanned(2, [[3, 2], [0, 4]], [:edge(4)], first_is_active: true)
  expect edges_and_costs(plan) == [([3, 2], 6), ([5], 20)]
  expect plan.fates == [:kept(0), :broken([:edge(4)])] and plan.new_routes == [1]
}

test "an active route that's listed twice is kept under its first listing" {
  plan = replanned(1, [[5], [5], [0, 1, 2]], first_is_active: true)
  expect edges_and_costs(plan) == [([5], 20)]
  expect plan.fates == [:kept(0), :given_up, :given_up] and plan.new_routes == []
}

test "a copy of the active route is only kept if there's no other way" {
  plan = shared_plan(across(2), [[5], [5]])
  expect edges_and_costs(plan) == [([0, 1, 2], 3), ([5], 20)]
  expect plan.fates == [:kept(1), :given_up] and plan.new_routes == [0]

  cornered = shared_plan(across(2), [[5], [5]], [:edge(0), :edge(3)])
  expect cornered.fates == [:kept(0), :kept(1)] and cornered.new_routes == []
  expect cornered.shared == [:edge(5)] and cornered.overlap == 1
}

test "with a count of 0 or nothing in service, there's nothing to keep" {
  empty = replanned(0, [[5]], first_is_active: true)
  expect empty.routes == [] and empty.fates == [:given_up] and empty.new_routes == []

  fresh = replanned(2, [], first_is_active: true)
  expect edges_and_costs(fresh) == [([0, 4], 5), ([3, 2], 6)]
  expect fresh.fates == [] and fresh.new_routes == [0, 1]
}

test "a broken active route isn't used, and no standby becomes active in its place" {
  plan = replanned(2, [[5], [0, 1, 2]], [:edge(5)], first_is_active: true)
  expect edges_and_costs(plan) == [([0, 4], 5), ([3, 2], 6)]
  expect plan.fates == [:broken([:edge(5)]), :given_up] and plan.new_routes == [0, 1]
}

test "beside a broken active route, the standbys are kept until they're in the way" {
  (count, standbys_kept, cost) = each((8, 7, 35), (9, 0, 64))

  // A spare path needs the middle nodes of all the lanes but the first.
  graph = Graph.new(38, lane_edges() + path_through([0, 31, 32, 33, 34, 35, 36, 37, 1]))
  request = Request { from: 0, to: 1, count, separation: :nodes }
  plan = replan_least_shared(graph, request, [:node(30)], lane_routes(), first_is_active: true)
    else panic("the ends are connected")
  expect replan_independent(graph, request, [:node(30)], lane_routes(), first_is_active: true)
    == :plan(plan)

  expect plan.fates[0] == :broken([:node(30)]) and plan.overlap == 0
  expect plan.fates.count(fate => fate is :kept(_)) == standbys_kept
  expect plan.fates.count(fate => fate is :given_up) == 7 - standbys_kept
  expect plan.routes.sum(route => route.cost) == cost
}

test "an active route that's in the way of independent routes is given up, and causes no refusal" {
  request = across(2, each(Separation.all))
  outcome =
    replan_independent(network(), request, [:edge(5)], [[0, 1, 2], [3, 2]], first_is_active: true)
  plan = plan_in(outcome) else panic("there are enough routes")
  expect plan.shared == [] and plan.overlap == 0
  expect edges_and_costs(plan) == [([0, 4], 5), ([3, 2], 6)]
  expect plan.fates == [:given_up, :kept(1)] and plan.new_routes == [0]
}

test "a refusal names the same bottleneck with an active route, however high the count" {
  request = across(each(3, Int.max_value()))
  expect replan_independent(network(), request, [:node(1)], [[3, 2]], first_is_active: true)
    == :bottleneck([:node(2), :edge(5)])
}

test "a count that's too high fails with an active route too, after any other fault" {
  request = across(each((1 << 29) + 1, Int.max_value()))
  expect replan_least_shared(
    network(),
    request,
    [],
    [[5]],
    first_is_active: true,
  ) fails :count_too_high
  expect replan_least_shared(
    network(),
    request,
    [],
    [[6]],
    first_is_active: true,
  ) fails :invalid_route(0)
}
