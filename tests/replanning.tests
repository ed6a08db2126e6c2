// Examples of planning around an outage.

import backup_routes {
  Edge, Graph, Part, Plan, ReplanError, Request, Separation, replan_independent,
  replan_least_shared,
}

// From 0 to 3, the cheapest route is [0, 1, 2], and its only backup is the dear edge 5.
fn network() -> Graph {
  Graph.new(4, [
    Edge.two_way(0, 1, 1),
    Edge.two_way(1, 2, 1),
    Edge.two_way(2, 3, 1),
    Edge.two_way(0, 2, 5),
    Edge.one_way(1, 3, 4),
    Edge.two_way(0, 3, 20),
  ])
}

fn across(count: Int, separation: Separation = :nodes) -> Request {
  Request { from: 0, to: 3, count, separation }
}

fn edges_and_costs(plan: Plan) -> List<(List<Int>, Int)> {
  plan.routes.map(route => (route.edges, route.cost))
}

test "routes avoid a node that's down, even if only edges are kept apart" {
  expect replan_independent(network(), across(2, :edges), [:node(1)]) is :plan(plan)
    and edges_and_costs(plan) == [([3, 2], 6), ([5], 20)]
}

test "routes would rather share than use a part that's down" {
  plan = replan_least_shared(network(), across(2), [:node(2), :edge(5)]) else panic("[0, 4] is up")
  expect edges_and_costs(plan) == [([0, 4], 5), ([0, 4], 5)]
  expect plan.shared == [:edge(0), :edge(4), :node(1)] and plan.overlap == 3
}

test "a bottleneck names only parts that are up" {
  expect replan_independent(network(), across(3), [:node(1)]) == :bottleneck([:node(2), :edge(5)])
}

test "the ends aren't connected if one is down" {
  outage: List<Part> = [:node(each(0, 3))]
  expect replan_independent(network(), across(1), outage) == :bottleneck([])
  expect replan_least_shared(network(), across(1), outage) is none
  expect replan_independent(network(), across(0), outage) is :plan(plan) and plan.routes == []
}

test "an outage of a part that isn't in the graph fails, and names it" {
  part = each(Part.edge(6), Part.edge(-1), Part.node(-1), Part.node(4))
  (request, outage) = (across(each(0, 2, 9)), [Part.edge(5), part, Part.node(99)])
  expect replan_independent(network(), request, outage) fails ReplanError.no_such_part(part)
  expect replan_least_shared(network(), request, outage) fails ReplanError.no_such_part(part)
}

test "a request that makes no sense fails as it does with no outage" {
  expect replan_independent(network(), across(-1), [:edge(6)]) fails :negative_count
  expect replan_least_shared(network(), Request { ..across(1), to: 0 }) fails :same_ends
  expect replan_least_shared(network(), across(Int.max_value())) fails :count_too_high
  expect replan_independent(network(), across(Int.max_value())) is :bottleneck([_, _, _])
}

test "each error says what's wrong" {
  expect "{ReplanError.no_such_part(:node(-1))}"
    == "the outage names node -1, which isn't in the graph"
  expect "{ReplanError.no_such_part(:edge(6))}"
    == "the outage names edge 6, which isn't in the graph"
}
