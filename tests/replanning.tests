// Examples of planning around an outage and routes in service.

import backup_routes {
  Edge, Graph, Part, ReplanError, Request, replan_independent, replan_least_shared,
}
import ./example_network { across, edges_and_costs, network, replanned }

test "routes avoid a node that's down, even if only edges are kept apart" {
  expect replan_independent(network(), across(2, :edges), [:node(1)]) is :plan(plan)
    and edges_and_costs(plan) == [([3, 2], 6), ([5], 20)]
    and plan.fates == []
    and plan.new_routes == [0, 1]
}

test "routes would rather share than use a part that's down" {
  plan = replan_least_shared(network(), across(2), [:node(2), :edge(5)]) else panic("[0, 4] is up")
  expect edges_and_costs(plan) == [([0, 4], 5), ([0, 4], 5)]
  expect plan.shared == [:edge(0), :edge(4), :node(1)] and plan.overlap == 3
}

test "a bottleneck names only parts that are up" {
  expect replan_independent(network(), across(3), [:node(1)]) == :bottleneck([:node(2), :edge(5)])
}

test "the ends aren't connected if one is down" {
  outage: List<Part> = [:node(each(0, 3))]
  expect replan_independent(network(), across(1), outage) == :bottleneck([])
  expect replan_least_shared(network(), across(1), outage) is none
  expect replan_independent(network(), across(0), outage) is :plan(plan) and plan.routes == []
}

test "a backup is added to the route in service, though a fresh pair would cost less" {
  plan = replanned(2, [[0, 1, 2]])
  expect edges_and_costs(plan) == [([0, 1, 2], 3), ([5], 20)]
  expect plan.fates == [:kept(0)] and plan.new_routes == [1]
}

test "a repair keeps the survivor, and replaces the route that's broken" {
  plan = replanned(2, [[0, 4], [3, 2]], [:edge(4)])
  expect edges_and_costs(plan) == [([3, 2], 6), ([5], 20)]
  expect plan.fates == [:broken([:edge(4)]), :kept(0)] and plan.new_routes == [1]
}

test "one route is given up if that keeps two" {
  plan = replanned(2, [[0, 1, 2], [0, 4], [3, 2]])
  expect edges_and_costs(plan) == [([0, 4], 5), ([3, 2], 6)]
  expect plan.fates == [:given_up, :kept(0), :kept(1)] and plan.new_routes == []
}

test "of more routes than are wanted, the cheapest is kept, under its first listing" {
  plan = replanned(1, [[5], [3, 2], [3, 2]])
  expect edges_and_costs(plan) == [([3, 2], 6)]
  expect plan.fates == [:given_up, :kept(0), :given_up] and plan.new_routes == []
}

test "a second copy of a route is given up, since keeping it would add overlap" {
  onward = [1, 2, 9].map(cost => Edge.two_way(1, 2, cost))
  graph = Graph.new(3, [Edge.two_way(0, 1, 1)][..] + onward)
  request = Request { from: 0, to: 2, count: 2, separation: :edges }
  plan = replan_least_shared(graph, request, in_service: [[0, 3], [0, 3]]) else panic("it's all up")
  expect edges_and_costs(plan) == [([0, 1], 2), ([0, 3], 10)]
  expect plan.shared == [:edge(0)] and plan.overlap == 1
  expect plan.fates == [:kept(1), :given_up] and plan.new_routes == [0]
}

test "copies that have to share anyway are each kept as a route of their own" {
  graph = Graph.new(4, [Edge.two_way(0, 3, 1), Edge.two_way(0, 3, 2)])
  plan = replan_least_shared(graph, across(4), in_service: [[1], [1], [1], [1]])
    else panic("it's all up")
  expect edges_and_costs(plan) == [([0], 1), ([1], 2), ([1], 2), ([1], 2)]
  expect plan.fates == [:kept(1), :kept(2), :kept(3), :given_up] and plan.new_routes == [0]
}

test "a route in service is kept the other way round too" {
  back = Request { ..across(2), from: 3, to: 0 }
  plan = replan_least_shared(network(), back, in_service: [[2, 3]]) else panic("it's all up")
  expect replan_independent(network(), back, in_service: [[2, 3]]) == :plan(plan)
  expect edges_and_costs(plan) == [([2, 3], 6), ([5], 20)] and plan.routes[0].nodes == [3, 2, 0]
  expect plan.fates == [:kept(0)] and plan.new_routes == [1]

  expect replan_independent(network(), Request { ..back, count: 3 }, in_service: [[2, 3]])
    == :bottleneck([:node(2), :edge(5)])
}

test "each copy of a broken route is reported as broken" {
  plan = replanned(2, [[0, 4], [0, 4], [5]], [:node(1)])
  expect edges_and_costs(plan) == [([3, 2], 6), ([5], 20)]
  expect plan.fates == [:broken([:node(1)]), :broken([:node(1)]), :kept(1)]
  expect plan.new_routes == [0]
}

test "a broken route names each part that's down once, edges first" {
  plan = replanned(2, [[0, 4], [3, 2]], [:node(1), :edge(4), :node(1)])
  expect edges_and_costs(plan) == [([3, 2], 6), ([5], 20)]
  expect plan.fates == [:broken([:edge(4), :node(1)]), :kept(0)] and plan.new_routes == [1]
}

test "its parts are in order of their numbers, and not as it meets them" {
  plan = replanned(1, [[3, 1, 4]], [:node(2), :edge(4), :edge(3), :node(1), :edge(1)])
  expect plan.fates == [:broken([:edge(1), :edge(3), :edge(4), :node(1), :node(2)])]
}

test "a route that's in the way of a backup is given up" {
  plan = replanned(2, [[0, 1, 2]], [:edge(5)])
  expect edges_and_costs(plan) == [([0, 4], 5), ([3, 2], 6)]
  expect plan.fates == [:given_up] and plan.new_routes == [0, 1]
}

test "a count of 0 gives no routes, and still reports on those in service" {
  plan = replanned(0, [[5], [0, 4]], [:edge(5)])
  expect plan.routes == [] and plan.new_routes == []
  expect plan.fates == [:broken([:edge(5)]), :given_up]
  expect replanned(0, [[5]], [:node(3)]).fates == [:broken([:node(3)])]
}

test "the first route in service that isn't valid fails the request, whatever the count" {
  faulty = each<List<Int>>([], [0, 1], [2, 3], [0, 0, 5], [6], [-1], [5, 2, 2])
  (request, in_service) = (across(each(0, 2, 9)), [[5], faulty, []])
  outage = each<List<Part>>([], [:node(0), :edge(0)])
  expect replan_independent(network(), request, outage, in_service) fails :invalid_route(1)
  expect replan_least_shared(network(), request, outage, in_service) fails :invalid_route(1)
}

test "a route in service can't cross a one-way edge backward" {
  back = Request { ..across(1), from: 3, to: 0 }
  expect replan_independent(network(), back, in_service: [[4, 0]]) fails :invalid_route(0)
}

test "a route in service that repeats the dearest edge is invalid, and doesn't overflow" {
  graph = Graph.new(4, [Edge.two_way(0, 3, Int.max_value())])
  expect replan_independent(graph, across(1), in_service: [[0], [0, 0, 0]]) fails :invalid_route(1)
}

test "eight routes can be in service, and nine can't" {
  (request, nine) = (across(each(0, 1)), List<List<Int>>.filled(9, [5]))
  expect replan_independent(network(), request, in_service: nine) fails :too_many_in_service
  expect replan_least_shared(network(), request, in_service: nine) fails :too_many_in_service
  expect replanned(request.count, nine[..8]).fates.size == 8
}

test "an outage of a part that isn't in the graph fails, and names it" {
  part = each(Part.edge(6), Part.edge(-1), Part.node(-1), Part.node(4))
  (request, outage) = (across(each(0, 2, 9)), [Part.edge(5), part, Part.node(99)])
  expect replan_independent(network(), request, outage) fails ReplanError.no_such_part(part)
  expect replan_least_shared(network(), request, outage) fails ReplanError.no_such_part(part)
}

test "a request that makes no sense fails as it does with no outage" {
  expect replan_independent(network(), across(-1), [:edge(6)]) fails :negative_count
  expect replan_least_shared(network(), Request { ..across(1), to: 0 }) fails :same_ends
  expect replan_least_shared(network(), across(Int.max_value())) fails :count_too_high
  expect replan_independent(network(), across(Int.max_value())) is :bottleneck([_, _, _])
}

test "of several faults, the ends come first, then the outage, and then the routes in service" {
  (request, nowhere) = (across(2), Request { ..across(2), from: 7, to: 9 })
  outage: List<Part> = [:node(4)]
  var nine = List<List<Int>>.filled(9, [5])
  nine[0] = [6]

  expect replan_independent(network(), nowhere, outage, nine) fails :no_such_node(7)
  expect replan_least_shared(network(), nowhere, outage, nine) fails :no_such_node(7)
  expect replan_independent(network(), request, outage, nine) fails :no_such_part(:node(4))
  expect replan_least_shared(network(), request, outage, nine) fails :no_such_part(:node(4))
  expect replan_independent(network(), request, [], nine) fails :too_many_in_service
  expect replan_least_shared(network(), request, [], nine) fails :too_many_in_service
  expect replan_independent(network(), request, [], nine[..8]) fails :invalid_route(0)
  expect replan_least_shared(network(), request, [], nine[..8]) fails :invalid_route(0)
}

test "with an end down, a count is only too high for shared routes, and only over 2^29" {
  (highest, too_high) = (across(1 << 29), across((1 << 29) + 1))
  expect replan_least_shared(network(), highest, [:node(0)]) is none
  expect replan_least_shared(network(), too_high, [:node(0)]) fails :count_too_high
  expect replan_independent(network(), too_high, [:node(0)]) == :bottleneck([])
}

test "each error says what's wrong" {
  expect "{ReplanError.no_such_part(:node(-1))}"
    == "the outage names node -1, which isn't in the graph"
  expect "{ReplanError.no_such_part(:edge(6))}"
    == "the outage names edge 6, which isn't in the graph"
  expect "{ReplanError.too_many_in_service}" == "at most 8 routes can be in service"
  expect "{ReplanError.invalid_route(1)}"
    == "route 1 in service isn't a valid route between the ends"
}
