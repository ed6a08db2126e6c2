// Replaces a standby without moving the traffic. README.md shows this program.

import backup_routes { Edge, Graph, Request, replan_least_shared }

fn main() {
  graph = Graph.new(4, [
    Edge.two_way(0, 1, 1),
    Edge.two_way(1, 2, 1),
    Edge.two_way(2, 3, 1),
    Edge.two_way(0, 2, 5),
    Edge.one_way(1, 3, 4),
    Edge.two_way(0, 3, 20),
  ])

  // The traffic is on the first route, and its standby has failed. With no active route, the plan
  // would move the traffic, since [0, 4] and [3, 2] share nothing.
  request = Request { from: 0, to: 3, count: 2, separation: :nodes }
  in_service: List<List<Int>> = [[0, 1, 2], [5]]
  plan = replan_least_shared(graph, request, [:edge(5)], in_service, first_is_active: true) else {
    Console.print("no route is up")
    return
  }

  match plan.fates[0] {
    :kept(index) => Console.print("the traffic stays on {plan.routes[index].edges}")
    :broken(_) | :given_up => Console.print("move the traffic to {plan.routes[0].edges}")
  }

  for index in plan.new_routes { Console.print("set up {plan.routes[index].edges}") }
  Console.print("the routes share {plan.shared}")
}
