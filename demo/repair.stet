// Repairs a pair of routes after an edge fails. README.md shows this program.

import backup_routes { Edge, Graph, Request, replan_independent }

fn main() {
  graph = Graph.new(4, [
    Edge.two_way(0, 1, 1),
    Edge.two_way(1, 2, 1),
    Edge.two_way(2, 3, 1),
    Edge.two_way(0, 2, 5),
    Edge.one_way(1, 3, 4),
    Edge.two_way(0, 3, 20),
  ])

  // Edge 4 has failed. A fresh plan would move the surviving route too, onto edges 0, 1 and 2.
  request = Request { from: 0, to: 3, count: 2, separation: :nodes }
  in_service: List<List<Int>> = [[0, 4], [3, 2]]
  match replan_independent(graph, request, outage: [:edge(4)], in_service: in_service) {
    :plan(plan) => {
      for position, edges in in_service {
        match plan.fates[position] {
          :kept(index) => Console.print("{edges} stays, as route {index}")
          :broken(parts) => Console.print("{edges} is broken by {parts}")
          :given_up => Console.print("take down {edges}")
        }
      }

      for index in plan.new_routes {
        route = plan.routes[index]
        Console.print("set up {route.edges}, which costs {route.cost}")
      }
    }
    :bottleneck(parts) => Console.print("every route that's up needs one of {parts}")
  }
}
