// Finds the parts that carry every route of a plan. README.md shows this program.

import backup_routes { Edge, Graph, Request, replan_least_shared }

fn main() {
  graph = Graph.new(4, [
    Edge.two_way(0, 1, 1),
    Edge.two_way(1, 2, 1),
    Edge.two_way(2, 3, 1),
    Edge.two_way(0, 2, 5),
    Edge.one_way(1, 3, 4),
    Edge.one_way(1, 3, 4),
  ])

  // Taking [3, 2] in place of [0, 5] would avoid edge 0 with no more overlap, but it costs 1 more.
  request = Request { from: 0, to: 3, count: 3, separation: :edges }
  plan = replan_least_shared(graph, request, [], [[0, 1, 2]], first_is_active: true) else return
  for route in plan.routes { Console.print("{route.edges} costs {route.cost}") }
  Console.print("the routes share {plan.shared}, for an overlap of {plan.overlap}")

  for part in plan.shared {
    if plan.routes.all(route => route.uses(part)) { Console.print("{part} carries every route") }
  }
}
