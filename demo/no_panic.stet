// Shows that a caller's use of the four calls never panics. README.md shows this program.

must only panic explicitly

import backup_routes {
  Edge, Graph, Request, independent, least_shared, replan_independent, replan_least_shared,
}

// Which of the four calls find routes. A request that makes no sense fails, which isn't a panic.
fn answers(graph: Graph, request: Request, in_service: [List<Int>]) -> List<Bool> {
  claim never panics

  [
    independent(graph, request) is :routes(_),
    least_shared(graph, request) is not none,
    replan_independent(graph, request, [:edge(0)], in_service) is :plan(_),
    replan_least_shared(graph, request, [:edge(0)], in_service) is not none,
  ]
}

fn main() {
  graph = Graph.new(2, [Edge.two_way(0, 1, 1), Edge.two_way(0, 1, 2)])
  for to in [1, 7] {
    found = answers(graph, Request { from: 0, to, count: 2, separation: :edges }, [[1]]) catch e {
      Console.print("refused: {e}")
      continue
    }

    Console.print("{found}")
  }
}
