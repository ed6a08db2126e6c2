// What the tests share with test/large.stet, which is a program and can't import a .tests file.

import backup_routes { Edge, Plan, ReplanOutcome }

// The plan, or none if the request was refused.
pub fn plan_in(take outcome: ReplanOutcome) -> Plan? {
  match take outcome {
    :plan(plan) => plan
    :bottleneck(_) => none
  }
}

// Two-way edges through the nodes, at a cost of 1 each.
pub fn path_through(nodes: [Int]) -> List<Edge> {
  List.filled_by(nodes.size - 1, at => Edge.two_way(nodes[at], nodes[at + 1], 1))
}

// Eight lanes lead from node 0 to node 1. Lane i's middle node is 30 + i, and there's a dear way
// around it.
pub fn lane_edges() -> List<Edge> {
  var edges = List<Edge>()
  for i in 0..8 { edges.extend(path_through([0, 10 + i, 30 + i, 20 + i, 1])) }
  for i in 0..8 { edges.push(Edge.two_way(10 + i, 20 + i, 5)) }
  edges
}

// The route along each of those lanes.
pub fn lane_routes() -> List<List<Int>> {
  List.filled_by(8, i => List.filled_by(4, step => 4 * i + step))
}
