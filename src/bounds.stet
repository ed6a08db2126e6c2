// Works out the least that any set of routes could cost, by the dual of the flow problem. Routes
// that cost just that much are the cheapest, however they were found.
//
// Give each node a height. Then put a toll on each part, just high enough that no step climbs more
// than it pays in cost and tolls. Every route pays at least the climb from one end to the other,
// and independent routes pay each toll at most once between them. So they cost at least all their
// climbs, less all the tolls. That's true for any heights, and the search's potentials make it
// exact.
//
// A part that's taken already has its first user, so every toll that's paid there comes with a unit
// of overlap. Those tolls aren't taken off the bound.

part proofs/bounds

import big { Integer }
import ./graphs { Edge, Graph }
import ./proofs/single_route { selection_costs_less }
import ./proofs/sums { is_selection, sum_of_selection }
import ./routes { Part, Request, Route }
import ./sharing { added_on_edge, added_on_node, added_overlap }
import ./terms {
  are_routes, edge_cost, edge_users, is_forbidden_node, is_route, total_cost, true_cost,
}

// A node's heights where routes enter and leave it. They differ only where it mustn't be shared.
pub data Height { entry: i128, exit: i128 }

// Independent routes cost at least `cost`. Others can save up to `highest_toll` on that for each
// unit of their overlap. With the most routes and the highest costs, `cost` takes over 128 bits.
pub data Bound { cost: Integer, highest_toll: i128 }

pub spec fn holds(graph: Graph, request: Request, taken: Set<Part>, bound: Bound) -> Bool {
  every routes: List<Route> {
    if are_routes(graph, request, routes) {
      bound.cost.value()
        <= total_cost(graph, routes)
          + bound.highest_toll * added_overlap(graph, request, taken, routes)
    }
  }
}

pub fn lower_bound(
  graph: Graph,
  request: Request,
  heights: [Height],
  taken: Set<Part> = Set(),
) -> Bound {
  require heights.size == graph.node_count
  require 0 <= request.from < graph.node_count and 0 <= request.to < graph.node_count
  proved require are_moderate(graph, request, heights)
  claim never panics
  claim terminates
  claim holds(graph, request, taken, result)

  // It's the best bound that these heights give.
  claim result.cost.value() == climbs_less_tolls(graph, request, heights, taken)
  claim every limit: i128 {
    if has_tolls_up_to(graph, request, heights, limit) { result.highest_toll <= limit }
  }

  var node_tolls = List<i128>()
  var edge_tolls = List<i128>()
  var all_tolls: i128 = 0
  var highest_toll: i128 = 0
  for node, height in heights {
    invariant node_tolls.size == node and highest_toll >= 0
    invariant all_tolls
      == range_list(0, node).sum(done => free_node_toll(request, heights, taken, done))
    invariant 0 <= all_tolls <= node * (1 << 93)
    invariant every i, toll in node_tolls { toll == node_toll(request, heights, i) }

    invariant every i, toll in node_tolls {
      0 <= toll <= highest_toll and (toll == 0 or is_forbidden_node(request, i))
    }

    toll = if request.separates(node) { max(height.exit - height.entry, 0) } else { 0 }
    node_tolls.push(toll)
    if toll > 0 and not taken.has(:node(node)) { all_tolls += toll }
    highest_toll = max(highest_toll, toll)
  }

  spec of_nodes = all_tolls
  for index, edge in graph.edges {
    invariant edge_tolls.size == index and highest_toll >= 0
    invariant all_tolls
      == of_nodes
        + range_list(0, index).sum(done => free_edge_toll(graph, request, heights, taken, done))
    invariant 0 <= all_tolls <= (graph.node_count + index) * (1 << 93)

    invariant every i, toll in edge_tolls { toll == edge_toll(graph, request, heights, i) }

    // No step along an edge that's done climbs more than it pays.
    invariant every i, toll in edge_tolls {
      0 <= toll <= highest_toll and covers(graph.edges[i], toll, heights, node_tolls)
    }

    climb = heights[edge.to].exit - heights[edge.from].exit
    var toll = max(climb - edge.cost - node_tolls[edge.to], 0)
    if edge.direction == :two_way { toll = max(toll, -climb - edge.cost - node_tolls[edge.from]) }
    edge_tolls.push(toll)
    if toll > 0 and not taken.has(:edge(index)) { all_tolls += toll }
    highest_toll = max(highest_toll, toll)
  }

  rise = heights[request.to].exit - heights[request.from].exit
  cost = Integer.from_i128(rise).mul_int(request.count).sub(Integer.from_i128(all_tolls))
  spec tolls = Tolls { heights, on_nodes: node_tolls, on_edges: edge_tolls, highest: highest_toll }
  prove every routes: List<Route> {
    if are_routes(graph, request, routes) {
      cost.value()
        <= total_cost(graph, routes) + highest_toll * added_overlap(graph, request, taken, routes)
    }
  } by {
    routes_pay(graph, request, taken, tolls, routes)
  }

  Bound { cost, highest_toll }
}

pub spec fn node_toll(request: Request, heights: [Height], node: Int) -> Int {
  height = heights.get(node) else return 0
  if is_forbidden_node(request, node) { max(height.exit - height.entry, 0) } else { 0 }
}

pub spec fn edge_toll(graph: Graph, request: Request, heights: [Height], number: Int) -> Int {
  edge = graph.edges.get(number) else return 0
  climb = height_of(heights, edge.to) - height_of(heights, edge.from)
  ahead = max(climb - edge.cost - node_toll(request, heights, edge.to), 0)
  back = -climb - edge.cost - node_toll(request, heights, edge.from)
  if edge.direction == :two_way { max(ahead, back) } else { ahead }
}

// A part's toll, unless it's taken.
pub spec fn free_node_toll(
  request: Request,
  heights: [Height],
  taken: Set<Part>,
  node: Int,
) -> Int {
  if taken.has(:node(node)) { 0 } else { node_toll(request, heights, node) }
}

pub spec fn free_edge_toll(
  graph: Graph,
  request: Request,
  heights: [Height],
  taken: Set<Part>,
  edge: Int,
) -> Int {
  if taken.has(:edge(edge)) { 0 } else { edge_toll(graph, request, heights, edge) }
}

pub spec fn climbs_less_tolls(
  graph: Graph,
  request: Request,
  heights: [Height],
  taken: Set<Part>,
) -> Int {
  (height_of(heights, request.to) - height_of(heights, request.from)) * request.count
    - range_list(0, graph.node_count).sum(node => free_node_toll(request, heights, taken, node))
    - range_list(0, graph.edges.size)
      .sum(edge => free_edge_toll(graph, request, heights, taken, edge))
}

pub spec fn has_tolls_up_to(graph: Graph, request: Request, heights: [Height], limit: Int) -> Bool {
  limit >= 0
    and (every node in 0..graph.node_count { node_toll(request, heights, node) <= limit })
    and every edge in 0..graph.edges.size { edge_toll(graph, request, heights, edge) <= limit }
}

// There's a height for each node, and nothing that's worked out from them overflows.
pub spec fn are_moderate(graph: Graph, request: Request, heights: [Height]) -> Bool {
  heights.size == graph.node_count
    and (every height in heights {
      -(1 << 123) <= height.entry <= 0 and -(1 << 123) <= height.exit <= 0
    })
    and has_tolls_up_to(graph, request, heights, 1 << 93)
}
