// Works out the least that any set of routes could cost, by the dual of the flow problem. Routes
// that cost just that much are the cheapest, however they were found.
//
// Give each node a height. Then put a toll on each part, just high enough that no step climbs more
// than it pays in cost and tolls. Every route pays at least the climb from one end to the other,
// and independent routes pay each toll at most once between them. So they cost at least all their
// climbs, less all the tolls. That's true for any heights, and the search's potentials make it
// exact.

part proofs/bounds

import big { Integer }
import ./graphs { Edge, Graph }
import ./routes { Request, Route }
import ./sharing { is_selection, route_is_selection }
import ./terms {
  are_routes, edge_cost, edge_overlap, edge_users, is_forbidden_node, is_route, leads, node_overlap,
  node_users, total_cost, true_cost, true_overlap,
}

// A node's heights where routes enter and leave it. They differ only where it mustn't be shared.
pub data Height { entry: i128, exit: i128 }

// Independent routes cost at least `cost`. Others can save up to `highest_toll` on that for each
// unit of their overlap. With the most routes and the highest costs, `cost` takes over 128 bits.
pub data Bound { cost: Integer, highest_toll: i128 }

pub spec fn holds(graph: Graph, request: Request, bound: Bound) -> Bool {
  every routes: List<Route> {
    if are_routes(graph, request, routes) {
      bound.cost.value()
        <= total_cost(graph, routes) + bound.highest_toll * true_overlap(graph, request, routes)
    }
  }
}

pub fn lower_bound(graph: Graph, request: Request, heights: [Height]) -> Bound {
  require heights.size == graph.node_count
  require 0 <= request.from < graph.node_count and 0 <= request.to < graph.node_count
  claim holds(graph, request, result)

  var node_tolls = List<i128>()
  var edge_tolls = List<i128>()
  var all_tolls: i128 = 0
  var highest_toll: i128 = 0
  for node, height in heights {
    invariant node_tolls.size == node and all_tolls == node_tolls.sum() and highest_toll >= 0
    invariant every i, toll in node_tolls {
      0 <= toll <= highest_toll and (toll == 0 or is_forbidden_node(request, i))
    }

    toll = if request.separates(node) { max(height.exit - height.entry, 0) } else { 0 }
    node_tolls.push(toll)
    all_tolls += toll
    highest_toll = max(highest_toll, toll)
  }

  for index, edge in graph.edges {
    invariant edge_tolls.size == index
      and all_tolls == node_tolls.sum() + edge_tolls.sum()
      and highest_toll >= 0

    // No step along an edge that's done climbs more than it pays.
    invariant every i, toll in edge_tolls {
      0 <= toll <= highest_toll and covers(graph.edges[i], toll, heights, node_tolls)
    }

    climb = heights[edge.to].exit - heights[edge.from].exit
    var toll = max(climb - edge.cost - node_tolls[edge.to], 0)
    if edge.direction == :two_way { toll = max(toll, -climb - edge.cost - node_tolls[edge.from]) }
    edge_tolls.push(toll)
    all_tolls += toll
    highest_toll = max(highest_toll, toll)
  }

  rise = heights[request.to].exit - heights[request.from].exit
  cost = Integer.from_i128(rise).mul_int(request.count).sub(Integer.from_i128(all_tolls))
  spec tolls = Tolls { heights, on_nodes: node_tolls, on_edges: edge_tolls, highest: highest_toll }
  prove every routes: List<Route> {
    if are_routes(graph, request, routes) {
      cost.value()
        <= total_cost(graph, routes) + highest_toll * true_overlap(graph, request, routes)
    }
  } by {
    routes_pay(graph, request, tolls, routes)
  }

  Bound { cost, highest_toll }
}
