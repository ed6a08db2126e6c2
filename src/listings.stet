// Reads the routes in service, and finds what the outage has done to each.

import ./graphs { Edge, Graph }
import ./routes { Part, ReplanError, Request, Route, max_in_service }

// A route in service. `broken_by` has its parts that are down, so it's empty if the route is up.
pub data Listing { route: Route, broken_by: List<Part> }

pub fn listings_of(
  graph: Graph,
  request: Request,
  down: Set<Part>,
  in_service: [List<Int>],
) -> List<Listing> fails ReplanError {
  if in_service.size > max_in_service { fail :too_many_in_service }

  var listings = List<Listing>()
  for position, edges in in_service {
    route = follow(graph, request, edges) else fail :invalid_route(position)
    listings.push(Listing { broken_by: broken_by(route, down), route })
  }

  listings
}

// The route that takes these edges, or none if they don't make one.
fn follow(graph: Graph, request: Request, edges: [Int]) -> Route? {
  // With a Set, reading eight long routes would take several times as long as a refusal does.
  var is_visited = List.filled(graph.node_count, false)
  var nodes: List<Int> = [request.from], cost = 0
  is_visited[request.from] = true
  for step, number in edges {
    edge = try graph.edges.get(number)
    next = try far_end(edge, nodes[step])
    if is_visited[next] { return none }
    is_visited[next] = true
    nodes.push(next)
    cost += edge.cost
  }

  if nodes[edges.size] != request.to { return none }
  Route { nodes, edges, cost }
}

// Where the edge leads from this node, or none if it can't be taken from there.
fn far_end(edge: Edge, node: Int) -> Int? {
  if edge.from == node { return edge.to }
  if edge.to == node and edge.direction == :two_way { return edge.from }
  none
}

fn broken_by(route: Route, down: Set<Part>) -> List<Part> {
  edges = route.edges.filter(edge => down.has(:edge(edge))).sorted()
  nodes = route.nodes.filter(node => down.has(:node(node))).sorted()
  edges.map(edge => Part.edge(edge)) + nodes.map(node => Part.node(node))
}

// How many of the listings before this one are identical to it.
pub fn copies_before(listings: [Listing], position: Size) -> Size {
  listings[..position].count(earlier => earlier.route.edges == listings[position].route.edges)
}
