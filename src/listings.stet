// Reads the routes in service, and finds what the outage has done to each.

import ./graphs { Edge, Graph }
import ./proofs/single_route { route_is_selection, selection_costs_less }
import ./routes { Part, ReplanError, Request, Route, max_in_service }
import ./terms {
  are_in_order, edge_cost, has_no_repeats, is_first_invalid, is_route, leads, make_a_route,
  makes_sense, passes, times_listed, true_cost,
}

// A route in service. `broken_by` has its parts that are down.
pub data Listing { route: Route, broken_by: List<Part> }

pub fn Listing.is_up(self) -> Bool { @broken_by.is_empty() }

pub fn listings_of(
  graph: Graph,
  request: Request,
  down: Set<Part>,
  in_service: [List<Int>],
) -> List<Listing> fails ReplanError {
  proved require makes_sense(graph, request)
  claim never panics
  claim terminates
  claim succeeds
    == (in_service.size <= max_in_service
      and every edges in in_service { make_a_route(graph, request, edges) })
  claim if fails error {
    (error == :too_many_in_service and in_service.size > max_in_service)
      or (error is :invalid_route(position)
        and is_first_invalid(graph, request, in_service, position))
  }

  claim if succeeds {
    edges_of(result) == in_service
      and every listing in result { listing.is_true(graph, request, down) }
  }

  if in_service.size > max_in_service { fail :too_many_in_service }

  var listings = List<Listing>()
  for position, edges in in_service {
    route = follow(graph, request, edges) else fail :invalid_route(position)
    listings.push(Listing { broken_by: broken_by(route, down), route })
  }

  listings
}

// The route that takes these edges, or none if they don't make one.
fn follow(graph: Graph, request: Request, edges: [Int]) -> Route? {
  proved require makes_sense(graph, request)
  claim never panics
  claim terminates
  claim if result is some(route) {
    is_route(graph, request, route)
      and route.edges == edges
      and route.cost == true_cost(graph, route)
  }

  claim if result is none {
    every route: Route {
      not (is_route(graph, request, route) and route.edges == edges)
    }
  }

  // With a Set, reading eight long routes would take several times as long as a refusal does.
  var is_visited = List.filled(graph.node_count, false)
  var nodes: List<Int> = [request.from], cost = 0
  is_visited[request.from] = true
  for step, number in edges {
    // The steps so far make a route to the latest node.
    invariant nodes.size == step + 1
      and nodes[0] == request.from
      and has_no_repeats(nodes)
      and every i in 0..step { leads(graph, edges[i], nodes[i], nodes[i + 1]) }
    invariant is_visited.size == graph.node_count
      and every node, is_met in is_visited { is_met == nodes.has(node) }
    invariant cost == edges[..step].sum(edge => edge_cost(graph, edge))

    // Any route along these edges has come the same way.
    invariant every route: Route {
      if is_route(graph, request, route) and route.edges == edges {
        every i in 0..=step { route.nodes[i] == nodes[i] }
      }
    }

    edge = try graph.edges.get(number)
    next = try far_end(edge, nodes[step])
    if is_visited[next] { return none }
    is_visited[next] = true
    nodes.push(next)
    proof {
      route_is_selection(
        graph,
        Request { ..request, to: next },
        Route { nodes, edges: edges[..step + 1], cost: 0 },
      )
      selection_costs_less(graph, edges[..step + 1])
    }

    cost += edge.cost
  }

  if nodes[edges.size] != request.to { return none }
  Route { nodes, edges, cost }
}

// Where the edge leads from this node, or none if it can't be taken from there.
fn far_end(edge: Edge, node: Int) -> Int? {
  if edge.from == node { return edge.to }
  if edge.to == node and edge.direction == :two_way { return edge.from }
  none
}

fn broken_by(route: Route, down: Set<Part>) -> List<Part> {
  proved require has_no_repeats(route.edges) and has_no_repeats(route.nodes)
  claim never panics
  claim terminates
  claim are_in_order(result)
  claim every part: Part { result.has(part) == (down.has(part) and passes(route, part)) }

  edges = route.edges.filter(edge => down.has(:edge(edge))).sorted()
  nodes = route.nodes.filter(node => down.has(:node(node))).sorted()
  prove has_no_repeats(edges) and has_no_repeats(nodes)
  edges.map(edge => Part.edge(edge)) + nodes.map(node => Part.node(node))
}

// How many of the listings before this one are identical to it.
pub fn copies_before(listings: [Listing], position: Size) -> Size {
  proved require position < listings.size
  claim never panics
  claim terminates
  claim result == times_listed(edges_of(listings), position, listings[position].route.edges)

  listings[..position].count(earlier => earlier.route.edges == listings[position].route.edges)
}

pub spec fn edges_of(listings: [Listing]) -> List<List<Int>> {
  listings.map(listing => listing.route.edges)
}

pub spec fn Listing.is_true(self, graph: Graph, request: Request, down: Set<Part>) -> Bool {
  is_route(graph, request, @route)
    and @route.cost == true_cost(graph, @route)
    and are_in_order(@broken_by)
    and every part: Part {
      @broken_by.has(part) == (down.has(part) and passes(@route, part))
    }
}
