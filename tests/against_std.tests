// Graphs of this size are too large for the model, so the reference is the flow solver that comes
// with Stet. Each call also checks its own answer, and would panic if the search went wrong.

import backup_routes { Direction, Edge, Graph, Request, Separation, independent, least_shared }
import graph as std_graph
import random

// No route in these graphs costs this much, nor do all the routes of a request.
const penalty = 10_000_000

data Link { from: Int, to: Int, capacity: u32, cost: u32 }

// Node n is entered at 2n and left at 2n + 1. Each part takes one unit, and has a spare link that
// takes the rest for a penalty.
fn links_of(graph: Graph, request: Request, spare_capacity: u32) -> List<Link> {
  var links = List<Link>()
  for node in 0..graph.node_count {
    capacity: u32 = if request.separation == :nodes { 1 } else { 1000 }
    links.push(Link { from: 2 * node, to: 2 * node + 1, capacity, cost: 0 })
  }

  for edge in graph.edges {
    link = Link { from: 2 * edge.from + 1, to: 2 * edge.to, capacity: 1, cost: u32(edge.cost) }
    links.push(link)
    if edge.direction == :two_way {
      links.push(Link { ..link, from: 2 * edge.to + 1, to: 2 * edge.from })
    }
  }

  links + links.map(link => Link { ..link, capacity: spare_capacity, cost: link.cost + penalty })
}

// The number of units that get through, and their cost.
fn reference(graph: Graph, request: Request, spare_capacity: u32) -> (Int, i128) {
  links = links_of(graph, request, spare_capacity)
  network = std_graph.Network.from_edges(
    2 * graph.node_count,
    links.map(link => (link.from, link.to)),
  ) else panic("the links join vertices of the network")
  costs = links.map(link => link.cost)
  capacities = links.map(link => link.capacity)
  flow =
    network.min_cost_flow(2 * request.from + 1, 2 * request.to, capacities, costs, request.count)
  (flow.total, flow.cost(costs))
}

// Edges join nodes whose numbers are close, so routes are long and bottlenecks may be anywhere.
fn random_band(edit rng: random.Rng) -> Graph {
  node_count = 10 + rng.below(70)
  reach = 1 + rng.below(9)
  cost_limit = [1, 2, 5, 1000][rng.below(4)]
  var edges = List<Edge>()
  for _ in 0..node_count * (2 + rng.below(6)) {
    low = rng.below(node_count)
    high = min(low + 1 + rng.below(reach), node_count - 1)
    (from, to) = if rng.below(3) == 0 { (high, low) } else { (low, high) }
    edges.push(Edge {
      from,
      to,
      cost: rng.below(cost_limit),
      direction: Direction.all[rng.below(2)],
    })
  }

  Graph.new(node_count, edges)
}

test "both calls agree with another flow solver" (seed: u32) {
  var rng = random.new(seed)
  graph = random_band(edit rng)
  separation = Separation.all[rng.below(2)]
  request = Request { from: 3, to: graph.node_count - 4, count: 1 + rng.below(8), separation }

  (most, least_cost) = reference(graph, request, 0)
  match independent(graph, request) {
    :routes(routes) => expect routes.size == most and routes.sum(route => route.cost) == least_cost
    :bottleneck(parts) => expect parts.size == most
  }

  (_, least_score) = reference(graph, request, 1000)
  match least_shared(graph, request) {
    some(answer) =>
      expect answer.routes.sum(route => route.cost) + penalty * answer.overlap == least_score
    none => expect most == 0
  }
}
