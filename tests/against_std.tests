// Graphs of this size are too large for the model, so the reference is the flow solver that comes
// with Stet. Each call also checks its own answer, and would panic if the search went wrong.

import backup_routes { Direction, Edge, Graph, Request, Separation, independent, least_shared }
import graph as std_graph
import random
import ./model { total_cost }

// All the routes of a request together cost less than this.
fn penalty(graph: Graph, request: Request) -> u32 { u32(request.count * graph.total_cost + 1) }

data Link { from: Int, to: Int, capacity: u32, cost: u32 }

// Node n is entered at 2n and left at 2n + 1. Each part takes one unit, and has a spare link that
// takes the rest for a penalty.
fn links_of(graph: Graph, request: Request, spare_capacity: u32) -> List<Link> {
  var links = List<Link>()
  for node in 0..graph.node_count {
    capacity: u32 = if request.separation == :nodes { 1 } else { u32(request.count) }
    links.push(Link { from: 2 * node, to: 2 * node + 1, capacity, cost: 0 })
  }

  for edge in graph.edges {
    link = Link { from: 2 * edge.from + 1, to: 2 * edge.to, capacity: 1, cost: u32(edge.cost) }
    links.push(link)
    if edge.direction == :two_way {
      links.push(Link { ..link, from: 2 * edge.to + 1, to: 2 * edge.from })
    }
  }

  extra = penalty(graph, request)
  links + links.map(link => Link { ..link, capacity: spare_capacity, cost: link.cost + extra })
}

// The number of units that get through, and their cost.
fn reference(graph: Graph, request: Request, spare_capacity: u32) -> (Int, i128) {
  links = links_of(graph, request, spare_capacity)
  network = std_graph.Network.from_edges(
    2 * graph.node_count,
    links.map(link => (link.from, link.to)),
  ) else panic("the links join vertices of the network")
  costs = links.map(link => link.cost)
  capacities = links.map(link => link.capacity)
  flow =
    network.min_cost_flow(2 * request.from + 1, 2 * request.to, capacities, costs, request.count)
  (flow.total, flow.cost(costs))
}

// Edges join nodes whose numbers are close, so routes are long and bottlenecks may be anywhere.
fn random_band(edit rng: random.Rng) -> Graph {
  node_count = 10 + rng.below(70)
  reach = 1 + rng.below(9)
  cost_limit = [1, 2, 5, 1000][rng.below(4)]
  var edges = List<Edge>()
  for _ in 0..node_count * (2 + rng.below(6)) {
    low = rng.below(node_count)
    high = min(low + 1 + rng.below(reach), node_count - 1)
    (from, to) = if rng.below(3) == 0 { (high, low) } else { (low, high) }
    edges.push(Edge {
      from,
      to,
      cost: rng.below(cost_limit),
      direction: Direction.all[rng.below(2)],
    })
  }

  Graph.new(node_count, edges)
}

// Compares both calls with the reference. The package is given every cost multiplied by `scale`,
// which doesn't change which routes are best, and takes it far beyond the reference's 32 bits.
fn compare(graph: Graph, request: Request, scale: Int = 1) {
  scaled =
    Graph.new(graph.node_count, graph.edges.map(edge => Edge { ..edge, cost: edge.cost * scale }))

  (most, least_cost) = reference(graph, request, 0)
  match independent(scaled, request) {
    :routes(routes) => expect routes.size == most and total_cost(routes) == least_cost * scale
    :bottleneck(parts) => expect parts.size == most and most < request.count
  }

  (_, least_score) = reference(graph, request, u32(request.count))
  match least_shared(scaled, request) {
    some(answer) => {
      expect answer.overlap == least_score / penalty(graph, request)
      expect total_cost(answer.routes) == least_score % penalty(graph, request) * scale
    }
    none => expect most == 0
  }
}

fn highest_scale(graph: Graph) -> Int { Int.max_value() / max(graph.total_cost, 1) }

test "both calls agree with another flow solver" (seed: u32) {
  var rng = random.new(seed)
  graph = random_band(edit rng)
  separation = Separation.all[rng.below(2)]
  request = Request { from: 3, to: graph.node_count - 4, count: 1 + rng.below(8), separation }
  compare(graph, request)
}

test "they agree on up to 500 routes, with costs near the limit" (seed: u32) {
  var rng = random.new(seed)
  graph = random_band(edit rng)
  separation = Separation.all[rng.below(2)]
  request = Request { from: 3, to: graph.node_count - 4, count: 1 + rng.below(500), separation }
  compare(graph, request, scale: highest_scale(graph))
}

// Node 0 leads to every node of one row, and every node of another row leads to node 1. The rows
// are matched one to one at a high cost, and cheaper edges join them at random. So there are
// `width` independent routes, and later ones keep taking the partners of earlier ones.
fn random_matching(edit rng: random.Rng, width: Int) -> Graph {
  var edges = List<Edge>()
  for place in 0..width {
    (left, right) = (2 + place, 2 + width + place)
    edges.extend([Edge.two_way(0, left, 0), Edge.one_way(left, right, 100)])
    edges.push(Edge.two_way(right, 1, 0))
    for _ in 0..3 {
      edges.push(Edge {
        from: left,
        to: 2 + width + rng.below(width),
        cost: rng.below(100),
        direction: Direction.all[rng.below(2)],
      })
    }
  }

  Graph.new(2 + 2 * width, edges)
}

test "they agree where dozens of routes displace each other, with costs near the limit" (
  seed: u32,
) {
  var rng = random.new(seed)
  width = 20 + rng.below(20)
  graph = random_matching(edit rng, width)
  count = [width - 1, width, width + 1, 3 * width][rng.below(4)]
  request = Request { from: 0, to: 1, count, separation: Separation.all[rng.below(2)] }
  compare(graph, request, scale: highest_scale(graph))
}
