// A weighted graph, whose nodes and edges are numbered from 0.

// The search numbers two vertices for each node and four arcs for each edge, in 32 bits.
pub const max_size = 1 << 29

pub type Direction = one_way | two_way

// A two-way edge is still one edge, so routes that cross it in opposite directions share it.
pub data Edge { from: Int, to: Int, cost: Int, direction: Direction }

pub fn Edge.one_way(from: Int, to: Int, cost: Int) -> Edge {
  Edge { from, to, cost, direction: :one_way }
}

pub fn Edge.two_way(from: Int, to: Int, cost: Int) -> Edge {
  Edge { from, to, cost, direction: :two_way }
}

// The number in `no_such_node` and `negative_cost` is the faulty edge's index.
pub type GraphError =
  | negative_node_count
  | too_large
  | no_such_node(Size)
  | negative_cost(Size)
  | costs_too_high

GraphError is Shown {
  fn text(self) -> Text {
    match self {
      :negative_node_count => "the number of nodes is negative"
      :too_large => "a graph can have at most {max_size} nodes and {max_size} edges"
      :no_such_node(edge) => "edge {edge} names a node that isn't in the graph"
      :negative_cost(edge) => "edge {edge} has a negative cost"
      :costs_too_high => "the edges' costs add up to more than an Int can hold"
    }
  }
}

// `total_cost` is the cost of all the edges. Since it fits in an Int, so does any route's.
pub type Graph {
  pub readonly node_count: Size,
  pub readonly edges: List<Edge>,
  pub readonly total_cost: Int,
}
  claim every edge in @edges {
    0 <= edge.from < @node_count and 0 <= edge.to < @node_count and edge.cost >= 0
  }
  claim @total_cost == @edges.sum(edge => edge.cost)
  claim @node_count <= max_size and @edges.size <= max_size

// Builds a graph on the nodes `0..node_count`. An edge's number is its index in `edges`. Parallel
// edges, loops and costs of 0 are all allowed.
pub fn Graph.new(node_count: Int, edges: [Edge]) -> Graph fails GraphError {
  claim never panics
  claim terminates

  // It accepts every graph within the limits that README.md gives, and no other.
  claim succeeds
    == (0 <= node_count <= 1 << 29
      and edges.size <= 1 << 29
      and (every edge in edges { joins_nodes(edge, node_count) and edge.cost >= 0 })
      and edges.sum(edge => edge.cost) < 1 << 63)

  claim if succeeds { result.node_count == node_count and result.edges == edges }

  // A refusal gives a true reason.
  claim if fails error { is_true_of(error, node_count, edges) }

  if node_count < 0 { fail :negative_node_count }
  if node_count > max_size or edges.size > max_size { fail :too_large }

  var total_cost = 0
  for index, edge in edges {
    if not (0 <= edge.from < node_count and 0 <= edge.to < node_count) { fail :no_such_node(index) }

    // With negative costs, finding even one cheapest route that repeats no node is NP-hard.
    if edge.cost < 0 { fail :negative_cost(index) }
    total_cost = total_cost.checked_add(edge.cost) else fail :costs_too_high
  }

  Graph { node_count, edges, total_cost }
}

// A copy in which each edge that's cut is a loop. No route takes a loop, so that's as good as
// removing the edge, and the others keep their numbers.
internal fn Graph.disconnected(self, is_cut: [Bool]) -> Graph {
  proved require is_cut.size == @edges.size
  claim never panics
  claim terminates
  claim result.node_count == @node_count and result.edges.size == @edges.size
  claim every number, edge in @edges {
    result.edges[number] == if is_cut[number] { Edge { ..edge, to: edge.from } } else { edge }
  }

  edges = List.filled_by(@edges.size, number => {
    edge = @edges[number]
    if is_cut[number] { Edge { ..edge, to: edge.from } } else { edge }
  })

  Graph { node_count: @node_count, edges, total_cost: @total_cost }
}

spec fn joins_nodes(edge: Edge, node_count: Int) -> Bool {
  0 <= edge.from < node_count and 0 <= edge.to < node_count
}

spec fn is_true_of(error: GraphError, node_count: Int, edges: [Edge]) -> Bool {
  match error {
    :negative_node_count => node_count < 0
    :too_large => node_count > 1 << 29 or edges.size > 1 << 29
    :no_such_node(index) => edges.get(index) is some(edge) and not joins_nodes(edge, node_count)
    :negative_cost(index) => edges.get(index) is some(edge) and edge.cost < 0
    :costs_too_high => any end in 0..=edges.size { edges[..end].sum(edge => edge.cost) >= 1 << 63 }
  }
}
