// A weighted graph, whose nodes and edges are numbered from 0.

// The search numbers two vertices for each node and four arcs for each edge, in 32 bits.
pub const max_size = 1 << 29

pub type Direction = one_way | two_way

// A two-way edge is still one edge, so routes that cross it in opposite directions share it.
pub data Edge { from: Int, to: Int, cost: Int, direction: Direction }

pub fn Edge.one_way(from: Int, to: Int, cost: Int) -> Edge {
  Edge { from, to, cost, direction: :one_way }
}

pub fn Edge.two_way(from: Int, to: Int, cost: Int) -> Edge {
  Edge { from, to, cost, direction: :two_way }
}

// The number in `no_such_node` and `negative_cost` is the faulty edge's index.
pub type GraphError =
  | negative_node_count
  | too_large
  | no_such_node(Size)
  | negative_cost(Size)
  | costs_too_high

GraphError is Shown {
  fn text(self) -> Text {
    match self {
      :negative_node_count => "the number of nodes is negative"
      :too_large => "a graph can have at most {max_size} nodes and {max_size} edges"
      :no_such_node(edge) => "edge {edge} names a node that isn't in the graph"
      :negative_cost(edge) => "edge {edge} has a negative cost"
      :costs_too_high => "the edges' costs add up to more than an Int can hold"
    }
  }
}

// `total_cost` is the cost of all the edges. Since it fits in an Int, so does any route's.
pub type Graph {
  pub readonly node_count: Size,
  pub readonly edges: List<Edge>,
  pub readonly total_cost: Int,
}
  claim every edge in @edges {
    0 <= edge.from < @node_count and 0 <= edge.to < @node_count and edge.cost >= 0
  }
  claim @total_cost == @edges.sum(edge => edge.cost)

// Builds a graph on the nodes `0..node_count`. An edge's number is its index in `edges`. Parallel
// edges, loops and costs of 0 are all allowed.
pub fn Graph.new(node_count: Int, edges: [Edge]) -> Graph fails GraphError {
  claim if succeeds { result.node_count == node_count and result.edges == edges }

  if node_count < 0 { fail :negative_node_count }
  if node_count > max_size or edges.size > max_size { fail :too_large }

  var total_cost = 0
  for index, edge in edges {
    if not (0 <= edge.from < node_count and 0 <= edge.to < node_count) { fail :no_such_node(index) }

    // With negative costs, finding even one cheapest route that repeats no node is NP-hard.
    if edge.cost < 0 { fail :negative_cost(index) }
    total_cost = total_cost.checked_add(edge.cost) else fail :costs_too_high
  }

  Graph { node_count, edges, total_cost }
}
