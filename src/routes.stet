// What a caller asks for, and the routes that answer it.

import ./graphs { Graph, max_size }
import ./terms { have_true_costs, passes, total_cost }

// What routes mustn't share. With `:nodes` they share no node but the two ends, and no edge either.
pub type Separation = edges | nodes

// Asks for `count` routes that lead from one node to another.
pub data Request { from: Int, to: Int, count: Int, separation: Separation }

// The most routes that can be asked for where they may share. Independent ones each need an edge of
// their own, so there are never more of those either.
pub const max_count = max_size

pub type RequestError = no_such_node(Int) | same_ends | negative_count | count_too_high

RequestError is Shown {
  fn text(self) -> Text {
    match self {
      :no_such_node(node) => "node {node} isn't in the graph"
      :same_ends => "the two ends are the same node"
      :negative_count => "the number of routes is negative"
      :count_too_high => "at most {max_count} routes can be returned"
    }
  }
}

// Replanning may try every subset of the routes in service.
pub const max_in_service = 8

// What's wrong with an outage or the routes in service. `invalid_route` has the first faulty one's
// position. These aren't cases of RequestError, since a program that matches on all of those would
// then stop compiling.
pub type ReplanError = no_such_part(Part) | too_many_in_service | invalid_route(Size)

ReplanError is Shown {
  fn text(self) -> Text {
    match self {
      :no_such_part(:node(node)) => "the outage names node {node}, which isn't in the graph"
      :no_such_part(:edge(edge)) => "the outage names edge {edge}, which isn't in the graph"
      :too_many_in_service => "at most {max_in_service} routes can be in service"
      :invalid_route(position) => "route {position} in service isn't a valid route between the ends"
    }
  }
}

pub fn validate(request: Request, graph: Graph) fails RequestError {
  if not 0 <= request.from < graph.node_count { fail :no_such_node(request.from) }
  if not 0 <= request.to < graph.node_count { fail :no_such_node(request.to) }

  // The only route from a node to itself is the empty one, and copies of it are no backup.
  if request.from == request.to { fail :same_ends }
  if request.count < 0 { fail :negative_count }
}

// Whether routes mustn't share this node.
internal fn Request.separates(self, node: Int) -> Bool {
  @separation == :nodes and node != @from and node != @to
}

// `nodes` includes both ends, and `edges[i]` leads from `nodes[i]` to `nodes[i + 1]`.
pub data Route { nodes: List<Int>, edges: List<Int>, cost: Int }

// Routes that share an edge each pay for it, so together they may cost more than an Int holds.
pub fn combined_cost(routes: [Route]) -> i128 {
  claim never panics
  claim terminates
  claim every graph: Graph {
    if have_true_costs(graph, routes) { result == total_cost(graph, routes) }
  }

  routes.sum(route => i128(route.cost))
}

// A node or an edge of the graph, by its number.
pub type Part = node(Int) | edge(Int)

pub fn Route.uses(self, part: Part) -> Bool {
  claim never panics
  claim terminates
  claim result == passes(self, part)

  match part {
    :node(node) => @nodes.has(node)
    :edge(edge) => @edges.has(edge)
  }
}
