// Finds several routes between two nodes that share no edge or no intermediate node, at the least
// combined cost, or names the bottleneck that prevents it.

pub module

import ./src/graphs
import ./src/routes
import ./src/search { search }

pub type Direction = graphs.Direction
pub type Edge = graphs.Edge
pub type Graph = graphs.Graph
pub type GraphError = graphs.GraphError
pub type Request = routes.Request
pub type RequestError = routes.RequestError
pub type Route = routes.Route
pub type Separation = routes.Separation

// Returns routes that share nothing of the forbidden kind and cost the least in total, with the
// cheapest first.
pub fn independent(graph: Graph, request: Request) -> List<Route>? fails RequestError {
  request.validate(graph)
  search(graph, request)
}
