// Finds several routes between two nodes that share no edge or no intermediate node, at the least
// combined cost, or names the bottleneck that prevents it.

pub module

import ./src/bottlenecks { bottleneck }
import ./src/graphs
import ./src/routes
import ./src/search { search }

pub type Direction = graphs.Direction
pub type Edge = graphs.Edge
pub type Graph = graphs.Graph
pub type GraphError = graphs.GraphError
pub type Part = routes.Part
pub type Request = routes.Request
pub type RequestError = routes.RequestError
pub type Route = routes.Route
pub type Separation = routes.Separation

pub type Outcome = routes(List<Route>) | bottleneck(List<Part>)

// Returns routes that share nothing of the forbidden kind and cost the least in total, with the
// cheapest first.
//
// If there aren't enough, it returns a smallest set of parts that together block every route. Their
// number is the most independent routes that there are, so it's empty if the ends aren't connected.
pub fn independent(graph: Graph, request: Request) -> Outcome fails RequestError {
  request.validate(graph)
  match take search(graph, request) {
    :routes(found) => :routes(found)
    :too_few(is_near) => :bottleneck(bottleneck(graph, request, is_near))
  }
}
