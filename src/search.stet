// Turns a request into a flow problem, and reads the answer from the flow.

import ./flows { Flow, Link, cheapest_flow }
import ./graphs { Graph }
import ./routes { Request, Route }
import ./tracing { trace_routes }

// Returns the cheapest independent routes, or none if there aren't enough.
pub fn search(graph: Graph, request: Request) -> List<Route>? {
  flow = cheapest_flow(
    graph.node_count,
    links_of(graph),
    u32(request.from),
    u32(request.to),
    request.count,
  )
  if flow.amount < request.count { return none }
  trace_routes(graph, edge_loads(graph, flow), request.from, request.to, flow.amount)
}

// Each edge has a link, which is followed by one for the way back if the edge is two-way.
fn links_of(graph: Graph) -> List<Link> {
  var links = List<Link>()
  for edge in graph.edges {
    links.push(Link { from: u32(edge.from), to: u32(edge.to), cost: edge.cost })
    if edge.direction == :two_way {
      links.push(Link { from: u32(edge.to), to: u32(edge.from), cost: edge.cost })
    }
  }

  links
}

// The flow may cross a two-way edge both ways if it costs nothing. Those units cancel out here,
// or their routes would share the edge.
fn edge_loads(graph: Graph, flow: Flow) -> List<Int> {
  var loads = List<Int>(), link = 0
  for edge in graph.edges {
    match edge.direction {
      :one_way => {
        loads.push(flow.loads[link])
        link += 1
      }
      :two_way => {
        loads.push(Int(flow.loads[link]) - flow.loads[link + 1])
        link += 2
      }
    }
  }

  loads
}
