// Turns a request into a flow problem, and reads the answer from the flow.

import ./bounds { Height }
import ./flows { Flow, Link, cheapest_flow }
import ./graphs { Graph }
import ./routes { Request, Route }
import ./tracing { trace_routes }

// Routes come with a height for each node, from which it can be checked that they're the cheapest.
// If there are too few, those that there are come with a list that says which nodes are on the
// start's side of a smallest cut.
pub type Found = routes(List<Route>, List<Height>) | too_few(List<Route>, List<Bool>)

// Looks for the cheapest routes. With no `penalty` they have to be independent. Otherwise they may
// share, and pay the penalty for each unit of overlap.
pub fn search(graph: Graph, request: Request, penalty: i128?) -> Found {
  vertex_count = graph.node_count * vertices_per_node(request)
  (source, sink) = (exit(request, request.from), entry(request, request.to))
  flow = cheapest_flow(vertex_count, links_of(graph, request), source, sink, request.count, penalty)
  routes = trace_routes(graph, edge_loads(graph, flow), request.from, request.to, flow.amount)
  if flow.amount < request.count {
    is_near = List.filled_by(graph.node_count, node => flow.is_reached[exit(request, node)])
    return :too_few(routes, is_near)
  }

  heights = List.filled_by(graph.node_count, node => Height {
    entry: flow.potentials[entry(request, node)],
    exit: flow.potentials[exit(request, node)],
  })

  :routes(routes, heights)
}

// A flow only limits links. So a node that mustn't be shared is split into two vertices, an entry
// and an exit, with one link between them. Any other node's entry is also its exit.
fn vertices_per_node(request: Request) -> Size {
  match request.separation {
    :edges => 1
    :nodes => 2
  }
}

fn entry(request: Request, node: Int) -> u32 { u32(node * vertices_per_node(request)) }

fn exit(request: Request, node: Int) -> u32 {
  if request.separates(node) { entry(request, node) + 1 } else { entry(request, node) }
}

// Each edge has a link, which is followed by one for the way back if the edge is two-way. The links
// inside nodes come last.
fn links_of(graph: Graph, request: Request) -> List<Link> {
  var links = List<Link>()
  for edge in graph.edges {
    links.push(Link {
      from: exit(request, edge.from),
      to: entry(request, edge.to),
      cost: edge.cost,
    })

    if edge.direction == :two_way {
      links.push(Link {
        from: exit(request, edge.to),
        to: entry(request, edge.from),
        cost: edge.cost,
      })
    }
  }

  for node in 0..graph.node_count {
    if request.separates(node) {
      links.push(Link { from: entry(request, node), to: exit(request, node), cost: 0 })
    }
  }

  links
}

// The flow may cross a two-way edge both ways if it costs nothing. Those units cancel out here,
// or their routes would share the edge.
fn edge_loads(graph: Graph, flow: Flow) -> List<Int> {
  var loads = List<Int>(), link = 0
  for edge in graph.edges {
    match edge.direction {
      :one_way => {
        loads.push(flow.loads[link])
        link += 1
      }
      :two_way => {
        loads.push(Int(flow.loads[link]) - flow.loads[link + 1])
        link += 2
      }
    }
  }

  loads
}
