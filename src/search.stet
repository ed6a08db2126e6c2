// Turns a request into a flow problem, and reads the answer from the flow.

part proofs/links, proofs/cuts, proofs/prices

import ./bottlenecks { gate, has_every_gate, is_gated }
import ./bounds {
  Height, are_moderate, climbs_less_tolls, cost_by_edges, edge_toll, free_edge_toll, free_node_toll,
  has_tolls_up_to, node_toll,
}
import ./flows { Flow, Link, cheapest_flow, fit_in, gain, is_conserved, is_right_load, surplus }
import ./graphs { Edge, Graph }
import ./proofs/sums { inequalities_add_up, sum_of_two_terms }
import ./routes { Part, Request, Route, max_count }
import ./sharing { added_on_edge, added_on_node, added_overlap }
import ./terms {
  are_cheapest_first, edge_cost, edge_overlap, edge_users, have_true_costs, is_forbidden_node,
  is_route, makes_sense, node_overlap, node_users, total_cost, true_overlap,
}
import ./tracing {
  are_loads, leaving, net, net_outflow, outflow, routes_within, trace_routes, units_on,
}

// Routes come with a height for each node, from which it can be checked that they're the cheapest.
// If there are too few, the list of Bools says which nodes are on the start's side of a smallest
// cut. The routes that there are then only serve a proof, so they're never worked out.
pub type Found = routes(List<Route>, List<Height>) | too_few(ProofOnly<List<Route>>, List<Bool>)

// Looks for the cheapest routes. With no `penalty` they have to be independent. Otherwise they may
// share, and pay the penalty for each unit of overlap, and for each use of a part that's `taken`.
pub fn search(graph: Graph, request: Request, penalty: i128?, taken: Set<Part> = Set()) -> Found {
  proved require makes_sense(graph, request)
  proved require penalty is none
    or (1 <= (penalty else 0) <= 1 << 92 and request.count <= max_count)
  claim never panics
  claim terminates

  // If there are enough routes, they meet the bound that the heights give.
  claim if result is :routes(found, heights) {
    found.size == request.count
      and are_usable(graph, request, penalty, found)
      and have_true_costs(graph, found)
      and are_cheapest_first(found)
      and are_moderate(graph, request, heights)
      and (penalty is none or has_tolls_up_to(graph, request, heights, penalty else 0))
      and total_cost(graph, found) + (penalty else 0) * added_overlap(graph, request, taken, found)
        <= climbs_less_tolls(graph, request, heights, taken)
  }

  // Otherwise the two sides have no more gates between them than there are routes.
  claim if result is :too_few(found, is_near) {
    found.size < request.count
      and are_usable(graph, request, penalty, found)
      and (penalty is none or found.size == 0)
      and is_near.size == graph.node_count
      and is_near[request.from]
      and not is_near[request.to]
      and any gates: List<Part> {
        gates.size == found.size and has_every_gate(graph, request, is_near, gates)
      }
  }

  vertex_count = graph.node_count * vertices_per_node(request)
  (source, sink) = (exit(request, request.from), entry(request, request.to))
  links = links_of(graph, request, taken)
  flow = cheapest_flow(vertex_count, links, source, sink, request.count, penalty)
  spec solved = Solved { graph, request, penalty, taken, links, flow }
  prove solved.is_flow()
  loads = edge_loads(graph, flow, proof_only(solved))
  prove every node in 0..graph.node_count {
    net_outflow(graph, loads, node)
      == (if node == request.from { flow.amount } else { 0 })
        - (if node == request.to { flow.amount } else { 0 })
  } by {
    node_is_balanced(solved, loads, node)
  }

  prove every node in 0..graph.node_count {
    if is_forbidden_node(request, node) { outflow(graph, loads, node) <= solved.through(node) }
  } by {
    outflow_comes_through(solved, loads, node)
  }

  if flow.amount < request.count {
    is_near = List.filled_by(graph.node_count, node => flow.is_reached[exit(request, node)])
    spec witnesses = routes_within(graph, loads, request.from, request.to, flow.amount)
    proof {
      routes_meet_the_bound(solved, witnesses, solved.heights())
      cut_is_small(solved)
      cut_has_every_gate(solved, is_near)
    }

    return :too_few(proof_only(witnesses), is_near)
  }

  routes = trace_routes(graph, loads, request.from, request.to, flow.amount)
  heights = List.filled_by(graph.node_count, node => Height {
    entry: flow.potentials[entry(request, node)],
    exit: flow.potentials[exit(request, node)],
  })

  proof routes_meet_the_bound(solved, routes, heights)
  :routes(routes, heights)
}

// The routes are real, and share nothing unless there's a penalty.
pub spec fn are_usable(graph: Graph, request: Request, penalty: i128?, routes: [Route]) -> Bool {
  routes.size < 1 << 32
    and (every route in routes { is_route(graph, request, route) })
    and (penalty is not none or true_overlap(graph, request, routes) == 0)
}

// A flow only limits links. So a node that mustn't be shared is split into two vertices, an entry
// and an exit, with one link between them. Any other node's entry is also its exit.
fn vertices_per_node(request: Request) -> Size {
  match request.separation {
    :edges => 1
    :nodes => 2
  }
}

fn entry(request: Request, node: Int) -> u32 { u32(node * vertices_per_node(request)) }

fn exit(request: Request, node: Int) -> u32 {
  if request.separates(node) { entry(request, node) + 1 } else { entry(request, node) }
}

// Each edge has a link, which is followed by one for the way back if the edge is two-way. The links
// inside nodes come last.
fn links_of(graph: Graph, request: Request, taken: Set<Part>) -> List<Link> {
  claim never panics
  claim terminates
  claim are_links_of(graph, request, taken, result)

  var links = List<Link>()
  links.reserve(2 * graph.edges.size + graph.node_count * (vertices_per_node(request) - 1))
  for number, edge in graph.edges {
    invariant fit_in(links, entry_of(request, graph.node_count))
      and links.size == edge_link(graph, number)
    invariant every done in 0..number { has_edge_links(graph, request, taken, links, done) }

    is_taken = taken.has(:edge(number))
    links.push(Link {
      from: exit(request, edge.from),
      to: entry(request, edge.to),
      cost: edge.cost,
      is_taken,
    })

    if edge.direction == :two_way {
      links.push(Link {
        from: exit(request, edge.to),
        to: entry(request, edge.from),
        cost: edge.cost,
        is_taken,
      })
    }
  }

  for node in 0..graph.node_count {
    invariant fit_in(links, entry_of(request, graph.node_count))
      and links.size == node_link(graph, request, node)

    if request.separates(node) {
      is_taken = taken.has(:node(node))
      links.push(Link { from: entry(request, node), to: exit(request, node), cost: 0, is_taken })
    }
  }

  links
}

// The flow may cross a two-way edge both ways if it costs nothing. Those units cancel out here,
// or their routes would share the edge.
fn edge_loads(graph: Graph, flow: Flow, solved: ProofOnly<Solved>) -> List<Int> {
  proved require solved.is_flow()
    and identical(solved.graph, graph)
    and identical(solved.flow, flow)
  claim never panics
  claim terminates
  claim solved.nets_to(result) and are_loads(graph, result)

  var loads = List<Int>(), link = 0
  for number, edge in graph.edges {
    invariant link == edge_link(graph, number) and loads.size == number

    match edge.direction {
      :one_way => {
        loads.push(flow.loads[link])
        link += 1
      }
      :two_way => {
        loads.push(Int(flow.loads[link]) - flow.loads[link + 1])
        link += 2
      }
    }
  }

  loads
}
