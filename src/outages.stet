// Takes the parts that are down out of a graph.

part proofs/outages

import ./graphs { Edge, Graph }
import ./routes { Part, ReplanError, Request, Route }
import ./terms {
  blocks_all_up, is_bottleneck, is_in_graph, is_route, is_route_up, leads, may_be_blamed, passes,
  total_cost, true_cost, true_overlap,
}

// The outage's parts, each once.
pub fn parts_down(graph: Graph, outage: [Part]) -> Set<Part> fails ReplanError {
  claim never panics
  claim terminates
  claim succeeds == every part in outage { is_in_graph(graph, part) }
  claim if fails error {
    error is :no_such_part(part) and outage.has(part) and not is_in_graph(graph, part)
  }

  claim if succeeds {
    every part: Part { result.has(part) == outage.has(part) }
  }

  for part in outage {
    exists = match part {
      :node(node) => 0 <= node < graph.node_count
      :edge(edge) => 0 <= edge < graph.edges.size
    }

    if not exists { fail :no_such_part(part) }
  }

  Set.of(outage)
}

// A graph with the same numbers, whose routes are just those that use nothing that's down.
pub fn still_up(graph: Graph, down: Set<Part>) -> Graph {
  claim never panics
  claim terminates
  claim is_left_of(graph, down, result)

  graph.disconnected(List.filled_by(graph.edges.size, number => {
    edge = graph.edges[number]
    down.has(:edge(number)) or down.has(:node(edge.from)) or down.has(:node(edge.to))
  }))
}

// `up` is the graph, but for a loop in place of each edge that's down or has a node that is.
pub spec fn is_left_of(graph: Graph, down: Set<Part>, up: Graph) -> Bool {
  up.node_count == graph.node_count
    and up.edges.size == graph.edges.size
    and every number, edge in graph.edges {
      is_cut = down.has(:edge(number)) or down.has(:node(edge.from)) or down.has(:node(edge.to))
      up.edges[number] == if is_cut { Edge { ..edge, to: edge.from } } else { edge }
    }
}
