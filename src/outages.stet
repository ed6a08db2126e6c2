// Takes the parts that are down out of a graph.

import ./graphs { Graph }
import ./routes { Part, ReplanError }

// The outage's parts, each once.
pub fn parts_down(graph: Graph, outage: [Part]) -> Set<Part> fails ReplanError {
  for part in outage {
    is_in_graph = match part {
      :node(node) => 0 <= node < graph.node_count
      :edge(edge) => 0 <= edge < graph.edges.size
    }

    if not is_in_graph { fail :no_such_part(part) }
  }

  Set.of(outage)
}

// A graph with the same numbers, whose routes are just those that use nothing that's down.
pub fn still_up(graph: Graph, down: Set<Part>) -> Graph {
  graph.disconnected(List.filled_by(graph.edges.size, number => {
    edge = graph.edges[number]
    down.has(:edge(number)) or down.has(:node(edge.from)) or down.has(:node(edge.to))
  }))
}
