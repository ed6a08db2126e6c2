// Names the parts that stand between the two ends.

import ./graphs { Graph }
import ./routes { Part, Request }

// `is_near` divides the nodes into two sides, with one end on each. Returns a part for each way
// across. However the sides were chosen, those parts block every route.
pub fn bottleneck(graph: Graph, request: Request, is_near: [Bool]) -> List<Part> {
  require is_near.size == graph.node_count
  require is_near.get(request.from) == true and is_near.get(request.to) == false

  var parts = Set<Part>()
  for index, edge in graph.edges {
    if is_near[edge.from] and not is_near[edge.to] {
      parts.add(gate(request, index, edge.from, edge.to))
    } else if edge.direction == :two_way and is_near[edge.to] and not is_near[edge.from] {
      parts.add(gate(request, index, edge.to, edge.from))
    }
  }

  parts.keys()
}

// The part to blame for a way across. A node that mustn't be shared comes before the edge, since it
// may block other ways across as well.
fn gate(request: Request, edge: Int, near: Int, far: Int) -> Part {
  if request.separates(far) {
    :node(far)
  } else if request.separates(near) {
    :node(near)
  } else {
    :edge(edge)
  }
}
