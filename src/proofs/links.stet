// Which link stands for each edge and node, and how a sum over links becomes a sum over those.

part of search

spec fn entry_of(request: Request, node: Int) -> Int {
  if request.separation == :nodes { 2 * node } else { node }
}

spec fn exit_of(request: Request, node: Int) -> Int {
  entry_of(request, node) + Int(is_forbidden_node(request, node))
}

spec fn edge_at(graph: Graph, number: Int) -> Edge {
  graph.edges.get(number) else Edge { from: 0, to: 0, cost: 0, direction: :one_way }
}

spec fn is_two_way(graph: Graph, edge: Int) -> Bool { edge_at(graph, edge).direction == :two_way }

// The number of the edge's first link.
spec fn edge_link(graph: Graph, edge: Int) -> Int {
  decreases edge
  claim 0 <= result <= 2 * max(edge, 0)

  if edge <= 0 {
    0
  } else {
    edge_link(graph, edge - 1) + 1 + Int(is_two_way(graph, edge - 1))
  }
}

// The number of the link inside the node, if it has one.
spec fn node_link(graph: Graph, request: Request, node: Int) -> Int {
  decreases node
  claim 0 <= result - edge_link(graph, graph.edges.size) <= max(node, 0)

  if node <= 0 { return edge_link(graph, graph.edges.size) }
  node_link(graph, request, node - 1) + Int(is_forbidden_node(request, node - 1))
}

spec fn has_link(
  links: [Link],
  number: Int,
  from: Int,
  to: Int,
  cost: Int,
  is_taken: Bool,
) -> Bool {
  0 <= number < links.size
    and links[number].from == from
    and links[number].to == to
    and links[number].cost == cost
    and links[number].is_taken == is_taken
}

spec fn has_edge_links(
  graph: Graph,
  request: Request,
  taken: Set<Part>,
  links: [Link],
  number: Int,
) -> Bool {
  (edge, first, is_taken) =
    (edge_at(graph, number), edge_link(graph, number), taken.has(:edge(number)))
  has_link(
    links,
    first,
    exit_of(request, edge.from),
    entry_of(request, edge.to),
    edge.cost,
    is_taken,
  )
    and (edge.direction == :one_way
      or has_link(
        links,
        first + 1,
        exit_of(request, edge.to),
        entry_of(request, edge.from),
        edge.cost,
        is_taken,
      ))
}

spec fn has_node_link(
  graph: Graph,
  request: Request,
  taken: Set<Part>,
  links: [Link],
  node: Int,
) -> Bool {
  not is_forbidden_node(request, node)
    or has_link(
      links,
      node_link(graph, request, node),
      entry_of(request, node),
      exit_of(request, node),
      0,
      taken.has(:node(node)),
    )
}

spec fn are_links_of(graph: Graph, request: Request, taken: Set<Part>, links: [Link]) -> Bool {
  fit_in(links, entry_of(request, graph.node_count))
    and links.size == node_link(graph, request, graph.node_count)
    and (every edge in 0..graph.edges.size { has_edge_links(graph, request, taken, links, edge) })
    and every node in 0..graph.node_count { has_node_link(graph, request, taken, links, node) }
}

proof fn sum_by_edges(graph: Graph, count: Int, of_link: fn(Int) -> Int, of_edge: fn(Int) -> Int) {
  require count >= 0 and every edge in 0..count {
    of_edge(edge)
      == of_link(edge_link(graph, edge))
        + if is_two_way(graph, edge) { of_link(edge_link(graph, edge) + 1) } else { 0 }
  }

  decreases count
  claim range_list(0, edge_link(graph, count)).sum(of_link) == range_list(0, count).sum(of_edge)

  if count > 0 {
    sum_by_edges(graph, count - 1, of_link, of_edge)
    first = edge_link(graph, count - 1)
    prove range_list(0, first + 1).sum(of_link)
      == range_list(0, first).sum(of_link) + of_link(first)
  }
}

proof fn sum_by_nodes(
  graph: Graph,
  request: Request,
  count: Int,
  of_link: fn(Int) -> Int,
  of_node: fn(Int) -> Int,
) {
  require count >= 0 and every node in 0..count {
    of_node(node)
      == if is_forbidden_node(request, node) { of_link(node_link(graph, request, node)) } else { 0 }
  }

  decreases count
  claim range_list(0, node_link(graph, request, count)).sum(of_link)
    == range_list(0, edge_link(graph, graph.edges.size)).sum(of_link)
      + range_list(0, count).sum(of_node)

  if count > 0 { sum_by_nodes(graph, request, count - 1, of_link, of_node) }
}

// How far a link's units climb in all, if each vertex is at this level.
spec fn link_climb(links: [Link], loads: [u32], level: fn(Int) -> Int, number: Int) -> Int {
  link = links.get(number) else return 0
  load_on(loads, number) * (level(link.to) - level(link.from))
}

spec fn load_on(loads: [u32], link: Int) -> Int { Int(loads.get(link) else 0) }

// Whatever the levels, each unit of a flow climbs from the source's to the sink's.
proof fn links_climb(
  links: [Link],
  loads: [u32],
  vertex_count: Int,
  source: Int,
  sink: Int,
  amount: Int,
  level: fn(Int) -> Int,
) {
  require fit_in(links, vertex_count) and 0 <= source < vertex_count and 0 <= sink < vertex_count
  require is_conserved(links, loads, vertex_count, source, sink, amount)
  claim range_list(0, links.size).sum(link => link_climb(links, loads, level, link))
    == amount * (level(sink) - level(source))

  (numbers, vertices) = (range_list(0, links.size), range_list(0, vertex_count))
  prove every link in 0..links.size {
    link_climb(links, loads, level, link)
      == vertices.sum(vertex => level(vertex) * gain(links, loads, link, vertex))
  } by {
    sum_of_two_terms(
      vertex_count,
      links[link].from,
      links[link].to,
      vertex => level(vertex) * gain(links, loads, link, vertex),
    )
  }

  sum_by_rows_or_columns(
    numbers,
    vertices,
    (link, vertex) => level(vertex) * gain(links, loads, link, vertex),
    link => link_climb(links, loads, level, link),
    vertex => level(vertex) * surplus(links, loads, vertex),
  )

  sum_of_two_terms(
    vertex_count,
    source,
    sink,
    vertex => level(vertex) * surplus(links, loads, vertex),
  )
}

// A request, the links that stand for it, and the flow that was found along them.
spec data Solved {
  graph: Graph,
  request: Request,
  penalty: i128?,
  taken: Set<Part>,
  links: List<Link>,
  flow: Flow,
}

spec fn Solved.is_flow(self) -> Bool {
  makes_sense(@graph, @request)
    and are_links_of(@graph, @request, @taken, @links)
    and is_conserved(
      @links,
      @flow.loads,
      entry_of(@request, @graph.node_count),
      exit_of(@request, @request.from),
      entry_of(@request, @request.to),
      @flow.amount,
    )
}

// The units that cross an edge from its `from` to its `to`.
spec fn Solved.ahead(self, edge: Int) -> Int { load_on(@flow.loads, edge_link(@graph, edge)) }

spec fn Solved.back(self, edge: Int) -> Int {
  if is_two_way(@graph, edge) { load_on(@flow.loads, edge_link(@graph, edge) + 1) } else { 0 }
}

spec fn Solved.through(self, node: Int) -> Int {
  if is_forbidden_node(@request, node) {
    load_on(@flow.loads, node_link(@graph, @request, node))
  } else {
    0
  }
}

spec fn Solved.edge_climb(self, level: fn(Int) -> Int, number: Int) -> Int {
  edge = edge_at(@graph, number)
  @ahead(number) * (level(entry_of(@request, edge.to)) - level(exit_of(@request, edge.from)))
    + @back(number) * (level(entry_of(@request, edge.from)) - level(exit_of(@request, edge.to)))
}

spec fn Solved.node_climb(self, level: fn(Int) -> Int, node: Int) -> Int {
  @through(node) * (level(exit_of(@request, node)) - level(entry_of(@request, node)))
}

// The same, added up by the graph's parts. All else that's needed of a flow follows from this, by a
// choice of levels.
proof fn parts_climb(solved: Solved, level: fn(Int) -> Int) {
  require solved.is_flow()
  claim range_list(0, solved.graph.edges.size).sum(edge => solved.edge_climb(level, edge))
      + range_list(0, solved.graph.node_count).sum(node => solved.node_climb(level, node))
    == solved.flow.amount * (
      level(entry_of(solved.request, solved.request.to))
        - level(exit_of(solved.request, solved.request.from))
    )

  (graph, request, links, loads) = (solved.graph, solved.request, solved.links, solved.flow.loads)
  links_climb(
    links,
    loads,
    entry_of(request, graph.node_count),
    exit_of(request, request.from),
    entry_of(request, request.to),
    solved.flow.amount,
    level,
  )
  sum_by_edges(
    graph,
    graph.edges.size,
    link => link_climb(links, loads, level, link),
    edge => solved.edge_climb(level, edge),
  )
  sum_by_nodes(
    graph,
    request,
    graph.node_count,
    link => link_climb(links, loads, level, link),
    node => solved.node_climb(level, node),
  )
}

spec fn Solved.nets_to(self, loads: [Int]) -> Bool {
  loads.size == @graph.edges.size
    and every edge, load in loads { load == @ahead(edge) - @back(edge) }
}

// The flow is conserved at a node, taking its two vertices together.
proof fn node_is_balanced(solved: Solved, loads: [Int], node: Int) {
  require solved.is_flow() and solved.nets_to(loads) and 0 <= node < solved.graph.node_count
  claim net_outflow(solved.graph, loads, node)
    == (if node == solved.request.from { solved.flow.amount } else { 0 })
      - (if node == solved.request.to { solved.flow.amount } else { 0 })

  (graph, low, high) = (solved.graph, entry_of(solved.request, node), exit_of(solved.request, node))
  parts_climb(solved, vertex => pit(low, high, vertex))
  sum_same(
    range_list(0, graph.edges.size),
    edge => solved.edge_climb(vertex => pit(low, high, vertex), edge),
    edge => net(graph, loads, edge, units_on(loads, edge), node),
  )
  sum_bounds(
    range_list(0, graph.node_count),
    other => solved.node_climb(vertex => pit(low, high, vertex), other),
    0,
    0,
  )
}

// Levels that are flat, but for a pit at these vertices.
spec fn pit(low: Int, high: Int, vertex: Int) -> Int {
  if low <= vertex <= high { -1 } else { 0 }
}

// What leaves a node that mustn't be shared has come through its link.
proof fn outflow_comes_through(solved: Solved, loads: [Int], node: Int) {
  require solved.is_flow() and solved.nets_to(loads) and 0 <= node < solved.graph.node_count
  require is_forbidden_node(solved.request, node)
  claim outflow(solved.graph, loads, node) <= solved.through(node)

  (graph, out) = (solved.graph, exit_of(solved.request, node))
  parts_climb(solved, vertex => pit(out, out, vertex))
  sum_le(
    range_list(0, graph.edges.size),
    edge => leaving(graph, loads, edge, node),
    edge => solved.edge_climb(vertex => pit(out, out, vertex), edge),
  )
  sum_of_two_terms(
    graph.node_count,
    node,
    node,
    other => solved.node_climb(vertex => pit(out, out, vertex), other),
  )
}
