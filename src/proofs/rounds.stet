// What's true between rounds of Dijkstra's algorithm, and during one.

part of flows

// The price of a path with this many arcs is no higher than this.
spec fn price_limit(penalty: i128?, arc_count: Int) -> Int {
  if penalty is none { arc_count * (1 << 63) } else { arc_count * (1 << 93) }
}

spec fn Network.can_be_searched(self, source: u32, sink: u32) -> Bool {
  @is_indexed()
    and is_affordable(@penalty)
    and (every arc in @arcs { arc.cost >= 0 })
    and source < @vertex_count()
    and sink < @vertex_count()
    and source != sink
}

spec fn is_open(arc: Arc, penalty: i128?) -> Bool {
  if arc.load == 0 {
    arc.is_forward
  } else {
    penalty is not none or (not arc.is_forward and arc.load == 1)
  }
}

spec fn price_of(arc: Arc, penalty: i128?) -> Int {
  if arc.is_forward {
    if arc.load == 0 and not arc.is_taken { arc.cost } else { arc.cost + (penalty else 0) }
  } else {
    if arc.load == 1 and not arc.is_taken { -arc.cost } else { -arc.cost - (penalty else 0) }
  }
}

spec fn Search.label(self, vertex: Int) -> Label { @labels.get(vertex) else Label {} }

// An arc's price with the potentials folded in.
spec fn Search.length(self, arc: Arc, penalty: i128?) -> Int {
  price_of(arc, penalty) + @label(arc.from).potential - @label(arc.to).potential
}

// No open arc has a negative length, and the potentials are far from overflowing.
spec fn Search.has_fair_potentials(self, network: Network, source: u32, sink: u32) -> Bool {
  @labels.size == network.vertex_count()
    and @label(sink).potential == 0
    and @label(source).potential >= -price_limit(network.penalty, max_vertices)
    and (every label in @labels { @label(source).potential <= label.potential <= 0 })
    and every arc in network.arcs {
      if is_open(arc, network.penalty) { @length(arc, network.penalty) >= 0 }
    }
}

// `seen` has each vertex that isn't unseen, once.
spec fn Search.lists_seen(self) -> Bool {
  (every place, vertex in @seen {
    vertex < @labels.size and @labels[vertex].state != :unseen and @labels[vertex].place == place
  })
    and every vertex, label in @labels {
      label.state == :unseen or (0 <= label.place < @seen.size and @seen[label.place] == vertex)
    }
}

// Each queued vertex is in the queue at its best distance, and perhaps at worse ones too.
spec fn Search.has_queue(self) -> Bool {
  is_heap(@queue.items(), is_nearer)
    and (every item in @queue.items() {
      item.vertex < @labels.size
        and @labels[item.vertex].state != :unseen
        and @labels[item.vertex].distance <= item.distance
    })
    and every vertex, label in @labels {
      if label.state == :queued {
        any item in @queue.items() { item.vertex == vertex and item.distance == label.distance }
      }
    }
}

// The settled vertices are no farther than `frontier`, and the queued ones are no nearer.
spec fn Search.is_divided_at(self, frontier: Int) -> Bool {
  every label in @labels {
    (if label.state == :settled { 0 <= label.distance <= frontier })
      and (if label.state == :queued { 0 <= frontier <= label.distance })
  }
}

spec fn Search.settled_count(self) -> Int { @labels.count(label => label.state == :settled) }

// Each vertex that's been seen has a path from the source, of `depth` arcs and its `distance`.
spec fn Search.has_paths(self, network: Network, source: u32, most_arcs: Int) -> Bool {
  @label(source).state != :unseen
    and @label(source).distance == 0
    and @label(source).depth == 0
    and every vertex, label in @labels {
      if label.state != :unseen {
        0 <= label.depth <= most_arcs
          and label.distance + label.potential - @label(source).potential
            <= price_limit(network.penalty, label.depth)
          and (vertex == source
            or (@has_last_arc(network, vertex)
              and label.distance
                == @label(network.arcs[label.last_arc].from).distance
                  + @length(network.arcs[label.last_arc], network.penalty)))
      }
    }
}

spec fn Search.has_last_arc(self, network: Network, vertex: Int) -> Bool {
  network.arcs.get(@label(vertex).last_arc) is some(arc)
    and arc.to == vertex
    and is_open(arc, network.penalty)
    and @label(arc.from).state == :settled
    and @label(arc.from).depth + 1 == @label(vertex).depth
}

// The arc offers no shorter path than the one that's known.
spec fn Search.has_tried(self, arc: Arc, penalty: i128?) -> Bool {
  if is_open(arc, penalty) {
    @label(arc.to).state != :unseen
      and @label(arc.to).distance <= @label(arc.from).distance + @length(arc, penalty)
  }
}

// From the sink, last arcs lead back to the source, and each has a length of 0.
spec fn Search.has_found(self, network: Network, source: u32, sink: u32) -> Bool {
  @label(sink).state == :settled and every vertex, label in @labels {
    if label.state == :settled {
      label.depth >= 0
        and (vertex == source
          or (@has_last_arc(network, vertex)
            and @length(network.arcs[label.last_arc], network.penalty) == 0))
    }
  }
}

// No open arc leaves the settled vertices, which include the source and not the sink.
spec fn Search.is_stuck(self, network: Network, source: u32, sink: u32) -> Bool {
  @label(source).state == :settled
    and @label(sink).state != :settled
    and every arc in network.arcs {
      if is_open(arc, network.penalty) and @label(arc.from).state == :settled {
        @label(arc.to).state == :settled
      }
    }
}

spec fn have_same_potentials(a: [Label], b: [Label]) -> Bool {
  a.size == b.size and every vertex, label in a { label.potential == b[vertex].potential }
}

// No potential or settled vertex has changed, and no path has been lost or become longer.
spec fn Search.only_improves(self, before: Search) -> Bool {
  have_same_potentials(@labels, before.labels) and every vertex, label in @labels {
    was = before.labels[vertex]
    (if was.state == :settled or label.state == :settled { identical(label, was) })
      and (if was.state == :queued { label.state == :queued and label.distance <= was.distance })
  }
}
