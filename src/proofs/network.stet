// What it means for a network to store a list of links, and why counting puts each arc in place.

part of flows

spec fn Network.vertex_count(self) -> Int { @starts.size - 1 }

// Each arc is listed under the vertex that it leaves, and its twin leads back there.
spec fn Network.is_indexed(self) -> Bool {
  1 <= @starts.size <= max_vertices + 1
    and @arcs.size <= 2 * max_links
    and (every start in @starts { start <= @arcs.size })
    and (every index, arc in @arcs {
      arc.from < @vertex_count()
        and arc.to < @vertex_count()
        and @starts[arc.from] <= index < @starts[arc.from + 1]
        and arc.twin < @arcs.size
        and @arcs[arc.twin].to == arc.from
    })
    and every vertex in 0..@vertex_count() {
      every index in Int(@starts[vertex])..Int(@starts[vertex + 1]) { @arcs[index].from == vertex }
    }
}

// Each link has one arc in each direction, and there are no other arcs.
spec fn Network.stores(self, links: [Link]) -> Bool {
  @forward_arcs.size == links.size
    and lead_to_links(@forward_arcs, @arcs)
    and every index in 0..@arcs.size { is_half_of_link(@arcs, @forward_arcs, links, index) }
}

spec fn lead_to_links(forward_arcs: [u32], arcs: [Arc]) -> Bool {
  every link, index in forward_arcs {
    index < arcs.size and arcs[index].link == link and arcs[index].is_forward
  }
}

spec fn is_half_of_link(arcs: [Arc], forward_arcs: [u32], links: [Link], index: Int) -> Bool {
  arcs.get(index) is some(arc)
    and arcs.get(arc.twin) is some(twin)
    and links.get(arc.link) is some(link)
    and forward_arcs.get(arc.link) is some(forward)
    and forward == (if arc.is_forward { index } else { arc.twin })
    and arc.from == (if arc.is_forward { link.from } else { link.to })
    and arc.to == (if arc.is_forward { link.to } else { link.from })
    and arc.cost == link.cost
    and arc.is_taken == link.is_taken
    and twin.twin == index
    and twin.link == arc.link
    and twin.load == arc.load
    and twin.is_forward != arc.is_forward
}

// How many arcs leave the vertex.
spec fn degree(links: [Link], vertex: Int) -> Int {
  links.count(link => link.from == vertex) + links.count(link => link.to == vertex)
}

// How many arcs leave lower vertices, which is where this one's arcs belong.
spec fn first_arc(links: [Link], vertex: Int) -> Int {
  opaque
  links.count(link => link.from < vertex) + links.count(link => link.to < vertex)
}

proof fn first_arc_steps(links: [Link], vertex: Int) {
  claim first_arc(links, vertex + 1) == first_arc(links, vertex) + degree(links, vertex)
}

// The vertices' ranges are in order, and fill the list of arcs.
proof fn ranges_fill_arcs(links: [Link], vertex_count: Int) {
  require fit_in(links, vertex_count)
  claim first_arc(links, 0) == 0 and first_arc(links, vertex_count) == 2 * links.size
  claim every vertex in 0..=vertex_count {
    first_arc(links, vertex + 1) == first_arc(links, vertex) + degree(links, vertex)
  } by {
    first_arc_steps(links, vertex)
  }

  claim every high in 0..=vertex_count + 1 {
    every low in 0..=high {
      0 <= first_arc(links, low) <= first_arc(links, high) <= 2 * links.size
    }
  }
}

// The vertex below `limit` whose range has this arc.
spec fn owner(links: [Link], limit: Int, index: Int) -> Int {
  opaque

  decreases limit
  claim if limit >= 0 and first_arc(links, 0) <= index < first_arc(links, limit) {
    0 <= result < limit and first_arc(links, result) <= index < first_arc(links, result + 1)
  }

  if limit <= 0 or first_arc(links, limit - 1) <= index {
    limit - 1
  } else {
    owner(links, limit - 1, index)
  }
}
