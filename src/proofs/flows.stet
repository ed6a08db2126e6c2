// How sending units along a path changes a flow.

part of flows

spec fn Network.arc(self, index: Int) -> Arc { @arcs.get(index) else Arc {} }

spec fn Network.loads(self) -> List<u32> { @forward_arcs.map(index => @arc(index).load) }

// The vertex that a path has got back to after this many arcs.
spec fn Network.stop(self, path: [u32], sink: u32, steps: Int) -> Int {
  if path.get(steps - 1) is some(index) { @arc(index).from } else { sink }
}

// Open arcs of length 0 lead back from the sink to `end`, and no two belong to the same link.
spec fn Search.is_path(self, network: Network, path: [u32], end: u32, sink: u32) -> Bool {
  network.stop(path, sink, path.size) == end and every step, index in path {
    network.arcs.get(index) is some(arc)
      and arc.to == network.stop(path, sink, step)
      and is_open(arc, network.penalty)
      and @length(arc, network.penalty) == 0
      and @label(arc.to).depth == @label(sink).depth - step
      and @label(arc.from).depth == @label(sink).depth - step - 1
  }
}

// What `cheapest_flow` knows when it has found a path, and has yet to send anything along it.
spec data Round { search: Search, links: List<Link>, source: u32, sink: u32, amount: Int }

// The arc can take this many more units, each at its present price.
spec fn has_room(arc: Arc, units: Int) -> Bool {
  if arc.is_forward { arc.load > 0 or units == 1 } else { units == 1 or units < arc.load }
}

// The potentials fit every link's load, which is no more than `most`.
spec fn Search.fits(self, links: [Link], loads: [u32], penalty: i128?, most: Int) -> Bool {
  loads.size == links.size and every number, link in links {
    rise = @label(link.to).potential - @label(link.from).potential
    loads[number] <= most and is_right_load(link, loads[number], rise, penalty)
  }
}

spec fn has_loads_in_range(network: Network, most: Int) -> Bool {
  every arc in network.arcs {
    arc.load <= most and (network.penalty is not none or arc.load <= 1)
  }
}

// Only the loads differ.
spec fn Network.has_shape_of(self, other: Network) -> Bool {
  @starts == other.starts
    and @forward_arcs == other.forward_arcs
    and @penalty == other.penalty
    and @arcs.size == other.arcs.size
    and every index, arc in @arcs {
      identical(Arc { ..arc, load: other.arcs[index].load }, other.arcs[index])
    }
}

proof fn surplus_changes(links: [Link], before: [u32], after: [u32], number: Int, vertex: Int) {
  require before.size == links.size and after.size == links.size and 0 <= number < links.size
  require every other in 0..links.size { other == number or before[other] == after[other] }
  claim surplus(links, after, vertex) - gain(links, after, number, vertex)
    == surplus(links, before, vertex) - gain(links, before, number, vertex)

  sum_differs_at(
    range_list(0, links.size),
    number,
    other => gain(links, after, other, vertex),
    other => gain(links, before, other, vertex),
  )
}

proof fn surplus_is_limited(links: [Link], loads: [u32], most: Int, vertex: Int) {
  require most >= 0 and every load in loads { load <= most }
  claim -most * links.size <= surplus(links, loads, vertex) <= most * links.size
}

// What holds of a link's two arcs says what its load has to be.
proof fn loads_are_right(
  search: Search,
  network: Network,
  links: [Link],
  source: u32,
  sink: u32,
  most: Int,
) {
  require network.stores(links)
    and is_affordable(network.penalty)
    and has_loads_in_range(network, most)
  require search.has_fair_potentials(network, source, sink)
  claim search.fits(links, network.loads(), network.penalty, most)
}

proof fn stuck_at_a_cut(search: Search, network: Network, links: [Link], source: u32, sink: u32) {
  require network.stores(links) and search.is_stuck(network, source, sink)
  require has_loads_in_range(network, 1 << 32)
  claim every number, link in links {
    is_full_if_cut(
      network.loads()[number],
      search.label(link.from).state == :settled,
      search.label(link.to).state == :settled,
      network.penalty,
    )
  }
}
