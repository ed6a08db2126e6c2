// Stores the links as arcs, and sends units along them.

part of flows

// A link is stored as two arcs, which are each other's `twin` and have the same cost and load.
data Arc {
  to: u32 = 0,
  twin: u32 = 0,
  cost: Int = 0,
  load: u32 = 0,
  is_forward: Bool = false,
  is_taken: Bool = false,
  from: ProofOnly<u32> = proof_only(0),
  link: ProofOnly<Int> = proof_only(-1),
}

// What it costs to send one more unit along the arc, or none if it can't take one.
fn Arc.price(self, penalty: i128?) -> i128? {
  claim (result is not none) == is_open(self, penalty)
  claim if result is some(price) { price == price_of(self, penalty) }

  first = if @is_taken { @cost + (penalty else 0) } else { i128(@cost) }
  match (@is_forward, @load) {
    (true, 0) => first
    (true, _) => @cost + try penalty
    (false, 0) => none
    (false, 1) => -first
    (false, _) => -(@cost + try penalty)
  }
}

// How many of the wanted units an arc that has a price can take before that price may change.
fn Arc.units_at_price(self, wanted: Int) -> Int {
  match (@is_forward, @load) {
    (true, 0) | (false, 1) => 1
    (true, _) => wanted
    (false, _) => min(wanted, Int(@load) - 1)
  }
}

// The arcs that leave vertex v are `arcs[starts[v]..starts[v + 1]]`. `forward_arcs` has the index
// of each link's forward arc.
type Network { starts: List<u32>, arcs: List<Arc>, forward_arcs: List<u32>, penalty: i128? }

fn Network.of(vertex_count: Size, links: [Link], penalty: i128?) -> Network {
  proved require fit_in(links, vertex_count)
  claim never panics
  claim terminates
  claim result.vertex_count() == vertex_count and result.penalty == penalty
  claim result.is_indexed() and result.stores(links)
  claim every arc in result.arcs { arc.load == 0 }

  proof ranges_fill_arcs(links, vertex_count)
  var starts = ends_of_arcs(vertex_count, links)
  var arcs = List.filled(2 * links.size, Arc {})
  var forward_arcs = List<u32>()
  for number, link in links {
    invariant starts.size == vertex_count + 1 and arcs.size == 2 * links.size
    invariant forward_arcs.size == number and lead_to_links(forward_arcs, arcs)
    invariant every vertex, start in starts {
      start == first_arc(links, vertex) + degree(links[number..], vertex)
        and start <= first_arc(links, vertex + 1)
    }

    invariant every vertex in 0..vertex_count {
      every index in Int(starts[vertex])..first_arc(links, vertex + 1) {
        arcs[index].link >= 0 and arcs[index].from == vertex
      }
    }

    invariant every index, arc in arcs {
      arc.load == 0
        and if arc.link >= 0 {
          is_half_of_link(arcs, forward_arcs, links, index)
            and starts[arc.from] <= index < first_arc(links, arc.from + 1)
        }
    }

    prove every vertex in 0..=vertex_count {
      degree(links[number..], vertex)
        == degree(links[number + 1..], vertex) + Int(link.from == vertex) + Int(link.to == vertex)
    }

    starts[link.from] -= 1
    forward = starts[link.from]
    starts[link.to] -= 1
    backward = starts[link.to]
    prove first_arc(links, link.from) <= forward < first_arc(links, link.from + 1)
    prove first_arc(links, link.to) <= backward < first_arc(links, link.to + 1)
    prove forward != backward and arcs[forward].link < 0 and arcs[backward].link < 0
    arc = Arc { cost: link.cost, is_taken: link.is_taken, link: proof_only(number) }
    arcs[forward] = Arc {
      ..arc,
      from: proof_only(link.from),
      to: link.to,
      twin: backward,
      is_forward: true,
    }

    arcs[backward] = Arc { ..arc, from: proof_only(link.to), to: link.from, twin: forward }
    forward_arcs.push(forward)
  }

  prove every vertex, start in starts { start == first_arc(links, vertex) }
  prove every index, arc in arcs {
    arc.from == owner(links, vertex_count, index) and arc.link >= 0
  }

  Network { starts, arcs, forward_arcs, penalty }
}

// Where each vertex's arcs end. An entry then moves down to their start as they're placed.
fn ends_of_arcs(vertex_count: Size, links: [Link]) -> List<u32> {
  proved require fit_in(links, vertex_count)
  claim never panics
  claim terminates
  claim result.size == vertex_count + 1
  claim every vertex, end in result { end == first_arc(links, vertex + 1) }

  proof ranges_fill_arcs(links, vertex_count)
  var ends = List.filled(vertex_count + 1, u32(0))
  for number, link in links {
    invariant every vertex, end in ends { end == degree(links[..number], vertex) }

    ends[link.from] += 1
    ends[link.to] += 1
  }

  for done in 0..vertex_count {
    invariant every vertex, end in ends {
      end == if vertex <= done { first_arc(links, vertex + 1) } else { degree(links, vertex) }
    }

    ends[done + 1] += ends[done]
  }

  ends
}

// How many of the wanted units the path can take before its price may change.
fn Network.units_along(self, path: [u32], wanted: Int) -> Int {
  proved require wanted > 0
    and every index in path { index < @arcs.size and is_open(@arcs[index], @penalty) }
  claim never panics
  claim terminates
  claim 1 <= result <= wanted and every index in path { has_room(@arcs[index], result) }
  claim if @penalty is none and path.size > 0 { result == 1 }

  var units = wanted
  for index in path { units = @arcs[index].units_at_price(units) }
  units
}

fn Network.send_along(edit self, path: [u32], units: u32, round: ProofOnly<Round>) {
  spec before = old self
  spec search = round.search
  spec links = round.links
  spec source = round.source
  spec sink = round.sink
  proved require @can_be_searched(source, sink) and @stores(links)
  proved require search.has_fair_potentials(self, source, sink)
    and search.is_path(self, path, source, sink)
  proved require has_loads_in_range(self, round.amount) and round.amount + units < 1 << 32
  proved require units >= 1 and every index in path { has_room(@arc(index), units) }
  proved require is_conserved(links, @loads(), @vertex_count(), source, sink, round.amount)
  claim never panics
  claim terminates
  claim @can_be_searched(source, sink) and @stores(links) and @has_shape_of(before)
  claim search.has_fair_potentials(self, source, sink)
    and has_loads_in_range(self, round.amount + units)
  claim is_conserved(links, @loads(), @vertex_count(), source, sink, round.amount + units)

  for step, index in path {
    invariant every later in step..path.size {
      @arc(path[later]).load == before.arc(path[later]).load
    }

    invariant every vertex in 0..before.vertex_count() {
      surplus(links, @loads(), vertex)
        == surplus(links, before.loads(), vertex)
          + (if vertex == sink { Int(units) } else { 0 })
          - (if vertex == before.stop(path, sink, step) { Int(units) } else { 0 })
    }

    // A path never comes back to a link, so the rest of it still has room.
    prove every later in step + 1..path.size {
      path[later] != index and path[later] != @arc(index).twin
    }

    @send(index, units, proof_only(links))
  }
}

inline fn Network.send(edit self, index: u32, units: u32, links: ProofOnly<List<Link>>) {
  spec before = old self
  spec sent = before.arc(index)
  spec new_load = if sent.is_forward { sent.load + units } else { sent.load - units }
  proved require @stores(links) and index < @arcs.size and 0 <= new_load < 1 << 32
  claim never panics
  claim terminates
  claim @stores(links) and @has_shape_of(before)
  claim every other, arc in @arcs {
    arc.load == if other == index or other == sent.twin { new_load } else { before.arc(other).load }
  }

  claim every vertex: Int {
    surplus(links, @loads(), vertex)
      == surplus(links, before.loads(), vertex)
        + (if vertex == sent.to { Int(units) } else { 0 })
        - (if vertex == sent.from { Int(units) } else { 0 })
  } by {
    surplus_changes(links, before.loads(), @loads(), sent.link, vertex)
  }

  arc = @arcs[index]
  load = if arc.is_forward { arc.load + units } else { arc.load - units }
  @arcs[index].load = load
  @arcs[arc.twin].load = load
}
