// Suurballe's method for any number of paths, as a flow of least cost.
//
// Each round finds a cheapest path by Dijkstra's algorithm. It may run backward along a link that
// an earlier path took, which undoes that part of the earlier path and refunds its cost. Each
// vertex has a potential that's folded into the costs, so that Dijkstra never meets a negative one.

part network, rounds, proofs/network, proofs/rounds, proofs/flows

// With no more than these, a vertex's or an arc's number fits in 32 bits.
const max_vertices = 1 << 30
const max_links = 3 << 29

// A link carries units in one direction. Its cost mustn't be negative. If it's taken, then
// something outside the flow already uses it, so even the first unit pays any penalty for sharing
// it.
pub data Link { from: u32, to: u32, cost: Int, is_taken: Bool = false }

// What the link's first unit pays.
pub spec fn Link.first_price(self, penalty: i128?) -> Int {
  if @is_taken { @cost + (penalty else 0) } else { @cost }
}

// The links join vertices that are there, have no negative cost, and aren't too many.
pub spec fn fit_in(links: [Link], vertex_count: Int) -> Bool {
  0 <= vertex_count <= max_vertices and links.size <= max_links and every link in links {
    link.from < vertex_count and link.to < vertex_count and link.cost >= 0
  }
}

// With a penalty no higher than this, no distance overflows.
pub spec fn is_affordable(penalty: i128?) -> Bool { 0 <= (penalty else 0) <= 1 << 92 }

// `loads` has the units on each link. Along a link that could take another unit, `potentials` rise
// by no more than that unit would cost, and along a loaded one by at least what its last unit did.
//
// If `amount` is less than was wanted, `is_reached` marks the vertices that one more unit could get
// to, so the links that leave those are a smallest cut.
pub data Flow { amount: Size, loads: List<u32>, potentials: List<i128>, is_reached: List<Bool> }

// Sends as many units as it can, up to `wanted`, at the least cost for that many. With no
// `penalty`, a link takes one unit. Otherwise it takes any number, and each after the first pays
// the penalty too.
pub fn cheapest_flow(
  vertex_count: Size,
  links: [Link],
  source: u32,
  sink: u32,
  wanted: Int,
  penalty: i128? = none,
) -> Flow {
  require source != sink
  proved require fit_in(links, vertex_count) and source < vertex_count and sink < vertex_count
  proved require wanted >= 0 and is_affordable(penalty) and (penalty is none or wanted < 1 << 32)
  claim never panics
  claim terminates
  claim result.amount <= wanted and result.amount < 1 << 32
  claim is_conserved(links, result.loads, vertex_count, source, sink, result.amount)
  claim result.potentials.size == vertex_count and result.is_cheapest(links, penalty)
  claim result.is_reached.size == vertex_count
  claim if result.amount < wanted { result.is_blocked(links, source, sink, penalty) }

  var network = Network.of(vertex_count, links, penalty)
  var search = Search.new(vertex_count)
  var amount: Size = 0
  prove every vertex in 0..vertex_count { surplus(links, network.loads(), vertex) == 0 } by {
    surplus_is_limited(links, network.loads(), 0, vertex)
  }

  while amount < wanted {
    decreases wanted - amount
    invariant network.can_be_searched(source, sink) and network.stores(links)
    invariant search.has_fair_potentials(network, source, sink) and search.lists_seen()
    invariant amount <= wanted and amount < 1 << 32 and has_loads_in_range(network, amount)

    // What's been sent so far is a flow in its own right.
    invariant is_conserved(links, network.loads(), vertex_count, source, sink, amount)

    if not search.find_path(network, source, sink) {
      proof stuck_at_a_cut(search, network, links, source, sink)
      break
    }

    path = search.path(network, source, sink)
    units = network.units_along(path, wanted - amount)
    proof if penalty is none { surplus_is_limited(links, network.loads(), 1, sink) }
    network.send_along(path, u32(units), proof_only(Round { search, links, source, sink, amount }))
    amount += units
  }

  proof loads_are_right(search, network, links, source, sink, amount)
  loads = network.forward_arcs.map(arc => network.arcs[arc].load)
  prove loads == network.loads()
  Flow {
    amount,
    loads,
    potentials: search.labels.map(label => label.potential),
    is_reached: search.labels.map(label => label.state == :settled),
  }
}

// What a link's load adds to a vertex.
pub spec fn gain(links: [Link], loads: [u32], number: Int, vertex: Int) -> Int {
  link = links.get(number) else return 0
  load = Int(loads.get(number) else 0)
  (if link.to == vertex { load } else { 0 }) - (if link.from == vertex { load } else { 0 })
}

pub spec fn surplus(links: [Link], loads: [u32], vertex: Int) -> Int {
  range_list(0, links.size).sum(number => gain(links, loads, number, vertex))
}

// The loads carry `amount` units from the source to the sink, and leave none anywhere else.
pub spec fn is_conserved(
  links: [Link],
  loads: [u32],
  vertex_count: Int,
  source: Int,
  sink: Int,
  amount: Int,
) -> Bool {
  loads.size == links.size and every vertex in 0..vertex_count {
    surplus(links, loads, vertex)
      == (if vertex == sink { amount } else { 0 }) - (if vertex == source { amount } else { 0 })
  }
}

// `rise` is how much the potentials rise along the link.
pub spec fn is_right_load(link: Link, load: Int, rise: Int, penalty: i128?) -> Bool {
  if load == 0 { return rise <= link.first_price(penalty) }

  match penalty {
    none => load == 1 and rise >= link.cost
    some(extra) => if load == 1 {
      link.first_price(penalty) <= rise <= link.cost + extra
    } else {
      rise == link.cost + extra
    }
  }
}

pub spec fn Flow.potential(self, vertex: Int) -> Int { @potentials.get(vertex) else 0 }

// Every link has the load that the potentials call for, and those are far from overflowing.
pub spec fn Flow.is_cheapest(self, links: [Link], penalty: i128?) -> Bool {
  (every potential in @potentials {
    -(if penalty is none { 1 << 93 } else { 1 << 123 }) <= potential <= 0
  })
    and @loads.size == links.size
    and every number, link in links {
      is_right_load(link, @loads[number], @potential(link.to) - @potential(link.from), penalty)
    }
}

// A link that leaves the reached vertices can take no more, and one that enters them is empty.
pub spec fn is_full_if_cut(load: Int, starts_near: Bool, ends_near: Bool, penalty: i128?) -> Bool {
  starts_near == ends_near or if starts_near { load == 1 and penalty is none } else { load == 0 }
}

pub spec fn Flow.reaches(self, vertex: Int) -> Bool { @is_reached.get(vertex) else false }

pub spec fn Flow.is_blocked(self, links: [Link], source: Int, sink: Int, penalty: i128?) -> Bool {
  @reaches(source)
    and not @reaches(sink)
    and @loads.size == links.size
    and every number, link in links {
      is_full_if_cut(@loads[number], @reaches(link.from), @reaches(link.to), penalty)
    }
}
