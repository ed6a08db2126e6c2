// Suurballe's method for any number of paths, as a flow of least cost.
//
// Each round finds a cheapest path by Dijkstra's algorithm. It may run backward along a link that
// an earlier path took, which undoes that part of the earlier path and refunds its cost. Each
// vertex has a potential that's folded into the costs, so that Dijkstra never meets a negative one.

part proofs/network, proofs/rounds, proofs/flows

// With no more than these, a vertex's or an arc's number fits in 32 bits.
const max_vertices = 1 << 30
const max_links = 3 << 29

// A link carries units in one direction. Its cost mustn't be negative.
pub data Link { from: u32, to: u32, cost: Int }

// The links join vertices that are there, have no negative cost, and aren't too many.
pub spec fn fit_in(links: [Link], vertex_count: Int) -> Bool {
  0 <= vertex_count <= max_vertices and links.size <= max_links and every link in links {
    link.from < vertex_count and link.to < vertex_count and link.cost >= 0
  }
}

// With a penalty no higher than this, no distance overflows.
pub spec fn is_affordable(penalty: i128?) -> Bool { 0 <= (penalty else 0) <= 1 << 92 }

// `loads` has the units on each link. Along a link that could take another unit, `potentials` rise
// by no more than that unit would cost, and along a loaded one by at least what its last unit did.
//
// If `amount` is less than was wanted, `is_reached` marks the vertices that one more unit could get
// to, so the links that leave those are a smallest cut.
pub data Flow { amount: Size, loads: List<u32>, potentials: List<i128>, is_reached: List<Bool> }

// Sends as many units as it can, up to `wanted`, at the least cost for that many. With no
// `penalty`, a link takes one unit. Otherwise it takes any number, and each after the first pays
// the penalty too.
pub fn cheapest_flow(
  vertex_count: Size,
  links: [Link],
  source: u32,
  sink: u32,
  wanted: Int,
  penalty: i128? = none,
) -> Flow {
  require source != sink
  proved require fit_in(links, vertex_count) and source < vertex_count and sink < vertex_count
  proved require wanted >= 0 and is_affordable(penalty) and (penalty is none or wanted < 1 << 32)
  claim never panics
  claim terminates
  claim result.amount <= wanted and result.amount < 1 << 32
  claim is_conserved(links, result.loads, vertex_count, source, sink, result.amount)
  claim result.potentials.size == vertex_count and result.is_cheapest(links, penalty)
  claim result.is_reached.size == vertex_count
  claim if result.amount < wanted { result.is_blocked(links, source, sink, penalty) }

  var network = Network.of(vertex_count, links, penalty)
  var search = Search.new(vertex_count)
  var amount: Size = 0
  prove every vertex in 0..vertex_count { surplus(links, network.loads(), vertex) == 0 } by {
    surplus_is_limited(links, network.loads(), 0, vertex)
  }

  while amount < wanted {
    decreases wanted - amount
    invariant network.can_be_searched(source, sink) and network.stores(links)
    invariant search.has_fair_potentials(network, source, sink) and search.lists_seen()
    invariant amount <= wanted and amount < 1 << 32 and has_loads_in_range(network, amount)

    // What's been sent so far is a flow in its own right.
    invariant is_conserved(links, network.loads(), vertex_count, source, sink, amount)

    if not search.find_path(network, source, sink) {
      proof stuck_at_a_cut(search, network, links, source, sink)
      break
    }

    path = search.path(network, source, sink)
    units = network.units_along(path, wanted - amount)
    proof if penalty is none { surplus_is_limited(links, network.loads(), 1, sink) }
    network.send_along(path, u32(units), proof_only(Round { search, links, source, sink, amount }))
    amount += units
  }

  proof loads_are_right(search, network, links, source, sink, amount)
  loads = network.forward_arcs.map(arc => network.arcs[arc].load)
  prove loads == network.loads()
  Flow {
    amount,
    loads,
    potentials: search.labels.map(label => label.potential),
    is_reached: search.labels.map(label => label.state == :settled),
  }
}

// What a link's load adds to a vertex.
pub spec fn gain(links: [Link], loads: [u32], number: Int, vertex: Int) -> Int {
  link = links.get(number) else return 0
  load = Int(loads.get(number) else 0)
  (if link.to == vertex { load } else { 0 }) - (if link.from == vertex { load } else { 0 })
}

pub spec fn surplus(links: [Link], loads: [u32], vertex: Int) -> Int {
  range_list(0, links.size).sum(number => gain(links, loads, number, vertex))
}

// The loads carry `amount` units from the source to the sink, and leave none anywhere else.
pub spec fn is_conserved(
  links: [Link],
  loads: [u32],
  vertex_count: Int,
  source: Int,
  sink: Int,
  amount: Int,
) -> Bool {
  loads.size == links.size and every vertex in 0..vertex_count {
    surplus(links, loads, vertex)
      == (if vertex == sink { amount } else { 0 }) - (if vertex == source { amount } else { 0 })
  }
}

// `excess` is how much more the potentials rise along a link than it costs.
pub spec fn is_right_load(load: Int, excess: Int, penalty: i128?) -> Bool {
  match penalty {
    none => if load == 0 { excess <= 0 } else { load == 1 and excess >= 0 }
    some(extra) => if load == 0 {
      excess <= 0
    } else if load == 1 {
      0 <= excess <= extra
    } else {
      excess == extra
    }
  }
}

pub spec fn Flow.potential(self, vertex: Int) -> Int { @potentials.get(vertex) else 0 }

// Every link has the load that the potentials call for, and those are far from overflowing.
pub spec fn Flow.is_cheapest(self, links: [Link], penalty: i128?) -> Bool {
  (every potential in @potentials {
    -(if penalty is none { 1 << 93 } else { 1 << 123 }) <= potential <= 0
  })
    and @loads.size == links.size
    and every number, link in links {
      is_right_load(
        @loads[number],
        @potential(link.to) - @potential(link.from) - link.cost,
        penalty,
      )
    }
}

// A link that leaves the reached vertices can take no more, and one that enters them is empty.
pub spec fn is_full_if_cut(load: Int, starts_near: Bool, ends_near: Bool, penalty: i128?) -> Bool {
  starts_near == ends_near or if starts_near { load == 1 and penalty is none } else { load == 0 }
}

pub spec fn Flow.reaches(self, vertex: Int) -> Bool { @is_reached.get(vertex) else false }

pub spec fn Flow.is_blocked(self, links: [Link], source: Int, sink: Int, penalty: i128?) -> Bool {
  @reaches(source)
    and not @reaches(sink)
    and @loads.size == links.size
    and every number, link in links {
      is_full_if_cut(@loads[number], @reaches(link.from), @reaches(link.to), penalty)
    }
}

// A link is stored as two arcs, which are each other's `twin` and have the same cost and load.
data Arc {
  to: u32 = 0,
  twin: u32 = 0,
  cost: Int = 0,
  load: u32 = 0,
  is_forward: Bool = false,
  from: ProofOnly<u32> = proof_only(0),
  link: ProofOnly<Int> = proof_only(-1),
}

// What it costs to send one more unit along the arc, or none if it can't take one.
fn Arc.price(self, penalty: i128?) -> i128? {
  claim (result is not none) == is_open(self, penalty)
  claim if result is some(price) { price == price_of(self, penalty) }

  match (@is_forward, @load) {
    (true, 0) => i128(@cost)
    (true, _) => @cost + try penalty
    (false, 0) => none
    (false, 1) => -i128(@cost)
    (false, _) => -(@cost + try penalty)
  }
}

// How many of the wanted units an arc that has a price can take before that price changes.
fn Arc.units_at_price(self, wanted: Int) -> Int {
  match (@is_forward, @load) {
    (true, 0) | (false, 1) => 1
    (true, _) => wanted
    (false, _) => min(wanted, Int(@load) - 1)
  }
}

// The arcs that leave vertex v are `arcs[starts[v]..starts[v + 1]]`. `forward_arcs` has the index
// of each link's forward arc.
type Network { starts: List<u32>, arcs: List<Arc>, forward_arcs: List<u32>, penalty: i128? }

fn Network.of(vertex_count: Size, links: [Link], penalty: i128?) -> Network {
  proved require fit_in(links, vertex_count)
  claim never panics
  claim terminates
  claim result.vertex_count() == vertex_count and result.penalty == penalty
  claim result.is_indexed() and result.stores(links)
  claim every arc in result.arcs { arc.load == 0 }

  proof ranges_fill_arcs(links, vertex_count)
  var starts = ends_of_arcs(vertex_count, links)
  var arcs = List.filled(2 * links.size, Arc {})
  var forward_arcs = List<u32>()
  for number, link in links {
    invariant starts.size == vertex_count + 1 and arcs.size == 2 * links.size
    invariant forward_arcs.size == number and lead_to_links(forward_arcs, arcs)
    invariant every vertex, start in starts {
      start == first_arc(links, vertex) + degree(links[number..], vertex)
        and start <= first_arc(links, vertex + 1)
    }

    invariant every vertex in 0..vertex_count {
      every index in Int(starts[vertex])..first_arc(links, vertex + 1) {
        arcs[index].link >= 0 and arcs[index].from == vertex
      }
    }

    invariant every index, arc in arcs {
      arc.load == 0
        and if arc.link >= 0 {
          is_half_of_link(arcs, forward_arcs, links, index)
            and starts[arc.from] <= index < first_arc(links, arc.from + 1)
        }
    }

    prove every vertex in 0..=vertex_count {
      degree(links[number..], vertex)
        == degree(links[number + 1..], vertex) + Int(link.from == vertex) + Int(link.to == vertex)
    }

    starts[link.from] -= 1
    forward = starts[link.from]
    starts[link.to] -= 1
    backward = starts[link.to]
    prove first_arc(links, link.from) <= forward < first_arc(links, link.from + 1)
    prove first_arc(links, link.to) <= backward < first_arc(links, link.to + 1)
    prove forward != backward and arcs[forward].link < 0 and arcs[backward].link < 0
    arc = Arc { cost: link.cost, link: proof_only(number) }
    arcs[forward] = Arc {
      ..arc,
      from: proof_only(link.from),
      to: link.to,
      twin: backward,
      is_forward: true,
    }

    arcs[backward] = Arc { ..arc, from: proof_only(link.to), to: link.from, twin: forward }
    forward_arcs.push(forward)
  }

  prove every vertex, start in starts { start == first_arc(links, vertex) }
  prove every index, arc in arcs {
    arc.from == owner(links, vertex_count, index) and arc.link >= 0
  }

  Network { starts, arcs, forward_arcs, penalty }
}

// Where each vertex's arcs end. An entry then moves down to their start as they're placed.
fn ends_of_arcs(vertex_count: Size, links: [Link]) -> List<u32> {
  proved require fit_in(links, vertex_count)
  claim never panics
  claim terminates
  claim result.size == vertex_count + 1
  claim every vertex, end in result { end == first_arc(links, vertex + 1) }

  proof ranges_fill_arcs(links, vertex_count)
  var ends = List.filled(vertex_count + 1, u32(0))
  for number, link in links {
    invariant every vertex, end in ends { end == degree(links[..number], vertex) }

    ends[link.from] += 1
    ends[link.to] += 1
  }

  for done in 0..vertex_count {
    invariant every vertex, end in ends {
      end == if vertex <= done { first_arc(links, vertex + 1) } else { degree(links, vertex) }
    }

    ends[done + 1] += ends[done]
  }

  ends
}

// How many of the wanted units the path can take before its price changes.
fn Network.units_along(self, path: [u32], wanted: Int) -> Int {
  proved require wanted > 0
    and every index in path { index < @arcs.size and is_open(@arcs[index], @penalty) }
  claim never panics
  claim terminates
  claim 1 <= result <= wanted and every index in path { has_room(@arcs[index], result) }
  claim if @penalty is none and path.size > 0 { result == 1 }

  var units = wanted
  for index in path { units = @arcs[index].units_at_price(units) }
  units
}

fn Network.send_along(edit self, path: [u32], units: u32, round: ProofOnly<Round>) {
  spec before = old self
  spec search = round.search
  spec links = round.links
  spec source = round.source
  spec sink = round.sink
  proved require @can_be_searched(source, sink) and @stores(links)
  proved require search.has_fair_potentials(self, source, sink)
    and search.is_path(self, path, source, sink)
  proved require has_loads_in_range(self, round.amount) and round.amount + units < 1 << 32
  proved require units >= 1 and every index in path { has_room(@arc(index), units) }
  proved require is_conserved(links, @loads(), @vertex_count(), source, sink, round.amount)
  claim never panics
  claim terminates
  claim @can_be_searched(source, sink) and @stores(links) and @has_shape_of(before)
  claim search.has_fair_potentials(self, source, sink)
    and has_loads_in_range(self, round.amount + units)
  claim is_conserved(links, @loads(), @vertex_count(), source, sink, round.amount + units)

  for step, index in path {
    invariant has_loads_in_range(self, round.amount + units)

    invariant every later in step..path.size {
      @arc(path[later]).load == before.arc(path[later]).load
    }

    invariant every vertex in 0..before.vertex_count() {
      surplus(links, @loads(), vertex)
        == surplus(links, before.loads(), vertex)
          + (if vertex == sink { Int(units) } else { 0 })
          - (if vertex == before.stop(path, sink, step) { Int(units) } else { 0 })
    }

    // A path never comes back to a link, so the rest of it still has room.
    prove every later in step + 1..path.size {
      path[later] != index and path[later] != @arc(index).twin
    }

    @send(index, units, proof_only(links))
  }
}

inline fn Network.send(edit self, index: u32, units: u32, links: ProofOnly<List<Link>>) {
  spec before = old self
  spec sent = before.arc(index)
  spec new_load = if sent.is_forward { sent.load + units } else { sent.load - units }
  proved require @stores(links) and index < @arcs.size and 0 <= new_load < 1 << 32
  claim never panics
  claim terminates
  claim @stores(links) and @has_shape_of(before)
  claim every other, arc in @arcs {
    arc.load == if other == index or other == sent.twin { new_load } else { before.arc(other).load }
  }

  claim every vertex: Int {
    surplus(links, @loads(), vertex)
      == surplus(links, before.loads(), vertex)
        + (if vertex == sent.to { Int(units) } else { 0 })
        - (if vertex == sent.from { Int(units) } else { 0 })
  } by {
    surplus_changes(links, before.loads(), @loads(), sent.link, vertex)
  }

  arc = @arcs[index]
  load = if arc.is_forward { arc.load + units } else { arc.load - units }
  @arcs[index].load = load
  @arcs[arc.twin].load = load
}

type State = unseen | queued | settled

// Only `potential` carries over from one round to the next. The others describe the best path found
// to the vertex, unless it's unseen. `depth` counts that path's arcs, and `place` is the vertex's
// index in `seen`.
data Label {
  potential: i128 = 0,
  distance: i128 = 0,
  last_arc: u32 = 0,
  state: State = :unseen,
  depth: ProofOnly<Int> = proof_only(0),
  place: ProofOnly<Int> = proof_only(0),
}

data Queued { distance: i128, vertex: u32 }

fn is_nearer(a: Queued, b: Queued) -> Bool { a.distance < b.distance }

// `seen` lists the vertices that the last round touched, so that a round takes no time for the
// rest.
type Search { labels: List<Label>, seen: List<u32>, queue: Heap<Queued> }

fn Search.new(vertex_count: Size) -> Search {
  Search { labels: List.filled(vertex_count, Label {}), seen: [], queue: Heap() }
}

// Runs one round, and says whether it reached the sink.
fn Search.find_path(edit self, network: Network, source: u32, sink: u32) -> Bool {
  proved require network.can_be_searched(source, sink)
  proved require @has_fair_potentials(network, source, sink) and @lists_seen()
  claim never panics
  claim terminates
  claim @has_fair_potentials(network, source, sink) and @lists_seen()
  claim if result { @has_found(network, source, sink) } else { @is_stuck(network, source, sink) }

  @reset()
  @offer(source, 0, 0, proof_only(0))
  spec var frontier = 0
  while not @queue.is_empty() {
    decreases (@labels.size - @settled_count(), @queue.size)
    invariant @has_fair_potentials(network, source, sink) and @lists_seen() and @has_queue()
    invariant @is_divided_at(frontier) and @label(sink).state != :settled
    invariant @has_paths(network, source, @settled_count())
    invariant every arc in network.arcs {
      if @label(arc.from).state == :settled { @has_tried(arc, network.penalty) }
    }

    vertex = @settle_nearest() else continue
    spec frontier = @labels[vertex].distance
    if vertex == sink {
      @update_potentials(network, source, sink)
      return true
    }

    @try_arcs(network, vertex, proof_only(source), proof_only(sink))
  }

  false
}

// Forgets the last round's paths.
fn Search.reset(edit self) {
  proved require @lists_seen()
  claim never panics
  claim terminates
  claim have_same_potentials(@labels, old @labels) and @seen.size == 0 and @queue.size == 0
  claim every label in @labels { label.state == :unseen }

  for vertex in @seen { @labels[vertex].state = :unseen }
  @seen.clear()
  @queue.clear()
}

// Takes the first item off the queue, and settles its vertex. It returns none if that was already
// settled by a shorter path.
inline fn Search.settle_nearest(edit self) -> u32? {
  proved require @has_queue() and @queue.size > 0
  claim never panics
  claim terminates
  claim @has_queue() and @queue.size < old @queue.size and @seen == old @seen
  claim if result is none { identical(@labels, old @labels) }
  claim if result is some(vertex) {
    (old self).label(vertex).state == :queued
      and identical(@labels, (old @labels).with_item_at(vertex, Label {
        ..(old self).label(vertex),
        state: :settled,
      }))
      and every label in old @labels {
        if label.state == :queued { @label(vertex).distance <= label.distance }
      }
  }

  Queued { vertex, .. } = try @queue.pop(is_nearer)
  if @labels[vertex].state == :settled { return none }
  @labels[vertex].state = :settled
  vertex
}

// Offers a path along each open arc that leaves a vertex which has just been settled.
inline fn Search.try_arcs(
  edit self,
  network: Network,
  vertex: u32,
  source: ProofOnly<u32>,
  sink: ProofOnly<u32>,
) {
  spec before = old self
  spec here = before.label(vertex)
  proved require network.can_be_searched(source, sink)
  proved require @has_fair_potentials(network, source, sink) and @lists_seen() and @has_queue()
  proved require here.state == :settled and @is_divided_at(here.distance)
  proved require here.depth < @settled_count() and @has_paths(network, source, @settled_count())
  claim never panics
  claim terminates
  claim @lists_seen() and @has_queue() and @is_divided_at(here.distance)
  claim @settled_count() == before.settled_count() and @has_paths(network, source, @settled_count())
  claim @only_improves(before)
  claim every arc in network.arcs {
    if arc.from == vertex { @has_tried(arc, network.penalty) }
  }

  base = @labels[vertex].distance + @labels[vertex].potential
  for index in network.starts[vertex]..network.starts[vertex + 1] {
    invariant @lists_seen() and @has_queue() and @is_divided_at(here.distance)
    invariant @only_improves(before) and @settled_count() == before.settled_count()
    invariant @has_paths(network, source, before.settled_count())
    invariant every done in Int(network.starts[vertex])..Int(index) {
      @has_tried(network.arcs[done], network.penalty)
    }

    arc = network.arcs[index]
    price = arc.price(network.penalty) else continue
    prove arc.from == vertex and @length(arc, network.penalty) >= 0
    @offer(arc.to, base + price - @labels[arc.to].potential, index, proof_only(here.depth + 1))
  }
}

// Keeps a path to the vertex if it's the best so far.
inline fn Search.offer(
  edit self,
  vertex: u32,
  distance: i128,
  last_arc: u32,
  depth: ProofOnly<Int>,
) {
  spec before = (old self).label(vertex)
  proved require vertex < @labels.size and @lists_seen() and @has_queue()
  claim never panics
  claim terminates
  claim @lists_seen() and @has_queue()
  claim if before.state != :unseen and before.distance <= distance {
    identical(@labels, old @labels)
  } else {
    identical(@labels, (old @labels).with_item_at(vertex, Label {
      ..before,
      distance,
      last_arc,
      state: :queued,
      depth,
      place: @label(vertex).place,
    }))
  }

  edit label = @labels[vertex]
  if label.state == :unseen {
    label.place = proof_only(@seen.size)
    @seen.push(vertex)
  } else if label.distance <= distance {
    return
  }

  label = Label { ..label, distance, last_arc, state: :queued, depth }
  @queue.push(Queued { distance, vertex }, is_nearer)
}

// The textbook adds each vertex's distance to its potential. A round stops at the sink, so a vertex
// that isn't settled counts as being as far as that. Only differences matter, so taking the sink's
// distance off every potential leaves just the settled vertices to change.
fn Search.update_potentials(edit self, network: Network, source: u32, sink: u32) {
  proved require network.can_be_searched(source, sink)
  proved require @has_fair_potentials(network, source, sink) and @lists_seen()
  proved require @label(sink).state == :settled and @is_divided_at(@label(sink).distance)
  proved require @has_paths(network, source, max_vertices)
  proved require every arc in network.arcs {
    if @label(arc.from).state == :settled and arc.from != sink { @has_tried(arc, network.penalty) }
  }

  claim never panics
  claim terminates
  claim @has_fair_potentials(network, source, sink) and @lists_seen()
  claim @has_found(network, source, sink)

  sink_distance = @labels[sink].distance
  for done, vertex in @seen {
    invariant every other, label in @labels {
      before = (old @labels)[other]
      is_moved = before.state == :settled and before.place < done
      identical(Label { ..label, potential: before.potential }, before)
        and label.potential
          == before.potential + if is_moved { before.distance - sink_distance } else { 0 }
    }

    edit label = @labels[vertex]
    if label.state == :settled { label.potential += label.distance - sink_distance }
  }
}

// The arcs of the path that the last round found, from the sink back to the source.
fn Search.path(self, network: Network, source: u32, sink: u32) -> List<u32> {
  proved require network.can_be_searched(source, sink) and @labels.size == network.vertex_count()
  proved require @has_found(network, source, sink)
  claim never panics
  claim terminates
  claim @is_path(network, result, source, sink)

  var arcs = List<u32>(), vertex = sink
  while vertex != source {
    decreases @label(vertex).depth
    invariant @is_path(network, arcs, vertex, sink) and @label(vertex).state == :settled

    arc = @labels[vertex].last_arc
    arcs.push(arc)
    vertex = network.arcs[network.arcs[arc].twin].to
  }

  arcs
}
