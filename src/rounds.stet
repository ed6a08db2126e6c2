// One round of Dijkstra's algorithm, which finds the next path.

part of flows

type State = unseen | queued | settled

// Only `potential` carries over from one round to the next. The others describe the best path found
// to the vertex, unless it's unseen. `depth` counts that path's arcs, and `place` is the vertex's
// index in `seen`.
data Label {
  potential: i128 = 0,
  distance: i128 = 0,
  last_arc: u32 = 0,
  state: State = :unseen,
  depth: ProofOnly<Int> = proof_only(0),
  place: ProofOnly<Int> = proof_only(0),
}

data Queued { distance: i128, vertex: u32 }

fn is_nearer(a: Queued, b: Queued) -> Bool { a.distance < b.distance }

// `seen` lists the vertices that the last round touched, so that a round takes no time for the
// rest.
type Search { labels: List<Label>, seen: List<u32>, queue: Heap<Queued> }

fn Search.new(vertex_count: Size) -> Search {
  Search { labels: List.filled(vertex_count, Label {}), seen: [], queue: Heap() }
}

// Runs one round, and says whether it reached the sink.
fn Search.find_path(edit self, network: Network, source: u32, sink: u32) -> Bool {
  proved require network.can_be_searched(source, sink)
  proved require @has_fair_potentials(network, source, sink) and @lists_seen()
  claim never panics
  claim terminates
  claim @has_fair_potentials(network, source, sink) and @lists_seen()
  claim if result { @has_found(network, source, sink) } else { @is_stuck(network, source, sink) }

  @reset()
  @offer(source, 0, 0, proof_only(0))
  spec var frontier = 0
  while not @queue.is_empty() {
    decreases (@labels.size - @settled_count(), @queue.size)
    invariant @has_fair_potentials(network, source, sink) and @lists_seen() and @has_queue()
    invariant @is_divided_at(frontier) and @label(sink).state != :settled
    invariant @has_paths(network, source, @settled_count())
    invariant every arc in network.arcs {
      if @label(arc.from).state == :settled { @has_tried(arc, network.penalty) }
    }

    vertex = @settle_nearest() else continue
    spec frontier = @labels[vertex].distance
    if vertex == sink {
      @update_potentials(network, source, sink)
      return true
    }

    @try_arcs(network, vertex, proof_only(source), proof_only(sink))
  }

  false
}

// Forgets the last round's paths.
fn Search.reset(edit self) {
  proved require @lists_seen()
  claim never panics
  claim terminates
  claim have_same_potentials(@labels, old @labels) and @seen.size == 0 and @queue.size == 0
  claim every label in @labels { label.state == :unseen }

  for vertex in @seen { @labels[vertex].state = :unseen }
  @seen.clear()
  @queue.clear()
}

// Takes the first item off the queue, and settles its vertex. It returns none if that was already
// settled by a shorter path.
inline fn Search.settle_nearest(edit self) -> u32? {
  proved require @has_queue() and @queue.size > 0
  claim never panics
  claim terminates
  claim @has_queue() and @queue.size < old @queue.size and @seen == old @seen
  claim if result is none { identical(@labels, old @labels) }
  claim if result is some(vertex) {
    (old self).label(vertex).state == :queued
      and identical(@labels, (old @labels).with_item_at(vertex, Label {
        ..(old self).label(vertex),
        state: :settled,
      }))
      and every label in old @labels {
        if label.state == :queued { @label(vertex).distance <= label.distance }
      }
  }

  Queued { vertex, .. } = try @queue.pop(is_nearer)
  if @labels[vertex].state == :settled { return none }
  @labels[vertex].state = :settled
  vertex
}

// Offers a path along each open arc that leaves a vertex which has just been settled.
inline fn Search.try_arcs(
  edit self,
  network: Network,
  vertex: u32,
  source: ProofOnly<u32>,
  sink: ProofOnly<u32>,
) {
  spec before = old self
  spec here = before.label(vertex)
  proved require network.can_be_searched(source, sink)
  proved require @has_fair_potentials(network, source, sink) and @lists_seen() and @has_queue()
  proved require here.state == :settled and @is_divided_at(here.distance)
  proved require here.depth < @settled_count() and @has_paths(network, source, @settled_count())
  claim never panics
  claim terminates
  claim @lists_seen() and @has_queue() and @is_divided_at(here.distance)
  claim @settled_count() == before.settled_count() and @has_paths(network, source, @settled_count())
  claim @only_improves(before)
  claim every arc in network.arcs {
    if arc.from == vertex { @has_tried(arc, network.penalty) }
  }

  base = @labels[vertex].distance + @labels[vertex].potential
  for index in network.starts[vertex]..network.starts[vertex + 1] {
    invariant @lists_seen() and @has_queue() and @is_divided_at(here.distance)
    invariant @only_improves(before) and @settled_count() == before.settled_count()
    invariant @has_paths(network, source, before.settled_count())
    invariant every done in Int(network.starts[vertex])..Int(index) {
      @has_tried(network.arcs[done], network.penalty)
    }

    arc = network.arcs[index]
    price = arc.price(network.penalty) else continue
    prove arc.from == vertex and @length(arc, network.penalty) >= 0
    @offer(arc.to, base + price - @labels[arc.to].potential, index, proof_only(here.depth + 1))
  }
}

// Keeps a path to the vertex if it's the best so far.
inline fn Search.offer(
  edit self,
  vertex: u32,
  distance: i128,
  last_arc: u32,
  depth: ProofOnly<Int>,
) {
  spec before = (old self).label(vertex)
  proved require vertex < @labels.size and @lists_seen() and @has_queue()
  claim never panics
  claim terminates
  claim @lists_seen() and @has_queue()
  claim if before.state != :unseen and before.distance <= distance {
    identical(@labels, old @labels)
  } else {
    identical(@labels, (old @labels).with_item_at(vertex, Label {
      ..before,
      distance,
      last_arc,
      state: :queued,
      depth,
      place: @label(vertex).place,
    }))
  }

  edit label = @labels[vertex]
  if label.state == :unseen {
    label.place = proof_only(@seen.size)
    @seen.push(vertex)
  } else if label.distance <= distance {
    return
  }

  label = Label { ..label, distance, last_arc, state: :queued, depth }
  @queue.push(Queued { distance, vertex }, is_nearer)
}

// The textbook adds each vertex's distance to its potential. A round stops at the sink, so a vertex
// that isn't settled counts as being as far as that. Only differences matter, so taking the sink's
// distance off every potential leaves just the settled vertices to change.
fn Search.update_potentials(edit self, network: Network, source: u32, sink: u32) {
  proved require network.can_be_searched(source, sink)
  proved require @has_fair_potentials(network, source, sink) and @lists_seen()
  proved require @label(sink).state == :settled and @is_divided_at(@label(sink).distance)
  proved require @has_paths(network, source, max_vertices)
  proved require every arc in network.arcs {
    if @label(arc.from).state == :settled and arc.from != sink { @has_tried(arc, network.penalty) }
  }

  claim never panics
  claim terminates
  claim @has_fair_potentials(network, source, sink) and @lists_seen()
  claim @has_found(network, source, sink)

  sink_distance = @labels[sink].distance
  for done, vertex in @seen {
    invariant every other, label in @labels {
      before = (old @labels)[other]
      is_moved = before.state == :settled and before.place < done
      identical(Label { ..label, potential: before.potential }, before)
        and label.potential
          == before.potential + if is_moved { before.distance - sink_distance } else { 0 }
    }

    edit label = @labels[vertex]
    if label.state == :settled { label.potential += label.distance - sink_distance }
  }
}

// The arcs of the path that the last round found, from the sink back to the source.
fn Search.path(self, network: Network, source: u32, sink: u32) -> List<u32> {
  proved require network.can_be_searched(source, sink) and @labels.size == network.vertex_count()
  proved require @has_found(network, source, sink)
  claim never panics
  claim terminates
  claim @is_path(network, result, source, sink)

  var arcs = List<u32>(), vertex = sink
  while vertex != source {
    decreases @label(vertex).depth
    invariant @is_path(network, arcs, vertex, sink) and @label(vertex).state == :settled

    arc = @labels[vertex].last_arc
    arcs.push(arc)
    vertex = network.arcs[network.arcs[arc].twin].to
  }

  arcs
}
