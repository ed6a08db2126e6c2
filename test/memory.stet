// Checks that calls stay within the memory that README.md allows, and reads the figures from there.
//
// A process's peak never falls, so the cases go from the smallest allowance to the largest.

import backup_routes {
  Edge, Graph, Part, Request, Route, Separation, independent, least_shared, replan_independent,
  replan_least_shared,
}
import io
import unix { Process }

data WrongAnswer { name: Text }
data TooMuchMemory { name: Text, peak: Int, allowed: Int }

// The number that README.md has just before these words. It allows nothing that it doesn't name.
fn documented(words: Str) -> Int {
  readme = io.read_text("README.md")
  (before, after) = readme.cut_text(" {words}")
  if after is none { return 0 }
  before.words().last()?.to_int() else panic("README.md gives a number for {words}")
}

// `routes` has the number of edges in each route that's in service or in the plan.
fn check_peak(name: Str, graph: Graph, routes: [Int], parts_down: Int = 0) {
  allowed = graph.node_count * documented("bytes for every node")
    + graph.edges.size * documented("bytes for every edge")
    + parts_down * documented("bytes for every part in the outage")
    + routes.size * documented("bytes for every route")
    + routes.sum() * documented("bytes for every step")
  :ok(_, _, peak) = Process.resource_usage() else panic("the system reports the peak")
  Console.print("{name}: {peak / 1_000_000} MB of {allowed / 1_000_000}")
  if peak > allowed { fail TooMuchMemory { name, peak, allowed } }
}

// Edges at cost 1 lead from node 0 to the last, through every node whose number divides by `gap`.
fn chain(last: Int, gap: Int) -> List<Edge> {
  List.filled_by(last / gap, at => Edge.two_way(at * gap, (at + 1) * gap, 1))
}

fn cost_of(routes: [Route]) -> Int { routes.sum(route => route.cost) }

// Makes each of the four calls with each separation, from node 0 to the last.
fn check_calls(name: Str, graph: Graph, count: Int, in_service: [List<Int>], outage: [Part] = []) {
  var planned = List<Int>()
  for separation in Separation.all {
    request = Request { from: 0, to: graph.node_count - 1, count, separation }
    _ = independent(graph, request)
    _ = least_shared(graph, request)
    _ = replan_independent(graph, request, outage, in_service, first_is_active: true)
    plan = replan_least_shared(graph, request, outage, in_service, first_is_active: true)
      else fail WrongAnswer { name }
    planned = plan.routes.map(route => route.edges.size)
  }

  check_peak(name, graph, planned + in_service.map(edges => edges.size), outage.size)
}

// Most of the nodes have no edges, but the search touches memory all among them.
fn check_gaps(gap: Int, cost: Int) {
  (name, last) = ("a chain through every {gap}th node", 10_000_000)
  graph = Graph.new(last + 1, chain(last, gap) + [Edge.two_way(0, last, 10_000)])
  pair = Request { from: 0, to: last, count: 2, separation: :nodes }
  :routes(routes) = independent(graph, pair) else fail WrongAnswer { name }
  :plan(plan) = replan_independent(graph, pair, [], [[last / gap]]) else fail WrongAnswer { name }
  if cost_of(routes) != cost or cost_of(plan.routes) != cost or plan.fates[0] is not :kept(_) {
    fail WrongAnswer { name }
  }

  check_peak(name, graph, routes.map(route => route.edges.size) + [1])
}

// Each case is mostly one of the things that README.md counts. A list that has just doubled has the
// most room to spare, so the sizes are just over a power of 2.
fn main() {
  size = (1 << 18) + 10

  // Each edge is cheaper than the last, whichever way the search goes through them.
  for step in [1, -1] {
    parallel = List.filled_by(size, at => Edge.two_way(0, 1, size + step * at))
    check_calls("parallel edges", Graph.new(2, parallel), 3, [[0], [0], [1]])
  }

  // The search has every node in its queue at once.
  spokes = List.filled_by(size, at => Edge.two_way(0, at + 1, 1))
  check_calls("a star", Graph.new(size + 1, spokes), 2, [[size - 1]])

  check_calls("a high count", Graph.new(2, chain(1, 1)), size, [[0], [0]])

  long = List.filled_by(size / 4, at => at)
  check_calls("long routes", Graph.new(long.size + 1, chain(long.size, 1)), 9, List.filled(8, long))

  // The gaps are so narrow that the search touches every page of what it keeps for the nodes.
  last = 4 * size
  check_calls("narrow gaps", Graph.new(last + 1, chain(last, 8)), 1, [])

  all_down = List.filled_by(last - 1, at => Part.node(at + 1))
  check_calls("an outage", Graph.new(last + 1, chain(last, last)), 1, [[0]], all_down)

  check_gaps(10_000, 11_000)
  check_gaps(100, 110_000)
}
