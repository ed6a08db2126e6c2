// Checks that calls stay within the memory that README.md allows, and reads the figures from there.
//
// A process's peak never falls, so the cases go from the smallest allowance to the largest.

import backup_routes { Edge, Graph, Request, Route, independent, replan_independent }
import io
import unix { Process }

data WrongAnswer { name: Text }
data TooMuchMemory { name: Text, peak: Int, allowed: Int }

// The number that README.md has just before these words. It allows nothing that it doesn't name.
fn documented(words: Str) -> Int {
  readme = io.read_text("README.md")
  (before, after) = readme.cut_text(" {words}")
  if after is none { return 0 }
  before.words().last()?.to_int() else panic("README.md gives a number for {words}")
}

fn check_peak(name: Str, graph: Graph) {
  allowed = graph.node_count * documented("bytes for every node")
  :ok(_, _, peak) = Process.resource_usage() else panic("the system reports the peak")
  Console.print("{name}: {peak / 1_000_000} MB of {allowed / 1_000_000}")
  if peak > allowed { fail TooMuchMemory { name, peak, allowed } }
}

// Edges at cost 1 lead from node 0 to the last, through every node whose number divides by `gap`.
fn chain(last: Int, gap: Int) -> List<Edge> {
  List.filled_by(last / gap, at => Edge.two_way(at * gap, (at + 1) * gap, 1))
}

fn cost_of(routes: [Route]) -> Int { routes.sum(route => route.cost) }

// Most of the nodes have no edges, but the search touches memory all among them.
fn check_gaps(gap: Int, cost: Int) {
  (name, last) = ("a chain through every {gap}th node", 10_000_000)
  graph = Graph.new(last + 1, chain(last, gap) + [Edge.two_way(0, last, 10_000)])
  pair = Request { from: 0, to: last, count: 2, separation: :nodes }
  :routes(routes) = independent(graph, pair) else fail WrongAnswer { name }
  :plan(plan) = replan_independent(graph, pair, [], [[last / gap]]) else fail WrongAnswer { name }
  if cost_of(routes) != cost or cost_of(plan.routes) != cost or plan.fates[0] is not :kept(_) {
    fail WrongAnswer { name }
  }

  check_peak(name, graph)
}

fn main() {
  check_gaps(10_000, 11_000)
  check_gaps(100, 110_000)
}
