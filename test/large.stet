// Runs each call on large graphs whose answers are known, and prints how long it took. It fails
// if one takes far too long.

import backup_routes { Edge, Graph, Request, Separation, independent, least_shared }
import random

const side = 700
const chain_length = 300_000

// Each call takes about a second, so this leaves room for a slow machine. Work that grows with the
// square of a route's length takes over a minute.
const time_limit = 20s

// A square grid with costs from 1 to 1000. Its corners have two edges each.
fn grid() -> Graph {
  var rng = random.new(1), edges = List<Edge>()
  for node in 0..side * side {
    if node % side < side - 1 {
      edges.push(Edge.two_way(node, node + 1, 1 + rng.below(1000)))
    }

    if node / side < side - 1 {
      edges.push(Edge.two_way(node, node + side, 1 + rng.below(1000)))
    }
  }

  Graph.new(side * side, edges)
}

// Each node has two edges to the next, which cost 1 and 2.
fn chain() -> Graph {
  var edges = List<Edge>()
  for node in 0..chain_length {
    edges.extend([Edge.two_way(node, node + 1, 1), Edge.two_way(node, node + 1, 2)])
  }

  Graph.new(chain_length + 1, edges)
}

data WrongAnswer { name: Text }
data TooSlow { name: Text, took: Duration }

fn timed<E>(name: Str, is_right: fn() -> Bool fails E) {
  start = Clock.monotonic()
  if not is_right() { fail WrongAnswer { name } }
  took = Clock.monotonic() - start
  Console.print("{name}: {took}")
  if took > time_limit { fail TooSlow { name, took } }
}

fn main() {
  square = grid()
  for separation in Separation.all {
    pair = Request { from: 0, to: side * side - 1, count: 2, separation }
    timed("grid by {separation.name}, 2 routes", () => independent(square, pair) is :routes([_, _]))
    timed("grid by {separation.name}, 3 refused", () => {
      independent(square, Request { ..pair, count: 3 }) is :bottleneck([_, _])
    })

    // The third route shares an edge at each corner, and the node that's beyond it.
    timed("grid by {separation.name}, 3 shared", () => {
      answer = least_shared(square, Request { ..pair, count: 3 }) else return false
      answer.overlap == if separation == :edges { 2 } else { 4 }
    })
  }

  // A round for each of these routes would search the whole grid, and take hours.
  timed("grid by edges, 100,000 shared across a corner", () => {
    crowd = Request { from: 0, to: 2 * side + 2, count: 100_000, separation: :edges }
    least_shared(square, crowd)?.routes.size == 100_000
  })

  line = chain()
  along = Request { from: 0, to: chain_length, count: 2, separation: :edges }
  timed("chain by edges, 2 routes", () => {
    independent(line, along) is :routes([a, b]) and a.cost + b.cost == 3 * chain_length
  })

  timed("chain by edges, 3 refused", () => {
    independent(line, Request { ..along, count: 3 }) is :bottleneck([_, _])
  })

  timed("chain by nodes, 2 shared", () => {
    answer = least_shared(line, Request { ..along, separation: :nodes }) else return false
    answer.shared.size == chain_length - 1
  })

  // The ends are neighbors, so all but a few of the routes take the edge between them.
  timed("grid by edges, 100,000 shared", () => {
    crowd = Request { from: 0, to: 1, count: 100_000, separation: :edges }
    least_shared(square, crowd)?.overlap == 99_998
  })
}
