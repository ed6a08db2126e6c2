// Runs each call on large graphs whose answers are known, and prints how long it took. It fails
// if one takes far too long.

import backup_routes {
  Edge, Graph, Part, Plan, Request, Separation, independent, least_shared, replan_independent,
  replan_least_shared,
}
import random
import /tests/helpers { lane_edges, lane_routes, path_through, plan_in }

const side = 700
const chain_length = 300_000

// Each call takes about a second, so this leaves room for a slow machine. Work that grows with the
// square of a route's length takes over a minute.
const time_limit = 20s

// A repair takes about twice as long as a fresh plan, and this leaves room for a noisy machine.
// Trying each subset of eight routes takes over a hundred times as long.
const most_times_fresh = 6

// A square grid with costs from 1 to 1000. Its corners have two edges each.
fn grid(width: Int) -> Graph {
  var rng = random.new(1), edges = List<Edge>()
  for node in 0..width * width {
    if node % width < width - 1 {
      edges.push(Edge.two_way(node, node + 1, 1 + rng.below(1000)))
    }

    if node / width < width - 1 {
      edges.push(Edge.two_way(node, node + width, 1 + rng.below(1000)))
    }
  }

  Graph.new(width * width, edges)
}

// Each node has two edges to the next, which cost 1 and 2.
fn chain() -> Graph {
  var edges = List<Edge>()
  for node in 0..chain_length {
    edges.extend([Edge.two_way(node, node + 1, 1), Edge.two_way(node, node + 1, 2)])
  }

  Graph.new(chain_length + 1, edges)
}

// A grid, and two more nodes, each with ten edges to one of its sides.
fn terminals(width: Int) -> Graph {
  (west, east) = (width * width, width * width + 1)
  var edges = copy grid(width).edges
  for row in 0..width by width / 10 {
    edges.extend([
      Edge.two_way(west, row * width, 1),
      Edge.two_way(east, row * width + width - 1, 1),
    ])
  }

  Graph.new(width * width + 2, edges)
}

data WrongAnswer { name: Text }
data TooSlow { name: Text, took: Duration }

fn time_of<E>(name: Str, is_right: fn() -> Bool fails E) -> Duration {
  start = Clock.monotonic()
  if not is_right() { fail WrongAnswer { name } }
  took = Clock.monotonic() - start
  Console.print("{name}: {took}")
  if took > time_limit { fail TooSlow { name, took } }
  took
}

fn timed<E>(name: Str, is_right: fn() -> Bool fails E) { _ = time_of(name, is_right) }

fn timed_against<E>(fresh: Duration, name: Str, is_right: fn() -> Bool fails E) {
  took = time_of(name, is_right)
  if took > fresh * most_times_fresh { fail TooSlow { name, took } }
}

// Eight routes are in service, and then one of them loses a node.
fn time_repairs(width: Int) {
  graph = terminals(width)
  eight = Request { from: width * width, to: width * width + 1, count: 8, separation: :nodes }
  :routes(before) = independent(graph, eight) else fail WrongAnswer { name: "8 routes" }
  in_service = before.map(route => route.edges)
  outage: List<Part> = [:node(before[0].nodes[width / 2])]

  fresh = time_of("terminals, 8 afresh", () => replan_independent(graph, eight, outage) is :plan(_))
  timed_against(fresh, "terminals, 8 repaired", () => {
    replan_independent(graph, eight, outage, in_service) is :plan(plan)
      and plan.fates[0] == :broken(outage)
      and plan.new_routes.size == 1
  })

  // The dearest route is the active one here.
  dearest_first = in_service.reversed()
  timed_against(fresh, "terminals, 8 repaired around an active route", () => {
    replan_independent(graph, eight, outage, dearest_first, first_is_active: true) is :plan(plan)
      and plan.fates[0] is :kept(_)
      and plan.new_routes.size == 1
  })

  eleven = Request { ..eight, count: 11 }
  timed_against(fresh, "terminals, 11 refused with 8 in service", () => {
    replan_independent(graph, eleven, outage, in_service) is :bottleneck(parts) and parts.size == 10
  })

  timed_against(fresh, "terminals, 11 refused with an active route", () => {
    replan_independent(graph, eleven, outage, dearest_first, first_is_active: true)
        is :bottleneck(parts)
      and parts.size == 10
  })

  // These are part of a best answer, so they can all be kept.
  crowd = least_shared(graph, eleven) else fail WrongAnswer { name: "11 routes" }
  most_of_crowd = crowd.routes[3..].map(route => route.edges)
  timed_against(fresh, "terminals, 11 shared with 8 kept", () => {
    plan = replan_least_shared(graph, eleven, [], most_of_crowd) else return false
    plan.overlap == 4 and plan.new_routes.size == 3
  })

  timed_against(fresh, "terminals, 11 shared with 8 kept, one of them active", () => {
    plan =
      replan_least_shared(graph, eleven, [], most_of_crowd, first_is_active: true) else return false
    plan.overlap == 4 and plan.new_routes.size == 3
  })

  // Each of the 70 choices makes up the count, so none needs a search.
  timed("terminals, 4 kept of 8", () => {
    replan_independent(graph, Request { ..eight, count: 4 }, [], in_service) is :plan(plan)
      and plan.routes == before[..4]
  })
}

// The first route in service blocks seven short ones, so its six standbys cross the grid. They can
// all stay, and searching for them again would take about ten times as long as a fresh plan.
fn time_far_standbys(width: Int) {
  (west, east, first_stop) = (width * width, width * width + 1, width * width + 2)
  var edges = copy terminals(width).edges, active = List<Int>()
  for stop in first_stop..first_stop + 7 {
    active.push(edges.size)
    edges.push(Edge.two_way(if stop == first_stop { west } else { stop - 1 }, stop, 1))
    edges.extend([Edge.two_way(west, stop, 1), Edge.two_way(stop, east, 1)])
  }

  active.push(edges.size - 1)
  graph = Graph.new(first_stop + 7, edges)
  seven = Request { from: west, to: east, count: 7, separation: :nodes }
  :plan(before) = replan_independent(graph, seven, [], [active], first_is_active: true)
    else fail WrongAnswer { name: "far standbys" }
  in_service = before.routes.map(route => route.edges)

  fresh = time_of("far standbys, afresh", () => replan_independent(graph, seven) is :plan(_))
  timed_against(fresh, "far standbys, all kept with an active route", () => {
    replan_independent(graph, seven, [], in_service, first_is_active: true) is :plan(plan)
      and plan.routes == before.routes
  })
}

// The first lane's middle node is on one spare path, and the other seven's are all on another. A
// grid hangs off the start, for size.
fn crossed(width: Int) -> Graph {
  var edges = lane_edges()
  edges.extend(path_through([0, 30, 1]))
  edges.extend(path_through([0, 31, 32, 33, 34, 35, 36, 37, 1]))
  edges.extend(path_through([0, 40]))
  for edge in grid(width).edges {
    edges.push(Edge { ..edge, from: 40 + edge.from, to: 40 + edge.to })
  }

  Graph.new(40 + width * width, edges)
}

// The least of three times, since these calls are too short for one to be trusted. Each call has to
// keep just the listings in `kept`, and share nothing.
fn time_to_keep<E>(name: Str, kept: [Int], cost: Int, replan: fn() -> Plan? fails E) -> Duration {
  var least = time_limit
  for _ in 0..3 {
    least = min(least, time_of(name, () => {
      plan = replan() else return false
      plan.overlap == 0
        and plan.routes.sum(route => route.cost) == cost
        and plan.fates.map(fate => fate is :given_up) == List.filled_by(8, at => not kept.has(at))
    }))
  }

  least
}

// Giving up routes that can't be kept at all shouldn't take much longer than giving up one.
fn time_hopeless_routes<E>(name: Str, replan: fn(Request, [List<Int>], Bool) -> Plan? fails E) {
  in_service = lane_routes()
  nine = Request { from: 0, to: 1, count: 9, separation: :nodes }
  yardstick = time_to_keep("{name}, 1 given up", [1, 2, 3, 4, 5, 6, 7], 37, () => {
    replan(nine, in_service, false)
  })

  active = time_to_keep("{name}, 7 given up", [0], 61, () => replan(nine, in_service, true))
  nothing = time_to_keep("{name}, 8 given up", [], 66, () => {
    replan(Request { ..nine, count: 10 }, in_service, false)
  })

  took = max(active, nothing)
  if took > yardstick * 4 { fail TooSlow { name, took } }
}

fn time_crossed() {
  graph = crossed(224)
  if graph.edges.size != 99_955 { fail WrongAnswer { name: "the crossed graph" } }

  time_hopeless_routes("crossed, independent", (request, in_service, first_is_active) => {
    plan_in(replan_independent(graph, request, [], in_service, first_is_active))
  })

  time_hopeless_routes("crossed, shared", (request, in_service, first_is_active) => {
    replan_least_shared(graph, request, [], in_service, first_is_active)
  })
}

fn main() {
  square = grid(side)
  for separation in Separation.all {
    pair = Request { from: 0, to: side * side - 1, count: 2, separation }
    timed("grid by {separation.name}, 2 routes", () => independent(square, pair) is :routes([_, _]))
    timed("grid by {separation.name}, 3 refused", () => {
      independent(square, Request { ..pair, count: 3 }) is :bottleneck([_, _])
    })

    // The third route shares an edge at each corner, and the node that's beyond it.
    timed("grid by {separation.name}, 3 shared", () => {
      answer = least_shared(square, Request { ..pair, count: 3 }) else return false
      answer.overlap == if separation == :edges { 2 } else { 4 }
    })
  }

  // A round for each of these routes would search the whole grid, and take hours.
  timed("grid by edges, 100,000 shared across a corner", () => {
    crowd = Request { from: 0, to: 2 * side + 2, count: 100_000, separation: :edges }
    least_shared(square, crowd)?.routes.size == 100_000
  })

  line = chain()
  along = Request { from: 0, to: chain_length, count: 2, separation: :edges }
  timed("chain by edges, 2 routes", () => {
    independent(line, along) is :routes([a, b]) and a.cost + b.cost == 3 * chain_length
  })

  timed("chain by edges, 3 refused", () => {
    independent(line, Request { ..along, count: 3 }) is :bottleneck([_, _])
  })

  timed("chain by nodes, 2 shared", () => {
    answer = least_shared(line, Request { ..along, separation: :nodes }) else return false
    answer.shared.size == chain_length - 1
  })

  // The ends are neighbors, so all but a few of the routes take the edge between them.
  timed("grid by edges, 100,000 shared", () => {
    crowd = Request { from: 0, to: 1, count: 100_000, separation: :edges }
    least_shared(square, crowd)?.overlap == 99_998
  })

  // The route in service takes every cheap edge, and a hundredth of the dear ones are down.
  timed("chain by edges, 2 shared around an outage, with 1 kept", () => {
    cheap = List.filled_by(chain_length, node => 2 * node)
    outage = List.filled_by(chain_length / 100, at => Part.edge(200 * at + 1))
    plan = replan_least_shared(line, along, outage, [cheap]) else return false
    plan.fates == [:kept(0)] and plan.shared.size == outage.size
  })

  // These take some hundred searches between them, so their grid is a quarter of the size.
  time_repairs(side / 2)
  time_far_standbys(side)
  time_crossed()
}
