// Runs each call on large graphs whose answers are known, and prints how long it took. It fails
// if one takes far too long.

import backup_routes {
  Edge, Graph, Part, Plan, Request, Separation, independent, least_shared, replan_independent,
  replan_least_shared,
}
import random
import ../tests/helpers { lane_edges, lane_routes, path_through, plan_in }

const side = 700
const chain_length = 300_000

// Each call takes about a second, so this leaves room for a slow machine. Work that grows with the
// square of a route's length takes over a minute.
const time_limit = 20s

// A repair takes about twice as long as a fresh plan, and this leaves room for a noisy machine.
// Trying each subset of eight routes takes over a hundred times as long.
const most_times_fresh = 6

// A square grid with costs from 1 to 1000. Its corners have two edges each.
fn grid(width: Int) -> Graph {
  var rng = random.new(1), edges = List<Edge>()
  for node in 0..width * width {
    if node % width < width - 1 {
      edges.push(Edge.two_way(node, node + 1, 1 + rng.below(1000)))
    }

    if node / width < width - 1 {
      edges.push(Edge.two_way(node, node + width, 1 + rng.below(1000)))
    }
  }

  Graph.new(width * width, edges)
}

// Each node has two edges to the next, which cost 1 and 2.
fn chain() -> Graph {
  var edges = List<Edge>()
  for node in 0..chain_length {
    edges.extend([Edge.two_way(node, node + 1, 1), Edge.two_way(node, node + 1, 2)])
  }

  Graph.new(chain_length + 1, edges)
}

// A grid, and two more nodes, each with ten edges to one of its sides.
fn terminals(width: Int) -> Graph {
  (west, east) = (width * width, width * width + 1)
  var edges = copy grid(width).edges
  for row in 0..width by width / 10 {
    edges.extend([
      Edge.two_way(west, row * width, 1),
      Edge.two_way(east, row * width + width - 1, 1),
    ])
  }

  Graph.new(width * width + 2, edges)
}

data WrongAnswer { name: Text }
data TooSlow { name: Text, took: Duration }

// Returns the least time that the call takes in so many tries. Each try has to give the right
// answer within `time_limit`.
fn time_of<E>(name: Str, is_right: fn() -> Bool fails E, tries: Int = 1) -> Duration {
  var least = time_limit
  for _ in 0..tries {
    start = Clock.monotonic()
    if not is_right() { fail WrongAnswer { name } }
    took = Clock.monotonic() - start
    Console.print("{name}: {took}")
    if took > time_limit { fail TooSlow { name, took } }
    least = min(least, took)
  }

  least
}

fn check_time<E>(name: Str, limit: Duration, is_right: fn() -> Bool fails E, tries: Int = 1) {
  took = time_of(name, is_right, tries)
  if took > limit { fail TooSlow { name, took } }
}

// Eight routes are in service, and then one of them loses a node.
fn time_repairs(width: Int) {
  graph = terminals(width)
  eight = Request { from: width * width, to: width * width + 1, count: 8, separation: :nodes }
  :routes(before) = independent(graph, eight) else fail WrongAnswer { name: "8 routes" }
  in_service = before.map(route => route.edges)
  outage: List<Part> = [:node(before[0].nodes[width / 2])]

  fresh = time_of("terminals, 8 afresh", () => replan_independent(graph, eight, outage) is :plan(_))
  limit = fresh * most_times_fresh
  check_time("terminals, 8 repaired", limit, () => {
    replan_independent(graph, eight, outage, in_service) is :plan(plan)
      and plan.fates[0] == :broken(outage)
      and plan.new_routes.size == 1
  })

  // The dearest route is the active one here.
  dearest_first = in_service.reversed()
  check_time("terminals, 8 repaired around an active route", limit, () => {
    replan_independent(graph, eight, outage, dearest_first, first_is_active: true) is :plan(plan)
      and plan.fates[0] is :kept(_)
      and plan.new_routes.size == 1
  })

  eleven = Request { ..eight, count: 11 }
  check_time("terminals, 11 refused with 8 in service", limit, () => {
    replan_independent(graph, eleven, outage, in_service) is :bottleneck(parts) and parts.size == 10
  })

  check_time("terminals, 11 refused with an active route", limit, () => {
    replan_independent(graph, eleven, outage, dearest_first, first_is_active: true)
        is :bottleneck(parts)
      and parts.size == 10
  })

  // These are part of a best answer, so they can all be kept.
  crowd = least_shared(graph, eleven) else fail WrongAnswer { name: "11 routes" }
  most_of_crowd = crowd.routes[3..].map(route => route.edges)
  check_time("terminals, 11 shared with 8 kept", limit, () => {
    plan = replan_least_shared(graph, eleven, [], most_of_crowd) else return false
    plan.overlap == 4 and plan.new_routes.size == 3
  })

  check_time("terminals, 11 shared with 8 kept, one of them active", limit, () => {
    plan =
      replan_least_shared(graph, eleven, [], most_of_crowd, first_is_active: true) else return false
    plan.overlap == 4 and plan.new_routes.size == 3
  })

  // Each of the 70 choices makes up the count, so none needs a search.
  check_time("terminals, 4 kept of 8", time_limit, () => {
    replan_independent(graph, Request { ..eight, count: 4 }, [], in_service) is :plan(plan)
      and plan.routes == before[..4]
  })
}

// The first route in service blocks seven short ones, so its six standbys cross the grid. They can
// all stay, and searching for them again would take about ten times as long as a fresh plan.
fn time_far_standbys(width: Int) {
  (west, east, first_stop) = (width * width, width * width + 1, width * width + 2)
  var edges = copy terminals(width).edges, active = List<Int>()
  for stop in first_stop..first_stop + 7 {
    active.push(edges.size)
    edges.push(Edge.two_way(if stop == first_stop { west } else { stop - 1 }, stop, 1))
    edges.extend([Edge.two_way(west, stop, 1), Edge.two_way(stop, east, 1)])
  }

  active.push(edges.size - 1)
  graph = Graph.new(first_stop + 7, edges)
  seven = Request { from: west, to: east, count: 7, separation: :nodes }
  :plan(before) = replan_independent(graph, seven, [], [active], first_is_active: true)
    else fail WrongAnswer { name: "far standbys" }
  in_service = before.routes.map(route => route.edges)

  fresh = time_of("far standbys, afresh", () => replan_independent(graph, seven) is :plan(_))
  limit = fresh * most_times_fresh
  check_time("far standbys, all kept with an active route", limit, () => {
    replan_independent(graph, seven, [], in_service, first_is_active: true) is :plan(plan)
      and plan.routes == before.routes
  })
}

// The first lane's middle node is on one spare path, and the other seven's are all on another. A
// grid hangs off the start, for size.
fn crossed(width: Int) -> Graph {
  var edges = lane_edges()
  edges.extend(path_through([0, 30, 1]))
  edges.extend(path_through([0, 31, 32, 33, 34, 35, 36, 37, 1]))
  edges.extend(path_through([0, 40]))
  for edge in grid(width).edges {
    edges.push(Edge { ..edge, from: 40 + edge.from, to: 40 + edge.to })
  }

  Graph.new(40 + width * width, edges)
}

// The plan keeps just the listings in `kept`, shares nothing, and has this total cost.
fn keeps_just(found: Plan?, kept: [Int], cost: Int) -> Bool {
  plan = found else return false
  plan.overlap == 0
    and plan.routes.sum(route => route.cost) == cost
    and plan.fates.map(fate => fate is :given_up) == List.filled_by(8, at => not kept.has(at))
}

// Giving up routes that can't be kept at all shouldn't take much longer than giving up one.
fn time_hopeless_routes<E>(name: Str, replan: fn(Request, [List<Int>], Bool) -> Plan? fails E) {
  in_service = lane_routes()
  nine = Request { from: 0, to: 1, count: 9, separation: :nodes }
  ten = Request { ..nine, count: 10 }

  // These calls are too short for one time to be trusted.
  tries = 3
  yardstick = time_of(
    "{name}, 1 given up",
    () => keeps_just(replan(nine, in_service, false), [1, 2, 3, 4, 5, 6, 7], 37),
    tries,
  )
  check_time(
    "{name}, 7 given up",
    yardstick * 4,
    () => keeps_just(replan(nine, in_service, true), [0], 61),
    tries,
  )
  check_time(
    "{name}, 8 given up",
    yardstick * 4,
    () => keeps_just(replan(ten, in_service, false), [], 66),
    tries,
  )
}

fn time_crossed() {
  graph = crossed(224)
  if graph.edges.size != 99_955 { fail WrongAnswer { name: "the crossed graph" } }

  time_hopeless_routes("crossed, independent", (request, in_service, first_is_active) => {
    plan_in(replan_independent(graph, request, [], in_service, first_is_active))
  })

  time_hopeless_routes("crossed, shared", (request, in_service, first_is_active) => {
    replan_least_shared(graph, request, [], in_service, first_is_active)
  })
}

// The routes lead from one corner of the grid to the opposite one.
fn time_opposite_corners(square: Graph, separation: Separation) {
  name = "grid by {separation.name}"
  pair = Request { from: 0, to: side * side - 1, count: 2, separation }
  check_time("{name}, 2 routes", time_limit, () => independent(square, pair) is :routes([_, _]))
  check_time("{name}, 3 refused", time_limit, () => {
    independent(square, Request { ..pair, count: 3 }) is :bottleneck([_, _])
  })

  // The third route shares an edge at each corner, and the node that's beyond it.
  check_time("{name}, 3 shared", time_limit, () => {
    answer = least_shared(square, Request { ..pair, count: 3 }) else return false
    answer.overlap == if separation == :edges { 2 } else { 4 }
  })
}

// A great many routes join two nodes that are close together.
fn time_crowds(square: Graph) {
  crowd = Request { from: 0, to: 1, count: 100_000, separation: :edges }

  // The ends are neighbors, so all but a few of the routes take the edge between them.
  check_time("grid by edges, 100,000 shared", time_limit, () => {
    least_shared(square, crowd)?.overlap == 99_998
  })

  // A round for each of these routes would search the whole grid, and take hours.
  check_time("grid by edges, 100,000 shared across a corner", time_limit, () => {
    least_shared(square, Request { ..crowd, to: 2 * side + 2 })?.routes.size == 100_000
  })
}

// Each route is as long as the graph.
fn time_long_routes() {
  line = chain()
  along = Request { from: 0, to: chain_length, count: 2, separation: :edges }
  check_time("chain by edges, 2 routes", time_limit, () => {
    independent(line, along) is :routes([a, b]) and a.cost + b.cost == 3 * chain_length
  })

  check_time("chain by edges, 3 refused", time_limit, () => {
    independent(line, Request { ..along, count: 3 }) is :bottleneck([_, _])
  })

  check_time("chain by nodes, 2 shared", time_limit, () => {
    answer = least_shared(line, Request { ..along, separation: :nodes }) else return false
    answer.shared.size == chain_length - 1
  })

  // The route in service takes every cheap edge, and a hundredth of the dear ones are down.
  check_time("chain by edges, 2 shared around an outage, with 1 kept", time_limit, () => {
    cheap = List.filled_by(chain_length, node => 2 * node)
    outage = List.filled_by(chain_length / 100, at => Part.edge(200 * at + 1))
    plan = replan_least_shared(line, along, outage, [cheap]) else return false
    plan.fates == [:kept(0)] and plan.shared.size == outage.size
  })
}

fn main() {
  square = grid(side)
  for separation in Separation.all { time_opposite_corners(square, separation) }
  time_crowds(square)
  time_long_routes()

  // These take some hundred searches between them, so their grid is a quarter of the size.
  time_repairs(side / 2)
  time_far_standbys(side)
  time_crossed()
}
