// Plans fiber routes between towns, so that no single cut takes out all of them.

import backup_routes { Edge, Graph, Part, Request, Route, Separation, independent, least_shared }

// A town's position in this table is its node's number.
table Town | title: Str {
  alder    | "Alder"
  birch    | "Birch"
  cedar    | "Cedar"
  dover    | "Dover"
  elmwood  | "Elmwood"
}

fn cable(a: Town, b: Town, kilometers: Int) -> Edge { Edge.two_way(Int(a), Int(b), kilometers) }

fn describe_route(route: Route) -> Text {
  "{route.nodes.map(node => Town.all[node].title).join(" - ")} ({route.cost} km)"
}

fn describe_part(graph: Graph, part: Part) -> Text {
  match part {
    :node(node) => Town.all[node].title
    :edge(number) => {
      edge = graph.edges[number]
      "the {Town.all[edge.from].title} - {Town.all[edge.to].title} cable"
    }
  }
}

fn plan(graph: Graph, from: Town, to: Town, count: Int, separation: Separation) {
  Console.print(
    "{from.title} to {to.title}, {count.with_noun("route", "routes")} with separate {separation.name}:"
  )
  request = Request { from: Int(from), to: Int(to), count, separation }
  match independent(graph, request) {
    :routes(routes) => for route in routes { Console.print("  {describe_route(route)}") }
    :bottleneck(parts) => {
      fallback = least_shared(graph, request) else {
        Console.print("  They aren't connected.")
        return
      }

      blockers = parts.map(part => describe_part(graph, part)).join(" or ")
      Console.print("  Impossible, since every route needs {blockers}. These share the least:")
      for route in fallback.routes { Console.print("  {describe_route(route)}") }
      for part in fallback.shared { Console.print("  Shared: {describe_part(graph, part)}") }
    }
  }
}

fn main() {
  graph = Graph.new(Town.all.size, [
    cable(:alder, :birch, 10),
    cable(:birch, :cedar, 10),
    cable(:cedar, :dover, 10),
    cable(:alder, :cedar, 50),
    cable(:birch, :dover, 40),
    cable(:dover, :elmwood, 20),
    cable(:dover, :elmwood, 25),
  ])

  // The shortest route leaves no way for a backup, so the best pair doesn't include it.
  plan(graph, :alder, :dover, 1, :nodes)
  plan(graph, :alder, :dover, 2, :nodes)

  // Elmwood has two cables, but both lead to Dover.
  plan(graph, :alder, :elmwood, 2, :edges)
  plan(graph, :alder, :elmwood, 2, :nodes)
}
