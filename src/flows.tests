fn link(from: u32, to: u32, cost: Int) -> Link { Link { from, to, cost } }

// The cheapest path is 0, 1, 2, 3, and it leaves no way for a second one.
fn trap() -> List<Link> {
  [link(0, 1, 1), link(1, 2, 1), link(2, 3, 1), link(0, 2, 5), link(1, 3, 5)]
}

test "one unit takes the cheapest path" {
  flow = cheapest_flow(4, trap(), 0, 3, 1)
  expect flow.amount == 1 and flow.loads == [1, 1, 1, 0, 0]
}

test "a second unit undoes part of the first one's path" {
  flow = cheapest_flow(4, trap(), 0, 3, 2)
  expect flow.amount == 2 and flow.loads == [1, 0, 1, 1, 1]
}

test "a flow that falls short marks the near side of a smallest cut" {
  flow = cheapest_flow(4, [link(0, 1, 1), link(0, 1, 1), link(1, 2, 1), link(2, 3, 1)], 0, 3, 2)
  expect flow.amount == 1 and flow.is_reached == [true, true, false, false]
}

test "a link takes a second unit only if the penalty costs less than going around" {
  links = [link(0, 1, 1), link(0, 1, 10)]
  expect cheapest_flow(2, links, 0, 1, 2, penalty: 8).loads == [2, 0]
  expect cheapest_flow(2, links, 0, 1, 2, penalty: 10).loads == [1, 1]
}

test "a link that's taken costs the penalty from its first unit on, and only once for each" {
  links = [Link { ..link(0, 1, 1), is_taken: true }, link(0, 1, 10)]
  expect cheapest_flow(2, links, 0, 1, 1, penalty: 8).loads == [1, 0]
  expect cheapest_flow(2, links, 0, 1, 1, penalty: 10).loads == [0, 1]
  expect cheapest_flow(2, links, 0, 1, 3, penalty: 10).loads == [2, 1]
}

test "a billion units don't take a round each" {
  flow = cheapest_flow(4, trap(), 0, 3, 1_000_000_000, penalty: 2)
  expect flow.amount == 1_000_000_000 and flow.loads[0] + flow.loads[3] == 1_000_000_000
}

test "the most units cross a long chain at the highest cost and penalty" {
  (units, length) = (1 << 29, 1000)
  cost = Int.max_value() / length
  penalty = i128(units) * Int.max_value() + 1
  links = List.filled_by(length, at => link(u32(at), u32(at + 1), cost))
  flow = cheapest_flow(length + 1, links, 0, u32(length), units, penalty)
  expect flow.amount == units and flow.loads.all(load => load == units)
  expect flow.potentials[length] - flow.potentials[0] == (cost + penalty) * length
}

type Vertex = u32 where it < 5

test "the potentials show that no flow is cheaper" (drawn: [(Vertex, Vertex, u8)], wanted: u8) {
  links = drawn.map(((from, to, cost)) => link(from, to, cost))
  flow = cheapest_flow(5, links, 0, 1, wanted)

  var surplus = [0; 5]
  for index, each_link in links {
    load = Int(flow.loads[index])
    surplus[each_link.from] -= load
    surplus[each_link.to] += load
    rise = flow.potentials[each_link.to] - flow.potentials[each_link.from]
    expect if load == 0 { rise <= each_link.cost } else { load == 1 and rise >= each_link.cost }
  }

  expect surplus == [-flow.amount, flow.amount, 0, 0, 0]
  if flow.amount < wanted {
    expect links.count(it => flow.is_reached[it.from] and not flow.is_reached[it.to]) == flow.amount
  }
}

test "they show it with a penalty too" (
  drawn: [(Vertex, Vertex, u8, Bool)],
  wanted: u8,
  penalty: u8,
) {
  links = drawn.map(((from, to, cost, is_taken)) => Link { from, to, cost, is_taken })
  flow = cheapest_flow(5, links, 0, 1, wanted, penalty: i128(penalty))
  expect flow.amount == if cheapest_flow(5, links, 0, 1, 1).amount == 1 { wanted } else { 0 }

  var surplus = [0; 5]
  for index, each_link in links {
    load = Int(flow.loads[index])
    surplus[each_link.from] -= load
    surplus[each_link.to] += load
    excess = flow.potentials[each_link.to] - flow.potentials[each_link.from] - each_link.cost
    first = if each_link.is_taken { penalty } else { 0 }
    expect match load {
      0 => excess <= first
      1 => first <= excess <= penalty
      else => excess == penalty
    }
  }

  expect surplus == [-flow.amount, flow.amount, 0, 0, 0]
}
