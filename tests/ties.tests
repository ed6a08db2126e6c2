// Pins which answer replanning picks where several are equally good. The claims and the model allow
// any of them, so only these digests would notice a change that gave callers different routes.

import backup_routes { replan_independent, replan_least_shared }
import codec
import random
import sha256
import ./generators { random_graph, random_outage, random_repair, random_request, random_service }

fn digest(answers: Str) -> Text { codec.hex(sha256.sha256(answers)) }

test "ties fall the same way on small graphs, with no active route" {
  var rng = random.new(1), answers = ""
  for _ in 0..2000 {
    graph = random_graph(edit rng)
    request = random_request(edit rng, graph)
    (outage, in_service) =
      (random_outage(edit rng, graph), random_service(edit rng, graph, request))
    answers.add("{replan_independent(graph, request, outage, in_service)}\n")
    if replan_least_shared(graph, request, outage, in_service) is some(plan) {
      answers.add("{plan}\n")
    }
  }

  expect digest(answers) == "09cc475c0bebdab117e7a6215e6cda819647181308a45e199e3e44d504cbafe2"
}

test "ties fall the same way where many routes are given up, with or without an active one" {
  var rng = random.new(1), answers = ""
  for _ in 0..400 {
    repair = random_repair(edit rng, 48)
    if repair.plan(repair.in_service, repair.first_is_active) is some(plan) {
      answers.add("{plan}\n")
    }
  }

  expect digest(answers) == "4b33d568c9ccbb04702b0e2194f42d76d6549587cdaf0e4c98c6ffe3c3df9f89"
}
