// Checks how much work is added by routes in service that are in the way of new ones.

import random
import sim
import ./generators { Repair, random_repair }

// Each plan builds its own network, so the bytes that a call allocates show how many it made.
// Unlike a time, they're the same in every run.
fn work_of(repair: Repair, in_service: [List<Int>], first_is_active: Bool) -> Int {
  sim.bytes_allocated(() => { _ = repair.plan(in_service, first_is_active) })
}

// README.md allows them the time of 20 plans.
fn check_added_work(seed: u32) {
  var rng = random.new(seed)
  repair = random_repair(edit rng, 2000)
  plan = repair.plan(repair.in_service, repair.first_is_active) else return
  keeps_active = repair.first_is_active and plan.fates[0] is :kept(_)
  active = repair.in_service[..Int(keeps_active)]
  hopeful = copy active + repair.in_service[active.size..].filter(edges => {
    repair.plan(copy active + [edges], keeps_active)?.fates.last() is some(:kept(_))
  })

  with_all = work_of(repair, repair.in_service, repair.first_is_active)
  added = with_all - work_of(repair, hopeful, keeps_active)
  plans_added = added / work_of(repair, [], false)
  expect plans_added <= 20
}

test "routes that can't be kept even alone add little work, however many there are" (seed: u32) {
  check_added_work(seed)
}

// In this repair, most subsets share too much among themselves.
test "subsets that need no search add little work too" { check_added_work(1282) }
