// This isn't a .tests file, since test/large.stet is a program and couldn't import one.

import backup_routes { Plan, ReplanOutcome }

// The plan, or none if the request was refused.
pub fn plan_in(take outcome: ReplanOutcome) -> Plan? {
  match take outcome {
    :plan(plan) => plan
    :bottleneck(_) => none
  }
}
