// Says what to do about the routes that were chosen.

import ./routes { Part, Route }
import ./sharing { SharedRoutes }

// `routes`, `shared` and `overlap` are as in SharedRoutes.
pub data Plan { routes: List<Route>, shared: List<Part>, overlap: Int }

pub fn plan_of(take chosen: SharedRoutes) -> Plan {
  SharedRoutes { routes, shared, overlap } = take chosen
  Plan { routes, shared, overlap }
}
