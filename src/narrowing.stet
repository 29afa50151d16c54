// Cuts a conflict down to constraints that are all needed for it.

import ./plans { Constraint, Gap, Links, Plan, is_well_formed }
import ./propagation { Conflict, derive }

// Returns a conflict that dropping any one of its constraints would resolve, or none if the plan
// can be guaranteed. This checks a part of the plan once for each constraint in the first conflict.
pub fn minimal_conflict(plan: Plan) -> Conflict? {
  _ = derive(plan.links, plan.gaps) catch conflict { return narrow(plan, conflict) }
  none
}

// Dropping a constraint never makes a plan harder, so one that's needed now is needed at the end.
fn narrow(plan: Plan, conflict: Conflict) -> Conflict {
  proved require conflict.constraints.size <= 1 << 32

  var kept = conflict.constraints
  for candidate in conflict.constraints {
    rest = kept.filter(constraint => constraint != candidate)
    if not can_guarantee(plan, rest) { kept = rest }
  }

  Conflict { constraints: kept }
}

// An uncertain event whose link is left out is one that the user decides.
fn can_guarantee(plan: Plan, constraints: [Constraint]) -> Bool {
  proved require constraints.size <= 1 << 32

  var links = Links.with_size(plan.names.size, none), gaps = List<Gap>()
  for index, constraint in constraints {
    invariant is_well_formed(links, gaps) and links.items.size == plan.names.size
    invariant gaps.size <= index

    match constraint {
      :gap(id) => gaps.push(plan.gaps[id])
      :link(event) => links[event] = plan.links[event]
    }
  }

  _ = derive(links, gaps) catch _ { return false }
  true
}
