// Cuts a conflict down to constraints that are all needed for it.

import ./guarantees { Selection, fewer_are_easier, is_conflict, is_in_order, is_stated }
import ./plans { Constraint, Event, Gap, Links, Plan, is_well_formed }
import ./propagation { Conflict, derive }

// Returns a conflict that dropping any one of its constraints would resolve, or none if the plan
// can be guaranteed. This checks a part of the plan once for each constraint in the first conflict.
pub fn minimal_conflict(plan: Plan) -> Conflict? {
  claim never panics
  claim terminates
  claim if result is some(conflict) { is_conflict(plan.links, plan.gaps, conflict.constraints) }

  _ = derive(plan.links, plan.gaps) catch conflict { return narrow(plan, conflict) }
  none
}

// Dropping a constraint never makes a plan harder, so one that's needed now is needed at the end.
fn narrow(plan: Plan, conflict: Conflict) -> Conflict {
  proved require is_conflict(plan.links, plan.gaps, conflict.constraints)
  claim never panics
  claim terminates
  claim is_conflict(plan.links, plan.gaps, result.constraints)

  var kept = conflict.constraints
  for candidate in conflict.constraints {
    invariant is_conflict(plan.links, plan.gaps, kept)

    rest = kept.filter(constraint => constraint != candidate)
    if not can_guarantee(plan, rest) { kept = rest }
  }

  Conflict { constraints: kept }
}

// An uncertain event whose link is left out is one that the user decides.
fn can_guarantee(plan: Plan, constraints: [Constraint]) -> Bool {
  spec named = Selection { links: plan.links, gaps: plan.gaps, constraints }

  proved require every constraint in constraints { is_stated(plan.links, plan.gaps, constraint) }
  proved require is_in_order(constraints)
  claim never panics
  claim terminates
  claim result or not named.can_be_guaranteed()

  var links = Links.with_size(plan.names.size, none), gaps = List<Gap>()
  for index, constraint in constraints {
    invariant is_well_formed(links, gaps) and links.items.size == plan.names.size
    invariant every later in index..constraints.size {
      if constraints[later] is :gap(id) { gaps.size <= Int(id) }
    }

    invariant every gap in gaps { named.has_gap(gap) }
    invariant every end: Event {
      if links.get(end) is some(some(link)) { named.link(end) == link }
    }

    match constraint {
      :gap(id) => gaps.push(plan.gaps[id])
      :link(event) => links[event] = plan.links[event]
    }
  }

  _ = derive(links, gaps) catch conflict {
    proof fewer_are_easier(named, Selection { links, gaps, constraints: conflict.constraints })
    return false
  }

  true
}
