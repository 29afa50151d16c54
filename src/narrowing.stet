// Cuts a conflict down to constraints that are all needed for it.

import ./guarantees {
  Selection, fewer_are_easier, is_conflict, is_in_order, is_minimal_conflict, is_needed,
  is_possible, is_stated,
}
import ./plans { Constraint, Event, Gap, Links, Plan, is_well_formed }
import ./propagation { Conflict, derive }

// Returns a conflict that dropping any one of its constraints would resolve, or none if the plan
// can be guaranteed. This checks a part of the plan once for each constraint in the first conflict.
pub fn minimal_conflict(plan: Plan) -> Conflict? {
  claim never panics
  claim terminates
  claim (result is none) == is_possible(plan.links, plan.gaps)
  claim if result is some(conflict) {
    is_minimal_conflict(plan.links, plan.gaps, conflict.constraints)
  }

  _ = derive(plan.links, plan.gaps) catch conflict { return narrow(plan, conflict) }
  none
}

// Dropping a constraint never makes a plan harder, so one that's needed now is needed at the end.
fn narrow(plan: Plan, conflict: Conflict) -> Conflict {
  proved require is_conflict(plan.links, plan.gaps, conflict.constraints)
  claim never panics
  claim terminates
  claim is_minimal_conflict(plan.links, plan.gaps, result.constraints)

  var kept = conflict.constraints
  for tried, candidate in conflict.constraints {
    invariant is_conflict(plan.links, plan.gaps, kept)
    invariant every constraint in kept {
      conflict.constraints[tried..].has(constraint)
        or is_needed(plan.links, plan.gaps, kept, constraint)
    }

    rest = kept.filter(constraint => constraint != candidate)
    proof guarantees.stays_needed(plan.links, plan.gaps, kept, rest)
    if not can_guarantee(plan, rest) { kept = rest }
  }

  Conflict { constraints: kept }
}

// An uncertain event whose link is left out is one that the user decides.
fn can_guarantee(plan: Plan, constraints: [Constraint]) -> Bool {
  spec named = Selection { links: plan.links, gaps: plan.gaps, constraints }

  proved require every constraint in constraints { is_stated(plan.links, plan.gaps, constraint) }
  proved require is_in_order(constraints)
  claim never panics
  claim terminates
  claim result == named.can_be_guaranteed()

  var links = Links.with_size(plan.names.size, none), gaps = List<Gap>()
  for index, constraint in constraints {
    invariant every later in index..constraints.size {
      if constraints[later] is :gap(id) { gaps.size <= Int(id) }
    }

    invariant every gap in gaps { named.has_gap(gap) }

    invariant every earlier in constraints[..index] {
      match earlier {
        :gap(id) => gaps.has(plan.gaps[id])
        :link(end) => links[end] == plan.links[end]
      }
    }

    match constraint {
      :gap(id) => gaps.push(plan.gaps[id])
      :link(event) => links[event] = plan.links[event]
    }
  }

  _ = derive(links, gaps) catch conflict {
    proof fewer_are_easier(named, Selection { links, gaps, constraints: conflict.constraints })
    return false
  }

  true
}
