// Cuts a conflict down to constraints that are all needed for it.

import ./guarantees {
  Selection, fewer_are_easier, is_conflict_after, is_in_order, is_minimal_conflict_after,
  is_needed_after, is_possible_after, is_stated,
}
import ./pins { derive_after }
import ./plans { Constraint, Event, Gap, Links, is_well_formed }
import ./propagation { Conflict }
import ./remainders { Remainder }

// Returns a conflict that dropping any one of its constraints would resolve, or none if the plan
// can be guaranteed. This checks a part of the plan once for each constraint in the first conflict.
pub fn minimal_conflict(rest: Remainder) -> Conflict? {
  claim never panics
  claim terminates
  claim (result is none) == is_possible_after(rest.history, rest.links, rest.gaps())
  claim if result is some(conflict) {
    is_minimal_conflict_after(rest.history, rest.links, rest.gaps(), conflict.constraints)
  }

  _ = derive_after(rest.history, rest.links, rest.gaps()) catch conflict {
    return narrow(rest, conflict)
  }

  none
}

// Dropping a constraint never makes a plan harder, so one that's needed now is needed at the end.
fn narrow(rest: Remainder, conflict: Conflict) -> Conflict {
  proved require is_conflict_after(rest.history, rest.links, rest.gaps(), conflict.constraints)
  claim never panics
  claim terminates
  claim is_minimal_conflict_after(rest.history, rest.links, rest.gaps(), result.constraints)

  var kept = conflict.constraints
  for tried, candidate in conflict.constraints {
    invariant is_conflict_after(rest.history, rest.links, rest.gaps(), kept)
    invariant every constraint in kept {
      conflict.constraints[tried..].has(constraint)
        or is_needed_after(rest.history, rest.links, rest.gaps(), kept, constraint)
    }

    others = kept.filter(constraint => constraint != candidate)
    proof guarantees.stays_needed(rest.history, rest.links, rest.gaps(), kept, others)
    if not can_guarantee(rest, others) { kept = others }
  }

  Conflict { constraints: kept }
}

// An uncertain event whose link is left out is one that the user decides.
fn can_guarantee(rest: Remainder, constraints: [Constraint]) -> Bool {
  spec named = Selection { links: rest.links, gaps: rest.gaps(), constraints }

  proved require every constraint in constraints { is_stated(rest.links, rest.gaps(), constraint) }
  proved require is_in_order(constraints)
  claim never panics
  claim terminates
  claim result == named.can_be_guaranteed_after(rest.history)

  var links = Links.with_size(rest.links.items.size, none), gaps = List<Gap>()
  for index, constraint in constraints {
    invariant every later in index..constraints.size {
      if constraints[later] is :gap(id) { gaps.size <= Int(id) }
    }

    invariant every gap in gaps { named.has_gap(gap) }

    invariant every earlier in constraints[..index] {
      match earlier {
        :gap(id) => gaps.has(rest.gaps()[Int(id)])
        :link(end) => links[end] == rest.links[end]
      }
    }

    match constraint {
      :gap(id) => gaps.push(rest.gap_left(rest.stated_gaps[Int(id)]))
      :link(event) => links[event] = rest.links[event]
    }
  }

  _ = derive_after(rest.history, links, gaps) catch conflict {
    proof fewer_are_easier(rest.history, named, Selection {
      links,
      gaps,
      constraints: conflict.constraints,
    })

    return false
  }

  true
}
