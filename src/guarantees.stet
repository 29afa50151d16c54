// What it means that constraints can or can't be guaranteed together. This is what the claims about
// a rejection say, and it knows nothing of edges, waits or searches.

import ./histories { History }
import ./outcomes { Outcome }
import ./plans { Constraint, Event, Gap, Link, Links }

// Some of a plan's constraints. An uncertain event whose link isn't among them counts as one that
// the user decides.
pub spec data Selection { links: Links, gaps: List<Gap>, constraints: List<Constraint> }

pub spec fn Selection.link(self, end: Event) -> Link? {
  if @constraints.has(:link(end)) { try @links.get(end) } else { none }
}

pub spec fn Selection.gap(self, constraint: Constraint) -> Gap? {
  if constraint is :gap(id) { @gaps.get(Int(id)) } else { none }
}

// Any way at all of deciding when to act, known by the outcomes that it can lead to.
pub spec data Policy { outcomes: List<Outcome> }

pub spec fn Selection.can_be_guaranteed(self) -> Bool {
  any policy: Policy { @is_guaranteed_by(policy) }
}

pub spec fn Selection.is_guaranteed_by(self, policy: Policy) -> Bool {
  policy.outcomes.size > 0 and every outcome in policy.outcomes {
    @is_met_by(outcome) and @leaves_nature_free(policy, outcome)
  }
}

pub spec fn Selection.is_met_by(self, outcome: Outcome) -> Bool {
  (every constraint in @constraints {
    if @gap(constraint) is some(gap) { outcome.keeps(gap) }
  })
    and every end: Event {
      if @link(end) is some(link) { link.min <= outcome.between(link.start, end) <= link.max }
    }
}

// Any one link could have taken any other time within its bounds.
pub spec fn Selection.leaves_nature_free(self, policy: Policy, outcome: Outcome) -> Bool {
  opaque

  every end: Event {
    every duration: Int {
      if @link(end) is some(link) and link.min <= duration <= link.max {
        @can_vary(policy, outcome, end, duration)
      }
    }
  }
}

pub spec fn Selection.can_vary(
  self,
  policy: Policy,
  outcome: Outcome,
  end: Event,
  duration: Int,
) -> Bool {
  any other in policy.outcomes { @is_variation(outcome, other, end, duration) }
}

// In `other`, this link starts at the same time and takes `duration`, and the rest take as long as
// they did. Nobody can tell the two outcomes apart until the link has ended in one of them, so all
// that happens before then is the same.
pub spec fn Selection.is_variation(
  self,
  outcome: Outcome,
  other: Outcome,
  end: Event,
  duration: Int,
) -> Bool {
  link = @link(end) else return false
  fork = min(outcome.time(end), other.time(end))
  other.time(link.start) == outcome.time(link.start)
    and other.between(link.start, end) == duration
    and (every event: Event {
      if event != end and @link(event) is some(kept) {
        other.between(kept.start, event) == outcome.between(kept.start, event)
      }
    })
    and every event: Event {
      if min(outcome.time(event), other.time(event)) < fork {
        other.time(event) == outcome.time(event)
      }
    }
}

// The plan's constraints can be guaranteed together, whether they're all selected or only some.
pub spec fn is_possible(links: Links, gaps: [Gap]) -> Bool {
  every named: Selection {
    if named.is_part_of(links, gaps) { named.can_be_guaranteed() }
  }
}

pub spec fn Selection.is_part_of(self, links: Links, gaps: [Gap]) -> Bool {
  @has_links_of(links) and every constraint in @constraints {
    if @gap(constraint) is some(gap) { gaps.has(gap) }
  }
}

pub spec fn Selection.has_links_of(self, links: Links) -> Bool {
  every end: Event {
    if @link(end) is some(link) { links.get(end) is some(some(stated)) and stated == link }
  }
}

// The constraints are the plan's own, are in order, and can't be guaranteed together.
pub spec fn is_conflict(links: Links, gaps: [Gap], constraints: [Constraint]) -> Bool {
  (every constraint in constraints { is_stated(links, gaps, constraint) })
    and is_in_order(constraints)
    and not Selection { links, gaps, constraints }.can_be_guaranteed()
}

// Without this one, the rest can be guaranteed.
pub spec fn is_needed(
  links: Links,
  gaps: [Gap],
  constraints: [Constraint],
  needed: Constraint,
) -> Bool {
  rest = constraints.filter(constraint => constraint != needed)
  Selection { links, gaps, constraints: rest }.can_be_guaranteed()
}

pub spec fn is_minimal_conflict(links: Links, gaps: [Gap], constraints: [Constraint]) -> Bool {
  is_conflict(links, gaps, constraints)
    and every constraint in constraints { is_needed(links, gaps, constraints, constraint) }
}

// The next five say the same given a history, which every outcome then has to agree with.
pub spec fn Selection.can_be_guaranteed_after(self, history: History) -> Bool {
  any policy: Policy {
    @is_guaranteed_by(policy) and every outcome in policy.outcomes { outcome.agrees_with(history) }
  }
}

pub spec fn is_possible_after(history: History, links: Links, gaps: [Gap]) -> Bool {
  every named: Selection {
    if named.is_part_of(links, gaps) { named.can_be_guaranteed_after(history) }
  }
}

pub spec fn is_conflict_after(
  history: History,
  links: Links,
  gaps: [Gap],
  constraints: [Constraint],
) -> Bool {
  (every constraint in constraints { is_stated(links, gaps, constraint) })
    and is_in_order(constraints)
    and not Selection { links, gaps, constraints }.can_be_guaranteed_after(history)
}

pub spec fn is_needed_after(
  history: History,
  links: Links,
  gaps: [Gap],
  constraints: [Constraint],
  needed: Constraint,
) -> Bool {
  others = constraints.filter(constraint => constraint != needed)
  Selection { links, gaps, constraints: others }.can_be_guaranteed_after(history)
}

pub spec fn is_minimal_conflict_after(
  history: History,
  links: Links,
  gaps: [Gap],
  constraints: [Constraint],
) -> Bool {
  is_conflict_after(history, links, gaps, constraints) and every constraint in constraints {
    is_needed_after(history, links, gaps, constraints, constraint)
  }
}

pub spec fn is_stated(links: Links, gaps: [Gap], constraint: Constraint) -> Bool {
  match constraint {
    :link(end) => links.get(end) is some(some(_))
    :gap(id) => Int(id) < gaps.size
  }
}

// Links and then gaps, each as they were added, and none twice.
pub spec fn is_in_order(constraints: [Constraint]) -> Bool {
  every j in 0..constraints.size {
    every i in 0..j { comes_before(constraints[i], constraints[j]) }
  }
}

pub spec fn comes_before(first: Constraint, second: Constraint) -> Bool {
  match (first, second) {
    (:link(a), :link(b)) => a < b
    (:link(_), :gap(_)) => true
    (:gap(_), :link(_)) => false
    (:gap(a), :gap(b)) => a < b
  }
}

// Each link and gap of `part` is one of these, though a gap may have another id.
pub spec fn Selection.includes(self, part: Selection) -> Bool {
  (every end: Event { part.link(end) is none or part.link(end) == @link(end) })
    and every constraint in part.constraints {
      if part.gap(constraint) is some(gap) { @has_gap(gap) }
    }
}

pub spec fn Selection.has_gap(self, gap: Gap) -> Bool {
  any constraint in @constraints { @gap(constraint) == gap }
}

// Dropping constraints never makes a plan harder.
pub proof fn fewer_are_easier(history: History, whole: Selection, part: Selection) {
  require whole.includes(part)
  claim if whole.can_be_guaranteed_after(history) { part.can_be_guaranteed_after(history) }
}

pub proof fn stays_needed(
  history: History,
  links: Links,
  gaps: [Gap],
  more: [Constraint],
  fewer: [Constraint],
) {
  require every constraint in fewer { more.has(constraint) }
  claim every needed in fewer {
    if is_needed_after(history, links, gaps, more, needed) {
      is_needed_after(history, links, gaps, fewer, needed)
    }
  } by {
    fewer_are_easier(
      history,
      Selection { links, gaps, constraints: more.filter(constraint => constraint != needed) },
      Selection { links, gaps, constraints: fewer.filter(constraint => constraint != needed) },
    )
  }
}
