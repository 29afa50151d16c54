// Lets a search take a history into account, by stating it as gaps. Each event gets one, its *pin*,
// which is counted from the first event that happened. So no event has to be added to the plan.

part proofs/pins

import ./guarantees { Policy, Selection, is_conflict_after, is_possible_after }
import ./histories { History }
import ./outcomes { Outcome }
import ./plans { Constraint, Event, Gap, Links, are_ordered, is_well_formed }
import ./proofs/eager { are_ranked_and_closed, is_eager }
import ./proofs/policies
import ./propagation { Conflict, derive }
import ./rules { RuleBook }
import ./strategies { covers, ensures, ensures_wait, is_closed, is_ranked, is_sound }

// Derives rules for the gaps and the pins. A conflict leaves the pins out, as they're given.
pub fn derive_after(history: History, links: Links, gaps: [Gap]) -> RuleBook fails Conflict {
  proved require is_well_formed(links, gaps), can_pin(history, links, gaps)
  claim never panics
  claim terminates
  claim if succeeds {
    is_sound(links, gaps, result) and are_pinned(history, links, result)
  }

  claim if succeeds { is_possible_after(history, links, gaps) }
  claim if fails conflict {
    is_conflict_after(history, links, gaps, conflict.constraints)
  }

  // If nothing has happened it needs no pins, since the whole plan can simply start later.
  first = history.first else {
    unpinned = derive(links, gaps)
    proof pinned_rules_guarantee(history, links, gaps, unpinned)
    return unpinned
  }

  spec pins = pins_of(history, first)
  all = gaps + pins_of(history, first)
  rules = derive(links, all) catch conflict {
    constraints = conflict.constraints.filter(constraint => not is_pin(constraint, gaps))
    proof pins_are_given(
      history,
      pins,
      Selection { links, gaps: all, constraints: conflict.constraints },
      Selection { links, gaps, constraints },
    )
    fail Conflict { constraints }
  }

  // The rules cover the pins, so following them agrees with the history.
  proof rules_are_pinned(history, links, gaps, pins, all, rules)

  // And so they guarantee what's left.
  proof pinned_rules_guarantee(history, links, gaps, rules)
  rules
}

fn pins_of(history: History, first: Event) -> List<Gap> {
  proved require history.first == first
  claim never panics
  claim are_pins_of(history, result)

  List.filled_by(history.times.items.size, index => {
    since_first = history.between(first, Event(index))
    Gap {
      from: first,
      to: Event(index),
      min: since_first else (history.now - history.origin),
      max: since_first,
    }
  })
}

fn is_pin(constraint: Constraint, gaps: [Gap]) -> Bool {
  constraint is :gap(id) and Int(id) >= gaps.size
}

// The history is for these links, and each of its pins can have a gap's id.
pub spec fn can_pin(history: History, links: Links, gaps: [Gap]) -> Bool {
  is_for(history, links) and gaps.size + history.times.items.size <= 1 << 32
}

// It's blank, or else it has the same events, and none of these links has ended.
spec fn is_for(history: History, links: Links) -> Bool {
  size = history.times.items.size
  (size == 0 or size == links.items.size) and every event: Event {
    if history.time(event) is not none { links.get(event) is some(none) }
  }
}

// The rules hold each event that has happened to its time, and the others to the present or later.
pub spec fn are_pinned(history: History, links: Links, rules: RuleBook) -> Bool {
  are_ranked_and_closed(links, rules) and is_for(history, links) and every event: Event {
    if history.first is some(first) and history.times.get(event) is some(found) {
      ensures(links, rules, event, first, history.origin - (found else history.now))
        and if found is some(time) { ensures(links, rules, first, event, time - history.origin) }
    }
  }
}
