// Lets a search take a history into account, by stating it as gaps. Each event gets one, its *pin*,
// which is counted from the first event that happened. So no event has to be added to the plan.

import ./histories { History }
import ./plans { Constraint, Event, Gap, Links }
import ./propagation { Conflict, derive }
import ./rules { RuleBook }

// If nothing has happened there are none, since the whole plan can simply start later.
pub fn pins_of(history: History) -> List<Gap> {
  first = history.first else return []
  List.filled_by(history.times.items.size, index => pin(history, first, Event(index)))
}

fn pin(history: History, first: Event, event: Event) -> Gap {
  match history.time(event) {
    some(time) => Gap {
      from: first,
      to: event,
      min: time - history.origin,
      max: time - history.origin,
    }
    none => Gap { from: first, to: event, min: history.now - history.origin, max: none }
  }
}

// Derives rules for the gaps and the pins. A conflict leaves the pins out, as they're given.
pub fn derive_after(history: History, links: Links, gaps: [Gap]) -> RuleBook fails Conflict {
  // With no pins to add, this saves copying the gaps.
  if history.first is none { return derive(links, gaps) }

  derive(links, gaps + pins_of(history)) catch conflict {
    fail Conflict {
      constraints: conflict.constraints.filter(constraint => not is_pin(constraint, gaps)),
    }
  }
}

fn is_pin(constraint: Constraint, gaps: [Gap]) -> Bool {
  constraint is :gap(id) and Int(id) >= gaps.size
}
