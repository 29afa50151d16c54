// What's left of a plan after a history.

import ./histories { History, HistoryError }
import ./plans { Event, Gap, Link, Links, Plan }

// Each event and constraint has the id that it has in the plan.
pub type Remainder {
  pub readonly links: Links,
  pub readonly gaps: List<Gap>,
  pub readonly history: History,
}

pub fn Remainder.of(plan: Plan, now: Int, entries: [(Event, Int)]) -> Remainder fails HistoryError {
  history = History.of(plan, now, entries)
  links = List.filled_by(plan.names.size, index => link_left(plan, history, Event(index)))
  gaps = plan.gaps.map(gap => gap_left(history, gap))
  Remainder { links: Links { items: links }, gaps, history }
}

// A link that has ended is no longer uncertain, and one that's under way can't end before now.
fn link_left(plan: Plan, history: History, end: Event) -> Link? {
  link = try plan.links[end]
  if history.times[end] is not none { return none }
  started = history.times[link.start] else return link
  Link { ..link, min: max(link.min, history.now - started) }
}

// A gap no longer binds once both of its events have happened.
fn gap_left(history: History, gap: Gap) -> Gap {
  if history.between(gap.from, gap.to) is none { gap } else { Gap { ..gap, min: none, max: none } }
}
