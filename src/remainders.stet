// What's left of a plan after a history.

import ./histories { History, HistoryError }
import ./plans { Event, Gap, Link, Links, Plan }

// Each event and constraint has the id that it has in the plan.
pub type Remainder {
  pub readonly links: Links,
  // These are borrowed from the plan, since a copy could be much of what `check` needs in memory.
  pub readonly stated_gaps: [Gap],
  pub readonly history: History,
}

pub fn Remainder.whole(plan: Plan) -> Remainder {
  claim identical(result.links, plan.links) and result.gaps() == plan.gaps
  claim result.history.times.items.size == 0 and result.history.now == 0

  Remainder { links: plan.links, stated_gaps: plan.gaps, history: History.blank() }
}

pub fn Remainder.of(plan: Plan, now: Int, entries: [(Event, Int)]) -> Remainder fails HistoryError {
  history = History.of(plan, now, entries)
  links = List.filled_by(plan.names.size, index => link_left(plan, history, Event(index)))
  Remainder { links: Links { items: links }, stated_gaps: plan.gaps, history }
}

// A link that has ended is no longer uncertain, and one that's under way can't end before now.
fn link_left(plan: Plan, history: History, end: Event) -> Link? {
  link = try plan.links[end]
  if history.time(end) is not none { return none }
  started = history.time(link.start) else return link
  Link { ..link, min: max(link.min, history.now - started) }
}

// A gap no longer binds once both of its events have happened.
pub fn Remainder.gap_left(self, gap: Gap) -> Gap {
  if @history.between(gap.from, gap.to) is none { gap } else { Gap { ..gap, min: none, max: none } }
}

pub fn Remainder.gaps(self) -> List<Gap> { @stated_gaps.map(gap => @gap_left(gap)) }
