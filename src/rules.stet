// The implied edges and conditional waits of a plan, as rules for when each event may happen.

import ./plans { Event, Span }

// One event's rules. They only look back at other events, which is what lets them be followed.
pub data Rules {
  // It happens no later than this long after each of these events.
  deadlines: Map<Event, Span> = Map(),
  // It happens after each of these events, by at least this long.
  delays: Map<Event, Span> = Map(),
  // For each of these uncertain events, it waits until that has happened, or until this long after
  // the start of its link, whichever comes first.
  waits: Map<Event, Span> = Map(),
  // Whatever it has to wait for has a lower rank, so no events wait for each other in a circle.
  rank: Size = 0,
}

pub type RuleBook = SideTable<Event, Rules>
