// Finds times for the user's events that work without looking at what happens.

import ./plans { Event, Gap, Link, Links, Plan, Span }
import ./propagation { derive }
import ./rules { RuleBook }

// A time for each event that the user decides, and none for each uncertain one. The first is at 0.
pub type Timetable = SideTable<Event, Span?>

// Returns the timetable that has each event as early as it can be, or none if no timetable works.
pub fn find_timetable(plan: Plan) -> Timetable? {
  gaps = plan.gaps.map(gap => without_links(plan.links, gap))
  rules = derive(Links.with_size(plan.names.size, none), gaps) catch _ { return none }
  times = earliest_times(rules)
  if not gaps.all(gap => gap.allows(times[gap.to] - times[gap.from])) {
    panic("the earliest times keep the gaps that their rules came from")
  }

  var timetable = Timetable.new()
  for index, link in plan.links.items {
    timetable.push(if link is none { times.items[index] } else { none })
  }

  timetable
}

// Moves a gap's ends back along their links, and narrows it by all that those may vary. Links that
// lead to both ends move them alike, so it stops if the ends meet.
fn without_links(links: Links, take gap: Gap) -> Gap {
  while gap.from != gap.to {
    // A link's start was added before its end, so the ends can't pass each other.
    if links[gap.to] is some(link) and (links[gap.from] is none or gap.from < gap.to) {
      gap = Gap {
        ..gap,
        to: link.start,
        min: plus(gap.min, -link.min),
        max: plus(gap.max, -link.max),
      }
    } else if links[gap.from] is some(link) {
      gap = Gap {
        ..gap,
        from: link.start,
        min: plus(gap.min, link.max),
        max: plus(gap.max, link.min),
      }
    } else {
      break
    }
  }

  gap
}

fn plus(bound: Span?, change: Span) -> Span? { (try bound) + change }

fn earliest_times(rules: RuleBook) -> SideTable<Event, Span> {
  var times = SideTable<Event, Span>.filled(rules.items, 0)
  events = List.filled_by(rules.items.size, index => Event(index))
  for event in events.sorted_by(event => rules[event].rank) {
    for other, delay in rules[event].delays {
      times[event] = max(times[event], times[other] + delay)
    }
  }

  times
}
