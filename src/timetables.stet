// Finds times for the user's events that work without looking at what happens.

part proofs/following, proofs/round_times, proofs/timetables, proofs/totals

import ./earliest { is_no_later, outcome_of }
import ./guarantees { Policy, Selection, is_possible_after }
import ./outcomes { Outcome }
import ./plans { Event, Gap, Link, Links, Span, are_ordered, max_total, size_of }
import ./proofs/policies { Durations, all_durations, none_are_left_out }
import ./remainders { Remainder, longest_of }
import ./rounding { Step, earliest_round_times, is_allowed, is_round_solution }
import ./times { Time, max_time }

// A time for each event that the user has yet to decide, and none for any other.
pub type Timetable = SideTable<Event, Time?>

// Each action that's left has a time from the present on, and if they're on time, every gap is
// kept, however long the links take within their bounds.
pub spec fn always_works(rest: Remainder, timetable: Timetable) -> Bool {
  is_complete(rest, timetable) and every gap in rest.gaps() { always_keeps(rest, timetable, gap) }
}

// Each time is a multiple of the step.
pub spec fn is_round(timetable: Timetable, step: Int) -> Bool {
  step >= 1 and every event: Event {
    if timetable.get(event) is some(some(time)) { time % step == 0 }
  }
}

// No other timetable that works, in multiples of the step, has any event sooner.
pub spec fn is_soonest(rest: Remainder, timetable: Timetable, step: Int) -> Bool {
  every other: Timetable {
    if always_works(rest, other) and is_round(other, step) {
      every event: Event {
        time_in(rest, timetable, event) <= time_in(rest, other, event)
      }
    }
  }
}

pub spec fn is_best_round(rest: Remainder, step: Int, timetable: Timetable) -> Bool {
  always_works(rest, timetable) and is_round(timetable, step) and is_soonest(rest, timetable, step)
}

// They have times for the same events, none of which is earlier in `round`, or later if the step
// is 1.
pub spec fn is_rounded_up(ordinary: Timetable, step: Int, round: Timetable) -> Bool {
  round.items.size == ordinary.items.size
    and (if step == 1 { round.items == ordinary.items })
    and every event: Event {
      if ordinary.get(event) is some(some(before)) {
        round.get(event) is some(some(time)) and time >= before
      } else {
        round.get(event) is not some(some(_))
      }
    }
}

// No timetable that works is in multiples of the step.
pub spec fn none_works(rest: Remainder, step: Int) -> Bool {
  every timetable: Timetable {
    not (always_works(rest, timetable) and is_round(timetable, step))
  }
}

// When the event is to happen, or when it did, or else the present.
spec fn time_in(rest: Remainder, timetable: Timetable, event: Event) -> Int {
  if timetable.get(event) is some(some(time)) { return time }
  rest.history.time(event) else rest.history.now
}

spec fn always_keeps(rest: Remainder, timetable: Timetable, gap: Gap) -> Bool {
  every outcome: Outcome {
    if keeps_to_timetable(rest, timetable, outcome) and outcome.fits(rest.links) {
      outcome.keeps(gap)
    }
  }
}

spec fn is_complete(rest: Remainder, timetable: Timetable) -> Bool {
  timetable.items.size == rest.links.items.size and every event: Event {
    is_left = rest.links.get(event) is some(none) and rest.history.time(event) is none
    if timetable.get(event) is some(some(time)) {
      is_left and time >= rest.history.now
    } else {
      not is_left
    }
  }
}

spec fn keeps_to_timetable(rest: Remainder, timetable: Timetable, outcome: Outcome) -> Bool {
  every event: Event {
    if rest.links.get(event) is some(none) {
      outcome.time(event) == time_in(rest, timetable, event)
    }
  }
}

// Returns the timetable that has each event at the earliest multiple of `step` that it can be, or
// none if no such timetable works.
pub fn find_timetable(rest: Remainder, step: Step = 1) -> Timetable? {
  claim never panics
  claim terminates
  claim if result is some(timetable) { always_works(rest, timetable) and is_round(timetable, step) }
  claim if result is some(timetable) { is_soonest(rest, timetable, step) }
  claim if result is none { none_works(rest, step) }

  // Only rounding can take a time past the end of the clock, so that never makes a plan reactive.
  claim if step == 1 and result is none {
    every late: Outcome { not is_late_solution(rest, gaps_without_links(rest), late) }
  } by {
    clock_is_long_enough(rest, gaps_without_links(rest))
  }

  gaps = gaps_without_links(rest)
  proof round_timetables_are_solutions(rest, step, gaps)
  times = try earliest_round_times(rest.history, rest.links.items.size, step, gaps)
  actions_left(rest, times)
}

// Leaves out the times of events that have happened, or that happen by themselves.
fn actions_left(rest: Remainder, times: SideTable<Event, Time>) -> Timetable {
  proved require times.items.size == rest.links.items.size
  claim never panics
  claim has_actions_of(rest, result, outcome_of(times))

  items = List<Time?>.filled_by(times.items.size, index => {
    event = Event(index)
    if rest.links[event] is not none or rest.history.time(event) is not none { return none }
    times[event]
  })

  Timetable { items }
}

// The gaps that are left, moved back to events that have no links. Nothing about these is
// uncertain, and a timetable keeps them just if it keeps the stated ones for all durations.
fn gaps_without_links(rest: Remainder) -> List<Gap> {
  claim never panics
  claim terminates
  claim ask_no_more(rest, result)
  claim every moved in result { is_from_plan(rest, moved) and has_room(rest.links, moved) }
  claim every outcome: Outcome {
    if outcome.fits(rest.links) and result.all(moved => outcome.keeps(moved)) {
      every gap in rest.gaps() { outcome.keeps(gap) }
    }
  }

  proof gaps_have_room(rest)
  rest.stated_gaps.map(gap => without_links(rest, rest.gap_left(gap)))
}

// Moves a gap's ends back along their links, and narrows it by all that those may vary. Links that
// lead to both ends move them alike, so it stops if the ends meet.
fn without_links(rest: Remainder, take gap: Gap) -> Gap {
  proved require has_room(rest.links, gap)
  claim never panics
  claim terminates
  claim has_no_links(rest.links, result)
    and has_room(rest.links, result)
    and comes_from(rest.links, result, old gap)
  claim every outcome: Outcome {
    if outcome.fits(rest.links) and outcome.keeps(result) { outcome.keeps(old gap) }
  }

  claim every timetable: Timetable {
    if always_keeps(rest, timetable, old gap) { always_keeps(rest, timetable, result) }
  }

  links = rest.links
  while gap.from != gap.to {
    // Keeping the gap that has been moved so far keeps the one that was stated.
    invariant every outcome: Outcome {
      if outcome.fits(links) and outcome.keeps(gap) { outcome.keeps(old gap) }
    }

    // And a timetable that always keeps the stated one always keeps the moved one.
    invariant every timetable: Timetable {
      if always_keeps(rest, timetable, old gap) { always_keeps(rest, timetable, gap) }
    }

    invariant has_room(links, gap) and comes_from(links, gap, old gap)
    decreases links_left(links, gap)

    spec before = gap
    prove every fewer in 0..links_left(links, gap) {
      links.items[..fewer].sum(link => longest_of(link))
          + longest_of(links.items[links_left(links, gap) - 1])
        <= links.items[..links_left(links, gap)].sum(link => longest_of(link))
    } by {
      sums_grow(links, fewer, links_left(links, gap))
    }

    // A link's start was added before its end, so the ends can't pass each other.
    if links[gap.to] is some(link) and (links[gap.from] is none or gap.from < gap.to) {
      gap = Gap {
        ..gap,
        to: link.start,
        min: plus(gap.min, -link.min),
        max: plus(gap.max, -link.max),
      }
    } else if links[gap.from] is some(link) {
      gap = Gap {
        ..gap,
        from: link.start,
        min: plus(gap.min, link.max),
        max: plus(gap.max, link.min),
      }
    } else {
      break
    }

    proof moving_asks_no_more(rest, before, gap)
  }

  gap
}

spec fn has_no_links(links: Links, gap: Gap) -> Bool {
  gap.from == gap.to or (links.get(gap.from) is some(none) and links.get(gap.to) is some(none))
}

fn plus(bound: Span?, change: Span) -> Span? { (try bound) + change }
