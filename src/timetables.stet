// Finds times for the user's events that work without looking at what happens.

part proofs/following, proofs/round_times, proofs/timetables, proofs/totals

import ./guarantees { Policy, Selection, is_possible_after }
import ./histories { History }
import ./outcomes { Outcome }
import ./pins { are_delays_asked_after, are_delays_implied_after, derive_after }
import ./plans { Event, Gap, Link, Links, Span, are_ordered, max_total, size_of }
import ./proofs/eager { are_checked, is_eager }
import ./proofs/policies { Durations, all_durations, none_are_left_out }
import ./propagation { asks_delay, keeps_delays }
import ./remainders { Remainder, longest_of }
import ./rounding { Step, gap_in_steps, is_counted, past_step, steps_keep_alike }
import ./rules { RuleBook, Rules }
import ./runs { Time, max_time }
import ./strategies { covers, is_ranked }

// A time for each event that the user has yet to decide, and none for any other.
pub type Timetable = SideTable<Event, Time?>

// Each action that's left has a time from the present on, and if they're on time, every gap is
// kept, however long the links take within their bounds.
pub spec fn always_works(rest: Remainder, timetable: Timetable) -> Bool {
  is_complete(rest, timetable) and every gap in rest.gaps() { always_keeps(rest, timetable, gap) }
}

// Each time is a multiple of the step.
pub spec fn is_round(timetable: Timetable, step: Int) -> Bool {
  step >= 1 and every event: Event {
    if timetable.get(event) is some(some(time)) { time % step == 0 }
  }
}

// No other timetable that works, in multiples of the step, has any event sooner.
pub spec fn is_soonest(rest: Remainder, timetable: Timetable, step: Int) -> Bool {
  every other: Timetable {
    if always_works(rest, other) and is_round(other, step) {
      every event: Event {
        time_in(rest, timetable, event) <= time_in(rest, other, event)
      }
    }
  }
}

pub spec fn is_best_round(rest: Remainder, step: Int, timetable: Timetable) -> Bool {
  always_works(rest, timetable) and is_round(timetable, step) and is_soonest(rest, timetable, step)
}

// They have times for the same events, none of which is earlier in `round`, or later if the step
// is 1.
pub spec fn is_rounded_up(ordinary: Timetable, step: Int, round: Timetable) -> Bool {
  round.items.size == ordinary.items.size
    and (if step == 1 { round.items == ordinary.items })
    and every event: Event {
      if ordinary.get(event) is some(some(before)) {
        round.get(event) is some(some(time)) and time >= before
      } else {
        round.get(event) is not some(some(_))
      }
    }
}

// No timetable that works is in multiples of the step.
pub spec fn none_works(rest: Remainder, step: Int) -> Bool {
  every timetable: Timetable {
    not (always_works(rest, timetable) and is_round(timetable, step))
  }
}

// When the event is to happen, or when it did, or else the present.
spec fn time_in(rest: Remainder, timetable: Timetable, event: Event) -> Int {
  if timetable.get(event) is some(some(time)) { return time }
  rest.history.time(event) else rest.history.now
}

spec fn always_keeps(rest: Remainder, timetable: Timetable, gap: Gap) -> Bool {
  every outcome: Outcome {
    if follows(rest, timetable, outcome) and outcome.fits(rest.links) { outcome.keeps(gap) }
  }
}

spec fn is_complete(rest: Remainder, timetable: Timetable) -> Bool {
  timetable.items.size == rest.links.items.size and every event: Event {
    is_left = rest.links.get(event) is some(none) and rest.history.time(event) is none
    if timetable.get(event) is some(some(time)) {
      is_left and time >= rest.history.now
    } else {
      not is_left
    }
  }
}

spec fn follows(rest: Remainder, timetable: Timetable, outcome: Outcome) -> Bool {
  every event: Event {
    if rest.links.get(event) is some(none) {
      outcome.time(event) == time_in(rest, timetable, event)
    }
  }
}

// Returns the timetable that has each event at the earliest multiple of `step` that it can be, or
// none if no such timetable works.
pub fn find_timetable(rest: Remainder, step: Step = 1) -> Timetable? {
  claim never panics
  claim terminates
  claim if result is some(timetable) { always_works(rest, timetable) and is_round(timetable, step) }
  claim if result is some(timetable) { is_soonest(rest, timetable, step) }
  claim if result is none { none_works(rest, step) }

  // Only rounding can take a time past the end of the clock, so that never makes a plan reactive.
  claim if step == 1 { earliest_times never returned none }

  proof gaps_have_room(rest)
  spec moved = rest.stated_gaps.map(gap => without_links(rest, rest.gap_left(gap)))
  gaps = rest.stated_gaps.map(
    gap => gap_in_steps(rest.history, step, without_links(rest, rest.gap_left(gap)))
  )
  prove every index, gap in moved {
    comes_from(rest.links, gap, rest.gaps()[index]) and is_from_plan(rest, gap)
  }

  history = rest.history.in_steps(step)
  spec counting = Counting { step, moved, history, gaps }
  prove counting.is_of(rest)
  no_links = Links.with_size(rest.links.items.size, none)
  rules = derive_after(history, no_links, gaps) catch conflict {
    proof nothing_works(rest, counting, Selection {
      links: no_links,
      gaps,
      constraints: conflict.constraints,
    })

    return none
  }

  prove are_checked(no_links, rules)
  proof origin_is_on_clock(rest.history, history, step)
  proof if step == 1 { ordinary_times_fit(rest, counting, no_links, rules) }
  proof round_times_are_ceilings(rest, counting, rules)
  times = try earliest_times(rules, max_time / step - history.origin, proof_only(no_links))
  proof eager.keeps_gaps(no_links, gaps, rules, outcome_of(times))
  prove every gap in gaps { gap.allows(times[gap.to] - times[gap.from]) }
  if not gaps.all(gap => gap.allows(times[gap.to] - times[gap.from])) {
    panic("the earliest times keep the gaps that their rules came from")
  }

  proof pins.eager_agrees(history, no_links, rules, outcome_of(times))
  timetable = timetable_of(rest, step, history.origin, times)
  spec counted = outcome_of(times).later_by(history.origin)
  proof times_are_counted(rest, counting, counted, timetable)
  proof times_work(rest, counting, counted, timetable)
  proof nothing_is_sooner(rest, counting, no_links, rules, outcome_of(times), timetable)
  timetable
}

// Puts the actions that are left on the user's clock. The times count steps from `origin`.
fn timetable_of(
  rest: Remainder,
  step: Step,
  origin: Time,
  times: SideTable<Event, Time>,
) -> Timetable {
  proved require times.items.size == rest.links.items.size
  proved require every time in times.items { origin + time <= max_time / step }
  claim never panics
  claim has_steps_of(rest, step, result, outcome_of(times).later_by(origin))

  items = List<Time?>.filled_by(times.items.size, index => {
    event = Event(index)
    if rest.links[event] is not none or rest.history.time(event) is not none { return none }
    (origin + times[event]) * step
  })

  Timetable { items }
}

// Moves a gap's ends back along their links, and narrows it by all that those may vary. Links that
// lead to both ends move them alike, so it stops if the ends meet.
fn without_links(rest: Remainder, take gap: Gap) -> Gap {
  proved require has_room(rest.links, gap)
  claim never panics
  claim terminates
  claim has_no_links(rest.links, result)
    and has_room(rest.links, result)
    and comes_from(rest.links, result, old gap)
  claim every outcome: Outcome {
    if outcome.fits(rest.links) and outcome.keeps(result) { outcome.keeps(old gap) }
  }

  claim every timetable: Timetable {
    if always_keeps(rest, timetable, old gap) { always_keeps(rest, timetable, result) }
  }

  links = rest.links
  while gap.from != gap.to {
    // Keeping the gap that has been moved so far keeps the one that was stated.
    invariant every outcome: Outcome {
      if outcome.fits(links) and outcome.keeps(gap) { outcome.keeps(old gap) }
    }

    // And a timetable that always keeps the stated one always keeps the moved one.
    invariant every timetable: Timetable {
      if always_keeps(rest, timetable, old gap) { always_keeps(rest, timetable, gap) }
    }

    invariant has_room(links, gap) and comes_from(links, gap, old gap)
    decreases links_left(links, gap)

    spec before = gap
    prove every fewer in 0..links_left(links, gap) {
      links.items[..fewer].sum(link => longest_of(link))
          + longest_of(links.items[links_left(links, gap) - 1])
        <= links.items[..links_left(links, gap)].sum(link => longest_of(link))
    } by {
      sums_grow(links, fewer, links_left(links, gap))
    }

    // A link's start was added before its end, so the ends can't pass each other.
    if links[gap.to] is some(link) and (links[gap.from] is none or gap.from < gap.to) {
      gap = Gap {
        ..gap,
        to: link.start,
        min: plus(gap.min, -link.min),
        max: plus(gap.max, -link.max),
      }
    } else if links[gap.from] is some(link) {
      gap = Gap {
        ..gap,
        from: link.start,
        min: plus(gap.min, link.max),
        max: plus(gap.max, link.min),
      }
    } else {
      break
    }

    proof moving_asks_no_more(rest, before, gap)
  }

  gap
}

spec fn has_no_links(links: Links, gap: Gap) -> Bool {
  gap.from == gap.to or (links.get(gap.from) is some(none) and links.get(gap.to) is some(none))
}

fn plus(bound: Span?, change: Span) -> Span? { (try bound) + change }

// Returns none if an event would have to be after `last`.
fn earliest_times(
  rules: RuleBook,
  last: Time,
  no_links: ProofOnly<Links>,
) -> SideTable<Event, Time>? {
  proved require are_checked(no_links, rules),
    are_ordered(no_links),
    every link in no_links.items { link is none }
  claim never panics
  claim if result is some(times) {
    times.items.size == rules.items.size
      and is_eager(no_links, rules, outcome_of(times))
      and every time in times.items { time <= last }
  }

  claim if result is none {
    every ceiling: Outcome { not is_ceiling(rules, last, ceiling) }
  }

  var times = SideTable<Event, Time>.filled(rules.items, 0)
  events = by_rank(rules)
  for done, event in events {
    invariant times.items.size == rules.items.size, every time in times.items { 0 <= time <= last }
    invariant every ceiling: Outcome {
      every other: Event {
        if is_ceiling(rules, last, ceiling) and times.get(other) is some(time) {
          time <= ceiling.time(other)
        }
      }
    }

    invariant every index in 0..done {
      is_earliest(rules[events[index]], times, times[events[index]])
    }

    prove is_ranked(no_links, rules, event)
    prove every index in 0..=done {
      is_ranked(no_links, rules, events[index]) and not rules[events[index]].delays.has(event)
    }

    earliest = earliest_time(rules[event], times)
    if earliest > last { return none }
    times[event] = earliest
  }

  prove every event: Event {
    if Int(event) < rules.items.size {
      is_ranked(no_links, rules, event) and is_earliest(rules[event], times, times[event])
    }
  }

  times
}

fn by_rank(rules: RuleBook) -> List<Event> {
  proved require rules.items.size <= 1 << 32
  claim never panics
  claim every event: Event { result.has(event) == (Int(event) < rules.items.size) }
  claim every j in 0..result.size {
    every i in 0..j { rules[result[i]].rank <= rules[result[j]].rank }
  }

  List.filled_by(rules.items.size, index => Event(index)).sorted_by(event => rules[event].rank)
}

fn earliest_time(own: Rules, times: SideTable<Event, Time>) -> Int {
  proved require every other, _ in own.delays { Int(other) < times.items.size }
  claim never panics
  claim is_earliest(own, times, result)

  var earliest = 0
  for other, delay in own.delays { earliest = max(earliest, times[other] + delay) }
  earliest
}
