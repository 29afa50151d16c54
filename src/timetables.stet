// Finds times for the user's events that work without looking at what happens.

part proofs/timetables, proofs/totals

import ./guarantees { Policy, Selection }
import ./outcomes { Outcome }
import ./plans { Event, Gap, Link, Links, Plan, Span, are_ordered, link_total, max_total, size_of }
import ./proofs/eager { are_checked, is_eager }
import ./propagation { are_delays_asked, are_delays_implied, asks_delay, derive, keeps_delays }
import ./rules { RuleBook, Rules }
import ./strategies { covers, is_ranked }

// A time for each event that the user decides, and none for each uncertain one. The first is at 0.
pub type Timetable = SideTable<Event, Span?>

// Each of the user's events has a time, and if they're on time, every gap is kept, however long the
// links take within their bounds.
pub spec fn always_works(plan: Plan, timetable: Timetable) -> Bool {
  is_complete(plan.links, timetable)
    and every gap in plan.gaps { always_keeps(plan.links, timetable, gap) }
}

// No time is before 0, and no other such timetable that works has any event sooner.
pub spec fn is_soonest(plan: Plan, timetable: Timetable) -> Bool {
  is_from_zero(timetable) and every other: Timetable {
    if is_from_zero(other) and always_works(plan, other) {
      every event: Event { time_in(timetable, event) <= time_in(other, event) }
    }
  }
}

spec fn is_from_zero(timetable: Timetable) -> Bool {
  every event: Event { time_in(timetable, event) >= 0 }
}

spec fn time_in(timetable: Timetable, event: Event) -> Int {
  if timetable.get(event) is some(some(time)) { time } else { 0 }
}

spec fn always_keeps(links: Links, timetable: Timetable, gap: Gap) -> Bool {
  every outcome: Outcome {
    if follows(links, timetable, outcome) and outcome.fits(links) { outcome.keeps(gap) }
  }
}

spec fn is_complete(links: Links, timetable: Timetable) -> Bool {
  timetable.items.size == links.items.size
    and every index, link in links.items { (link is none) == (timetable.items[index] is not none) }
}

spec fn follows(links: Links, timetable: Timetable, outcome: Outcome) -> Bool {
  every event: Event {
    if links.get(event) is some(none) {
      timetable.get(event) is some(some(time)) and outcome.time(event) == time
    }
  }
}

// Returns the timetable that has each event as early as it can be, or none if no timetable works.
pub fn find_timetable(plan: Plan) -> Timetable? {
  claim never panics
  claim terminates
  claim if result is some(timetable) { always_works(plan, timetable) }
  claim if result is some(timetable) { is_soonest(plan, timetable) }
  claim if result is none {
    every timetable: Timetable { not always_works(plan, timetable) }
  }

  proof gaps_have_room(plan)
  gaps = plan.gaps.map(gap => without_links(plan.links, gap))
  prove every index, moved in gaps {
    comes_from(plan.links, moved, plan.gaps[index]) and is_from_plan(plan, moved)
  }

  no_links = Links.with_size(plan.names.size, none)
  rules = derive(no_links, gaps) catch conflict {
    proof nothing_works(plan, Selection {
      links: no_links,
      gaps,
      constraints: conflict.constraints,
    })

    return none
  }

  prove are_checked(no_links, rules)
  proof total_is_enough(plan, no_links, gaps, rules)
  times = earliest_times(rules, proof_only(no_links), proof_only(ceiling_of(plan, rules)))
  proof eager.keeps_gaps(no_links, gaps, rules, outcome_of(times))
  prove every gap in gaps { gap.allows(times[gap.to] - times[gap.from]) }
  if not gaps.all(gap => gap.allows(times[gap.to] - times[gap.from])) {
    panic("the earliest times keep the gaps that their rules came from")
  }

  proof nothing_is_sooner(plan, no_links, gaps, rules, outcome_of(times))
  var timetable = Timetable.new()
  for index, link in plan.links.items {
    invariant timetable.items.size == index
    invariant every i in 0..index {
      timetable.items[i] == if plan.links.items[i] is none { times.items.get(i) } else { none }
    }

    timetable.push(if link is none { times.items[index] } else { none })
  }

  timetable
}

// Moves a gap's ends back along their links, and narrows it by all that those may vary. Links that
// lead to both ends move them alike, so it stops if the ends meet.
fn without_links(links: Links, take gap: Gap) -> Gap {
  proved require are_ordered(links) and has_room(links, gap)
  claim never panics
  claim terminates
  claim has_no_links(links, result)
    and has_room(links, result)
    and comes_from(links, result, old gap)
  claim every outcome: Outcome {
    if outcome.fits(links) and outcome.keeps(result) { outcome.keeps(old gap) }
  }

  claim every timetable: Timetable {
    if always_keeps(links, timetable, old gap) { always_keeps(links, timetable, result) }
  }

  while gap.from != gap.to {
    // Keeping the gap that has been moved so far keeps the one that was stated.
    invariant every outcome: Outcome {
      if outcome.fits(links) and outcome.keeps(gap) { outcome.keeps(old gap) }
    }

    // And a timetable that always keeps the stated one always keeps the moved one.
    invariant every timetable: Timetable {
      if always_keeps(links, timetable, old gap) { always_keeps(links, timetable, gap) }
    }

    invariant has_room(links, gap) and comes_from(links, gap, old gap)
    decreases links_left(links, gap)

    spec before = gap
    prove every fewer in 0..links_left(links, gap) {
      links.items[..fewer].sum(link => link_total(link))
          + link_total(links.items[links_left(links, gap) - 1])
        <= links.items[..links_left(links, gap)].sum(link => link_total(link))
    } by {
      sums_grow(links, fewer, links_left(links, gap))
    }

    // A link's start was added before its end, so the ends can't pass each other.
    if links[gap.to] is some(link) and (links[gap.from] is none or gap.from < gap.to) {
      gap = Gap {
        ..gap,
        to: link.start,
        min: plus(gap.min, -link.min),
        max: plus(gap.max, -link.max),
      }
    } else if links[gap.from] is some(link) {
      gap = Gap {
        ..gap,
        from: link.start,
        min: plus(gap.min, link.max),
        max: plus(gap.max, link.min),
      }
    } else {
      break
    }

    proof moving_asks_no_more(links, before, gap)
  }

  gap
}

spec fn has_no_links(links: Links, gap: Gap) -> Bool {
  gap.from == gap.to or (links.get(gap.from) is some(none) and links.get(gap.to) is some(none))
}

fn plus(bound: Span?, change: Span) -> Span? { (try bound) + change }

fn earliest_times(
  rules: RuleBook,
  no_links: ProofOnly<Links>,
  ceiling: ProofOnly<Outcome>,
) -> SideTable<Event, Span> {
  proved require are_checked(no_links, rules),
    are_ordered(no_links),
    every link in no_links.items { link is none }
  proved require is_ceiling(rules, ceiling)
  claim never panics
  claim result.items.size == rules.items.size and is_eager(no_links, rules, outcome_of(result))

  var times = SideTable<Event, Span>.filled(rules.items, 0)
  events = by_rank(rules)
  for done, event in events {
    invariant times.items.size == rules.items.size, every time in times.items { time >= 0 }
    invariant every other: Event {
      if times.get(other) is some(time) { time <= ceiling.time(other) }
    }

    invariant every index in 0..done {
      is_earliest(rules[events[index]], times, times[events[index]])
    }

    prove is_ranked(no_links, rules, event)
    prove every index in 0..=done {
      is_ranked(no_links, rules, events[index]) and not rules[events[index]].delays.has(event)
    }

    times[event] = earliest_time(rules[event], times)
  }

  prove every event: Event {
    if Int(event) < rules.items.size {
      is_ranked(no_links, rules, event) and is_earliest(rules[event], times, times[event])
    }
  }

  times
}

fn by_rank(rules: RuleBook) -> List<Event> {
  proved require rules.items.size <= 1 << 32
  claim never panics
  claim every event: Event { result.has(event) == (Int(event) < rules.items.size) }
  claim every j in 0..result.size {
    every i in 0..j { rules[result[i]].rank <= rules[result[j]].rank }
  }

  List.filled_by(rules.items.size, index => Event(index)).sorted_by(event => rules[event].rank)
}

fn earliest_time(own: Rules, times: SideTable<Event, Span>) -> Int {
  proved require every other, _ in own.delays { Int(other) < times.items.size }
  claim never panics
  claim is_earliest(own, times, result)

  var earliest = 0
  for other, delay in own.delays { earliest = max(earliest, times[other] + delay) }
  earliest
}
