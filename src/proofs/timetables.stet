// Why no timetable works if none is found. Moving a gap back along a link asks no more of a
// timetable than the gap did, since that link may take its shortest or its longest by itself.
part of timetables

// The event's time if the link to the event at `changed` takes `duration`, and all that were added
// after it take their shortest.
spec fn retimed(links: Links, outcome: Outcome, changed: Int, duration: Int, event: Event) -> Int {
  require are_ordered(links)
  decreases Int(event)

  if links.get(event) is some(some(link)) and Int(event) >= changed {
    start = retimed(links, outcome, changed, duration, link.start)
    start + if Int(event) == changed { duration } else { link.min }
  } else {
    outcome.time(event)
  }
}

spec fn with_duration(links: Links, outcome: Outcome, changed: Int, duration: Int) -> Outcome {
  opaque

  require are_ordered(links)
  claim every event: Event {
    if Int(event) < links.items.size {
      result.time(event) == retimed(links, outcome, changed, duration, event)
    }
  }

  Outcome {
    times: range_list(0, links.items.size)
      .map(index => retimed(links, outcome, changed, duration, Event(index))),
  }
}

// One link can take any of its durations, and leave earlier events and the user's where they are.
proof fn link_may_vary(
  rest: Remainder,
  timetable: Timetable,
  outcome: Outcome,
  end: Event,
  duration: Int,
) {
  spec links = rest.links
  spec varied = with_duration(links, outcome, Int(end), duration)

  require keeps_to_timetable(rest, timetable, outcome), outcome.fits(links)
  require links.get(end) is some(some(link)) and link.min <= duration <= link.max

  claim keeps_to_timetable(rest, timetable, varied) and varied.fits(links)
  claim links.get(end) is some(some(link))
    and varied.time(end) == outcome.time(link.start) + duration
  claim every other: Event {
    if is_apart(links, other, end) { varied.time(other) == outcome.time(other) }
  }
}

// The first event doesn't move with the link to the second.
spec fn is_apart(links: Links, event: Event, end: Event) -> Bool {
  links.get(event) is some(none) or event < end
}

// One of the gap's ends has been moved back along its link, and it's narrower by what that may
// vary.
spec fn is_moved(links: Links, gap: Gap, moved: Gap) -> Bool {
  if moved.from == gap.from {
    links.get(gap.to) is some(some(link))
      and is_apart(links, gap.from, gap.to)
      and moved.to == link.start
      and is_shifted(gap.min, moved.min, -link.min)
      and is_shifted(gap.max, moved.max, -link.max)
  } else {
    links.get(gap.from) is some(some(link))
      and is_apart(links, gap.to, gap.from)
      and moved.from == link.start
      and moved.to == gap.to
      and is_shifted(gap.min, moved.min, link.max)
      and is_shifted(gap.max, moved.max, link.min)
  }
}

spec fn is_shifted(bound: Int?, shifted: Int?, change: Int) -> Bool {
  if bound is some(was) { shifted == was + change } else { shifted is none }
}

proof fn moving_asks_no_more(rest: Remainder, gap: Gap, moved: Gap) {
  require is_moved(rest.links, gap, moved)
  claim every timetable: Timetable {
    if always_keeps(rest, timetable, gap) { always_keeps(rest, timetable, moved) }
  } by {
    end = if moved.from == gap.from { gap.to } else { gap.from }
    prove every outcome: Outcome {
      if keeps_to_timetable(rest, timetable, outcome) and outcome.fits(rest.links) {
        outcome.keeps(moved)
      }
    } by {
      if rest.links[end] is some(link) {
        link_may_vary(rest, timetable, outcome, end, link.min)
        link_may_vary(rest, timetable, outcome, end, link.max)
      }
    }
  }
}

// The gaps are between events that have no links, and any timetable that works keeps them.
spec fn ask_no_more(rest: Remainder, moved: [Gap]) -> Bool {
  (every gap in moved { has_no_links(rest.links, gap) }) and every timetable: Timetable {
    if always_works(rest, timetable) {
      every gap in moved { always_keeps(rest, timetable, gap) }
    }
  }
}

spec fn on_time(rest: Remainder, timetable: Timetable) -> Outcome {
  opaque

  claim every event: Event { result.time(event) == time_in(rest, timetable, event) }

  Outcome { times: range_list(0, 1 << 32).map(index => time_in(rest, timetable, Event(index))) }
}

proof fn on_time_keeps(rest: Remainder, moved: [Gap], timetable: Timetable) {
  require ask_no_more(rest, moved), always_works(rest, timetable)
  claim on_time(rest, timetable).agrees_with(rest.history)
  claim every gap in moved { on_time(rest, timetable).keeps(gap) }

  outcome = with_duration(rest.links, on_time(rest, timetable), -1, 0)
  prove keeps_to_timetable(rest, timetable, outcome) and outcome.fits(rest.links)
  prove every gap in moved { outcome.keeps(gap) }
}
