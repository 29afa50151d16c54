// Why no timetable works if none is found. Moving a gap back along a link asks no more of a
// timetable than the gap did, since that link may take its shortest or its longest by itself.
part of timetables

// The event's time if the link to the event at `changed` takes `duration`, and all that were added
// after it take their shortest.
spec fn retimed(links: Links, outcome: Outcome, changed: Int, duration: Int, event: Event) -> Int {
  require are_ordered(links)
  decreases Int(event)

  if links.get(event) is some(some(link)) and Int(event) >= changed {
    start = retimed(links, outcome, changed, duration, link.start)
    start + if Int(event) == changed { duration } else { link.min }
  } else {
    outcome.time(event)
  }
}

spec fn with_duration(links: Links, outcome: Outcome, changed: Int, duration: Int) -> Outcome {
  opaque

  require are_ordered(links)
  claim every event: Event {
    if Int(event) < links.items.size {
      result.time(event) == retimed(links, outcome, changed, duration, event)
    }
  }

  Outcome {
    times: range_list(0, links.items.size)
      .map(index => retimed(links, outcome, changed, duration, Event(index))),
  }
}

// One link can take any of its durations, and leave earlier events and the user's where they are.
proof fn link_may_vary(
  rest: Remainder,
  timetable: Timetable,
  outcome: Outcome,
  end: Event,
  duration: Int,
) {
  spec links = rest.links
  spec varied = with_duration(links, outcome, Int(end), duration)

  require follows(rest, timetable, outcome), outcome.fits(links)
  require links.get(end) is some(some(link)) and link.min <= duration <= link.max

  claim follows(rest, timetable, varied) and varied.fits(links)
  claim links.get(end) is some(some(link))
    and varied.time(end) == outcome.time(link.start) + duration
  claim every other: Event {
    if is_apart(links, other, end) { varied.time(other) == outcome.time(other) }
  }
}

// The first event doesn't move with the link to the second.
spec fn is_apart(links: Links, event: Event, end: Event) -> Bool {
  links.get(event) is some(none) or event < end
}

// One of the gap's ends has been moved back along its link, and it's narrower by what that may
// vary.
spec fn is_moved(links: Links, gap: Gap, moved: Gap) -> Bool {
  if moved.from == gap.from {
    links.get(gap.to) is some(some(link))
      and is_apart(links, gap.from, gap.to)
      and moved.to == link.start
      and is_shifted(gap.min, moved.min, -link.min)
      and is_shifted(gap.max, moved.max, -link.max)
  } else {
    links.get(gap.from) is some(some(link))
      and is_apart(links, gap.to, gap.from)
      and moved.from == link.start
      and moved.to == gap.to
      and is_shifted(gap.min, moved.min, link.max)
      and is_shifted(gap.max, moved.max, link.min)
  }
}

spec fn is_shifted(bound: Int?, shifted: Int?, change: Int) -> Bool {
  if bound is some(was) { shifted == was + change } else { shifted is none }
}

proof fn moving_asks_no_more(rest: Remainder, gap: Gap, moved: Gap) {
  require is_moved(rest.links, gap, moved)
  claim every timetable: Timetable {
    if always_keeps(rest, timetable, gap) { always_keeps(rest, timetable, moved) }
  } by {
    end = if moved.from == gap.from { gap.to } else { gap.from }
    prove every outcome: Outcome {
      if follows(rest, timetable, outcome) and outcome.fits(rest.links) { outcome.keeps(moved) }
    } by {
      if rest.links[end] is some(link) {
        link_may_vary(rest, timetable, outcome, end, link.min)
        link_may_vary(rest, timetable, outcome, end, link.max)
      }
    }
  }
}

// The gaps are between events that have no links, and any timetable that works keeps them.
spec fn ask_no_more(rest: Remainder, moved: [Gap]) -> Bool {
  (every gap in moved { has_no_links(rest.links, gap) }) and every timetable: Timetable {
    if always_works(rest, timetable) {
      every gap in moved { always_keeps(rest, timetable, gap) }
    }
  }
}

spec fn on_time(rest: Remainder, timetable: Timetable) -> Outcome {
  opaque

  claim every event: Event { result.time(event) == time_in(rest, timetable, event) }

  Outcome { times: range_list(0, 1 << 32).map(index => time_in(rest, timetable, Event(index))) }
}

proof fn on_time_keeps(rest: Remainder, moved: [Gap], timetable: Timetable) {
  require ask_no_more(rest, moved), always_works(rest, timetable)
  claim on_time(rest, timetable).agrees_with(rest.history)
  claim every gap in moved { on_time(rest, timetable).keeps(gap) }

  outcome = with_duration(rest.links, on_time(rest, timetable), -1, 0)
  prove follows(rest, timetable, outcome) and outcome.fits(rest.links)
  prove every gap in moved { outcome.keeps(gap) }
}

// A timetable that worked would have an outcome that keeps the moved gaps, and as they have no
// links, that one outcome would guarantee them.
proof fn nothing_works(rest: Remainder, moved: Selection) {
  require not moved.can_be_guaranteed_after(rest.history),
    every link in moved.links.items { link is none }
  require ask_no_more(rest, moved.gaps)

  claim every timetable: Timetable { not always_works(rest, timetable) } by {
    if always_works(rest, timetable) {
      on_time_keeps(rest, moved.gaps, timetable)
      outcome = on_time(rest, timetable)
      policy = Policy { outcomes: [outcome] }
      prove moved.is_guaranteed_by(policy) by { unfold moved.leaves_nature_free(policy, outcome) }
    }
  }
}

// Each event that has no link is at the outcome's time, if that's counted from the history's
// origin.
spec fn has_times_of(rest: Remainder, timetable: Timetable, outcome: Outcome) -> Bool {
  every event: Event {
    if rest.links.get(event) is some(none) {
      time_in(rest, timetable, event) == rest.history.origin + outcome.time(event)
    }
  }
}

proof fn times_work(rest: Remainder, moved: [Gap], prompt: Outcome, timetable: Timetable) {
  require has_times_of(rest, timetable, prompt)
  require every gap in moved { has_no_links(rest.links, gap) and prompt.keeps(gap) }
  claim every outcome: Outcome {
    if follows(rest, timetable, outcome) {
      every gap in moved { outcome.keeps(gap) }
    }
  }
}

spec fn outcome_of(times: SideTable<Event, Time>) -> Outcome { Outcome { times: times.items } }

// It's the first time from 0 on at which all of these delays are over.
spec fn is_earliest(own: Rules, times: SideTable<Event, Time>, time: Int) -> Bool {
  time >= 0
    and (every other, delay in own.delays { outcome_of(times).time(other) + delay <= time })
    and (time == 0
      or any other, delay in own.delays { outcome_of(times).time(other) + delay == time })
}

// An event that's put off is put off by a delay, which the other outcome keeps too.
proof fn eager_is_soonest(
  no_links: Links,
  rules: RuleBook,
  prompt: Outcome,
  other: Outcome,
  event: Event,
) {
  require no_links.items.all(link => link is none), are_checked(no_links, rules)
  require is_eager(no_links, rules, prompt), Int(event) < rules.items.size
  require keeps_delays(rules, other), every any_event: Event { other.time(any_event) >= 0 }
  claim prompt.time(event) <= other.time(event)
  decreases rules[event].rank

  prove every earlier, _ in rules[event].delays { prompt.time(earlier) <= other.time(earlier) } by {
    eager_is_soonest(no_links, rules, prompt, other, earlier)
  }
}

// A timetable that works keeps the moved gaps, and so the delays that were derived from them.
proof fn nothing_is_sooner(
  rest: Remainder,
  no_links: Links,
  moved: [Gap],
  rules: RuleBook,
  prompt: Outcome,
) {
  require no_links.items.all(link => link is none), are_checked(no_links, rules)
  require is_eager(no_links, rules, prompt), are_delays_implied_after(rest.history, moved, rules)
  require ask_no_more(rest, moved)

  claim every timetable: Timetable {
    if always_works(rest, timetable) {
      every event: Event {
        if Int(event) < rules.items.size {
          rest.history.origin + prompt.time(event) <= time_in(rest, timetable, event)
        }
      }
    }
  } by {
    on_time_keeps(rest, moved, timetable)
    prove keeps_delays(rules, on_time(rest, timetable))
    other = on_time(rest, timetable).later_by(-rest.history.origin)
    prove every event: Event {
      if Int(event) < rules.items.size { prompt.time(event) <= other.time(event) }
    } by {
      eager_is_soonest(no_links, rules, prompt, other, event)
    }
  }
}
