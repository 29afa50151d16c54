// Why a plan that has a timetable is never rejected: following the timetable is a policy that
// guarantees it.
part of timetables

// Each link ends at the present or later, if it starts when it did, or has yet to.
pub spec fn ends_from_now(rest: Remainder) -> Bool {
  every end: Event {
    if rest.links.get(end) is some(some(link)) and rest.history.time(link.start) is some(started) {
      started + link.min >= rest.history.now
    }
  }
}

spec fn followed_time(
  rest: Remainder,
  timetable: Timetable,
  durations: Durations,
  event: Event,
) -> Int {
  decreases Int(event)

  if rest.links.get(event) is some(some(link)) {
    followed_time(rest, timetable, durations, link.start) + durations.to(event)
  } else {
    time_in(rest, timetable, event)
  }
}

spec fn followed(rest: Remainder, timetable: Timetable, durations: Durations) -> Outcome {
  opaque

  claim every event: Event {
    result.time(event) == followed_time(rest, timetable, durations, event)
  }

  Outcome {
    times: range_list(0, 1 << 32)
      .map(index => followed_time(rest, timetable, durations, Event(index))),
  }
}

spec fn policy_of(rest: Remainder, timetable: Timetable) -> Policy {
  Policy {
    outcomes: all_durations(rest.links.items)
      .map(durations => followed(rest, timetable, durations)),
  }
}

proof fn is_from_now(rest: Remainder, timetable: Timetable, durations: Durations, event: Event) {
  require ends_from_now(rest), is_complete(rest, timetable), durations.fit(rest.links.items)
  claim followed_time(rest, timetable, durations, event)
    >= (rest.history.time(event) else rest.history.now)
  decreases Int(event)

  if rest.links.get(event) is some(some(link)) {
    is_from_now(rest, timetable, durations, link.start)
  }
}

// A link's duration only moves the events that are linked to its end, which come no sooner.
proof fn only_later_events_move(
  rest: Remainder,
  timetable: Timetable,
  first: Durations,
  second: Durations,
  end: Event,
  event: Event,
) {
  spec outcome = followed(rest, timetable, first)
  spec other = followed(rest, timetable, second)

  require first.fit(rest.links.items), second.fit(rest.links.items)
  require every kept: Event { kept == end or first.to(kept) == second.to(kept) }

  claim outcome.time(event) == other.time(event)
    or (event >= end
      and outcome.time(event) >= outcome.time(end)
      and other.time(event) >= other.time(end))

  decreases Int(event)

  if rest.links.get(event) is some(some(link)) {
    only_later_events_move(rest, timetable, first, second, end, link.start)
  }
}

proof fn following_leaves_nature_free(
  rest: Remainder,
  timetable: Timetable,
  named: Selection,
  durations: Durations,
) {
  spec policy = policy_of(rest, timetable)
  spec outcome = followed(rest, timetable, durations)

  require durations.fit(rest.links.items), named.has_links_of(rest.links)

  claim named.leaves_nature_free(policy, outcome)

  prove every end: Event {
    every duration: Int {
      if named.link(end) is some(link) and link.min <= duration <= link.max {
        named.can_vary(policy, outcome, end, duration)
      }
    }
  } by {
    varied = Durations { lengths: durations.lengths.with_item_at(Int(end), duration) }
    other = followed(rest, timetable, varied)
    none_are_left_out(rest.links.items, varied)
    prove every event: Event {
      outcome.time(event) == other.time(event)
        or (event >= end
          and min(outcome.time(event), other.time(event))
            >= min(outcome.time(end), other.time(end)))
    } by {
      only_later_events_move(rest, timetable, durations, varied, end, event)
    }

    prove named.is_variation(outcome, other, end, duration)
  }
}

proof fn following_guarantees(rest: Remainder, timetable: Timetable, named: Selection) {
  require ends_from_now(rest),
    always_works(rest, timetable),
    named.is_part_of(rest.links, rest.gaps())
  claim named.can_be_guaranteed_after(rest.history)

  policy = policy_of(rest, timetable)
  prove every index, outcome in policy.outcomes {
    named.is_met_by(outcome)
      and named.leaves_nature_free(policy, outcome)
      and outcome.agrees_with(rest.history)
  } by {
    durations = all_durations(rest.links.items)[index]
    prove keeps_to_timetable(rest, timetable, outcome) and outcome.fits(rest.links)
    following_leaves_nature_free(rest, timetable, named, durations)
    prove every event: Event {
      outcome.time(event) >= (rest.history.time(event) else rest.history.now)
    } by {
      is_from_now(rest, timetable, durations, event)
    }
  }
}

pub proof fn timetables_guarantee(rest: Remainder) {
  require ends_from_now(rest)
  claim every timetable: Timetable {
    if always_works(rest, timetable) { is_possible_after(rest.history, rest.links, rest.gaps()) }
  } by {
    prove every named: Selection {
      if named.is_part_of(rest.links, rest.gaps()) { named.can_be_guaranteed_after(rest.history) }
    } by {
      following_guarantees(rest, timetable, named)
    }
  }
}
