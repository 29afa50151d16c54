// Why the earliest round times that keep the moved gaps make the soonest round timetable. Each
// round timetable that works gives such times, so none is missed.
part of timetables

// The timetable has just the actions that are left, each at its time in the outcome.
spec fn has_actions_of(rest: Remainder, timetable: Timetable, outcome: Outcome) -> Bool {
  timetable.items.size == rest.links.items.size and every event: Event {
    is_left = rest.links.get(event) is some(none) and rest.history.time(event) is none
    if timetable.get(event) is some(some(time)) {
      is_left and time == outcome.time(event)
    } else {
      not is_left
    }
  }
}

// No moved gap limits an uncertain event, so it may as well have the first round time.
spec fn round_time_in(rest: Remainder, step: Step, timetable: Timetable, event: Event) -> Int {
  if timetable.get(event) is some(some(time)) { return time }
  rest.history.time(event) else (rest.history.now.ceil_div(step) * step)
}

spec fn round_times_in(rest: Remainder, step: Step, timetable: Timetable) -> Outcome {
  opaque

  claim every event: Event {
    result.time(event) == round_time_in(rest, step, timetable, event)
  }

  Outcome {
    times: range_list(0, 1 << 32).map(index => round_time_in(rest, step, timetable, Event(index))),
  }
}

proof fn round_timetables_are_solutions(rest: Remainder, step: Step, moved: [Gap]) {
  spec size = rest.links.items.size

  require ask_no_more(rest, moved)

  claim every timetable: Timetable {
    if always_works(rest, timetable) and is_round(timetable, step) {
      is_round_solution(rest.history, size, step, moved, round_times_in(rest, step, timetable))
    }
  } by {
    on_time_keeps(rest, moved, timetable)
  }
}

// Every timetable is round at a step of 1, so the ordinary one is no later than any other.
pub proof fn soonest_is_rounded_up(rest: Remainder, step: Int) {
  claim every timetable: Timetable { is_round(timetable, 1) }
  claim every ordinary: Timetable {
    every round: Timetable {
      if is_best_round(rest, 1, ordinary) and is_best_round(rest, step, round) {
        is_rounded_up(ordinary, step, round)
      }
    }
  }
}
