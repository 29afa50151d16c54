// Why counting in steps finds round timetables. A round timetable and its count of steps each give
// the other, and one keeps the moved gaps just if the other keeps them in steps.
part of timetables

// What the search is given: the history, and the gaps that were moved off their links, in steps.
spec data Counting { step: Step, moved: List<Gap>, history: History, gaps: List<Gap> }

spec fn Counting.is_of(self, rest: Remainder) -> Bool {
  ask_no_more(rest, @moved)
    and @history.is_in_steps(rest.history, @step)
    and @gaps.size == @moved.size
    and every index, gap in @moved { @gaps[index] == gap_in_steps(rest.history, @step, gap) }
}

// The timetable has just the actions that are left, each at the outcome's number of steps.
spec fn has_steps_of(rest: Remainder, step: Step, timetable: Timetable, counted: Outcome) -> Bool {
  timetable.items.size == rest.links.items.size and every event: Event {
    is_left = rest.links.get(event) is some(none) and rest.history.time(event) is none
    if timetable.get(event) is some(some(time)) {
      is_left and time == counted.time(event) * step
    } else {
      not is_left
    }
  }
}

// Each event that has no link is at the outcome's number of steps, or just past it if it has
// happened.
spec fn has_times_of(rest: Remainder, step: Step, timetable: Timetable, counted: Outcome) -> Bool {
  every event: Event {
    if rest.links.get(event) is some(none) {
      time_in(rest, timetable, event)
        == counted.time(event) * step + past_step(rest.history, step, event)
    }
  }
}

// What has happened has its time, and the plan's other events are at the present or later.
spec fn starts_from(rest: Remainder, history: History, outcome: Outcome) -> Bool {
  every event: Event {
    if Int(event) < rest.links.items.size {
      match history.time(event) {
        some(time) => outcome.time(event) == time
        none => outcome.time(event) >= history.now
      }
    }
  }
}

spec fn are_ranges_of(history: History, last: Int, ranges: Ranges) -> Bool {
  every event: Event {
    if ranges.get(event) is some(range) {
      range.soonest == (history.time(event) else history.now)
        and range.last == (history.time(event) else last)
    }
  }
}

spec fn steps_to(rest: Remainder, step: Step, timetable: Timetable, event: Event) -> Int {
  if timetable.get(event) is some(some(time)) { return time / step }
  if rest.history.time(event) is some(time) { time / step } else { rest.history.now.ceil_div(step) }
}

spec fn steps_in(rest: Remainder, step: Step, timetable: Timetable) -> Outcome {
  opaque

  claim every event: Event { result.time(event) == steps_to(rest, step, timetable, event) }

  Outcome {
    times: range_list(0, 1 << 32).map(index => steps_to(rest, step, timetable, Event(index))),
  }
}

proof fn steps_keep(rest: Remainder, counting: Counting, timetable: Timetable) {
  spec step = counting.step
  spec counted = steps_in(rest, step, timetable)

  require counting.is_of(rest), always_works(rest, timetable), is_round(timetable, step)

  claim has_times_of(rest, step, timetable, counted)
  claim starts_from(rest, counting.history, counted)
  claim every event: Event { counted.time(event) <= max_time / step }

  claim every gap in counting.gaps { counted.keeps(gap) }

  on_time_keeps(rest, counting.moved, timetable)
  prove every index, gap in counting.gaps { counted.keeps(gap) } by {
    steps_keep_alike(rest.history, step, counting.moved[index], on_time(rest, timetable), counted)
  }
}

proof fn round_times_are_solutions(rest: Remainder, counting: Counting, ranges: Ranges) {
  spec step = counting.step

  require counting.is_of(rest), ranges.items.size == rest.links.items.size
  require are_ranges_of(counting.history, max_time / step, ranges)

  claim every timetable: Timetable {
    if always_works(rest, timetable) and is_round(timetable, step) {
      is_solution(ranges, counting.gaps, steps_in(rest, step, timetable))
    }
  } by {
    steps_keep(rest, counting, timetable)
  }
}

// Every timetable is round at a step of 1, so the ordinary one is no later than any other.
pub proof fn soonest_is_rounded_up(rest: Remainder, step: Int) {
  claim every timetable: Timetable { is_round(timetable, 1) }
  claim every ordinary: Timetable {
    every round: Timetable {
      if is_best_round(rest, 1, ordinary) and is_best_round(rest, step, round) {
        is_rounded_up(ordinary, step, round)
      }
    }
  }
}
