// What a user who carries on relies on, in terms of the plan that they stated. Only claims use
// these.

import ./histories { Broken, History }
import ./outcomes { Outcome }
import ./plans { Event, GapId, Plan }
import ./remainders { Remainder }
import ./runs { Run, Window, is_kept }
import ./timetables { Timetable, always_works }

pub spec fn breaks_no_other_gap(plan: Plan, run: Run, listed: [Broken]) -> Bool {
  every later: Run {
    every index, gap in plan.gaps {
      if later.continues(run) and not is_kept(gap, later.times) {
        any broken in listed { broken.constraint is :gap(id) and Int(id) == index }
      }
    }
  }
}

// Each of the plan's links that's under way is awaited for all that's left of its bounds.
pub spec fn awaits_every_duration(plan: Plan, run: Run) -> Bool {
  every later: Run {
    every window: Window {
      if later.continues(run)
          and plan.links.get(window.event) is some(some(link))
          and later.times.get(link.start) is some(some(start))
          and later.times.get(window.event) is some(none) {
        later.is_under_way(window.event)
          and if later.is_stated(window) {
            window.earliest == max(later.now, start + link.min)
              and window.latest == start + link.max
          }
      }
    }
  }
}

// If the timetable is followed, a gap is only broken if both of its events had already happened.
pub spec fn is_safe_to_follow(plan: Plan, history: History, timetable: Timetable) -> Bool {
  every outcome: Outcome {
    every gap in plan.gaps {
      if could_follow(plan, history, timetable, outcome) and not outcome.keeps(gap) {
        history.times.get(gap.from) is some(some(_)) and history.times.get(gap.to) is some(some(_))
      }
    }
  }
}

// The history happened, the actions are on time, and each link that hadn't ended keeps its bounds.
spec fn could_follow(plan: Plan, history: History, timetable: Timetable, outcome: Outcome) -> Bool {
  outcome.agrees_with(history) and every event: Event {
    (if timetable.get(event) is some(some(time)) { outcome.time(event) == time })
      and if plan.links.get(event) is some(some(link)) and history.times.get(event) is some(none) {
        link.min <= outcome.between(link.start, event) <= link.max
      }
  }
}

pub proof fn run_is_safe(plan: Plan, rest: Remainder, run: Run, listed: [Broken]) {
  require rest.is_left_of(plan), rest.history.has_broken_just(plan, listed)
  require run.strategy.gaps == rest.gaps(), run.times == rest.history.times
  claim breaks_no_other_gap(plan, run, listed)

  prove every later: Run {
    every index, gap in plan.gaps {
      if later.continues(run) and not is_kept(gap, later.times) {
        any broken in listed { broken.constraint is :gap(id) and Int(id) == index }
      }
    }
  } by {
    if rest.history.between(gap.from, gap.to) is some(length) {
      prove listed.has(Broken { constraint: :gap(GapId(index)), length })
    }
  }
}

pub proof fn timetable_is_safe(plan: Plan, rest: Remainder, timetable: Timetable) {
  require rest.is_left_of(plan), always_works(rest, timetable)
  require rest.history.times.items.size == plan.names.size
  claim is_safe_to_follow(plan, rest.history, timetable)
}
