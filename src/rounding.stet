// Lets a search find round times, by counting in steps. An action that's left is at a whole number
// of steps, so a gap's bounds can be rounded inward to whole steps too.

import ./histories { History }
import ./outcomes { Outcome }
import ./plans { Event, Gap, max_total }

// What a timetable's times are multiples of.
pub type Step = Int where 1 <= it <= max_total

pub type RoundingError = invalid_step | no_timetable

RoundingError is Shown {
  fn text(self) -> Text {
    match self {
      :invalid_step => "the step has to be from 1 to 2^61"
      :no_timetable => "no timetable in multiples of the step is sure to work"
    }
  }
}

// The same gap between times that are counted as `History.in_steps` does.
pub fn gap_in_steps(history: History, step: Step, gap: Gap) -> Gap {
  claim never panics
  claim result.from == gap.from and result.to == gap.to
  claim if step == 1 { result == gap }

  uncounted = past_step(history, step, gap.to) - past_step(history, step, gap.from)
  Gap {
    ..gap,
    min: gap.min.map(min => (min - uncounted).ceil_div(step)),
    max: gap.max.map(max => (max - uncounted).floor_div(step)),
  }
}

// How long after a whole step the event is. Only one that has happened can be between two.
pub fn past_step(history: History, step: Step, event: Event) -> Int {
  if history.time(event) is some(time) { time % step } else { 0 }
}

// Rounding a gap's bounds inward loses no round times, and lets none in that would break it.
pub proof fn steps_keep_alike(
  history: History,
  step: Step,
  gap: Gap,
  real: Outcome,
  counted: Outcome,
) {
  require gap.from == gap.to
    or (is_counted(history, step, real, counted, gap.from)
      and is_counted(history, step, real, counted, gap.to))
  claim counted.keeps(gap_in_steps(history, step, gap)) == real.keeps(gap)

  steps = counted.between(gap.from, gap.to)
  uncounted = past_step(history, step, gap.to) - past_step(history, step, gap.from)

  // The real length is the whole steps, and what they leave out.
  prove real.between(gap.from, gap.to) == steps * step + uncounted

  // A minimum is rounded up, and a maximum down.
  if gap.min is some(min) { bound_in_steps(min - uncounted, step, steps) }
  if gap.max is some(max) { bound_in_steps(max - uncounted, step, steps) }
}

pub spec fn is_counted(
  history: History,
  step: Step,
  real: Outcome,
  counted: Outcome,
  event: Event,
) -> Bool {
  real.time(event) == counted.time(event) * step + past_step(history, step, event)
}

proof fn bound_in_steps(bound: Int, step: Step, steps: Int) {
  claim (bound.ceil_div(step) <= steps) == (bound <= steps * step)
  claim (steps <= bound.floor_div(step)) == (steps * step <= bound)
}
