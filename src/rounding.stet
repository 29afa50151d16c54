// Lets a search find round times, by counting in steps. An action that's left is at a whole number
// of steps, so a gap's bounds can be rounded inward to whole steps too.

import ./histories { History }
import ./plans { Event, Gap, max_total }

// What a timetable's times are multiples of.
pub type Step = Int where 1 <= it <= max_total

pub type RoundingError = invalid_step | no_timetable

RoundingError is Shown {
  fn text(self) -> Text {
    match self {
      :invalid_step => "the step has to be from 1 to 2^61"
      :no_timetable => "no timetable in multiples of the step is sure to work"
    }
  }
}

// The same gap between times that are counted as `History.in_steps` does.
pub fn gap_in_steps(history: History, step: Step, gap: Gap) -> Gap {
  uncounted = past_step(history, step, gap.to) - past_step(history, step, gap.from)
  Gap {
    ..gap,
    min: gap.min.map(min => (min - uncounted).ceil_div(step)),
    max: gap.max.map(max => (max - uncounted).floor_div(step)),
  }
}

// How long after a whole step the event is. Only one that has happened can be between two.
fn past_step(history: History, step: Step, event: Event) -> Int {
  if history.time(event) is some(time) { time % step } else { 0 }
}
