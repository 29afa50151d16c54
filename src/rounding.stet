// Finds the earliest round times that keep some gaps, by counting in steps. Only this module does
// that: it's given times on the user's clock, and gives them back. An event that hasn't happened is
// at a whole number of steps, so a gap's bounds can be rounded inward to whole steps too.

part proofs/rounding

import ./earliest { Range, Ranges, earliest_times, is_no_later, is_solution, outcome_of }
import ./histories { History }
import ./outcomes { Outcome }
import ./plans { Event, Gap, max_total }
import ./times { Time, max_time }

// What a timetable's times are multiples of.
pub type Step = Int where 1 <= it <= max_total

pub type RoundingError = invalid_step | no_timetable

RoundingError is Shown {
  fn text(self) -> Text {
    match self {
      :invalid_step => "the step has to be from 1 to 2^61"
      :no_timetable => "no timetable in multiples of the step is sure to work"
    }
  }
}

// The outcome keeps the gaps, and each of the first `size` events has a time that's allowed.
pub spec fn is_round_solution(
  history: History,
  size: Int,
  step: Step,
  gaps: [Gap],
  outcome: Outcome,
) -> Bool {
  (every gap in gaps { outcome.keeps(gap) }) and every event: Event {
    if Int(event) < size { is_allowed(history, step, event, outcome.time(event)) }
  }
}

// What has happened has its time, round or not, and the rest a round one from the present on.
pub spec fn is_allowed(history: History, step: Step, event: Event, time: Int) -> Bool {
  match history.time(event) {
    some(happened) => time == happened
    none => history.now <= time <= max_time and time % step == 0
  }
}

// Returns a time for each of `size` events, or none if no round times keep the gaps.
pub fn earliest_round_times(
  history: History,
  size: Size,
  step: Step,
  take gaps: List<Gap>,
) -> SideTable<Event, Time>? {
  proved require size <= 1 << 32
  proved require every gap in gaps { Int(gap.from) < size and Int(gap.to) < size }
  claim never panics
  claim terminates
  claim if result is some(times) {
    times.items.size == size and is_round_solution(history, size, step, old gaps, outcome_of(times))
  }

  claim every outcome: Outcome {
    if is_round_solution(history, size, step, old gaps, outcome) {
      result is some(times) and is_no_later(times, outcome)
    }
  }

  ranges = ranges_in_steps(history, size, step)
  for edit gap in gaps { gap = gap_in_steps(history, step, gap) }
  spec counting = Counting { history, step, gaps: old gaps, ranges, counted_gaps: gaps }
  proof counting_loses_no_solution(counting)
  counts = try earliest_times(ranges, gaps)

  spec counted = outcome_of(counts)
  times = times_from_steps(history, step, counts)
  proof counts_give_solution(counting, counted, outcome_of(times))
  times
}

// What has happened is rounded down, and stays there. The rest may be from the first step that
// isn't before the present, to the last one on the clock.
fn ranges_in_steps(history: History, size: Size, step: Step) -> Ranges {
  proved require size <= 1 << 32
  claim never panics
  claim result.items.size == size and are_ranges_in_steps(history, step, result)

  to_come = Range { soonest: history.now.ceil_div(step), last: max_time / step }
  items = List.filled_by(size, index => {
    time = history.time(Event(index)) else return to_come
    Range { soonest: time / step, last: time / step }
  })

  Ranges { items }
}

// Puts counts of steps back on the user's clock, where what has happened needn't be round.
fn times_from_steps(
  history: History,
  step: Step,
  take times: SideTable<Event, Time>,
) -> SideTable<Event, Time> {
  proved require times.items.size <= 1 << 32
  proved require every count in times.items { count <= max_time / step }
  claim never panics
  claim result.items.size == old times.items.size
  claim every event: Event {
    if (old times).get(event) is some(count) {
      result[event] == (history.time(event) else (count * step))
    }
  }

  for index, edit time in times.items { time = history.time(Event(index)) else (time * step) }
  times
}

// The same gap between times that are counted in whole steps, and rounded down.
fn gap_in_steps(history: History, step: Step, gap: Gap) -> Gap {
  claim never panics
  claim result.from == gap.from and result.to == gap.to
  claim if step == 1 { result == gap }

  uncounted = past_step(history, step, gap.to) - past_step(history, step, gap.from)
  Gap {
    ..gap,
    min: gap.min.map(min => (min - uncounted).ceil_div(step)),
    max: gap.max.map(max => (max - uncounted).floor_div(step)),
  }
}

// How long after a whole step the event is. Only one that has happened can be between two.
fn past_step(history: History, step: Step, event: Event) -> Int {
  if history.time(event) is some(time) { time % step } else { 0 }
}
