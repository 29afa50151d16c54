// Why counting in steps finds round times. Round times and their counts of steps each give the
// other, and one keeps the gaps just if the other keeps them in steps.
part of rounding

// What was asked, and the ranges and gaps in steps that the search is given for it.
spec data Counting {
  history: History,
  step: Step,
  gaps: List<Gap>,
  ranges: Ranges,
  counted_gaps: List<Gap>,
}

spec fn Counting.is_valid(self) -> Bool {
  size = @ranges.items.size
  size <= 1 << 32
    and are_ranges_in_steps(@history, @step, @ranges)
    and @counted_gaps.size == @gaps.size
    and every index, gap in @gaps {
      Int(gap.from) < size
        and Int(gap.to) < size
        and @counted_gaps[index] == gap_in_steps(@history, @step, gap)
    }
}

spec fn are_ranges_in_steps(history: History, step: Step, ranges: Ranges) -> Bool {
  every event: Event {
    if ranges.get(event) is some(range) {
      match history.time(event) {
        some(time) => range.soonest == time / step and range.last == time / step
        none => range.soonest == history.now.ceil_div(step) and range.last == max_time / step
      }
    }
  }
}

spec fn in_steps(real: Outcome, step: Step) -> Outcome {
  opaque

  claim every event: Event { result.time(event) == real.time(event) / step }

  Outcome { times: range_list(0, 1 << 32).map(index => real.time(Event(index)) / step) }
}

proof fn counting_loses_no_solution(counting: Counting) {
  spec (history, step, size) = (counting.history, counting.step, counting.ranges.items.size)

  require counting.is_valid()

  claim every real: Outcome {
    if is_round_solution(history, size, step, counting.gaps, real) {
      is_solution(counting.ranges, counting.counted_gaps, in_steps(real, step))
    }
  } by {
    prove every index, gap in counting.counted_gaps { in_steps(real, step).keeps(gap) } by {
      steps_keep_alike(history, step, counting.gaps[index], real, in_steps(real, step))
    }
  }
}

proof fn counts_give_solution(counting: Counting, counted: Outcome, real: Outcome) {
  spec (history, step, size) = (counting.history, counting.step, counting.ranges.items.size)

  require counting.is_valid(), is_solution(counting.ranges, counting.counted_gaps, counted)
  require every event: Event {
    if Int(event) < size {
      real.time(event) == (history.time(event) else (counted.time(event) * step))
    }
  }

  claim is_round_solution(history, size, step, counting.gaps, real)

  prove every index, gap in counting.gaps { real.keeps(gap) } by {
    prove counted.keeps(counting.counted_gaps[index])
    steps_keep_alike(history, step, gap, real, counted)
  }
}

// Rounding a gap's bounds inward loses no round times, and lets none in that would break it.
proof fn steps_keep_alike(history: History, step: Step, gap: Gap, real: Outcome, counted: Outcome) {
  require gap.from == gap.to
    or (is_counted(history, step, real, counted, gap.from)
      and is_counted(history, step, real, counted, gap.to))
  claim counted.keeps(gap_in_steps(history, step, gap)) == real.keeps(gap)

  steps = counted.between(gap.from, gap.to)
  uncounted = past_step(history, step, gap.to) - past_step(history, step, gap.from)

  // The real length is the whole steps, and what they leave out.
  prove real.between(gap.from, gap.to) == steps * step + uncounted

  // A minimum is rounded up, and a maximum down.
  if gap.min is some(min) { bound_in_steps(min - uncounted, step, steps) }
  if gap.max is some(max) { bound_in_steps(max - uncounted, step, steps) }
}

spec fn is_counted(
  history: History,
  step: Step,
  real: Outcome,
  counted: Outcome,
  event: Event,
) -> Bool {
  real.time(event) == counted.time(event) * step + past_step(history, step, event)
}

proof fn bound_in_steps(bound: Int, step: Step, steps: Int) {
  claim (bound.ceil_div(step) <= steps) == (bound <= steps * step)
  claim (steps <= bound.floor_div(step)) == (steps * step <= bound)
}
