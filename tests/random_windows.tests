// Where windows end in random runs, compared with a model that reads only what the user stated, and
// with a run that puts everything off.
import contingent { Plan, Run, carry_on, check }
import random
import ./helpers/drawn_histories { random_past }
import ./helpers/drawn_plans { borderline_plans, random_plan }
import ./helpers/plain_times { plain_times }
import ./helpers/steps { take_any_step }
import ./helpers/verdicts { run_in, start_if_possible }
import ./models/game { still_binds }

// The last time at which each event could keep the gaps, if every link that hasn't ended took
// whichever length suited it best.
fn luckiest_times(plan: Plan, run: Run) -> List<Int?> {
  times = plain_times(run.times)
  var last = copy times
  loop {
    before = copy last
    for gap in plan.gaps {
      if not still_binds(gap, times) { continue }
      if gap.max is some(max) { limit(edit last, Int(gap.from), Int(gap.to), max) }
      if gap.min is some(min) { limit(edit last, Int(gap.to), Int(gap.from), -min) }
    }

    for end, found in plan.links.items {
      if found is some(link) and times[end] is none {
        limit(edit last, Int(link.start), end, link.max)
        limit(edit last, end, Int(link.start), -link.min)
      }
    }

    if last == before { return last }
  }
}

fn limit(edit last: List<Int?>, from: Int, to: Int, length: Int) {
  if last[from] is some(time) { last[to] = min(last[to] else (time + length), time + length) }
}

const far_off = 1 << 50

// Every link takes its longest, and each action is put off for as long as its window allows.
fn put_everything_off(take run: Run) -> Run {
  while not run.is_finished() {
    next = run.next()
    steps = (next.actions + next.awaited).map(
      window => (window.event, window.latest else (window.earliest + far_off))
    )
    (event, time) = steps.min_by(step => step.1) else panic("the run is stuck")
    run.record(event, time)
  }

  run
}

// At each step, no window ends after the luckiest time. Some run does the action at its very end,
// and the run that's taken does it by then.
fn expect_exact_ends(plan: Plan, take run: Run, edit rng: random.Rng) {
  var promised = List<(Int, Int)>()
  while not run.is_finished() {
    (luckiest, slowest) = (luckiest_times(plan, run), put_everything_off(run))
    for window in run.next().actions {
      index = Int(window.event)
      done_at = slowest.times[window.event] else panic("it's finished")
      latest = window.latest else {
        expect luckiest[index] is none and done_at >= far_off
        continue
      }

      expect luckiest[index] is some(last) and latest <= last
      expect done_at == latest
      promised.push((index, latest))
    }

    take_any_step(edit run, edit rng)
  }

  for (index, latest) in promised {
    expect run.times.items[index] is some(time) and time <= latest
  }
}

fn expect_exact_ends_throughout(plan: Plan, edit rng: random.Rng) {
  if start_if_possible(plan) is some(run) { expect_exact_ends(plan, run, edit rng) }

  past = random_past(edit rng, plan, 3)
  if run_in(carry_on(plan, past.now, past.entries()).verdict) is some(run) {
    expect_exact_ends(plan, run, edit rng)
  }
}

test "a window ends at the last time that a run can reach, and luck allows" (seed: u32) {
  scale = each(3, 100)
  var rng = random.new(seed)
  for _ in 0..5 {
    expect_exact_ends_throughout(random_plan(edit rng, rng.between(2, 12), scale), edit rng)
  }
}

test "the same holds in a larger plan that only just passes" {
  var rng = random.new(each(0..20))
  (plan, _) = borderline_plans(edit rng, tried => check(tried) is not :impossible(_))
  expect_exact_ends_throughout(plan, edit rng)
}
