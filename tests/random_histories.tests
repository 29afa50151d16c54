// Carrying on from random histories, compared with models that share no code with the package.
import contingent { Broken, Event, GapId, Plan, Run, carry_on, check }
import random
import ./helpers/drawn_histories { random_past }
import ./helpers/drawn_plans { borderline_plans, random_plan, small_plan }
import ./helpers/plain_times { plain_times }
import ./helpers/steps { expect_safe_steps, take_any_step }
import ./helpers/verdicts { run_in, start_if_possible }
import ./models/closure { is_controllable }
import ./models/game { game_of, keeps_gaps, rest_of, still_binds }

fn plain_broken(plan: Plan, times: [Int?]) -> List<Broken> {
  var broken = List<Broken>()
  for index, found in plan.links.items {
    if found is some(link)
        and times[Int(link.start)] is some(from)
        and times[index] is some(to)
        and (to < from + link.min or to > from + link.max) {
      broken.push(Broken { constraint: :link(Event(index)), length: to - from })
    }
  }

  for index, gap in plan.gaps {
    if times[Int(gap.from)] is some(from)
        and times[Int(gap.to)] is some(to)
        and not keeps_gaps([gap], times) {
      broken.push(Broken { constraint: :gap(GapId(index)), length: to - from })
    }
  }

  broken
}

test "following the instructions breaks nothing that wasn't listed as broken" (seed: u32) {
  scale = each(3, 100)
  var rng = random.new(seed)
  for _ in 0..10 {
    plan = random_plan(edit rng, rng.between(2, 15), scale)
    past = random_past(edit rng, plan, scale)
    var history = past.entries()
    rng.shuffle(edit history)
    found = carry_on(plan, past.now, history)
    expect found.broken == plain_broken(plan, past.times)
    var run = run_in(found.verdict) else continue
    expect plain_times(run.times) == past.times and run.now == past.now
    while not run.is_finished() { take_any_step(edit run, edit rng) }
    expect plain_broken(plan, plain_times(run.times)) == found.broken
  }
}

test "after carrying on, a step is allowed exactly when the rest can still be won" (seed: u32) {
  var rng = random.new(seed)
  for _ in 0..4 {
    plan = small_plan(edit rng)
    past = random_past(edit rng, plan, 3)
    var game = game_of(plan)
    game.gaps.retain(gap => still_binds(gap, past.times))
    var run = run_in(carry_on(plan, past.now, past.entries()).verdict) else continue
    while not run.is_finished() {
      expect_safe_steps(plan, run, edit game)
      take_any_step(edit run, edit rng)
    }
  }
}

test "in a larger plan, what's left is impossible exactly when the second algorithm says so" {
  var rng = random.new(each(0..20))
  (plan, _) = borderline_plans(edit rng, tried => check(tried) is not :impossible(_))
  for _ in 0..10 {
    past = random_past(edit rng, plan, 2)
    var rest = rest_of(plan, past.times, past.now)
    rest.gaps = plan.gaps.filter(gap => still_binds(gap, past.times)) + rest.gaps[plan.gaps.size..]
    expect (carry_on(plan, past.now, past.entries()).verdict is :impossible(_))
      == not is_controllable(rest)
  }
}

test "random histories get every verdict, both with and without something broken" {
  var rng = random.new(1), counts = Map<(Text, Bool), Int>()
  for _ in 0..5000 {
    plan = small_plan(edit rng)
    past = random_past(edit rng, plan, 3)
    found = carry_on(plan, past.now, past.entries())
    kind: Text = match found.verdict {
      :fixed(_, _) => "fixed"
      :reactive(_) => "reactive"
      :impossible(_) => "impossible"
    }

    counts.increment((kind, found.broken.is_empty()))
  }

  expect counts.size == 6
}

// `record` is proved to accept just what `next` allows, so equal windows mean equal steps.
fn expect_same_steps(take run: Run, take resumed: Run, edit rng: random.Rng) {
  while not run.is_finished() {
    expect resumed.next() == run.next()
    var same_choices = copy rng
    take_any_step(edit run, edit rng)
    take_any_step(edit resumed, edit same_choices)
  }

  expect resumed.times == run.times
}

test "carrying on from a run that kept to its instructions changes none of them" (seed: u32) {
  var rng = random.new(seed)
  (large, _) = borderline_plans(edit rng, tried => check(tried) is not :impossible(_))
  for plan in List.filled_by(10, _ => random_plan(edit rng, rng.between(2, 10), 3)) + [large] {
    var run = start_if_possible(plan) else continue
    loop {
      found = carry_on(plan, run.now, run.history())
      expect found.broken.is_empty()
      resumed = run_in(found.verdict) else panic("the run could go on")
      expect_same_steps(run, resumed, edit rng)

      if run.is_finished() { break }
      take_any_step(edit run, edit rng)
    }
  }
}
