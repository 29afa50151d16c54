import random
import ./src/times { max_time }
import ./tests/helpers/drawn_histories { random_past }
import ./tests/helpers/drawn_plans { borderline_plans, small_plan }
import ./tests/helpers/plain_times { plain_times }
import ./tests/helpers/verdicts { start_if_possible }
import ./tests/models/closure { is_controllable }
import ./tests/models/game { game_of, game_of_only }

// Serving has to come from `min` to `max` after a dish that takes 20 to 30 is baked.
fn verdict_on_serving(min: Int, max: Int) -> Verdict {
  var plan = Plan.new()
  baked = plan.add_uncertain("baked", plan.add_event("bake"), 20, 30)
  plan.add_gap(baked, plan.add_event("serve"), min, max)
  check(plan)
}

test "the verdict depends on how much room there is, and on which side" {
  expect verdict_on_serving(0, 10) is :fixed(_, _)
  expect verdict_on_serving(-11, -1) is :fixed(_, _)
  expect verdict_on_serving(0, 9) is :reactive(_)
  expect verdict_on_serving(0, 0) is :reactive(_)
  expect verdict_on_serving(-10, -1) is :impossible(_)
}

test "an empty plan is finished before it starts" {
  :fixed(timetable, strategy) = check(Plan.new()) else panic("it needs no reaction")
  expect timetable.is_empty() and Run.new(strategy).is_finished()
}

test "the longest plan that's allowed can be carried out" {
  var plan = Plan.new()
  bake = plan.add_event("bake")
  baked = plan.add_uncertain("baked", bake, 0, plans.max_total - 1)
  serve = plan.add_event("serve")
  plan.add_gap(baked, serve, min: 1)
  :fixed(timetable, strategy) = check(plan) else panic("it needs no reaction")
  expect timetable[serve] == plans.max_total

  var run = Run.new(strategy)
  run.record(bake, max_time - plans.max_total)
  run.record(baked, max_time - 1)
  run.record(serve, max_time)
  expect run.is_finished()
}

test "a plan is accepted exactly when the game can be won, and every verdict comes up" {
  var rng = random.new(1), fixed = 0, reactive = 0, impossible = 0
  for _ in 0..2000 {
    plan = small_plan(edit rng)
    verdict = check(plan)
    var game = game_of(plan)
    expect (verdict is not :impossible(_)) == game.can_win()
    match verdict {
      :fixed(_, _) => fixed += 1
      :reactive(_) => reactive += 1
      :impossible(conflict) => {
        var part = game_of_only(plan, conflict.constraints)
        expect not part.can_win() and is_as_stated(plan, conflict)
        impossible += 1
      }
    }
  }

  expect fixed >= 100 and reactive >= 100 and impossible >= 100
}

// Whether the conflict has only the plan's constraints, once each: links and then gaps, as added.
fn is_as_stated(plan: Plan, conflict: Conflict) -> Bool {
  var stated = List<Constraint>()
  for index, link in plan.links.items {
    if link is not none { stated.push(:link(Event(index))) }
  }

  for index in 0..plan.gaps.size { stated.push(:gap(GapId(index))) }
  conflict.constraints == stated.filter(constraint => conflict.constraints.has(constraint))
}

test "a larger plan is rejected just when it has to be, for constraints that conflict" (seed: u32) {
  var rng = random.new(seed)
  (possible, plan) = borderline_plans(edit rng, tried => check(tried) is not :impossible(_))
  expect is_controllable(game_of(possible)) and minimal_conflict(possible) is none
  expect not is_controllable(game_of(plan))

  :impossible(first) = check(plan) else panic("it was rejected")
  minimal = minimal_conflict(plan) else panic("it was rejected")
  for conflict in [first, minimal] {
    expect is_as_stated(plan, conflict)
    expect not is_controllable(game_of_only(plan, conflict.constraints))
  }

  for dropped in minimal.constraints {
    expect is_controllable(game_of_only(plan, minimal.constraints.filter(kept => kept != dropped)))
  }
}

test "borderline plans often have long conflicts with several links" {
  var rng = random.new(1), long = 0
  for _ in 0..20 {
    (_, plan) = borderline_plans(edit rng, tried => check(tried) is not :impossible(_))
    needed = minimal_conflict(plan)?.constraints else panic("it was rejected")
    if needed.size >= 7 and needed.count(constraint => constraint is :link(_)) >= 2 { long += 1 }
  }

  expect long >= 8
}

// The same plan in the smallest unit of time that its bounds have room for.
fn scaled_up(small: Plan) -> Plan { scaled_by(small, plans.max_total / max(1, total_of(small))) }

fn scaled_by(small: Plan, factor: Int) -> Plan {
  var large = Plan.new()
  for index, name in small.names {
    _ = match small.links.items[index] {
      some(link) => large.add_uncertain(name, link.start, link.min * factor, link.max * factor)
      none => large.add_event(name)
    }
  }

  for gap in small.gaps {
    large.add_gap(gap.from, gap.to, gap.min.map(it => it * factor), gap.max.map(it => it * factor))
  }

  large
}

test "bounds of any size get the verdict that small ones do" (seed: u32) {
  var rng = random.new(seed)
  small = small_plan(edit rng)
  large = scaled_up(small)
  (expected, found) = (check(small), check(large))
  expect (found is :fixed(_, _)) == (expected is :fixed(_, _))
  expect minimal_conflict(large) == minimal_conflict(small)
}

test "a run can finish if no action is put off after time 2^61" (seed: u32) {
  var rng = random.new(seed)
  if start_if_possible(scaled_up(small_plan(edit rng))) is some(run) { finish_late(run) }
}

fn finish_late(take run: Run) {
  while not run.is_finished() {
    next = run.next()
    actions = next.actions.map(window => (window.event, max(window.earliest, 1 << 61)))
    slowest = next.awaited.map(window => (window.event, window.latest else panic("links end")))
    (event, time) = (actions + slowest).min_by(step => step.1) else panic("the run is stuck")
    run.record(event, time)
  }
}

test "the largest bounds can be carried on at time 2^61 as small ones are, and then finish" (
  seed: u32,
) {
  var rng = random.new(seed)
  for _ in 0..10 {
    small = small_plan(edit rng)
    past = random_past(edit rng, small, 3)
    factor = plans.max_total / max(1, max(total_of(small), past.now))
    history = past.entries().map(((event, time)) => (event, (1 << 61) - (past.now - time) * factor))
    expected = carry_on(small, past.now, past.entries()).verdict
    match carry_on(scaled_by(small, factor), 1 << 61, history).verdict {
      :fixed(_, run) => {
        expect expected is :fixed(_, _)
        finish_late(run)
      }
      :reactive(run) => {
        expect expected is :reactive(_)
        finish_late(run)
      }
      :impossible(_) => expect expected is :impossible(_)
    }
  }
}

test "the largest bounds, times and steps are rounded as small ones are" (seed: u32) {
  var rng = random.new(seed)
  for _ in 0..10 {
    small = small_plan(edit rng)
    (past, step) = (random_past(edit rng, small, 3), rng.between(1, 6))
    factor = plans.max_total / max(step, max(total_of(small), past.now))
    history = past.entries().map(((event, time)) => (event, time * factor))
    expected = round_times(small, step, past.now, past.entries())
    found = round_times(scaled_by(small, factor), step * factor, past.now * factor, history)
    if expected is some(times) and times.all(time => time <= max_time / factor) {
      expect found == times.map(time => time * factor)
    } else {
      expect found is none
    }
  }
}

fn round_times(plan: Plan, step: Int, now: Int, history: [(Event, Int)]) -> List<Int>? {
  timetable = round_timetable_after(plan, step, now, history) catch :no_timetable { return none }
  plain_times(timetable).filter_map(time => time)
}

fn total_of(plan: Plan) -> Int {
  plan.links.items.sum(link => Int(link?.min else 0) + (link?.max else 0))
    + plan.gaps.sum(gap => Int(gap.min else 0).abs() + Int(gap.max else 0).abs())
}

test "failures can be shown to a user" {
  window = Window { event: Event(2), earliest: 25, latest: 30 }
  expect "{PlanError.too_long}" == "the plan's bounds add up to more than 2^61"
  expect "{RoundingError.invalid_step}" == "the step has to be from 1 to 2^61"
  expect "{StartError.carried_on}"
    == "a carried-on run's strategy is only for that run, so check the plan again"
  expect "{Refusal.too_early(window)}" == "the event can't happen before 25"
  expect "{Refusal.overdue(window)}" == "event 2 had to happen before that"
}
