import random
import ../contingent { check }
import ../tests/helpers/dinner { bake, baked, pie_and_sauce, sauce }
import ../tests/helpers/drawn_plans { borderline_plans, random_plan, small_plan }
import ../tests/helpers/plain_times { plain_times }
import ../tests/helpers/steps { accepts, expect_safe_steps, take_any_step }
import ../tests/helpers/verdicts { start_if_possible, start_run }
import ../tests/models/closure { is_controllable }
import ../tests/models/game { game_of, keeps_gaps, nature_allows, rest_of }

// The sauce is made from 5 before the dish is baked to 2 after, and baking starts at 100.
fn dinner_in_the_oven() -> Run {
  var run = start_run(pie_and_sauce())
  expect run.next()
    == Next { actions: [Window { event: bake, earliest: 0, latest: none }], awaited: [] }
  expect run.record(sauce, 100) fails :not_ready
  expect run.record(baked, 100) fails :not_ready
  run.record(bake, 100)
  run
}

test "a wait ends when its time is up" {
  var run = dinner_in_the_oven()
  expect run.next() == Next {
    actions: [Window { event: sauce, earliest: 125, latest: 132 }],
    awaited: [Window { event: baked, earliest: 120, latest: 130 }],
  }

  run.record(sauce, 125)
  expect not run.is_finished()
  run.record(baked, 130)
  expect run.is_finished() and run.next() == Next { actions: [], awaited: [] }
}

test "a wait ends early when its event is observed" {
  var run = dinner_in_the_oven()
  run.record(baked, 121)
  window = Window { event: sauce, earliest: 121, latest: 123 }
  expect run.next() == Next { actions: [window], awaited: [] }
  expect run.record(sauce, 120) fails Refusal.too_early(window)
  expect run.record(sauce, 124) fails Refusal.overdue(window)
}

test "a refusal says why, and changes nothing" {
  var run = dinner_in_the_oven()
  before = copy run
  expect run.record(Event(3), 125) fails :unknown_event
  expect run.record(sauce, each(-1, max_time + 1, Int.min_value())) fails :invalid_time
  expect run.record(bake, 125) fails :already_happened
  expect run.record(sauce, 124) fails :too_early(Window { earliest: 125, .. })
  expect run.record(baked, 119) fails :too_early(Window { earliest: 120, .. })
  expect run.record(each(baked, sauce), 131) fails :overdue(Window { latest: 130, .. })
  expect run == before
}

test "any way of following the instructions keeps every gap" (seed: u32) {
  scale = each(3, 100)
  var rng = random.new(seed)
  for _ in 0..20 {
    plan = random_plan(edit rng, rng.between(2, 15), scale)
    var run = start_if_possible(plan) else continue
    while not run.is_finished() { take_any_step(edit run, edit rng) }
    expect keeps_gaps(plan.gaps, plain_times(run.times))
  }
}

test "a step is allowed exactly when the game can still be won after it" (seed: u32) {
  var rng = random.new(seed)
  for _ in 0..4 {
    plan = small_plan(edit rng)
    var game = game_of(plan), run = start_if_possible(plan) else continue
    while not run.is_finished() {
      expect_safe_steps(plan, run, edit game)
      take_any_step(edit run, edit rng)
    }
  }
}

test "in a larger plan, a step at a window's edge is allowed exactly when the rest can be met" {
  var rng = random.new(each(0..20))
  (plan, _) = borderline_plans(edit rng, tried => check(tried) is not :impossible(_))
  var run = start_run(plan)
  while not run.is_finished() {
    times = plain_times(run.times)
    next = run.next()
    windows = next.actions + next.awaited
    window = rng.choice(windows) else panic("the run is stuck")
    last = windows.filter_map(open => open.latest).min() else window.earliest

    // The other event may have no window at all.
    for event in [window.event, Event(rng.below(times.size))] {
      for at in [window.earliest - 1, window.earliest, last, last + 1] {
        if at < run.now or run.times[event] is not none { continue }
        var after = copy times
        after[Int(event)] = at
        is_safe =
          nature_allows(plan, times, event, at) and is_controllable(rest_of(plan, after, at))
        expect accepts(run, event, at) == is_safe
      }
    }

    take_any_step(edit run, edit rng)
  }
}
