// Examples of when an action's window ends, as a user of the package would see it.
import contingent { Event, Next, Plan, Refusal, Run, Window, carry_on }
import ./helpers/dinner { bake, baked, baking, dinner, pie_and_sauce, sauce }
import ./helpers/steps { accepts }
import ./helpers/verdicts { run_in, start_run }

fn run_after(plan: Plan, event: Event, time: Int) -> Run {
  var run = start_run(plan)
  run.record(event, time)
  run
}

fn actions_after_baking(plan: Plan, now: Int) -> List<Window> {
  run = run_in(carry_on(plan, now, [(bake, 100)]).verdict) else panic("it should be possible")
  run.next().actions
}

test "the sauce's window ends 2 after the longest that baking can take" {
  var run = run_after(dinner(), bake, 100)
  window = Window { event: sauce, earliest: 125, latest: 132 }
  expect run.next()
    == Next { actions: [window], awaited: [Window { event: baked, earliest: 120, latest: 130 }] }
  expect accepts(run, sauce, 130) and not accepts(run, sauce, 131)
  expect run.record(sauce, 124) fails Refusal.too_early(window)

  run.record(baked, 122)
  expect run.next().actions == [Window { event: sauce, earliest: 122, latest: 124 }]
}

test "so it does after carrying on" {
  var plan = dinner()
  expect actions_after_baking(plan, 130) == [Window { event: sauce, earliest: 130, latest: 132 }]

  plan.set_bounds(baking, 20, 42)
  expect actions_after_baking(plan, 131) == [Window { event: sauce, earliest: 137, latest: 137 }]
}

test "a window only has no end if nothing limits it" {
  var plan = pie_and_sauce()
  salad = plan.add_event("salad")
  plan.add_gap(bake, salad, min: 0)

  expect start_run(plan).next().actions[0] == Window { event: bake, earliest: 0, latest: none }
  expect run_after(plan, bake, 0).next().actions == [
    Window { event: sauce, earliest: 25, latest: 32 },
    Window { event: salad, earliest: 0, latest: none },
  ]
}

test "an action's limit passes to one that has to be near it" {
  var plan = Plan.new()
  (kickoff, mix, pour) = (plan.add_event("kickoff"), plan.add_event("mix"), plan.add_event("pour"))
  plan.add_gap(kickoff, mix, 0, 10)
  plan.add_gap(mix, pour, -5, 5)
  expect run_after(plan, kickoff, 0).next().actions == [
    Window { event: mix, earliest: 0, latest: 10 },
    Window { event: pour, earliest: 0, latest: 15 },
  ]
}

test "all that has to come by an event that has happened is due at once" {
  var plan = Plan.new()
  (x, y, z) = (plan.add_event("X"), plan.add_event("Y"), plan.add_event("Z"))
  plan.add_gap(x, y, min: 0)
  plan.add_gap(y, z, min: 0)

  var run = run_after(plan, z, 7)
  first = Window { event: x, earliest: 7, latest: 7 }
  expect run.next().actions == [first, Window { event: y, earliest: 7, latest: 7 }]
  expect run.record(y, 8) fails Refusal.overdue(first)
}

test "the longest plan's windows end past the last time that can be recorded" {
  var plan = Plan.new()
  (first, second, third) = (plan.add_event("a"), plan.add_event("b"), plan.add_event("c"))
  plan.add_gap(first, second, max: 1 << 60)
  plan.add_gap(second, third, max: 1 << 60)
  expect run_after(plan, first, 1 << 62).next().actions.map(window => window.latest)
    == [some(5 << 60), some(6 << 60)]
}

test "of the windows that have closed, a refusal names that of the event that was added first" {
  var plan = Plan.new()
  kickoff = plan.add_event("kickoff")
  (paint, sweep) = (plan.add_event("paint"), plan.add_event("sweep"))
  plan.add_gap(kickoff, paint, 0, 20)
  plan.add_gap(kickoff, sweep, 0, 10)

  var run = run_after(plan, kickoff, 0)
  expect accepts(run, paint, 10)
  expect run.record(paint, 15) fails Refusal.overdue(Window {
    event: sweep,
    earliest: 0,
    latest: 10,
  })

  expect run.record(sweep, 25) fails Refusal.overdue(Window {
    event: paint,
    earliest: 0,
    latest: 20,
  })
}

test "a window's end is counted through two links, and comes nearer as each ends" {
  var plan = Plan.new()
  _ = plan.add_uncertain("baked", plan.add_event("bake"), 20, 30)
  cooled = plan.add_uncertain("cooled", baked, 5, 10)
  glaze = plan.add_event("glaze")
  plan.add_gap(bake, glaze, min: 0)
  plan.add_gap(cooled, glaze, max: 3)

  var run = run_after(plan, bake, 0)
  expect run.next() == Next {
    actions: [Window { event: glaze, earliest: 0, latest: 43 }],
    awaited: [Window { event: baked, earliest: 20, latest: 30 }],
  }

  run.record(baked, 22)
  expect run.next() == Next {
    actions: [Window { event: glaze, earliest: 22, latest: 35 }],
    awaited: [Window { event: cooled, earliest: 27, latest: 32 }],
  }

  run.record(cooled, 28)
  expect run.next()
    == Next { actions: [Window { event: glaze, earliest: 28, latest: 31 }], awaited: [] }
}

test "a link that takes no time ends just as it starts, and is recorded after its start" {
  var plan = Plan.new()
  press = plan.add_event("press")
  lit = plan.add_uncertain("lit", press, 0, 0)

  var run = start_run(plan)
  expect run.record(lit, 5) fails :not_ready
  run.record(press, 5)
  window = Window { event: lit, earliest: 5, latest: 5 }
  expect run.next() == Next { actions: [], awaited: [window] }
  expect run.record(lit, 6) fails Refusal.overdue(window)
  run.record(lit, 5)
  expect run.is_finished()
}
