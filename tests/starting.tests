// Examples of starting a new run from a strategy, as a user of the package would.
import contingent { Event, Gap, Link, Run, Window, carry_on, check }
import ./helpers/dinner { bake, baked, dinner, sauce, serve }
import ./helpers/roast { roast, roasted, start }
import ./helpers/verdicts { fixed_run_in, reactive_run_in }

fn carried_on(history: [(Event, Int)]) -> Run {
  fixed_run_in(carry_on(roast(), 152, history).verdict)
}

test "the next day's run can't be started from one that was carried on" {
  expect Run.new(carried_on([(start, 103), (roasted, 150)]).strategy) fails :carried_on
  expect Run.new(carried_on([(start, 103)]).strategy) fails :carried_on
}

test "a carried-on run's implied edges and waits can be read" {
  run = reactive_run_in(carry_on(dinner(), 110, [(bake, 100)]).verdict)
  rules = run.strategy.rules
  expect rules[sauce].deadlines[baked] == 2 and rules[sauce].waits[baked] == 25
  expect rules[serve].delays[sauce] == 3
}

test "any number of runs can be started from an ordinary check" {
  :fixed(_, strategy) = check(roast()) else panic("it should be fixed")
  first = Run.new(strategy)
  var runs: List<Run> = [first, Run.new(strategy), Run.new(first.strategy)]
  for edit run in runs {
    run.record(start, 0)
    expect run.next().awaited == [Window { event: roasted, earliest: 42, latest: 53 }]
    run.record(roasted, 45)
  }
}

test "a carried-on run's strategy has the links and gaps that are left" {
  plan = dinner()
  baking = fixed_run_in(carry_on(plan, 124, [(bake, 100)]).verdict)
  expect baking.strategy.links[baked] == Link { start: bake, min: 24, max: 30 }
  expect baking.strategy.gaps == plan.gaps

  history = [(bake, 100), (baked, 124), (sauce, 125)]
  serving = fixed_run_in(carry_on(plan, 126, history).verdict)
  waived = Gap { from: baked, to: sauce, min: none, max: none }
  expect serving.strategy.links[baked] is none
  expect serving.strategy.gaps == [waived, plan.gaps[1], plan.gaps[2]]
}

test "no run starts from a carried-on run's strategy, even if the history was empty" {
  run = reactive_run_in(carry_on(dinner(), 0, []).verdict)
  expect Run.new(run.strategy) fails :carried_on
}

test "a run keeps to the plan as it was checked, though that grows afterward" {
  var plan = dinner()
  :reactive(strategy) = check(plan) else panic("it should be reactive")
  var run = Run.new(strategy)
  run.record(bake, 100)

  coffee = plan.add_event("coffee")
  plan.add_gap(bake, sauce, min: 50)
  expect check(plan) is :impossible(_)

  expect run.next().actions == [Window { event: sauce, earliest: 125, latest: 132 }]
  expect run.record(coffee, 110) fails :unknown_event
  expect run.record(sauce, 125) succeeds
}
