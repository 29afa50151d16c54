// Examples of starting a new run from a strategy, as a user of the package would.
import contingent { Event, Run, Window, carry_on, check }
import ./dinner { bake, baked, dinner, sauce, serve }
import ./roast { roast, roasted, start }

fn carried_on(history: [(Event, Int)]) -> Run {
  :fixed(_, run) = carry_on(roast(), 152, history).verdict else panic("it should be fixed")
  run
}

test "the next day's run can't be started from one that was carried on" {
  expect Run.new(carried_on([(start, 103), (roasted, 150)]).strategy) fails :carried_on
  expect Run.new(carried_on([(start, 103)]).strategy) fails :carried_on
}

test "a carried-on run's implied edges and waits can be read" {
  :reactive(run) = carry_on(dinner(), 110, [(bake, 100)]).verdict else panic("it's reactive")
  rules = run.strategy.rules
  expect rules[sauce].deadlines[baked] == 2 and rules[sauce].waits[baked] == 25
  expect rules[serve].delays[sauce] == 3
}

test "any number of runs can be started from an ordinary check" {
  :fixed(_, strategy) = check(roast()) else panic("it should be fixed")
  first = Run.new(strategy)
  var runs: List<Run> = [first, Run.new(strategy), Run.new(first.strategy)]
  for edit run in runs {
    run.record(start, 0)
    expect run.next().awaited == [Window { event: roasted, earliest: 42, latest: 53 }]
    run.record(roasted, 45)
  }
}
