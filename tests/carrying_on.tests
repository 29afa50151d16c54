// Examples of carrying on, as a user of the package would.
import contingent {
  Broken, Event, Next, Outlook, Plan, Run, Window, carry_on, minimal_conflict_after,
}
import ./helpers/dinner { bake, baked, baking, dinner, gap_a, gap_b, gap_c, sauce, serve }
import ./helpers/plain_times { plain_times }
import ./helpers/steps { accepts }
import ./helpers/verdicts { reactive_run_in }

// Returns the verdict's run, if it's fixed with just these times.
fn fixed_at(verdict: Outlook, sauce_time: Int?, serve_time: Int?) -> Run {
  :fixed(timetable, run) = verdict else panic("it should be fixed")
  expect plain_times(timetable) == [none, none, sauce_time, serve_time]
  run
}

fn accepts_just(run: Run, event: Event, first: Int, last: Int) -> Bool {
  every at in first - 50..last + 50 { accepts(run, event, at) == (first <= at <= last) }
}

fn awaits_baked(run: Run, earliest: Int, latest: Int) -> Bool {
  run.next().awaited == [Window { event: baked, earliest, latest }]
}

test "a link that overran is broken, and the rest goes on, whatever the clock reads" {
  clock = each(0, 1 << 60, (1 << 61) - 133)
  found = carry_on(dinner(), clock + 133, [(bake, clock + 100), (baked, clock + 133)])
  expect found.broken == [Broken { constraint: baking, length: 33 }]

  var run = fixed_at(found.verdict, clock + 133, clock + 136)
  expect accepts_just(run, sauce, clock + 133, clock + 135)
  run.record(sauce, clock + 134)
  expect accepts_just(run, serve, clock + 137, clock + 140)
}

test "an observation can be reported late" {
  found = carry_on(dinner(), 126, [(sauce, 125), (baked, 124), (bake, 100)])
  var run = fixed_at(found.verdict, none, 128)
  expect found.broken.is_empty() and run.now == 126
  expect run.history() == [(bake, 100), (baked, 124), (sauce, 125)]
  expect accepts_just(run, serve, 128, 140)
  expect run.record(sauce, 126) fails :already_happened
}

test "with no history, the plan starts at the present or later" {
  found = carry_on(dinner(), 50, [])
  run = reactive_run_in(found.verdict)
  expect found.broken.is_empty()
  expect run.next()
    == Next { actions: [Window { event: bake, earliest: 50, latest: none }], awaited: [] }
}

test "a link that's under way gets less uncertain as time passes" {
  [early, later, last] =
    [122, 123, 130].map(now => carry_on(dinner(), now, [(bake, 100)])) else panic("there are three")
  expect [early, later, last].all(found => found.broken.is_empty())

  run = reactive_run_in(early.verdict)
  expect awaits_baked(run, 122, 130) and accepts_just(run, sauce, 125, 130)
  expect awaits_baked(fixed_at(later.verdict, 125, 128), 123, 130)
  expect awaits_baked(fixed_at(last.verdict, 130, 133), 130, 130)
}

test "a link that's overdue needs new bounds" {
  var plan = dinner()
  history = [(bake, 100)]
  expect carry_on(plan, 131, history) fails :overdue(baked)
  expect minimal_conflict_after(plan, 131, history) fails :overdue(baked)

  plan.set_bounds(baking, 20, 42)
  found = carry_on(plan, 131, history)
  run = reactive_run_in(found.verdict)

  plan.set_bounds(baking, 20, 43)
  late = carry_on(plan, 131, history)
  expect late.verdict is :impossible(_) and late.broken.is_empty()
  expect minimal_conflict_after(plan, 131, history)?.constraints == [baking, gap_a, gap_b, gap_c]

  // The earlier run still has the bounds that it was made with.
  expect found.broken.is_empty() and awaits_baked(run, 131, 142)
  expect accepts_just(run, sauce, 137, 137)
}

test "a deadline that has passed still binds, unless it's waived" {
  var plan = dinner()
  history = [(bake, 100), (baked, 122)]
  missed = carry_on(plan, 130, history)
  expect missed.verdict is :impossible(_) and missed.broken.is_empty()
  expect minimal_conflict_after(plan, 130, history)?.constraints == [gap_a]

  plan.set_bounds(gap_a)
  waived = carry_on(plan, 130, history)
  expect fixed_at(waived.verdict, 130, 133).now == 130 and waived.broken.is_empty()
  expect minimal_conflict_after(plan, 130, history) is none
}

test "a run that was carried on can be carried on again" {
  plan = dinner()
  broken: List<Broken> = [
    Broken { constraint: baking, length: 19 },
    Broken { constraint: gap_a, length: 6 },
  ]
  first = carry_on(plan, 125, [(bake, 100), (baked, 119), (sauce, 125)])
  expect first.broken == broken

  history = fixed_at(first.verdict, none, 128).history()
  second = carry_on(plan, 141, history)
  expect second.broken == broken and second.verdict is :impossible(_)
  expect minimal_conflict_after(plan, 141, history)?.constraints == [gap_c]

  third = carry_on(plan, 141, history + [(serve, 141)])
  expect third.broken == broken + [Broken { constraint: gap_c, length: 41 }]
  expect fixed_at(third.verdict, none, none).is_finished()
}

test "an empty plan is finished at any present time" {
  :fixed(timetable, run) = carry_on(Plan.new(), 7, []).verdict else panic("it should be fixed")
  expect timetable.is_empty() and run.is_finished() and run.now == 7
}

test "the longest plan can be carried on at the last present time, however old its history" {
  var plan = Plan.new()
  (order, start) = (plan.add_event("order"), plan.add_event("start"))
  end = plan.add_uncertain("end", start, 0, (1 << 61) - 1)
  deliver = plan.add_event("deliver")
  plan.add_gap(end, deliver, min: 1)

  found = carry_on(plan, 1 << 61, [(order, each(0, 1 << 61))])
  :fixed(timetable, resumed) = found.verdict else panic("it should be fixed")
  expect timetable[start] == 1 << 61 and timetable[deliver] == 1 << 62

  var run = copy resumed
  run.record(start, 1 << 61)
  run.record(end, (1 << 62) - 1)
  run.record(deliver, 1 << 62)
  expect run.is_finished()
}

test "what's broken is judged by the plan's present bounds" {
  var plan = dinner()
  history = [(bake, 100), (baked, 133)]

  plan.set_bounds(baking, 20, 35)
  mended = carry_on(plan, 133, history)
  expect mended.broken.is_empty()
  expect fixed_at(mended.verdict, 133, 136).now == 133

  plan.set_bounds(baking, 34, 35)
  too_short = carry_on(plan, 133, history)
  expect too_short.broken == [Broken { constraint: baking, length: 33 }]
  expect fixed_at(too_short.verdict, 133, 136).now == 133
}

test "of the links that are overdue, the one that was added first is named" {
  var plan = Plan.new()
  wash = plan.add_event("wash")
  washed = plan.add_uncertain("washed", wash, 10, 50)
  boil = plan.add_event("boil")
  boiled = plan.add_uncertain("boiled", boil, 5, 10)

  history = [(boil, 0), (wash, 0)]
  expect carry_on(plan, 10, history).verdict is :fixed(_, _)
  expect carry_on(plan, each(11, 50), history) fails :overdue(boiled)
  expect carry_on(plan, 51, history) fails :overdue(washed)
}
