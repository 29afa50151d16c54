// Checks and carries out large plans, as a user of the package would, and prints how long that
// takes.
import contingent { Broken, Event, Plan, Run, Window }
import random

// Crews that each do one task after another. Every task takes an uncertain time, the next has to
// start soon after it, and some have to start near a task of another crew. All share one deadline.
fn project(crews: Int, tasks: Int, time_per_task: Int) -> Plan {
  var plan = Plan.new(), rng = random.new(1)
  kickoff = plan.add_event("kickoff")
  var latest = List.filled(crews, kickoff)
  for task in 0..tasks {
    earlier = copy latest
    for crew in 0..crews {
      start = plan.add_event("start {crew}.{task}")
      plan.add_gap(earlier[crew], start, 1, if crew == 0 { 8 } else { none })
      if crew > 0 { plan.add_gap(earlier[rng.below(crews)], start, min: 0) }
      latest[crew] = plan.add_uncertain("end {crew}.{task}", start, rng.between(10, 19), 30)
    }
  }

  for end in latest { plan.add_gap(kickoff, end, max: tasks * time_per_task) }
  plan
}

// The same, but each task also has its own deadline, which is counted from the kickoff.
fn project_with_deadlines(crews: Int, tasks: Int) -> Plan {
  var plan = project(crews, tasks, 31)
  for index in 0..crews * tasks {
    plan.add_gap(Event(0), Event(2 * index + 2), max: 31 * (index / crews + 1))
  }

  plan
}

// The same, but each task also has to end within a limit of a task some way before it, so that most
// pairs of events get an implied deadline.
fn project_with_milestones(crews: Int, tasks: Int) -> Plan {
  var plan = project(crews, tasks, 31)
  stride = 2 * crews
  for index in 1..plan.names.size - 3 * stride by 2 {
    plan.add_gap(Event(index), Event(index + 3 * stride + 1), max: 400)
  }

  plan
}

// Every pair of events has a gap, which is about the most work that a plan of this size can take.
fn dense(size: Int) -> Plan {
  var plan = Plan.new(), rng = random.new(1), events = List<Event>()
  for index in 0..size {
    event = if index % 10 == 9 {
      plan.add_uncertain("e{index}", events[index - 1], 8, 12)
    } else {
      plan.add_event("e{index}")
    }

    for other, earlier in events {
      length = 10 * (index - other)
      plan.add_gap(earlier, event, length - rng.between(4, 50), length + rng.between(4, 50))
    }

    events.push(event)
  }

  plan
}

// Returns the time of every event.
fn carry_out(plan: Plan, take run: Run) -> ignorable List<(Event, Int)> {
  var rng = random.new(2)
  while not run.is_finished() {
    next = run.next()
    windows = next.actions + next.awaited
    first = windows.min_by(window => window.earliest) else panic("the run is stuck")
    deadline = windows.filter_map(window => window.latest).min() else first.earliest
    run.record(first.event, rng.between(first.earliest, deadline))
  }

  for gap in plan.gaps {
    (some(from), some(to)) = (run.times[gap.from], run.times[gap.to]) else panic("it's finished")
    if not gap.allows(to - from) { panic("a gap was broken") }
  }

  run.history()
}

// Carries on from the first half of a run that kept to its instructions.
fn carry_on_halfway(plan: Plan, times: [(Event, Int)]) {
  now = times.map(entry => entry.1).sorted()[times.size / 2]
  begun = Clock.monotonic()
  found = contingent.carry_on(plan, now, times.filter(entry => entry.1 <= now))
  Console.print("  carried on from halfway in {Clock.monotonic() - begun}")
  if not found.broken.is_empty() { panic("nothing was broken") }
  match found.verdict {
    :fixed(_, run) | :reactive(run) => carry_out(plan, run)
    :impossible(_) => panic("the run could go on")
  }
}

fn try_plan(title: Str, plan: Plan, expected: Str, is_run: Bool = true) {
  begun = Clock.monotonic()
  verdict = contingent.check(plan)
  checked = Clock.monotonic()
  found = match verdict {
    :fixed(_, _) => "fixed"
    :reactive(_) => "reactive"
    :impossible(_) => "impossible"
  }

  Console.print("{title}: {plan.names.size} events, {plan.gaps.size} gaps, {found}")
  Console.print("  checked in {checked - begun}")
  if found != expected { panic("the verdict is wrong") }
  if is_run and verdict is :fixed(_, strategy) | :reactive(strategy) {
    times = carry_out(plan, Run.new(strategy))
    Console.print("  run in {Clock.monotonic() - checked}")
    carry_on_halfway(plan, times)
  }
}

// Ten crews are halfway through 500 tasks each, and one task has just taken 35 in place of 20
// to 30.
fn try_overrun() {
  var plan = Plan.new()
  kickoff = plan.add_event("kickoff")
  var history: List<(Event, Int)> = [(kickoff, 0)]
  var broken = List<Broken>(), expected_starts = List<(Event, Int)>()
  for crew in 0..10 {
    var previous = kickoff
    for task in 1..=500 {
      start = plan.add_event("start {crew}.{task}")
      end = plan.add_uncertain("end {crew}.{task}", start, 20, 30)
      plan.add_gap(previous, start, min: 0)
      plan.add_gap(kickoff, end, max: 31 * task)
      previous = end

      length = if crew == 3 and task == 250 { 35 } else { 25 }
      if length == 35 { broken.push(Broken { constraint: :link(end), length }) }
      if task <= 250 {
        history.extend([(start, 25 * (task - 1)), (end, 25 * (task - 1) + length)])
      }

      if task == 251 { expected_starts.push((start, 6260)) }
      if task == 500 { expected_starts.push((start, 13730)) }
    }
  }

  begun = Clock.monotonic()
  found = contingent.carry_on(plan, 6260, history)
  too_late = contingent.carry_on(plan, 7760, history)
  taken = Clock.monotonic() - begun
  Console.print("overrun: {plan.names.size} events, carried on twice in {taken}")

  :fixed(timetable, run) = found.verdict else panic("the verdict is wrong")
  if too_late.verdict is not :impossible(_) { panic("the next tasks can't be on time") }
  if found.broken != broken { panic("just the one link is broken") }
  if expected_starts.any(((start, time)) => timetable[start] != time) {
    panic("the timetable is wrong")
  }

  if taken > 1s { panic("carrying on is too slow") }
  carry_out(plan, run)
}

// Ten crews do 500 tasks each, all with deadlines, and ask what's next after the kickoff.
fn try_first_windows() {
  var plan = Plan.new(), expected = List<Window>()
  kickoff = plan.add_event("kickoff")
  for crew in 0..10 {
    var previous = kickoff
    for task in 1..=500 {
      start = plan.add_event("start {crew}.{task}")
      plan.add_gap(previous, start, min: 0)
      previous = plan.add_uncertain("end {crew}.{task}", start, 20, 30)
      plan.add_gap(kickoff, previous, max: 31 * task)
      if task == 1 {
        expected.push(Window { event: start, earliest: 0, latest: 1 })
      }
    }
  }

  :fixed(_, strategy) = contingent.check(plan) else panic("the verdict is wrong")
  var run = Run.new(strategy)
  run.record(kickoff, 0)
  begun = Clock.monotonic()
  for _ in 0..100 {
    if run.next().actions != expected { panic("the windows are wrong") }
  }

  taken = (Clock.monotonic() - begun) / 100
  Console.print("first windows: {plan.names.size} events, each answer in {taken}")
  if taken > 3ms { panic("asking what's next is too slow") }
}

// Ten crews do 500 tasks each, from 2 after the kickoff, and want their times in fives.
fn try_round_times() {
  var plan = Plan.new()
  kickoff = plan.add_event("kickoff")
  var expected_starts: List<(Event, Int)> = [(kickoff, 0)]
  for crew in 0..10 {
    var previous = kickoff
    for task in 1..=500 {
      start = plan.add_event("start {crew}.{task}")
      end = plan.add_uncertain("end {crew}.{task}", start, 20, 30)
      plan.add_gap(previous, start, min: if task == 1 { 2 } else { 0 })
      plan.add_gap(kickoff, end, max: 40 * task)
      previous = end

      if task == 1 { expected_starts.push((start, 5)) }
      if task == 2 { expected_starts.push((start, 35)) }
      if task == 500 { expected_starts.push((start, 14975)) }
    }
  }

  begun = Clock.monotonic()
  whole = contingent.round_timetable(plan, 5)
  left = contingent.round_timetable_after(plan, 5, 2, [(kickoff, 1)])
  taken = Clock.monotonic() - begun
  Console.print("round times: {plan.names.size} events, rounded twice in {taken}")

  if expected_starts.any(((start, time)) => whole[start] != time) {
    panic("the round timetable is wrong")
  }

  if left[kickoff] is not none or left.items[1..] != whole.items[1..] {
    panic("a kickoff at 1 leaves the other times as they were")
  }

  if taken > 1s { panic("rounding is too slow") }
}

fn main() {
  try_plan("project", project(10, 500, 31), "reactive")
  try_plan("late project", project(10, 500, 30), "impossible")
  try_plan("deadlines", project_with_deadlines(10, 500), "reactive")
  try_plan("milestones", project_with_milestones(10, 100), "reactive")
  try_plan("dense", dense(300), "fixed")
  try_overrun()
  try_first_windows()
  try_round_times()

  // A run looks at every event in each step, so this one is only checked.
  try_plan("one long chain", project(1, 100_000, 31), "reactive", is_run: false)

  // The crew can't make it: its 200 links, the gap before each, and its deadline.
  conflict = contingent.minimal_conflict(project(1, 200, 30)) else panic("it's late")
  if conflict.constraints.size != 401 { panic("the conflict isn't the whole chain") }
}
