// Checks and carries out large plans, as a user of the package would, and prints how long that
// takes.
import contingent { Broken, Event, Plan, Run, Window }
import random

// Crews that each do one task after another. Every task takes an uncertain time, the next has to
// start soon after it, and some have to start near a task of another crew. All share one deadline.
fn project(crews: Int, tasks: Int, time_per_task: Int) -> Plan {
  var plan = Plan.new(), rng = random.new(1)
  kickoff = plan.add_event("kickoff")
  var latest = List.filled(crews, kickoff)
  for task in 0..tasks {
    earlier = copy latest
    for crew in 0..crews {
      start = plan.add_event("start {crew}.{task}")
      plan.add_gap(earlier[crew], start, 1, if crew == 0 { 8 } else { none })
      if crew > 0 { plan.add_gap(earlier[rng.below(crews)], start, min: 0) }
      latest[crew] = plan.add_uncertain("end {crew}.{task}", start, rng.between(10, 19), 30)
    }
  }

  for end in latest { plan.add_gap(kickoff, end, max: tasks * time_per_task) }
  plan
}

// The same, but each task also has its own deadline, which is counted from the kickoff.
fn project_with_deadlines(crews: Int, tasks: Int) -> Plan {
  var plan = project(crews, tasks, 31)
  for index in 0..crews * tasks {
    plan.add_gap(Event(0), Event(2 * index + 2), max: 31 * (index / crews + 1))
  }

  plan
}

// The same, but each task also has to end within a limit of a task some way before it, so that most
// pairs of events get an implied deadline.
fn project_with_milestones(crews: Int, tasks: Int) -> Plan {
  var plan = project(crews, tasks, 31)
  stride = 2 * crews
  for index in 1..plan.names.size - 3 * stride by 2 {
    plan.add_gap(Event(index), Event(index + 3 * stride + 1), max: 400)
  }

  plan
}

// Every pair of events has a gap, which is about the most work that a plan of this size can take.
fn dense(size: Int) -> Plan {
  var plan = Plan.new(), rng = random.new(1), events = List<Event>()
  for index in 0..size {
    event = if index % 10 == 9 {
      plan.add_uncertain("e{index}", events[index - 1], 8, 12)
    } else {
      plan.add_event("e{index}")
    }

    for other, earlier in events {
      length = 10 * (index - other)
      plan.add_gap(earlier, event, length - rng.between(4, 50), length + rng.between(4, 50))
    }

    events.push(event)
  }

  plan
}

// Returns the time of every event.
fn carry_out(plan: Plan, take run: Run) -> ignorable List<(Event, Int)> {
  var rng = random.new(2)
  while not run.is_finished() {
    next = run.next()
    windows = next.actions + next.awaited
    first = windows.min_by(window => window.earliest) else panic("the run is stuck")
    deadline = windows.filter_map(window => window.latest).min() else first.earliest
    run.record(first.event, rng.between(first.earliest, deadline))
  }

  for gap in plan.gaps {
    (some(from), some(to)) = (run.times[gap.from], run.times[gap.to]) else panic("it's finished")
    if not gap.allows(to - from) { panic("a gap was broken") }
  }

  run.history()
}

// Carries on from the first half of a run that kept to its instructions.
fn carry_on_halfway(plan: Plan, times: [(Event, Int)]) {
  now = times.map(entry => entry.1).sorted()[times.size / 2]
  begun = Clock.monotonic()
  found = contingent.carry_on(plan, now, times.filter(entry => entry.1 <= now))
  Console.print("  carried on from halfway in {Clock.monotonic() - begun}")
  if not found.broken.is_empty() { panic("nothing was broken") }
  match found.verdict {
    :fixed(_, run) | :reactive(run) => carry_out(plan, run)
    :impossible(_) => panic("the run could go on")
  }
}

fn try_plan(title: Str, plan: Plan, expected: Str, is_run: Bool = true) {
  begun = Clock.monotonic()
  verdict = contingent.check(plan)
  checked = Clock.monotonic()
  found = match verdict {
    :fixed(_, _) => "fixed"
    :reactive(_) => "reactive"
    :impossible(_) => "impossible"
  }

  Console.print("{title}: {plan.names.size} events, {plan.gaps.size} gaps, {found}")
  Console.print("  checked in {checked - begun}")
  if found != expected { panic("the verdict is wrong") }
  if is_run and verdict is :fixed(_, strategy) | :reactive(strategy) {
    times = carry_out(plan, Run.new(strategy))
    Console.print("  run in {Clock.monotonic() - checked}")
    carry_on_halfway(plan, times)
  }
}

data Task { start: Event, end: Event }

// `crews` has each crew's tasks in order.
data TenCrews { plan: Plan, kickoff: Event, crews: List<List<Task>> }

// Ten crews each do 500 tasks of 20 to 30, one after another, from `lead_time` after the kickoff. A
// crew's nth task is due n times `time_per_task` after the kickoff.
fn ten_crews(time_per_task: Int, lead_time: Int = 0) -> TenCrews {
  var plan = Plan.new(), crews = List<List<Task>>()
  kickoff = plan.add_event("kickoff")
  for crew in 0..10 {
    var tasks = List<Task>(), previous = kickoff
    for task in 1..=500 {
      start = plan.add_event("start {crew}.{task}")
      end = plan.add_uncertain("end {crew}.{task}", start, 20, 30)
      plan.add_gap(previous, start, min: if task == 1 { lead_time } else { 0 })
      plan.add_gap(kickoff, end, max: time_per_task * task)
      tasks.push(Task { start, end })
      previous = end
    }

    crews.push(tasks)
  }

  TenCrews { plan, kickoff, crews }
}

// The crews are halfway through. Every task has taken 25, apart from one that has just taken 35.
fn try_overrun() {
  TenCrews { plan, kickoff, crews } = ten_crews(time_per_task: 31)
  overrun = crews[3][249].end
  var history: List<(Event, Int)> = [(kickoff, 0)]
  for tasks in crews {
    for index, Task { start, end } in tasks[..250] {
      length = if end == overrun { 35 } else { 25 }
      history.extend([(start, 25 * index), (end, 25 * index + length)])
    }
  }

  begun = Clock.monotonic()
  found = contingent.carry_on(plan, 6260, history)
  too_late = contingent.carry_on(plan, 7760, history)
  taken = Clock.monotonic() - begun
  Console.print("overrun: {plan.names.size} events, carried on twice in {taken}")

  :fixed(timetable, run) = found.verdict else panic("the verdict is wrong")
  if too_late.verdict is not :impossible(_) { panic("the next tasks can't be on time") }
  if found.broken != [Broken { constraint: :link(overrun), length: 35 }] {
    panic("just the one link is broken")
  }

  if crews.any(
    tasks => timetable[tasks[250].start] != 6260 or timetable[tasks[499].start] != 13730
  ) {
    panic("the timetable is wrong")
  }

  if taken > 1s { panic("carrying on is too slow") }
  carry_out(plan, run)
}

// The crews ask what's next after the kickoff.
fn try_first_windows() {
  TenCrews { plan, kickoff, crews } = ten_crews(time_per_task: 31)
  expected = crews.map(tasks => Window { event: tasks[0].start, earliest: 0, latest: 1 })

  :fixed(_, strategy) = contingent.check(plan) else panic("the verdict is wrong")
  var run = Run.new(strategy)
  run.record(kickoff, 0)
  begun = Clock.monotonic()
  for _ in 0..100 {
    if run.next().actions != expected { panic("the windows are wrong") }
  }

  taken = (Clock.monotonic() - begun) / 100
  Console.print("first windows: {plan.names.size} events, each answer in {taken}")
  if taken > 3ms { panic("asking what's next is too slow") }
}

// The crews can't start until 2 after the kickoff, and want their times in fives.
fn try_round_times() {
  TenCrews { plan, kickoff, crews } = ten_crews(time_per_task: 40, lead_time: 2)
  var expected_starts: List<(Event, Int)> = [(kickoff, 0)]
  for tasks in crews {
    expected_starts.extend([(tasks[0].start, 5), (tasks[1].start, 35), (tasks[499].start, 14975)])
  }

  begun = Clock.monotonic()
  whole = contingent.round_timetable(plan, 5)
  left = contingent.round_timetable_after(plan, 5, 2, [(kickoff, 1)])
  taken = Clock.monotonic() - begun
  Console.print("round times: {plan.names.size} events, rounded twice in {taken}")

  if expected_starts.any(((start, time)) => whole[start] != time) {
    panic("the round timetable is wrong")
  }

  if left[kickoff] is not none or left.items[1..] != whole.items[1..] {
    panic("a kickoff at 1 leaves the other times as they were")
  }

  if taken > 1s { panic("rounding is too slow") }
}

fn main() {
  try_plan("project", project(10, 500, 31), "reactive")
  try_plan("late project", project(10, 500, 30), "impossible")
  try_plan("deadlines", project_with_deadlines(10, 500), "reactive")
  try_plan("milestones", project_with_milestones(10, 100), "reactive")
  try_plan("dense", dense(300), "fixed")
  try_overrun()
  try_first_windows()
  try_round_times()

  // A run looks at every event in each step, so this one is only checked.
  try_plan("one long chain", project(1, 100_000, 31), "reactive", is_run: false)

  // The crew can't make it: its 200 links, the gap before each, and its deadline.
  conflict = contingent.minimal_conflict(project(1, 200, 30)) else panic("it's late")
  if conflict.constraints.size != 401 { panic("the conflict isn't the whole chain") }
}
