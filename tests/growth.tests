// A longer chain of tasks gets no more rules for each task, whatever obvious gaps it has. Time and
// memory go with the number of rules, which is the same on any machine.
import contingent { Event, Plan, Strategy, carry_on, check }
import random
import ./helpers/verdicts { fixed_run_in, start_run }

data Task { start: Event, end: Event }

// The tasks are added in any order.
fn add_tasks(edit plan: Plan, edit rng: random.Rng, count: Size) -> List<Task> {
  var tasks = List<Task>()
  for _ in 0..count {
    start = plan.add_event("start")
    tasks.push(Task { start, end: plan.add_uncertain("end", start, 20, 30) })
  }

  if rng.chance(0.3) { tasks.reverse() } else if rng.chance(0.5) { rng.shuffle(edit tasks) }
  tasks
}

// The most rules that checking the plan gives, or carrying on from its first event.
fn most_rules(plan: Plan, first: Event) -> Int {
  :fixed(_, whole) = check(plan) else panic("it should be fixed")
  run = fixed_run_in(carry_on(plan, 0, [(first, 0)]).verdict)
  max(count_rules(whole), count_rules(run.strategy))
}

fn count_rules(strategy: Strategy) -> Int {
  strategy.rules.items.sum(own => own.deadlines.size + own.delays.size + own.waits.size)
}

// Each task starts after the last one ended. Other gaps ask for some of what follows from that, of
// neighbors, or of tasks further apart if there's a pause between tasks.
fn rules_for_chain(seed: u32, count: Size) -> Int {
  var rng = random.new(seed), order = random.new(Int(seed) + 1), plan = Plan.new()
  tasks = add_tasks(edit plan, edit order, count)
  pause = if rng.chance(0.5) { 0 } else { rng.between(1, 10) }
  for index in 1..count {
    plan.add_gap(tasks[index - 1].end, tasks[index].start, min: pause)
  }

  for _ in 0..rng.between(1, 4) {
    ahead = if pause == 0 { 1 } else { rng.between(1, 3) }
    (is_from_end, is_to_end) = (rng.chance(0.5), rng.chance(0.5))
    least = ahead * (20 + pause) + 20 * (Int(is_to_end) - Int(is_from_end))
    asked = [0, min(1, least), least, rng.between(-30, least)][rng.below(4)]
    for index in ahead..count {
      (earlier, later) = (tasks[index - ahead], tasks[index])
      from = if is_from_end { earlier.end } else { earlier.start }
      plan.add_gap(from, if is_to_end { later.end } else { later.start }, min: asked)
    }
  }

  most_rules(plan, tasks[0].start)
}

test "gaps that rule out nothing leave a chain's rules in proportion to its length" (seed: u32) {
  expect 2 * rules_for_chain(seed, 80) < 5 * rules_for_chain(seed, 40)
}

test "a chain gets no more rules if its tasks are also said to end in order" {
  var plan = Plan.new(), order = random.new(each(0..10))
  tasks = add_tasks(edit plan, edit order, 80)
  for index in 1..tasks.size {
    plan.add_gap(tasks[index - 1].end, tasks[index].start, min: 0)
  }

  plain = start_run(plan).strategy

  for index in 1..tasks.size { plan.add_gap(tasks[index - 1].end, tasks[index].end, min: 0) }
  expect count_rules(start_run(plan).strategy) == count_rules(plain)
}
