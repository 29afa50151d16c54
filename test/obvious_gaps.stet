// Checks a long chain of tasks with gaps that rule out nothing, as a user of the package would, and
// fails if that takes much time or memory.
import contingent { Event, Plan, carry_on, check }
import tasks

data Extra { ends_after_last_start: Bool, starts_in_order: Bool }

fn chain(count: Int, extra: Extra) -> Plan {
  var plan = Plan.new(), start = plan.add_event("start")
  var end = plan.add_uncertain("end", start, 20, 30)
  for _ in 1..count {
    (last_start, last_end) = (start, end)
    start = plan.add_event("start")
    end = plan.add_uncertain("end", start, 20, 30)
    plan.add_gap(last_end, start, min: 5)
    if extra.ends_after_last_start { plan.add_gap(last_start, end, min: 1) }
    if extra.starts_in_order { plan.add_gap(last_start, start, min: 0) }
  }

  plan
}

fn try_chain(extra: Extra) {
  plan = chain(10_000, extra)
  limits = tasks.Limits { cpu: :total(1s), memory: 200_000_000 }
  begun = Clock.monotonic()
  verdict = tasks.isolated(limits: limits, () => check(plan))
  found = tasks.isolated(limits: limits, () => carry_on(plan, 0, [(Event(0), 0)]))
  Console.print("{extra}: checked and carried on in {Clock.monotonic() - begun}")

  :fixed(whole, _) = verdict else panic("the verdict is wrong")
  :fixed(left, _) = found.verdict else panic("the verdict on what's left is wrong")
  for task in 0..10_000 {
    if whole[Event(2 * task)] != 35 * task { panic("the timetable is wrong") }
  }

  if left.items[1..] != whole.items[1..] { panic("the first start leaves the rest as they were") }
}

fn main() {
  try_chain(Extra { ends_after_last_start: true, starts_in_order: false })
  try_chain(Extra { ends_after_last_start: false, starts_in_order: true })
  try_chain(Extra { ends_after_last_start: true, starts_in_order: true })
}
