// Checks a plan that limits its crews' idle time, as a user of the package would, and fails if
// that's slow.
import contingent { Event, Plan, carry_on, check }

// Each task starts within `idle` of its crew's last one, and not before the next crew's has ended.
fn crews(size: Size, count: Int, idle: Int) -> Plan {
  var plan = Plan.new(), ends = List.filled(size, plan.add_event("kickoff"))
  for _ in 0..count {
    before = copy ends
    for crew in 0..size {
      start = plan.add_event("start")
      ends[crew] = plan.add_uncertain("end", start, 20, 30)
      plan.add_gap(before[crew], start, 0, idle)
      plan.add_gap(before[(crew + 1) % size], start, min: 0)
    }
  }

  plan
}

// The limit is for each call, and is a fifth of what it once took.
fn try_crews(idle: Int, limit: Duration) {
  plan = crews(10, 100, idle)
  begun = Clock.monotonic()
  verdict = check(plan)
  found = carry_on(plan, 0, [(Event(0), 0)])
  taken = Clock.monotonic() - begun
  Console.print("idle for {idle}: {plan.names.size} events, checked and carried on in {taken}")

  :fixed(whole, _) = verdict else panic("the verdict is wrong")
  :fixed(left, _) = found.verdict else panic("the verdict on what's left is wrong")
  if whole[Event(0)] != 0 { panic("the kickoff is at 0") }
  for task in 0..1000 {
    if whole[Event(1 + 2 * task)] != task / 10 * 30 { panic("the timetable is wrong") }
  }

  if left.items[1..] != whole.items[1..] { panic("the kickoff leaves the rest as they were") }
  if taken > limit * 2 { panic("checking and carrying on are too slow") }
}

fn main() {
  try_crews(60, 4s)
  try_crews(40, 7s)
}
