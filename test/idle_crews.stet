// Checks plans that limit their crews' idle time, as a user of the package would, and fails if
// that's slow.
import contingent { Event, Plan, carry_on, check, minimal_conflict }
import random

// Each task starts within `idle` of its crew's last one, and not before the next crew's has ended.
fn crews(size: Size, count: Int, idle: Int) -> Plan {
  var plan = Plan.new(), ends = List.filled(size, plan.add_event("kickoff"))
  for _ in 0..count {
    before = copy ends
    for crew in 0..size {
      start = plan.add_event("start")
      ends[crew] = plan.add_uncertain("end", start, 20, 30)
      plan.add_gap(before[crew], start, 0, idle)
      plan.add_gap(before[(crew + 1) % size], start, min: 0)
    }
  }

  plan
}

// Most pairs of these 2,000 events get a rule. A call needs about a second, but going over every
// pair of each event's rules as well would take 20 s at an idle time of 60, and 40 s at 40. The
// limit is for each call, and lies between, so that a slow machine passes and such cubic work
// doesn't.
fn try_crews(idle: Int, limit: Duration) {
  plan = crews(10, 100, idle)
  begun = Clock.monotonic()
  verdict = check(plan)
  found = carry_on(plan, 0, [(Event(0), 0)])
  taken = Clock.monotonic() - begun
  Console.print("idle for {idle}: {plan.names.size} events, checked and carried on in {taken}")

  :fixed(whole, _) = verdict else panic("the verdict is wrong")
  :fixed(left, _) = found.verdict else panic("the verdict on what's left is wrong")
  if whole[Event(0)] != 0 { panic("the kickoff is at 0") }
  for task in 0..1000 {
    if whole[Event(1 + 2 * task)] != task / 10 * 30 { panic("the timetable is wrong") }
  }

  if left.items[1..] != whole.items[1..] { panic("the kickoff leaves the rest as they were") }
  if taken > limit * 2 { panic("checking and carrying on are too slow") }
}

// If there's no conflict, looking for one is the whole search and nothing else. Whatever the plan,
// giving a verdict on it shouldn't add much.
fn try_drawn_crews() {
  var rng = random.new(1), searching = 0s, checking = 0s, carrying_on = 0s
  for _ in 0..8 {
    size = rng.between(2, 12)
    plan = crews(size, 500 / size, rng.between(20, 80))
    searching += time_of(() => { _ = minimal_conflict(plan) })
    checking += time_of(() => { _ = check(plan) })
    carrying_on += time_of(() => { _ = carry_on(plan, 0, [(Event(0), 0)]) })
  }

  Console.print(
    "drawn: searched in {searching}, checked in {checking}, carried on in {carrying_on}"
  )
  if max(checking, carrying_on) > searching * 2 {
    panic("a verdict costs far more than its search")
  }
}

fn time_of<E>(work: fn() fails E) -> Duration fails E {
  begun = Clock.monotonic()
  work()
  Clock.monotonic() - begun
}

fn main() {
  try_drawn_crews()
  try_crews(60, 4s)
  try_crews(40, 7s)
}
