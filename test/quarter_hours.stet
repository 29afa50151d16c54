// Rounds large plans, as a user of the package would, and fails if that's slow at some step.
import contingent { Event, Plan, Timetable, round_timetable, round_timetable_after }

// Each task has a start, an end and a prep, which are added in that order.
fn tasks_with_preps(count: Int) -> Plan {
  var plan = Plan.new(), starts = List<Event>(), preps = List<Event>()
  for task in 0..count {
    starts.push(plan.add_event("start"))
    end = plan.add_uncertain("end", starts[task], 20, 30)
    preps.push(plan.add_event("prep"))
    if task >= 1 {
      plan.add_gap(starts[task - 1], end, min: 2)
      plan.add_gap(starts[task - 1], preps[task], 2, 120)
    }

    if task >= 2 { plan.add_gap(preps[task - 2], end, 12, 120) }
  }

  plan
}

fn try_quarter_hours() {
  plan = tasks_with_preps(3333)
  begun = Clock.monotonic()
  whole = round_timetable(plan, 15)
  left = round_timetable_after(plan, 15, 0, [(Event(0), 0)])
  taken = Clock.monotonic() - begun
  Console.print("quarter hours: {plan.names.size} events, rounded twice in {taken}")

  for task in 0..3333 {
    prep = if task == 0 { 0 } else { (task - 1) / 3 * 15 + 15 }
    if whole[Event(3 * task)] != task / 3 * 15 or whole[Event(3 * task + 2)] != prep {
      panic("the round timetable is wrong")
    }
  }

  if left.items[1..] != whole.items[1..] { panic("the first start leaves the rest as they were") }
  if taken > 1s { panic("rounding is too slow") }
}

fn main() { try_quarter_hours() }
