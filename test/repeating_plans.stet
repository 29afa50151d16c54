// Draws large plans that repeat a few events and gaps, and fails if rounding one is slow at any
// step, whether or not there's a round timetable.
import contingent { Event, Plan, round_timetable }
import random

// A part of each round of the plan. It's an action, and may start a link of 20 to 30.
data Part { offset: Int, is_task: Bool }

// A gap from an event in one round to an event `rounds` later. Each is a part's start or its end.
data Tie { from: (Int, Bool), to: (Int, Bool), rounds: Int, min: Int, max: Int? }

// The gaps are drawn around a timetable, so there is one, though it may not be round.
fn repeating_plan(edit rng: random.Rng, size: Int) -> Plan {
  period = rng.between(1, 40)
  parts =
    List.filled_by(rng.between(1, 4), _ => Part { offset: rng.below(40), is_task: rng.chance(0.5) })
  ties = List.filled_by(rng.between(2, 8), _ => draw_tie(edit rng, parts, period))
  count = size / (parts.size + parts.count(part => part.is_task))

  // The rounds are added forward, backward or in no order.
  var order = List.filled_by(count, round => round)
  if rng.chance(0.5) { order.reverse() } else if rng.chance(0.5) { rng.shuffle(edit order) }

  var plan = Plan.new(), events = List.filled(count, Map<(Int, Bool), Event>())
  for round in order {
    for index, part in parts {
      start = plan.add_event("start")
      events[round][(index, false)] = start
      if part.is_task {
        events[round][(index, true)] = plan.add_uncertain("end", start, 20, 30)
      }
    }
  }

  for tie in ties {
    for round in 0..count - tie.rounds {
      plan.add_gap(events[round][tie.from], events[round + tie.rounds][tie.to], tie.min, tie.max)
    }
  }

  plan
}

fn draw_tie(edit rng: random.Rng, parts: [Part], period: Int) -> Tie {
  (from, to, rounds) = (rng.below(parts.size), rng.below(parts.size), rng.below(3))
  from_end = parts[from].is_task and rng.chance(0.5)
  to_end = parts[to].is_task and rng.chance(0.5)
  length = rounds * period + parts[to].offset - parts[from].offset
  shortest = length + 20 * Int(to_end) - 30 * Int(from_end)
  longest = length + 30 * Int(to_end) - 20 * Int(from_end)
  Tie {
    from: (from, from_end),
    to: (to, to_end),
    rounds,
    min: shortest - rng.below(20),
    max: if rng.chance(0.5) { longest + rng.below(120) } else { none },
  }
}

// Each event of a chain puts off a meeting that as many more follow. The chain is added backward.
fn chain_with_meeting(size: Int) -> Plan {
  var plan = Plan.new(), later = plan.add_event("last")
  meeting = plan.add_event("meeting")
  for _ in 0..size / 2 {
    earlier = plan.add_event("earlier")
    plan.add_gap(earlier, later, min: 3)
    plan.add_gap(earlier, meeting, min: 1)
    plan.add_gap(meeting, plan.add_event("afterward"), min: 1)
    later = earlier
  }

  plan
}

fn is_rounded(plan: Plan, step: Int) -> Bool {
  _ = round_timetable(plan, step) catch _ { return false }
  true
}

fn main() {
  var rng = random.new(1), rounded = 0, refused = 0, slowest = 0s
  for _ in 0..300 {
    plan = repeating_plan(edit rng, 10_000)
    for step in [1, 5, 10, 15, 30, 60] {
      begun = Clock.monotonic()
      if is_rounded(plan, step) { rounded += 1 } else { refused += 1 }
      slowest = max(slowest, Clock.monotonic() - begun)
      if slowest > 1s { panic("rounding is too slow") }
    }
  }

  Console.print("repeating plans: {rounded} rounded and {refused} refused, in {slowest} at most")
  if rounded < 100 or refused < 100 { panic("both answers should come up often") }

  plan = chain_with_meeting(200_000)
  begun = Clock.monotonic()
  if not is_rounded(plan, 5) { panic("the meeting has a round time") }
  if Clock.monotonic() - begun > 1s { panic("rounding is too slow") }
}
