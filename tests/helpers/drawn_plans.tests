// Draws plans for the tests to try.
import random
import ../../src/plans { Event, Plan }

// A plan that's small enough for the game to solve.
pub fn small_plan(edit rng: random.Rng) -> Plan { random_plan(edit rng, rng.between(3, 6), 3) }

const tries = 8

// The gaps are drawn around a few ways that things could go for a user who reacts to earlier
// events, so that many plans are only just possible, or only just not. Links may be chained, share
// a start or take no time, and a gap may join an event to itself.
pub fn random_plan(edit rng: random.Rng, size: Int, scale: Int) -> Plan {
  var plan = Plan.new(), times = List<List<Int>>()
  _ = plan.add_event("e0")
  times.push(List.filled(tries, 0))
  for index in 1..size {
    start = rng.below(index)
    shortest = rng.below(scale)
    if rng.chance(if index == 1 { 0.8 } else { 0.3 }) {
      longest = shortest + rng.between(0, scale)
      _ = plan.add_uncertain("e{index}", Event(start), shortest, longest)
      times.push(times[start].map(time => time + if rng.chance(0.5) { shortest } else { longest }))
    } else {
      // It follows whichever of two events comes first.
      other = rng.between(start, index - 1)
      patience = rng.between(0, 2 * scale)
      _ = plan.add_event("e{index}")
      times.push(
        List.filled_by(tries, i => min(times[start][i] + patience, times[other][i]) + shortest)
      )
    }
  }

  for _ in 0..rng.between(size - 1, size + 2) {
    from = rng.below(size)
    to = if rng.chance(0.02) { from } else { (from + rng.between(1, size - 1)) % size }
    lengths = List.filled_by(tries, i => times[to][i] - times[from][i]).sorted()
    shortest = lengths[0] - slack(edit rng, scale)
    longest = lengths[tries - 1] + slack(edit rng, scale)
    plan.add_gap(
      Event(from),
      Event(to),
      if rng.chance(0.85) { shortest } else { none },
      if rng.chance(0.85) { longest } else { none },
    )
  }

  plan
}

fn slack(edit rng: random.Rng, scale: Int) -> Int {
  if rng.chance(0.08) { -1 } else if rng.chance(0.6) { 0 } else { rng.below(scale) }
}

// Two plans that only differ by 1 in their last bound, of which just the first passes. A large plan
// that's simply drawn tends to fail for some small reason, but this one fails by a long way round.
pub fn borderline_plans(edit rng: random.Rng, passes: fn(Plan) -> Bool) -> (Plan, Plan) {
  size = rng.between(7, 40)
  scale = [3, 100, 1_000_000_000][rng.below(3)]
  far = 100 * size * scale
  var plan = random_events(edit rng, size, scale), borderline: (Plan, Plan)? = none
  for round in 0..1000 {
    (from, to) = (Event(rng.below(size)), Event(rng.below(size)))
    var low = -far, high = far
    if not passes(with_limit(plan, from, to, high)) { continue }
    if passes(with_limit(plan, from, to, low)) {
      plan.add_gap(from, to, max: rng.between(-scale, scale))
      continue
    }

    while high - low > 1 {
      middle = low + (high - low) / 2
      if passes(with_limit(plan, from, to, middle)) { high = middle } else { low = middle }
    }

    borderline = (with_limit(plan, from, to, high), with_limit(plan, from, to, low))
    if round >= 2 * size { break }
    plan.add_gap(from, to, max: high + rng.below(scale))
  }

  borderline else panic("some limit is too tight")
}

// Most of the user's events have to follow an earlier one, so that it pays to react.
fn random_events(edit rng: random.Rng, size: Int, scale: Int) -> Plan {
  var plan = Plan.new()
  _ = plan.add_event("e0")
  for index in 1..size {
    earlier = Event(rng.between(max(0, index - 3), index - 1))
    shortest = rng.below(scale)
    if rng.chance(0.35) {
      _ = plan.add_uncertain("e{index}", earlier, shortest, shortest + rng.below(scale))
    } else {
      event = plan.add_event("e{index}")
      if rng.chance(0.9) { plan.add_gap(earlier, event, min: shortest) }
    }
  }

  plan
}

fn with_limit(take plan: Plan, from: Event, to: Event, limit: Int) -> Plan {
  plan.add_gap(from, to, max: limit)
  plan
}
