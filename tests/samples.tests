// Plans for the tests to try.
import random
import ../src/plans { Event, Plan }

// A plan that's small enough for the game to solve.
pub fn small_plan(edit rng: random.Rng) -> Plan { random_plan(edit rng, rng.between(3, 6), 3) }

const tries = 8

// The gaps are drawn around a few ways that things could go for a user who reacts to earlier
// events, so that many plans are only just possible, or only just not. Links may be chained, share
// a start or take no time, and a gap may join an event to itself.
pub fn random_plan(edit rng: random.Rng, size: Int, scale: Int) -> Plan {
  var plan = Plan.new(), times = List<List<Int>>()
  _ = plan.add_event("e0")
  times.push(List.filled(tries, 0))
  for index in 1..size {
    start = rng.below(index)
    shortest = rng.below(scale)
    if rng.chance(if index == 1 { 0.8 } else { 0.3 }) {
      longest = shortest + rng.between(0, scale)
      _ = plan.add_uncertain("e{index}", Event(start), shortest, longest)
      times.push(times[start].map(time => time + if rng.chance(0.5) { shortest } else { longest }))
    } else {
      // It follows whichever of two events comes first.
      other = rng.between(start, index - 1)
      patience = rng.between(0, 2 * scale)
      _ = plan.add_event("e{index}")
      times.push(
        List.filled_by(tries, i => min(times[start][i] + patience, times[other][i]) + shortest)
      )
    }
  }

  for _ in 0..rng.between(size - 1, size + 2) {
    from = rng.below(size)
    to = if rng.chance(0.02) { from } else { (from + rng.between(1, size - 1)) % size }
    lengths = List.filled_by(tries, i => times[to][i] - times[from][i]).sorted()
    shortest = lengths[0] - slack(edit rng, scale)
    longest = lengths[tries - 1] + slack(edit rng, scale)
    plan.add_gap(
      Event(from),
      Event(to),
      if rng.chance(0.85) { shortest } else { none },
      if rng.chance(0.85) { longest } else { none },
    )
  }

  plan
}

fn slack(edit rng: random.Rng, scale: Int) -> Int {
  if rng.chance(0.08) { -1 } else if rng.chance(0.6) { 0 } else { rng.below(scale) }
}
