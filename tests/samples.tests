// Plans for the tests to try.
import random
import ../src/plans { Event, Plan }

// A plan that's small enough for the game to solve.
pub fn small_plan(edit rng: random.Rng) -> Plan { random_plan(edit rng, rng.between(2, 6), 3) }

// The gaps are drawn around one way that things could go, or most plans would be plainly
// impossible. Links may be chained, share a start or take no time, and a gap may join an event to
// itself.
pub fn random_plan(edit rng: random.Rng, size: Int, scale: Int) -> Plan {
  var plan = Plan.new(), times = List<Int>()
  for index in 0..size {
    if index > 0 and rng.chance(0.4) {
      start = rng.below(index)
      shortest = rng.below(scale)
      longest = shortest + rng.between(0, scale)
      _ = plan.add_uncertain("e{index}", Event(start), shortest, longest)
      times.push(times[start] + rng.between(shortest, longest))
    } else {
      _ = plan.add_event("e{index}")
      times.push(rng.between(0, 2 * scale))
    }
  }

  for _ in 0..rng.between(size / 2, size + 2) {
    from = rng.below(size)
    to = if rng.chance(0.02) { from } else { (from + rng.between(1, size - 1)) % size }
    length = times[to] - times[from]
    shortest = length - rng.between(0, scale) + Int(rng.chance(0.05))
    longest = length + rng.between(0, scale)
    plan.add_gap(
      Event(from),
      Event(to),
      if rng.chance(0.8) { shortest } else { none },
      if rng.chance(0.8) { longest } else { none },
    )
  }

  plan
}
