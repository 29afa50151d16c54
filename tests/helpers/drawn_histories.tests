// Draws histories for the tests to carry on from.
import random
import ../../src/plans { Event, Plan }
import ./plain_times { plain_times }
import ./steps { take_any_step }
import ./verdicts { start_if_possible }

// When each event happened, if it has by `now`.
pub data Past { times: List<Int?> = [], now: Int = 0 }

pub fn Past.time(self, index: Int) -> Int? { try @times.get(index) }

pub fn Past.entries(self) -> List<(Event, Int)> {
  var entries = List<(Event, Int)>()
  for index, time in @times { entries.push((Event(index), time else continue)) }
  entries
}

// The start of a way through the plan in which some events are off by up to `scale`, so that links
// overrun, gaps are broken and deadlines pass. It's never one that carrying on refuses.
pub fn random_past(edit rng: random.Rng, plan: Plan, scale: Int) -> Past {
  var drawn = rehearsal(edit rng, plan, scale)
  for edit time in drawn {
    if rng.below(plan.names.size) == 0 { time = max(0, time + rng.between(-scale, scale)) }
  }

  now = max(0, drawn[rng.below(drawn.size)] + rng.between(-scale, scale))
  var times = List<Int?>()
  for index, time in drawn {
    link = plan.links.items[index] else {
      times.push(if time < now or (time == now and rng.chance(0.5)) { time } else { none })
      continue
    }

    times.push(match times[Int(link.start)] {
      some(started) if time < now or started + link.max < now => time.clamp(started, now)
      else => none
    })
  }

  Past { times, now }
}

// A time for each event, which follows the instructions if the plan has any.
fn rehearsal(edit rng: random.Rng, plan: Plan, scale: Int) -> List<Int> {
  var run = start_if_possible(plan) else return plan.names.map(_ => rng.below(3 * scale))
  while not run.is_finished() { take_any_step(edit run, edit rng) }
  plain_times(run.times).map(time => time else panic("it's finished"))
}
