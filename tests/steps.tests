// Ways for the tests to go through a plan, by its instructions or not.
import random
import ../contingent { check }
import ../src/plans { Event, Plan }
import ../src/runs { Run }
import ./game { Game, nature_allows }

// Takes one of the steps that the instructions allow, often at the very edge of its window.
pub fn take_any_step(edit run: Run, edit rng: random.Rng) {
  next = run.next()
  windows = next.actions + next.awaited
  deadline = windows.filter_map(window => window.latest).min()
  open = windows.filter(window => window.earliest <= (deadline else window.earliest))
  window = rng.choice(open) else panic("the run is stuck")
  last = deadline else (window.earliest + 3)
  times = [window.earliest, last, rng.between(window.earliest, last)]
  run.record(window.event, times[rng.below(3)])
}

pub fn accepts(take run: Run, event: Event, at: Int) -> Bool {
  run.record(event, at) catch _ { return false }
  true
}

// The run accepts a step that's due soon exactly when the game can still be won after it.
pub fn expect_safe_steps(plan: Plan, run: Run, edit game: Game) {
  times = run.times.items.map(time => time.map(at => Int(at)))
  for index, time in times {
    if time is not none { continue }
    for at in run.now..run.now + 7 {
      var after = copy times
      after[index] = at
      is_safe = nature_allows(plan, times, Event(index), at) and game.can_win_from(after, at)
      expect accepts(run, Event(index), at) == is_safe
    }
  }
}

// When each event happened, if it has by `now`.
pub data Past { times: List<Int?> = [], now: Int = 0 }

pub fn Past.time(self, index: Int) -> Int? { try @times.get(index) }

pub fn Past.entries(self) -> List<(Event, Int)> {
  var entries = List<(Event, Int)>()
  for index, time in @times { entries.push((Event(index), time else continue)) }
  entries
}

// The start of a way through the plan in which some events are off by up to `scale`, so that links
// overrun, gaps are broken and deadlines pass. It's never one that carrying on refuses.
pub fn random_past(edit rng: random.Rng, plan: Plan, scale: Int) -> Past {
  var drawn = rehearsal(edit rng, plan, scale)
  for edit time in drawn {
    if rng.below(plan.names.size) == 0 { time = max(0, time + rng.between(-scale, scale)) }
  }

  now = max(0, drawn[rng.below(drawn.size)] + rng.between(-scale, scale))
  var times = List<Int?>()
  for index, time in drawn {
    link = plan.links.items[index] else {
      times.push(if time < now or (time == now and rng.chance(0.5)) { time } else { none })
      continue
    }

    times.push(match times[Int(link.start)] {
      some(started) if time < now or started + link.max < now => time.clamp(started, now)
      else => none
    })
  }

  Past { times, now }
}

// A time for each event, which follows the instructions if the plan has any.
fn rehearsal(edit rng: random.Rng, plan: Plan, scale: Int) -> List<Int> {
  if check(plan) is :fixed(_, strategy) | :reactive(strategy) {
    var run = Run.new(strategy)
    while not run.is_finished() { take_any_step(edit run, edit rng) }
    return run.times.items.map(time => Int(time else panic("it's finished")))
  }

  plan.names.map(_ => rng.below(3 * scale))
}
