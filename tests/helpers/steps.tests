// Ways for the tests to take the steps of a run, or to try them.
import random
import ../../src/plans { Event, Plan }
import ../../src/runs { Run }
import ../models/game { Game, nature_allows }
import ./plain_times { plain_times }

// Takes one of the steps that the instructions allow, often at the very edge of its window.
pub fn take_any_step(edit run: Run, edit rng: random.Rng) {
  next = run.next()
  windows = next.actions + next.awaited
  deadline = windows.filter_map(window => window.latest).min()
  open = windows.filter(window => window.earliest <= (deadline else window.earliest))
  window = rng.choice(open) else panic("the run is stuck")
  last = deadline else (window.earliest + 3)
  times = [window.earliest, last, rng.between(window.earliest, last)]
  run.record(window.event, times[rng.below(3)])
}

pub fn accepts(take run: Run, event: Event, at: Int) -> Bool {
  run.record(event, at) catch _ { return false }
  true
}

// The run accepts a step that's due soon exactly when the game can still be won after it.
pub fn expect_safe_steps(plan: Plan, run: Run, edit game: Game) {
  times = plain_times(run.times)
  for index, time in times {
    if time is not none { continue }
    for at in run.now..run.now + 7 {
      var after = copy times
      after[index] = at
      is_safe = nature_allows(plan, times, Event(index), at) and game.can_win_from(after, at)
      expect accepts(run, Event(index), at) == is_safe
    }
  }
}
