# contingent

A Stet package for plans with uncertain durations. You decide when baking starts, but only know that
it takes 20 to 30 minutes. It tells you whether your timing constraints can be met whatever such
durations turn out to be, and when to act as you observe them. (The literature calls these plans
simple temporal networks with uncertainty.)

Add it with `stet add PATH/TO/contingent kitchen/contingent`, where `kitchen` is a scope of your choice.

```stet
import kitchen/contingent { Plan, Run, check }

fn main() {
  var plan = Plan.new()
  bake = plan.add_event("bake")
  baked = plan.add_uncertain("baked", bake, 20, 30)
  sauce = plan.add_event("sauce")
  plan.add_gap(baked, sauce, -5, 2)  // From 5 minutes before it's baked to 2 after.

  match check(plan) {
    :fixed(timetable, _) => if timetable[sauce] is some(time) { Console.print("sauce at {time}") }
    :impossible(conflict) => for constraint in conflict.constraints {
      Console.print(plan.describe(constraint))
    }
    :reactive(strategy) => {
      var run = Run.new(strategy)
      run.record(bake, 0)
      show(plan, run)  // sauce from 25
      run.record(baked, 22)
      show(plan, run)  // sauce from 22 to 24
    }
  }
}

fn show(plan: Plan, run: Run) {
  for window in run.next().actions {
    end = if window.latest is some(latest) { " to {latest}" } else { "" }
    Console.print("{plan.names[window.event]} from {window.earliest}{end}")
  }
}
```

[demo/main.stet](demo/main.stet) is a whole program that gets each verdict and runs a plan to its end.
Build it with `stet build demo/main.stet -o tmp/demo`.

## Stating and checking a plan

| Call | What it does |
|-|-|
| `plan.add_event(name)` | Adds an event whose time you decide. |
| `plan.add_uncertain(name, start, min, max)` | Adds an event that happens by itself, `min` to `max` after `start`. That's its *link*. |
| `plan.add_gap(from, to, min, max)` | Requires `to` to be `min` to `max` after `from`. Either bound may be negative or left out. |
| `check(plan)` | Returns `:fixed(timetable, strategy)`, `:reactive(strategy)` or `:impossible(conflict)`. |
| `minimal_conflict(plan)` | Returns a conflict that dropping any one constraint would resolve. It can be [much slower](#size) than `check`. |
| `plan.describe(constraint)` | Puts one of a conflict's constraints into words. |
| `strategy.rules[event]` | Has the event's implied edges (`deadlines` and `delays`) and its conditional `waits`. |

Times are whole numbers in a unit of your choice, and bounds include both ends. No event comes first
unless your gaps say so. So to count deadlines from "now", add an event for it, and a gap with
`min: 0` from it to whatever mustn't come earlier.

## Running a plan

`run.next()` returns a window for each of the `actions` that you may do next, and for each uncertain
event that's `awaited`. Until `run.is_finished()`:

- Do any action at any time in its window, and don't let an action's window close.
- Call `run.record(event, time)` for each action as you do it, and each uncertain event as it happens.
- Then ask `next()` again, since any window may have changed.

`record` refuses a step that the windows don't allow, and says why. A run never reads a clock, and
knows only the times that you've recorded, so its instructions can't depend on anything else.

## What's proved

All of this holds for every plan that can be stated, as long as memory doesn't run out.

**Stating a plan**

- A plan holds just what you added. `add_gap` and `add_uncertain` only refuse an unknown event, a link
  without `0 <= min <= max`, or bounds that would add up to more than 2^61.
- Adding to a plan can only panic in making a new id, of which there are 2^32.
- A refused `record`, `add_gap` or `add_uncertain` changes nothing.

**Checking it**

- `check` and `minimal_conflict` always end, and never panic.
- A plan is rejected exactly when nothing could guarantee it.
- A conflict's constraints are your own, and nothing could guarantee even just those. It lists each
  once: links and then gaps, in the order added.
- `minimal_conflict` returns such a conflict exactly when `check` rejects the plan. Without any one of
  its constraints, the rest of them can be guaranteed.
- A timetable has a time for each event that you decide and for no other, and keeps every gap for all
  durations. None of its times is before 0, and no other such timetable has any event sooner.
- A plan is only called reactive if no timetable works.

To *guarantee* constraints is to have some way of acting that keeps the gaps for all durations, in
which a link's duration changes neither its start nor anything that happens before it could be known.
[src/guarantees.stet](src/guarantees.stet) has the exact definition.

**Running it**

- However a run goes, every gap of your plan between two recorded events is kept.
- Until every event has happened, `next` allows some step. None of its windows is empty, or is for an
  event that has happened.
- `next` never tells you to make an uncertain event happen. It awaits each link that's under way for
  all that's left of its stated bounds.
- `record` accepts exactly the steps that `next` allows, up to time 2^62. Neither can panic or hang.
- The reason that `record` gives for a refusal is true, and any window in it is one that `next` gives.

Together these say that following the instructions meets every constraint, for any durations within
the bounds, in a run that ends by time 2^62.

**Also checked on every call.** `check` tests the rules that it derives before it returns a strategy,
and tests a timetable before it returns that. It's proved that both tests always pass.

**Where the proofs stop.** They take Stet's standard library at its word, and say nothing of how much
time or memory a call needs. These are only tested:

- A run only refuses a step that's impossible or could lead to a broken gap. That's compared with a
  search of every move that you and nature could make, in random plans of up to 6 events, and with a
  second algorithm at the edges of windows, in plans of up to 40.
- A run ends by time 2^62 if, from 2^61 on, you do each action as soon as you may. One that dawdles
  beyond that can be left with steps that `record` refuses.
- The reason that `add_gap` or `add_uncertain` gives for a refusal, and the wording of messages and of
  `describe`.

In case the definitions are wrong, verdicts and conflicts are also compared with that search, and with
a second algorithm on plans of up to 40 events that only just pass or only just fail.

After changing a proof, run `slow/import.sh`, which checks that an importing program can prove it too.

## Size

For n events, `check` takes n³ log n time and n² memory at worst. That isn't proved, though memory is
tested. The cost depends on how many pairs of events get an implied edge or a wait. Deadlines that are
all counted from the kickoff add few. Upper limits between tasks add up to a limit between most pairs,
and where many events follow many uncertain ones, each has to wait for each. On one core:

| Plan | Events | Gaps | `check` |
|-|-:|-:|-:|
| One chain of tasks | 200,000 | 100,000 | 0.2 s |
| Ten crews with one deadline | 10,000 | 9,500 | 0.01 s |
| Ten crews, with a deadline from the kickoff on every task | 10,000 | 14,500 | 0.01 s |
| Ten crews, with a limit from each task to the third after it | 2,000 | 2,900 | 1 s |
| The same limits between tasks, in a longer plan | 10,000 | 14,500 | 4 to 8 minutes, 2 GB |
| 5,000 tasks, then a meeting, then 5,000 more events | 10,000 | 10,000 | 8 s, 2 GB |
| 5,000 tasks that each start shortly before one event, and end by it | 10,000 | 10,000 | 5 s, 3.5 GB |
| Links that each start as the last ends, with a deadline on each | 40,000 | 40,000 | 3 s |
| A gap between every two events | 1,000 | 500,000 | 9 s |

`minimal_conflict` goes over every event once for each constraint in `check`'s conflict. That took 25 s
for a conflict of 10,000 constraints in 10,000 events, and 18 s for one of 400 in 200,000 events.

Each step of a run looks at every event and its rules, which took 0.05 to 100 ms in the plans of
10,000. So that everything fits in 64 bits, the sizes of a plan's bounds may add up to 2^61, and times
go from 0 to 2^62.
