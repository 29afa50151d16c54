# contingent

This is a Stet package for plans with uncertain durations. You decide when baking starts, but only
know that it takes 20 to 30 minutes. The package tells you whether your timing constraints can be met
whatever such durations turn out to be, and when to act as you observe them. (The literature calls
these plans simple temporal networks with uncertainty.)

## Getting started

Make a program, and add this package to it. Here `kitchen` is a scope of your choice.

```sh
stet new dinner tool empty
cd dinner
stet add PATH/TO/contingent kitchen/contingent
```

Each example on this page is a whole program. Save it as src/main.stet, and run it with
`stet run src/main.stet`. This one states a plan, checks it, and asks when to make the sauce.

```stet
import kitchen/contingent { Plan, Run, check }

fn main() {
  var plan = Plan.new()
  bake = plan.add_event("bake")
  baked = plan.add_uncertain("baked", bake, 20, 30)
  sauce = plan.add_event("sauce")
  plan.add_gap(baked, sauce, -5, 2)  // From 5 minutes before it's baked to 2 after.

  match check(plan) {
    :fixed(timetable, _) => if timetable[sauce] is some(time) { Console.print("sauce at {time}") }
    :impossible(conflict) => for constraint in conflict.constraints {
      Console.print(plan.describe(constraint))
    }
    :reactive(strategy) => {
      var run = Run.new(strategy)
      run.record(bake, 0)
      show(plan, run)
      run.record(baked, 22)
      show(plan, run)
    }
  }
}

fn show(plan: Plan, run: Run) {
  for window in run.next().actions {
    end = if window.latest is some(latest) { " to {latest}" } else { "" }
    Console.print("{plan.names[window.event]} from {window.earliest}{end}")
  }
}
```

It prints the sauce's window while the pie is in the oven, and again once that's baked:

```text
sauce from 25 to 32
sauce from 22 to 24
```

`check` gives one of three verdicts. A plan is *fixed* if one timetable works for all durations. It's
*reactive*, as this one is, if no timetable does, but you can meet it by reacting to what you observe.
It's *impossible* if nothing can guarantee it, and you then get a *conflict*, which names constraints
that can't be guaranteed together.

[demo/main.stet](demo/main.stet) gets each verdict, and runs a plan to its end. Run it from this
package's folder with `stet run demo/main.stet`.

## Stating and checking a plan

| Call | What it does |
|-|-|
| `plan.add_event(name)` | It adds an *action*, which is an event whose time you decide. |
| `plan.add_uncertain(name, start, min, max)` | It adds an event that happens by itself, `min` to `max` after `start`. That's the event's *link*. |
| `plan.add_gap(from, to, min, max)` | It adds a *gap*, which requires `to` to be `min` to `max` after `from`. Either bound may be negative or left out. |
| `plan.set_bounds(constraint, min, max)` | It replaces both bounds of `:link(event)` or `:gap(id)`. A gap's bound that's left out no longer applies, so leaving out both waives it. A link needs both, or it's refused as an `invalid_duration`. |
| `check(plan)` | It returns `:fixed(timetable, strategy)`, `:reactive(strategy)` or `:impossible(conflict)`. If the plan has several conflicts, it names one. |
| `minimal_conflict(plan)` | It returns a conflict that dropping any one constraint would resolve. It can be [much slower](#size) than `check`. |
| `plan.describe(constraint)` | It puts one of a conflict's constraints into words. |
| `strategy.rules[event]` | It has the event's implied edges (`deadlines` and `delays`) and its conditional `waits`. |

Adding to a plan or giving it new bounds doesn't affect earlier verdicts and runs.

Times are whole numbers in a unit of your choice, and bounds include both ends. No event comes first
unless your gaps say so. So to count deadlines from "now", add an event for it, and a gap with
`min: 0` from it to whatever mustn't come earlier.

## Running a plan

`Run.new(strategy)` starts a run, and each event that you record is one *step* of it. `run.next()`
returns a window of time for each of the `actions` that you may do next, and for each uncertain event
that's `awaited`. Do the following until `run.is_finished()`:

- Do any action at any time in its window, and don't let an action's window close.
- Call `run.record(event, time)` for each action as you do it, and each uncertain event as it happens.
- Then ask `next()` again, since any window may have changed.

An action's window ends at the last time at which any run could still do it, and has no end if nothing
limits it. So an end is never later than some run could reach, unless it's past 2^62. But it may take
every link running to its longest, and other actions being put off too, so a window can shrink as
events happen.

`record` refuses a step that the windows don't allow, and says why. That includes an event that's
reported after a later one, an observation outside its link's bounds, and any step after a window has
closed. You can then [carry on](#carrying-on) from what really happened. A run never reads a clock, and
knows only the times that you've recorded, so its instructions can't depend on anything else.

## Carrying on

When reality leaves the plan, say what really happened. `carry_on(plan, now, history)` takes the
present time and each event so far with its time, in any order. It takes those as true, even where a
run would have refused them, and has every other event happen at `now` or later.

```stet
import kitchen/contingent { Plan, carry_on }

fn main() {
  var plan = Plan.new()
  bake = plan.add_event("bake")
  baked = plan.add_uncertain("baked", bake, 20, 30)
  sauce = plan.add_event("sauce")
  plan.add_gap(baked, sauce, -5, 2)

  // It's now 133, and the pie has only just come out.
  recovery = carry_on(plan, 133, [(bake, 100), (baked, 133)])
  for broken in recovery.broken {
    Console.print("{plan.describe(broken.constraint)}, but it was {broken.length}")
  }

  match recovery.verdict {
    :fixed(_, run) | :reactive(run) => for window in run.next().actions {
      end = if window.latest is some(latest) { " to {latest}" } else { "" }
      Console.print("{plan.names[window.event]} from {window.earliest}{end}")
    }
    :impossible(conflict) => for constraint in conflict.constraints {
      Console.print(plan.describe(constraint))
    }
  }
}
```

It prints what was broken, and what to do next:

```text
baked happens 20 to 30 after bake, but it was 33
sauce from 133 to 135
```

- A link or gap is `broken` if both of its events have happened and its bounds weren't kept. That
  doesn't count against the verdict. Every other gap still binds, even if its deadline has passed.
- The verdict is for what's left. Its timetable has just the actions that are left, on your clock.
  Its run stands at `now`, and `run.history()` lists all that has happened, for carrying on again.
- That run's `strategy` has the history built in. You can read its `rules`, but `Run.new` refuses it
  with `StartError.carried_on`, even if the history was empty. For another day, use the strategy from
  `check`, as often as you like.
- `minimal_conflict_after(plan, now, history)` returns a minimal conflict. To give way on one, use
  `set_bounds`, and carry on again.
- Both calls fail with a `HistoryError` for a present time outside 0 to 2^61, an unknown or repeated
  event, a time outside 0 to the present, or a link's end without its start or before it. They also
  refuse a link that's under way and `overdue`, until you give it new bounds.

## Round times

`round_timetable(plan, 5)` returns a timetable whose times are multiples of 5, counted from 0 on your
clock. This page calls that number the *interval*. The code calls it `step`, but it has nothing to do
with the steps of a run. `round_timetable_after(plan, 5, now, history)` does the same for what's left
of a plan, and takes the history as it is, round or not.

```stet
import kitchen/contingent { Event, Plan, Timetable, round_timetable, round_timetable_after }

fn main() {
  var plan = Plan.new()
  start = plan.add_event("start")
  roasted = plan.add_uncertain("roasted", start, 42, 53)
  carve = plan.add_event("carve")
  serve = plan.add_event("serve")
  plan.add_gap(roasted, carve, min: 8)
  plan.add_gap(carve, serve, min: 15)
  plan.add_gap(start, serve, max: 120)

  for interval in [1, 5, 10] { show(plan, round_timetable(plan, interval)) }
  show(plan, round_timetable_after(plan, 5, 152, [(start, 103), (roasted, 150)]))
}

fn show(plan: Plan, timetable: Timetable) {
  var parts = List<Text>()
  for event: Event, name in plan.names {
    if timetable[event] is some(time) { parts.push("{name} at {time}") }
  }

  Console.print(parts.join(", "))
}
```

It prints the ordinary timetable, then the ones in fives and in tens, and then what's left at 152. In
tens, serving goes up to 90, since it has to be at least 15 after carving.

```text
start at 0, carve at 61, serve at 76
start at 0, carve at 65, serve at 80
start at 0, carve at 70, serve at 90
carve at 160, serve at 175
```

A round timetable keeps every gap, as the ordinary one does. Each time goes up by as little as that
allows, which may be further than its next multiple. Even the first action may be put off, if a
deadline is counted from it. The calls fail with the first of these that applies:

1. They give `RoundingError.invalid_step` for an interval outside 1 to 2^61.
2. `round_timetable_after` gives any `HistoryError` that `carry_on` would.
3. They give `RoundingError.no_timetable` if the plan is reactive or impossible, or a time would pass
   2^62. A fixed plan gets this too if no round times keep its gaps, as with a gap of 16 to 19 between
   two actions at an interval of 5. The error doesn't say which constraints are in the way.

## What's proved

All of this holds for every plan that can be stated, as long as memory doesn't run out.

**Stating a plan**

- A plan holds just what you added. `add_gap` and `add_uncertain` only refuse an unknown event, a link
  without `0 <= min <= max`, or bounds that would add up to more than 2^61.
- Adding to a plan can only panic in making a new id, of which there are 2^32.
- `set_bounds` changes just that constraint's bounds, and never panics. It refuses exactly an unknown
  constraint, a link without `0 <= min <= max`, or bounds that would take the plan's sum past 2^61.
- A refused `record`, `add_gap`, `add_uncertain` or `set_bounds` changes nothing.

**Checking it**

- `check` and `minimal_conflict` always end, and never panic.
- A plan is rejected exactly when nothing could guarantee it.
- A conflict's constraints are your own, and nothing could guarantee even just those. It lists each
  once: links and then gaps, in the order added.
- `minimal_conflict` returns such a conflict exactly when `check` rejects the plan. Without any one of
  its constraints, the rest of them can be guaranteed, though the plan may have other conflicts.
- A timetable has a time for each event that you decide and for no other, and keeps every gap for all
  durations. None of its times is before 0, and no other such timetable has any event sooner.
- A plan is only called reactive if no timetable works.

To *guarantee* constraints is to have some way of acting that keeps the gaps for all durations within
their bounds, without knowing a duration before its link ends. That assumes that you can act at the
very instant you see it end. If a link is left out of a conflict, its end counts as an event that you
decide. [src/guarantees.stet](src/guarantees.stet) has the exact definition.

**Running it**

This is about a run that you start with the strategy from `check`. `next` *allows* a step if the time
is in the event's window, and no other window has closed by then.

- However a run goes, every gap of your plan between two recorded events is kept.
- Until every event has happened, `next` allows some step. None of its windows is empty, or is for an
  event that has happened.
- `next` never tells you to make an uncertain event happen. It awaits each link that's under way for
  all that's left of its stated bounds.
- No run does an action after the end of its window. And for any time up to that end, or up to 2^62 if
  there's none, some durations and times that keep every gap have the action then or later.
- `record` accepts exactly the steps that `next` allows, up to time 2^62. Neither can panic or hang.
- The reason that `record` gives for a refusal is true, and any window in it is one that `next` gives.

Together these say that following the instructions meets every constraint, for any durations within
the bounds, in a run that ends by time 2^62.

**Carrying on**

- `carry_on` and `minimal_conflict_after` always end, and can only panic in one test of the plan's
  size. That test allows 2^32 events and gaps together, but the number isn't proved.
- They're refused exactly for [the reasons above](#carrying-on), and give a true one.
- `broken` has every broken constraint with its length, and no other: links and then gaps, as added.
- All that's said above of verdicts, conflicts and timetables holds for what's left, given the history
  and the present time. A timetable has just the actions that are left, none before the present.
- The run stands at the present with just the history recorded. However it goes on, it keeps every gap
  of your plan that wasn't listed as broken, and the rest of "Running it" holds of it too.
- `Run.new` refuses that run's `strategy`, and never one from `check`.

**Round times**

- Both calls always end. `round_timetable` never panics, and `round_timetable_after` only where
  `carry_on` may.
- A round timetable has just the actions that are left, each at a multiple of the interval and none
  before the present. It keeps every gap for all durations, unless both of the gap's events had
  happened. No other such timetable has any event sooner.
- There's only a round timetable if there's an ordinary one, and none of its times is earlier than in
  that. An interval of 1 gives exactly the ordinary timetable, whenever there is one.
- The calls are refused exactly for [the reasons above](#round-times), in that order, and a
  `HistoryError` is a true one. `no_timetable` means that no round times up to 2^62 would work.

## What's only tested

The proofs take Stet's standard library at its word, and say nothing of how much time or memory a call
needs. These rules are only tested:

- A run only refuses a step that's impossible or could lead to a broken gap. That's compared with a
  search of every move that you and nature could make, in random plans of up to 6 events, and with a
  second algorithm at the edges of windows, in plans of up to 40.
- A run can reach the very end of each window by following its instructions. That's tried at each
  step, in plans of up to 40.
- A run ends by time 2^62 if, from 2^61 on, you do each action as soon as you may. One that dawdles
  beyond that can be left with steps that `record` refuses.
- Carrying on from a run that kept to its instructions, at its last recorded time, finds nothing broken
  and allows exactly the steps that the run allows. That's compared at each step, in plans of up to 40.
- Of several faults in a history, `round_timetable_after` names the one that `carry_on` does.
- If several windows have closed, or a history has several faults, the one that's named is the one
  that [NOTES.md](NOTES.md) says.
- `add_gap`, `add_uncertain` and `set_bounds` give the right reason for a refusal, and messages and
  `describe` are worded correctly.

In case the definitions are wrong, verdicts and conflicts are also compared with that search, and with
a second algorithm on plans of up to 40 events that only just pass or only just fail. Carrying on from
random histories is compared with both too. Timetables, round or not, are compared with putting
actions off until no combination of durations breaks a gap.

## Size

**A plan is cheap if each event gets only a few rules,** which are its implied edges and waits. That's
so of chains of tasks, of crews that work side by side, and of deadlines that are all counted from the
kickoff. Gaps between neighboring tasks that only restate their order add next to nothing. Such a plan
takes hundredths of a second to check at 10,000 events.

**A plan is costly if most pairs of its events get a rule.** A few thousand events can then take
seconds, and 10,000 can take gigabytes. That can happen in these ways:

- There are upper limits between tasks, such as on how long a crew may stand idle. Those add up to a
  limit between most pairs.
- Many events follow many uncertain ones, so that each has to wait for each.
- Gaps join tasks that are further apart than neighbors, even if they only restate the order.

For n events, `check` takes n³ log n time and n² memory at worst. That isn't proved, though memory is
tested. These are some of its costs on one core:

| Plan | Events | `check` |
|-|-:|-:|
| One chain of tasks | 200,000 | 0.04 s |
| Ten crews, with a deadline from the kickoff on every task | 10,000 | 0.01 s |
| Ten crews that wait for each other, with limited idle time | 4,000 | 2 to 3 s, 0.4 GB |
| 5,000 tasks that each start shortly before one event, and end by it | 10,000 | 1 s, 2 GB |
| Ten crews, with a limit from each task to the third after it | 10,000 | 40 s, 2 GB |

The other calls compare with `check` as follows.

- A round timetable is cheaper, since it needs no rules. It takes milliseconds for 10,000 events, and
  memory in proportion to the plan. For n events and m gaps, its worst case is n × m time.
- `carry_on` takes up to three times as long as `check`.
- `minimal_conflict` is costly if the conflict is long, since it goes over every event once for each
  constraint in it. A conflict of 10,000 constraints in 10,000 events takes 25 s.
  `minimal_conflict_after` takes nearly twice as long.
- Each step of a run looks at every event and its rules. So `next` takes well under a millisecond for
  the crews with deadlines, and 0.2 s in the table's last plan.

So that everything fits in 64 bits, the sizes of a plan's bounds may add up to 2^61, and times go from
0 to 2^62. A rounding interval and the times that you carry on from don't count toward that sum.

## Working on the package

[contingent.stet](contingent.stet) has the public calls and their claims. The code is in src/, and its
lemmas are in src/proofs/. A module's own tests are beside it, and the others are in tests/, with their
shared helpers in tests/helpers/ and the slow models in tests/models/. The scripts in test/ time large
plans, and run this page's examples.

A change has to pass `stet prove --thorough` and `stet test --thorough --scripts`. After changing a
proof, also run `slow/import.sh`, which makes sure that an importing program can prove it too.
