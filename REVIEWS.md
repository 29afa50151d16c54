# Reviews

## 2027-01-08, of 8c457c6

I found one bug, which is slowness, and no wrong answer or panic.

### Bug: `check` and `carry_on` take minutes on 4,000 events if crews mustn't stand idle for long

**Input.** Ten crews do tasks of 20 to 30. Each task starts 0 to 60 after its crew's last one ended,
and not before the next crew's last one has ended. Call `check(crews(200, 60))`.

```stet
fn crews(tasks: Int, idle: Int?) -> Plan {
  var plan = Plan.new()
  var ends = List.filled(10, plan.add_event("kickoff"))
  for _ in 0..tasks {
    before = copy ends
    for crew in 0..10 {
      start = plan.add_event("start")
      ends[crew] = plan.add_uncertain("end", start, 20, 30)
      plan.add_gap(before[crew], start, 0, idle)
      plan.add_gap(before[(crew + 1) % 10], start, min: 0)
    }
  }

  plan
}
```

**The right answer** is fixed, with each crew starting a task every 30, and it should take seconds.
The plan has just one gap for each event, and `round_timetable(plan, 1)` finds that same timetable in
6 s, though with no strategy.

**What it did.** It gave that answer after three minutes. These are single runs of a release build,
and `carry_on` had just the kickoff in its history, with that and the present at 0.

| Plan | Events | `check` | `carry_on` | `minimal_conflict` | `round_timetable(plan, 1)` |
|-|-:|-:|-:|-:|-:|
| `crews(100, 60)` | 2,001 | 18 s | 19 s | 2 s | 0.5 s |
| `crews(100, 40)` | 2,001 | 41 s | 38 s | 6 s | 0.2 s |
| `crews(200, 60)` | 4,001 | 173 s | 177 s | 26 s | 6 s |
| `crews(250, 60)` | 5,001 | 359 s | 358 s | 48 s | 12 s |
| `crews(250, none)` | 5,001 | 0.003 s | 0.003 s | 0.002 s | 0.003 s |

I stopped a similar plan of 10,001 events after nine minutes and 3 GB, with no verdict.

The owner has accepted "the documented costs of large plans", and README.md does give n³ log n as the
worst case. I count this anyway, because its table gives 1 s for ten crews with limits between tasks
at 2,000 events. This takes 18 to 41 times that, with fewer gaps.

### For the owner to decide

README.md or NOTES.md names each of these. I tried them, and they could hurt a user.

- **`minimal_conflict` can take minutes to change nothing.** Take one chain of 10,000 tasks of 20 to
  30, due 299,999 after the kickoff. `check` names all 20,001 constraints in 0.04 s, and
  `minimal_conflict` names them all in 156 s. Is that among the accepted costs?
- **A round timetable can put off the event that a deadline is counted from.** Take the roast's start,
  link and gap A, with carving due at most 62 after an event "now". `check` gives now 0, carve 61. A
  step of 5 gives now 5, carve 65, which is late for someone who takes now to be 0. It's rightly
  refused if there's also a gap from now to the start, as README.md advises. Is that advice enough?
- **`no_timetable` doesn't say why.** A fixed plan with a gap of 16 to 19 gets the same refusal at a
  step of 5 as an impossible plan does, so it doesn't tell a user that a smaller step would help.
- **A carried-on run's strategy can be started afresh.** Carry the roast on from start 103 and roasted
  150, and call `Run.new(run.strategy)`. After start at 0, it lists roasted as an *action* to do at
  exactly 47, and refuses it at 45. Should that be prevented?

### What I tried

All of it went through programs that import the package by `stet add`.

- About 19,000 random plans of 2 to 7 events, with many ties, links of no length and chained links.
  Half had a history, and about 1,000 were reactive. A brute-force search, written for this review,
  agreed on every verdict, conflict, minimal conflict, broken list and timetable, and on whether to
  accept each of 1.8 million steps, both in a run and after carrying on from it.
- Round timetables for those plans, with steps up to 2^61, and again with the present moved to 2^61.
- README.md's first program, most of the ticket's small cases, and the largest and smallest Ints as
  bounds, with bad steps and histories.
- About 25 shapes of plan, of 1,000 to 20,000 events. README.md's slowest `check` took just under 8
  minutes and 2 GB, as it says.
