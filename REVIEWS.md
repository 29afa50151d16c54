# Reviews

## 2027-01-08, of 8c457c6

I found one bug, which is slowness, and no wrong answer or panic.

### Bug: `check` and `carry_on` take minutes on 4,000 events if crews mustn't stand idle for long

**Input.** Ten crews do tasks of 20 to 30. Each task starts 0 to 60 after its crew's last one ended,
and not before the next crew's last one has ended. Call `check(crews(200, 60))`.

```stet
fn crews(tasks: Int, idle: Int?) -> Plan {
  var plan = Plan.new()
  var ends = List.filled(10, plan.add_event("kickoff"))
  for _ in 0..tasks {
    before = copy ends
    for crew in 0..10 {
      start = plan.add_event("start")
      ends[crew] = plan.add_uncertain("end", start, 20, 30)
      plan.add_gap(before[crew], start, 0, idle)
      plan.add_gap(before[(crew + 1) % 10], start, min: 0)
    }
  }

  plan
}
```

**The right answer** is fixed, with each crew starting a task every 30, and it should take seconds.
The plan has just one gap for each event, and `round_timetable(plan, 1)` finds that same timetable in
6 s, though with no strategy.

**What it did.** It gave that answer after three minutes. These are single runs of a release build,
and `carry_on` had just the kickoff in its history, with that and the present at 0.

| Plan | Events | `check` | `carry_on` | `minimal_conflict` | `round_timetable(plan, 1)` |
|-|-:|-:|-:|-:|-:|
| `crews(100, 60)` | 2,001 | 18 s | 19 s | 2 s | 0.5 s |
| `crews(100, 40)` | 2,001 | 41 s | 38 s | 6 s | 0.2 s |
| `crews(200, 60)` | 4,001 | 173 s | 177 s | 26 s | 6 s |
| `crews(250, 60)` | 5,001 | 359 s | 358 s | 48 s | 12 s |
| `crews(250, none)` | 5,001 | 0.003 s | 0.003 s | 0.002 s | 0.003 s |

I stopped a similar plan of 10,001 events after nine minutes and 3 GB, with no verdict.

The owner has accepted "the documented costs of large plans", and README.md does give n³ log n as the
worst case. I count this anyway, because its table gives 1 s for ten crews with limits between tasks
at 2,000 events. This takes 18 to 41 times that, with fewer gaps.

### For the owner to decide

README.md or NOTES.md names each of these. I tried them, and they could hurt a user.

- **`minimal_conflict` can take minutes to change nothing.** Take one chain of 10,000 tasks of 20 to
  30, due 299,999 after the kickoff. `check` names all 20,001 constraints in 0.04 s, and
  `minimal_conflict` names them all in 156 s. Is that among the accepted costs?
- **A round timetable can put off the event that a deadline is counted from.** Take the roast's start,
  link and gap A, with carving due at most 62 after an event "now". `check` gives now 0, carve 61. A
  step of 5 gives now 5, carve 65, which is late for someone who takes now to be 0. It's rightly
  refused if there's also a gap from now to the start, as README.md advises. Is that advice enough?
- **`no_timetable` doesn't say why.** A fixed plan with a gap of 16 to 19 gets the same refusal at a
  step of 5 as an impossible plan does, so it doesn't tell a user that a smaller step would help.
- **A carried-on run's strategy can be started afresh.** Carry the roast on from start 103 and roasted
  150, and call `Run.new(run.strategy)`. After start at 0, it lists roasted as an *action* to do at
  exactly 47, and refuses it at 45. Should that be prevented?

### What I tried

All of it went through programs that import the package by `stet add`.

- About 19,000 random plans of 2 to 7 events, with many ties, links of no length and chained links.
  Half had a history, and about 1,000 were reactive. A brute-force search, written for this review,
  agreed on every verdict, conflict, minimal conflict, broken list and timetable, and on whether to
  accept each of 1.8 million steps, both in a run and after carrying on from it.
- Round timetables for those plans, with steps up to 2^61, and again with the present moved to 2^61.
- README.md's first program, most of the ticket's small cases, and the largest and smallest Ints as
  bounds, with bad steps and histories.
- About 25 shapes of plan, of 1,000 to 20,000 events. README.md's slowest `check` took just under 8
  minutes and 2 GB, as it says.

## 2027-01-08, second review, of afeaaeb

The code is the same as above, so that review's bug and questions still stand. I found one more bug,
which is also slowness, and no wrong answer or panic.

### Bug: on one chain of tasks, gaps that change nothing make `check` take minutes, or 13 GB

**Input.** One crew does tasks of 20 to 30, each at least 5 after the last one ended. The user also
states something that follows from that: each task ends after the last one started, or the tasks
start in order. No gap has a maximum, and there's no deadline.

```stet
type Extra = nothing | starts_in_order | ends_after_last_start

fn chain(tasks: Int, extra: Extra) -> Plan {
  var plan = Plan.new()
  var start = plan.add_event("start")
  var end = plan.add_uncertain("end", start, 20, 30)
  for _ in 1..tasks {
    (last_start, last_end) = (start, end)
    start = plan.add_event("start")
    end = plan.add_uncertain("end", start, 20, 30)
    plan.add_gap(last_end, start, min: 5)
    if extra is :starts_in_order { plan.add_gap(last_start, start, min: 0) }
    if extra is :ends_after_last_start { plan.add_gap(last_start, end, min: 1) }
  }

  plan
}
```

**The right answer** is fixed, with a task starting every 35, in well under a second. The extra gaps
rule out nothing, so the plan means just what the plain chain does, and README.md gives 0.2 s for a
chain of 200,000 events. `round_timetable(plan, 1)` finds that timetable within 0.02 s for both of the
slow plans below, though with no strategy.

**What it did.** It gave that answer, at these costs. They're single runs of a `stet release` build.

| Plan | Events | `check` | Memory |
|-|-:|-:|-:|
| `chain(2000, :nothing)` | 4,000 | 0.003 s | |
| `chain(1000, :ends_after_last_start)` | 2,000 | 28 s | 0.1 GB |
| `chain(2000, :ends_after_last_start)` | 4,000 | **222 s** | 0.4 GB |
| `chain(20000, :nothing)` | 40,000 | 0.04 s | 0.03 GB |
| `chain(10000, :starts_in_order)` | 20,000 | 9 s | 3.5 GB |
| `chain(20000, :starts_in_order)` | 40,000 | 38 s | **13 GB** |

`carry_on` took 223 s on the third of these, with just the first start in its history, and that and
the present at 0. I tried no larger chain. At this rate, README.md's 200,000 events would need over
300 GB if they were said to start in order.

This is within README.md's worst case, and the owner has accepted "the documented costs of large
plans". I count it because README.md lists a chain among the quickest plans, and puts its minutes down
to upper limits between tasks. The first review's plan had those. This one has none, so a fix for
that plan should be tried on this one too.

### For the owner to decide

README.md names both of these. I tried them, and they could hurt a user.

- **A round timetable can take 55 s where `check` takes 0.014 s.** README.md warns of this, but its
  example takes 5 s. Take 3,333 tasks of 20 to 30, each with one more action, its "prep". Each task
  ends at least 2 after the last one starts, and 12 to 120 after the prep of the task two before it.
  Each prep is 2 to 120 after the last task's start. A step of 5 takes 0.003 s, and a step of 15 takes
  55 s and 0.9 GB. The owner accepted the costs before there were round times. Is this among them?
- **A window can end later than any duration would allow.** Take README.md's pie and sauce, and add
  serving, at least 3 after the sauce and at most 40 after "bake". Carry on from bake 100 at present
  130. `next` gives the sauce from 130 to 137, though the pie has to be done at 130, and the sauce is
  then due by 132. A user who asks again after each event is safe, but one who plans on 137 isn't.
  Should a window's end allow for the links that are under way?

### What I tried

The first review compared small plans with a brute-force search, so I looked elsewhere. All of it went
through programs that import the package by `stet add`.

- Timings of about 90,000 generated plans of 500 to 1,500 events, each a few events and gaps repeated.
  I compared `check` with `carry_on` and with round timetables at several steps, and then enlarged the
  worst. I also timed one chain with all 81 mixes of gaps between neighbors' starts and ends, each
  left out or with a minimum of 0 or 5. At 500 events, 59 of those got 5,000 rules or more.
- Most of the small cases in this ticket and in the one on carrying on, including `set_bounds`.
- An empty plan, odd names, histories that skip ahead of their gaps, and a plan that grows and gets
  new bounds during a run.
- Changing or forging a plan, a strategy or a run from outside the package. None of that compiles.
- `slow/import.sh`, and `stet release` of an importing program. Both pass. One also builds as a
  JavaScript and a Python library, which I didn't run.
