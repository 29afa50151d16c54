# Notes

## Open questions about the spec
None.

## Rules that must always hold
1. If my plan is accepted and I follow the instructions, every gap is kept, however long each link
   takes within its bounds.
2. I'm never left stuck: until every event has happened, there's something to do or to wait for, and
   time in which it can happen, as long as I put no action off after time 2^61.
3. No instruction depends on an event that I haven't reported yet.
4. If I'm given a fixed timetable, round or not, it works for all durations. If I'm told that I have
   to react, no fixed timetable would have worked.
5. My plan is only rejected if nothing could guarantee it, and the constraints that the rejection
   names are my own, and can't be guaranteed together.
6. A call that's refused changes nothing.
7. Any plan that I can state gets a verdict, without a crash or a hang.
8. If carrying on is accepted and I follow the instructions, I'm never stuck (as in rule 2), and every
   gap that wasn't listed as broken is kept, for any remaining durations within their bounds.
9. What's left is only called impossible if nothing could guarantee it.
10. Carrying on from a run that kept to its instructions, with the same plan, at its last recorded
    time up to 2^61, finds nothing broken and allows exactly the steps that the run allows.
11. Every time in a round timetable is a multiple of the step, and is no earlier than in the ordinary
    timetable.
12. A step of 1 gives exactly the ordinary timetable, whenever there is one.
13. A run only starts from the beginning with a strategy for the whole plan.
14. A window never ends before a time at which some run could still do the action, or after the last
    time that the luckiest durations would allow.

## Other rules
- The user can react at the instant of an observation. So with "sauce from 5 before baked to 0 after",
  a pie that's baked at 22 leaves the window 22 to 22.
- A window that nothing limits has no end, though times stop at 2^62.
- A link needs `0 <= min <= max`, or it's refused when it's added. A gap whose minimum is above its
  maximum is accepted, and makes the plan impossible.
- A link may start at an uncertain event, and several may start at the same event.
- Events at the same time have no order. With a gap of at least 0 from A to B, B may be recorded first
  if A is then sure to happen at that same time. But a link's start has to be recorded before its end,
  even if it took no time.
- A run records events in order of time, and refuses one that's reported after a later one. It also
  refuses an observation outside its link's bounds, and any step after a window has closed. The user
  then carries on from what really happened.
- If carrying on could be refused for several reasons, only the first is given: the present time,
  then the history's entries as listed, then a link's end that lacks or precedes its start, then an
  overdue link. A link is named by its end, and of several, the one that was added first.
- New bounds replace both of the old ones, so a gap's bound that's left out no longer applies. A link
  needs both, or it's refused as an invalid duration.
- What's broken is judged by the plan's present bounds, so new bounds can mend or break a constraint
  whose events have both happened.
- A carried-on run's `strategy` is for what's left. It lacks the links that had ended, has a higher
  minimum for one that had run past its own, and waives the gaps whose events had both happened. No
  new run can be started from it, even if the history was empty.
- A strategy's `rules` may leave out a deadline that's met anyway, because the event that it's counted
  from can't happen any sooner, and whatever would only follow from that deadline.
- A round timetable keeps the gaps, so a time may go up by more than rounding it alone would take it.
- A round timetable's first action may be put off too, if a deadline is counted from it. Being told
  that there's no round timetable doesn't say which constraints are in the way.
- If a run's step could be refused for several reasons, only one is given. If several windows have
  closed, it names that of the event which was added first.
- A conflict lists links and then gaps, each in the order added. An uncertain event whose link isn't
  listed counts as one that the user decides. If a plan has several conflicts, only one is named.
- Names are only labels, and needn't differ. An event is its position in its plan, so one from
  another plan is only refused if it's out of range. `describe` panics if the plan has no such
  constraint.
