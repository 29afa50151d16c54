# Notes

## Open questions about the spec
None.

## Rules that must always hold
1. If my plan is accepted, from the beginning or in carrying on, and I follow the instructions, every
   gap that wasn't listed as broken is kept, however long each link takes within its bounds. And I'm
   never left stuck: until every event has happened, there's something to do or to wait for, and time
   in which it can happen, as long as I put no action off after time 2^61.
2. No instruction depends on an event that I haven't reported yet.
3. If I'm given a fixed timetable, round or not, it works for all durations. If I'm told that I have
   to react, no fixed timetable would have worked.
4. My plan, or what's left of it, is only called impossible if nothing could guarantee it. The
   constraints that the rejection names are my own, and can't be guaranteed together.
5. A call that's refused changes nothing.
6. Any plan that I can state gets a verdict, without a crash or a hang.
7. Carrying on from a run that kept to its instructions, with the same plan, at its last recorded
   time up to 2^61, finds nothing broken and allows exactly the steps that the run allows.
8. Every time in a round timetable is a multiple of the interval, and is no earlier than in the
   ordinary timetable. An interval of 1 gives exactly the ordinary timetable, whenever there is one.
9. A run only starts from the beginning with a strategy for the whole plan.
10. A window never ends before a time at which some run could still do the action, or after the last
    time that the luckiest durations would allow.

## Other rules
- A gap whose minimum is above its maximum is accepted, and makes the plan impossible.
- A link may start at an uncertain event, and several may start at the same event.
- Names are only labels, and needn't differ. An event is its position in its plan, so one from
  another plan is only refused if it's out of range. `describe` panics if the plan has no such
  constraint.
- A strategy's `rules` may leave out a deadline that's met anyway, because the event that it's counted
  from can't happen any sooner, and whatever would only follow from that deadline.
- Events at the same time have no order. With a gap of at least 0 from A to B, B may be recorded first
  if A is then sure to happen at that same time. But a link's start has to be recorded before its end,
  even if it took no time.
- If a run's step could be refused for several reasons, only one is given. If several windows have
  closed, it names that of the event which was added first.
- If carrying on could be refused for several reasons, only the first is given: the present time,
  then the history's entries as listed, then a link's end that lacks or precedes its start, then an
  overdue link. A link is named by its end, and of several, the one that was added first.
- What's broken is judged by the plan's present bounds, so new bounds can mend or break a constraint
  whose events have both happened.
- A carried-on run's `strategy` lacks the links that had ended, has a higher minimum for one that had
  run past its own, and waives the gaps whose events had both happened.
