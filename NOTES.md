# Notes

## Open questions about the spec
- **How fast can the user react?** The spec doesn't say. We take it that they can act at the very
  time at which they observe an event, as is usual for these networks. A minimum above 0 on a gap from
  that event leaves time to react, but also forbids acting before it. So with "sauce from 5 before
  baked to 0 after", a pie that's baked at 22 leaves the window 22 to 22. The alternative is a reaction
  time that's stated with the plan, which would reject more plans.
- **Does a plan have a starting point?** The spec names none, so there's none, and no constraint is
  hidden. An event only comes first if the gaps say that it does.
- **Should every window have an end?** Times stop at 2^62, but an action with no deadline has a window
  with no end. So a user may start baking at 2^62, and then can't record that it's baked. Ending every
  window in time would prevent that, but `latest` would no longer be none for "no deadline".
- **How large are plans?** The spec gives no size, and README.md lists some of 10,000 events that take
  minutes or gigabytes. Three quarters of the slowest one's time goes on testing the derived rules,
  which is proved to pass. It's kept as a defense that doesn't rest on the search's proofs.

## Rules that must always hold
1. If my plan is accepted and I follow the instructions, every gap is kept, however long each link
   takes within its bounds.
2. I'm never left stuck: until every event has happened, there's something to do or to wait for, and
   time in which it can happen, as long as I put no action off after time 2^61.
3. No instruction depends on an event that I haven't reported yet.
4. If I'm given a fixed timetable, it works for all durations. If I'm told that I have to react, no
   fixed timetable would have worked.
5. My plan is only rejected if nothing could guarantee it, and the constraints that the rejection
   names are my own, and can't be guaranteed together.
6. A call that's refused changes nothing.
7. Any plan that I can state gets a verdict, without a crash or a hang.

## Other rules
- A link needs `0 <= min <= max`, or it's refused when it's added. A gap whose minimum is above its
  maximum is accepted, and makes the plan impossible.
- A link may start at an uncertain event, and several may start at the same event.
- Events at the same time have no order. With a gap of at least 0 from A to B, B may be recorded first
  if A is then sure to happen at that same time. But a link's start has to be recorded before its end,
  even if it took no time.
- Events are recorded in order of time. One that's reported after a later one is refused.
- An observation outside its link's bounds is refused, and so is any step after a window has closed.
  The guarantee no longer holds then, so the user makes a new plan for what's left.
- If a step could be refused for several reasons, only one is given. If several windows have closed,
  it names that of the event which was added first.
- A conflict lists links and then gaps, each in the order added. An uncertain event whose link isn't
  listed counts as one that the user decides. If a plan has several conflicts, only one is named.
- Names are only labels, and needn't differ. An event is its position in its plan, so one from
  another plan is only refused if it's out of range. `describe` panics if the plan has no such
  constraint.
