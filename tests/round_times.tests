// Examples of asking for round times, as a user of the package would.
import contingent {
  Event, GapId, HistoryError, Plan, carry_on, check, round_timetable, round_timetable_after,
}
import ./helpers/plain_times { plain_times }
import ./helpers/roast { carve, gap_a, gap_b, gap_c, roast, roasted, serve, start }

fn roast_with(gap: GapId, min: Int? = none, max: Int? = none) -> Plan {
  var plan = roast()
  plan.set_bounds(:gap(gap), min, max)
  plan
}

fn whole(plan: Plan, step: Int) -> List<Int?> { plain_times(round_timetable(plan, step)) }

fn left(plan: Plan, step: Int, now: Int, history: [(Event, Int)]) -> List<Int?> {
  plain_times(round_timetable_after(plan, step, now, history))
}

test "the wall chart has the actions at multiples of the step" {
  plan = roast()
  expect whole(plan, 1) == [some(0), none, some(61), some(76)]
  expect whole(plan, 5) == [some(0), none, some(65), some(80)]
  expect whole(plan, 15) == [some(0), none, some(75), some(90)]

  :fixed(ordinary, _) = check(plan) else panic("it should be fixed")
  expect plain_times(ordinary) == [some(0), none, some(61), some(76)]
}

test "what's left is rounded on the user's clock" {
  history = [(start, 103), (roasted, 150)]
  expect left(roast(), 5, 152, history) == [none, none, some(160), some(175)]
  expect left(roast(), 15, 152, history) == [none, none, some(165), some(180)]
  expect left(roast(), 5, 160, history) == [none, none, some(160), some(175)]
  expect left(roast(), 5, 161, history) == [none, none, some(165), some(180)]
  expect left(roast(), 5, 103, []) == [some(105), none, some(170), some(185)]
}

test "a link that's under way is counted from when it really started" {
  expect left(roast(), 5, 110, [(start, 103)]) == [none, none, some(165), some(180)]
}

test "there are round times after an overrun, and none to give at the end" {
  expect left(roast(), 5, 161, [(start, 103), (roasted, 160)]) == [none, none, some(170), some(185)]
  expect left(roast(), 5, 173, [(start, 103), (roasted, 150), (carve, 158), (serve, 173)])
    == [none, none, none, none]
  expect round_timetable(Plan.new(), 5).is_empty()
}

test "a bad step is refused before anything else" {
  step = each(0, -5, (1 << 61) + 1, Int.min_value(), Int.max_value())
  expect round_timetable(roast(), step) fails :invalid_step
  expect round_timetable(roast_with(gap_c, max: 75), step) fails :invalid_step
  expect round_timetable_after(roast(), step, 110, [(start, 103)]) fails :invalid_step
  expect round_timetable_after(roast(), step, 157, [(start, 103)]) fails :invalid_step
}

test "a bad history is refused for carrying on's reason, even if there's nothing to round" {
  plan = each(roast(), roast_with(gap_c, max: 75))
  expect round_timetable_after(plan, 5, 157, [(start, 103)]) fails :overdue(roasted)
  expect round_timetable_after(plan, 5, -1, [(start, 103)]) fails :invalid_present
  expect round_timetable_after(plan, 5, 150, [(roasted, 150)]) fails :end_without_start(roasted)
}

test "of several faults in a history, it's refused for the one that carrying on gives" (
  now: i8,
  entries: List<(u8, i8)>,
) {
  history = entries.map(((index, time)) => (Event(index % 5), Int(time)))
  _ = carry_on(roast(), now, history) catch HistoryError(reason) {
    _ = round_timetable_after(roast(), 5, now, history) catch HistoryError(found) {
      expect found == reason
      return
    }

    panic("it should be refused")
  }
}

test "there's nothing to round if what's left is reactive or impossible" {
  (reactive, impossible) = (roast_with(gap_a, 8, 10), roast_with(gap_c, max: 75))
  expect check(reactive) is :reactive(_) and check(impossible) is :impossible(_)
  expect round_timetable(reactive, 5) fails :no_timetable
  expect round_timetable(impossible, 5) fails :no_timetable
  expect round_timetable_after(roast(), 5, 209, [(start, 103), (roasted, 150)]) fails :no_timetable
}

test "a time goes up further if rounding it alone would break a gap" {
  // Serving at 80 would be only 10 after carving.
  expect whole(roast(), 10) == [some(0), none, some(70), some(90)]

  // A deadline puts off the event that it's counted from, which 60 would be too early for.
  var plan = roast()
  plan.add_gap(plan.add_event("warm plates"), serve, max: 16)
  expect whole(plan, 5) == [some(0), none, some(65), some(80), some(65)]
}

test "a fixed plan has no round timetable if no round times keep its gaps" {
  for plan in [roast_with(gap_c, max: 79), roast_with(gap_b, 16, 19)] {
    expect check(plan) is :fixed(_, _)
    expect round_timetable(plan, 5) fails :no_timetable
  }

  // Serving is due by 223.
  history = [(start, 103), (roasted, 150)]
  expect left(roast(), 5, 205, history) == [none, none, some(205), some(220)]
  expect carry_on(roast(), 206, history).verdict is :fixed(_, _)
  expect round_timetable_after(roast(), 5, 206, history) fails :no_timetable
}

test "a round timetable ends by 2^62" {
  var plan = Plan.new()
  end = plan.add_uncertain("end", plan.add_event("first"), 0, 1 << 61)
  plan.add_gap(end, plan.add_event("second"), min: 0)
  step = each(2, 1 << 61)
  expect left(plan, step, 1 << 61, []) == [some(1 << 61), none, some(1 << 62)]
  expect round_timetable_after(plan, 3, 1 << 61, []) fails :no_timetable

  // The step doesn't count toward the limit on bounds, which this plan is at.
  expect whole(plan, (1 << 61) - 1) == [some(0), none, some((1 << 62) - 2)]
}

test "small gaps can add up to the end of the clock, if the step is large" {
  var plan = Plan.new(), last = plan.add_event("first")
  for count in 2..=8 {
    next = plan.add_event("next")
    plan.add_gap(last, next, min: 1)
    last = next
    if count <= 3 {
      expect round_timetable(plan, 1 << 61)[last] == (count - 1) << 61
    } else {
      expect round_timetable(plan, 1 << 61) fails :no_timetable
    }
  }
}
