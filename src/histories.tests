import ../tests/helpers/dinner { bake, baked, baking, dinner, gap_a, gap_b, gap_c, sauce, serve }

test "a history is taken in any order, even where a run would refuse it" {
  history = History.of(dinner(), 133, [(baked, 133), (serve, 0), (bake, 100)])
  expect history.times.items == [some(100), some(133), none, some(0)] and history.now == 133
}

test "a history is refused with the reason, and the event at fault" {
  (plan, stranger) = (dinner(), Event(4))
  expect History.of(plan, each(-1, (1 << 61) + 1), []) fails :invalid_present
  expect History.of(plan, 130, [(stranger, 100)]) fails :unknown_event(stranger)
  expect History.of(plan, 130, [(bake, 100), (bake, 100)]) fails :listed_twice(bake)
  expect History.of(plan, 130, [(bake, each(131, -1))]) fails :invalid_time(bake)
  expect History.of(plan, 130, [(baked, 125)]) fails :end_without_start(baked)
  expect History.of(plan, 130, [(bake, 100), (baked, 99)]) fails :end_before_start(baked)
  expect History.of(plan, 131, [(bake, 100)]) fails :overdue(baked)
  expect "{HistoryError.overdue(baked)}" == "event 1 is overdue, so its link needs new bounds"
}

test "of several reasons, an overdue link is given last" {
  var plan = dinner()
  cooled = plan.add_uncertain("cooled", sauce, 1, 2)
  expect History.of(plan, -1, [(bake, -1)]) fails :invalid_present
  expect History.of(plan, 131, [(cooled, 5), (serve, -1), (bake, -1)]) fails :invalid_time(serve)
  expect History.of(plan, 131, [(bake, 100), (cooled, 5)]) fails :end_without_start(cooled)
}

test "a history may be at the very edge of what's refused" {
  plan = dinner()
  expect History.of(plan, 1 << 61, []).now == 1 << 61
  expect History.of(plan, 0, [(bake, 0), (baked, 0)]).times[baked] == 0
  expect History.of(plan, 130, [(bake, 100)]).times[baked] is none
}

fn broken_by(entries: [(Event, Int)]) -> List<(Constraint, Int)> {
  plan = dinner()
  History.of(plan, 200, entries).broken(plan).map(broken => (broken.constraint, broken.length))
}

test "broken links come before broken gaps, each with its length" {
  expect broken_by([(serve, 141), (sauce, 150), (baked, 119), (bake, 100)])
    == [(baking, 19), (gap_a, 31), (gap_b, -9), (gap_c, 41)]
}

test "a constraint isn't broken at its bounds, or before both of its events have happened" {
  expect broken_by([(bake, 100), (baked, 130), (sauce, 125), (serve, 128)]).is_empty()
  expect broken_by([(bake, 100), (baked, 120), (sauce, 122), (serve, 140)]).is_empty()
  expect broken_by([(bake, 100), (baked, 120)]).is_empty()
}
