import ../tests/helpers/dinner { bake, baked, dinner, sauce, serve }

test "counting in steps rounds the past down and the present up" {
  history = History.of(dinner(), 126, [(bake, 103), (baked, 125)]).in_steps(5)
  expect history.times.items == [some(20), some(25), none, none]
  expect history.origin == 20 and history.now == 26
  expect History.of(dinner(), 126, []).in_steps(5).origin == 26
}

test "a gap in steps allows just the round times that the gap did" {
  history = History.of(dinner(), 7, [(bake, 1), (baked, 7)])
  step: Step = each(1, 2, 3, 5)
  (from, to) = (each(bake, baked, sauce), each(bake, baked, serve))
  for bound in -12..=12 {
    for gap in [Gap { from, to, min: bound, max: none }, Gap { from, to, min: none, max: bound }] {
      for steps_to_action in 0..8 {
        first = history.time(from) else (4 * step)
        second = history.time(to) else (steps_to_action * step)
        expect gap_in_steps(history, step, gap).allows(second / step - first / step)
          == gap.allows(second - first)
      }
    }
  }
}
