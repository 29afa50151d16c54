import ../tests/helpers/dinner { bake, baked, dinner, sauce, serve }

test "counting in steps rounds the past down and the present up" {
  ranges = ranges_in_steps(History.of(dinner(), 126, [(bake, 103), (baked, 125)]), 4, 5)
  to_come = Range { soonest: 26, last: (1 << 62) / 5 }
  expect ranges.items
    == [Range { soonest: 20, last: 20 }, Range { soonest: 25, last: 25 }, to_come, to_come]
  expect ranges_in_steps(History.of(dinner(), 126, []), 4, 5).items == List.filled(4, to_come)
}

test "round times come back on the user's clock, with the past as it was" {
  history = History.of(dinner(), 126, [(bake, 103), (baked, 125)])
  gaps = [Gap { from: bake, to: serve, min: 33, max: none }]
  expect earliest_round_times(history, 4, 5, gaps)?.items == [103, 125, 130, 140]
}

test "a gap in steps allows just the round times that the gap did" {
  history = History.of(dinner(), 7, [(bake, 1), (baked, 7)])
  step: Step = each(1, 2, 3, 5)
  (from, to) = (each(bake, baked, sauce), each(bake, baked, serve))
  for bound in -12..=12 {
    for gap in [Gap { from, to, min: bound, max: none }, Gap { from, to, min: none, max: bound }] {
      for steps_to_action in 0..8 {
        first = history.time(from) else (4 * step)
        second = history.time(to) else (steps_to_action * step)
        expect gap_in_steps(history, step, gap).allows(second / step - first / step)
          == gap.allows(second - first)
      }
    }
  }
}
