// Tests the slow models in models/, which other tests compare the package with.
import contingent { Event, Plan }
import random
import ./helpers/drawn_plans { small_plan }
import ./models/closure { is_controllable }
import ./models/game { game_of }

test "the user can react to an uncertain event, but can't anticipate it" {
  (min, max, can_win) =
    each((0, 0, true), (1, 2, true), (-1, -1, false), (-2, -1, false), (-3, -1, true))
  var plan = Plan.new()
  baked = plan.add_uncertain("baked", plan.add_event("bake"), 2, 4)
  plan.add_gap(baked, plan.add_event("serve"), min, max)
  var game = game_of(plan)
  expect game.can_win() == can_win
}

test "the user can't shorten or lengthen a link" {
  (min, max, can_win) = each((2, 4, true), (3, 4, false), (2, 3, false))
  var plan = Plan.new()
  plan.add_gap(Event(0), plan.add_uncertain("baked", plan.add_event("bake"), 2, 4), min, max)
  var game = game_of(plan)
  expect game.can_win() == can_win
}

test "the closure agrees with the game" (seed: u32) {
  var rng = random.new(seed)
  for _ in 0..10 {
    var game = game_of(small_plan(edit rng))
    expect is_controllable(game) == game.can_win()
  }
}
