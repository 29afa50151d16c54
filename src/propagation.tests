import random
import ../tests/game { game_of }
import ../tests/samples { small_plan }
import ./plans { Plan }

test "an event that has to come close to an uncertain one gets a wait" {
  var plan = Plan.new()
  bake = plan.add_event("bake")
  baked = plan.add_uncertain("baked", bake, 20, 30)
  sauce = plan.add_event("sauce")
  plan.add_gap(sauce, baked, -2, 5)

  book = derive(plan.links, plan.gaps) else panic("it was rejected")
  expect book[sauce].waits == Map.of_pairs([(baked, 25)])
  expect book[sauce].deadlines == Map.of_pairs([(baked, 2)])
}

test "an event that has to come before an uncertain one is tied to the link's start" {
  var plan = Plan.new()
  bake = plan.add_event("bake")
  baked = plan.add_uncertain("baked", bake, 20, 30)
  table = plan.add_event("table")
  plan.add_gap(table, baked, min: 5)

  book = derive(plan.links, plan.gaps) else panic("it was rejected")
  expect book[table].deadlines == Map.of_pairs([(bake, 15)])
}

test "a plan has rules exactly when the game can be won" (seed: u32) {
  var rng = random.new(seed)
  for _ in 0..10 {
    plan = small_plan(edit rng)
    var game = game_of(plan)
    expect (derive(plan.links, plan.gaps) is not none) == game.can_win()
  }
}
