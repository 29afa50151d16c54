import random
import ../tests/helpers/drawn_plans { small_plan }
import ../tests/models/game { game_of, game_of_only }
import ./plans { Plan }

test "an event that has to come close to an uncertain one gets a wait" {
  var plan = Plan.new()
  bake = plan.add_event("bake")
  baked = plan.add_uncertain("baked", bake, 20, 30)
  sauce = plan.add_event("sauce")
  plan.add_gap(sauce, baked, -2, 5)

  book = derive(plan.links, plan.gaps)
  expect book[sauce].waits == Map.of_pairs([(baked, 25)])
  expect book[sauce].deadlines == Map.of_pairs([(baked, 2)])
}

test "an event that has to come before an uncertain one is tied to the link's start" {
  var plan = Plan.new()
  bake = plan.add_event("bake")
  baked = plan.add_uncertain("baked", bake, 20, 30)
  table = plan.add_event("table")
  plan.add_gap(table, baked, min: 5)

  book = derive(plan.links, plan.gaps)
  expect book[table].deadlines == Map.of_pairs([(bake, 15)])
}

test "a rejection leaves out the constraints that have no part in it" {
  var plan = Plan.new()
  bake = plan.add_event("bake")
  baked = plan.add_uncertain("baked", bake, 20, 30)
  _ = plan.add_uncertain("cool", baked, 5, 10)
  glaze = plan.add_event("glaze")
  plan.add_gap(bake, glaze, 0, 100)
  just_before = plan.add_gap(glaze, baked, 1, 5)
  expect derive(plan.links, plan.gaps) fails Conflict {
    constraints: [:link(baked), :gap(just_before)],
  }
}

test "a gap that nothing could meet is a conflict by itself" {
  var plan = Plan.new()
  (a, b) = (plan.add_event("a"), plan.add_event("b"))
  (to, min, max) = each((b, 3, 2), (a, 1, 2), (a, -2, -1))
  gap = plan.add_gap(a, to, min, max)
  expect derive(plan.links, plan.gaps) fails Conflict { constraints: [:gap(gap)] }
}

test "a plan has rules if the game can be won, and else a conflict that can't be" (seed: u32) {
  var rng = random.new(seed)
  for _ in 0..30 {
    plan = small_plan(edit rng)
    var game = game_of(plan)
    _ = derive(plan.links, plan.gaps) catch conflict {
      var part = game_of_only(plan, conflict.constraints)
      expect not game.can_win() and not part.can_win()
      continue
    }

    expect game.can_win()
  }
}
