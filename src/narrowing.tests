import random
import ../tests/game { game_of, game_of_only }
import ../tests/samples { small_plan }

test "a minimal conflict can't be won, and can without any one of its constraints" (seed: u32) {
  var rng = random.new(seed)
  for _ in 0..10 {
    plan = small_plan(edit rng)
    conflict = minimal_conflict(plan) else {
      var game = game_of(plan)
      expect game.can_win()
      continue
    }

    var whole = game_of_only(plan, conflict.constraints)
    expect not whole.can_win()
    for dropped in conflict.constraints {
      var part = game_of_only(plan, conflict.constraints.filter(kept => kept != dropped))
      expect part.can_win()
    }
  }
}

test "some conflicts do get smaller" {
  var rng = random.new(1), narrowed = 0
  for _ in 0..2000 {
    plan = small_plan(edit rng)
    _ = derive(plan.links, plan.gaps) catch first {
      narrowed += Int(minimal_conflict(plan) != first)
    }
  }

  expect narrowed > 0
}
