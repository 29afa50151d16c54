import random
import ../tests/helpers/drawn_histories { random_past }
import ../tests/helpers/drawn_plans { small_plan }
import ../tests/models/game { game_of, game_of_only }
import ./propagation { derive }

test "a minimal conflict can't be won, and can without any one of its constraints" (seed: u32) {
  var rng = random.new(seed)
  for _ in 0..10 {
    plan = small_plan(edit rng)
    conflict = minimal_conflict(Remainder.whole(plan)) else {
      var game = game_of(plan)
      expect game.can_win()
      continue
    }

    var whole = game_of_only(plan, conflict.constraints)
    expect not whole.can_win()
    for dropped in conflict.constraints {
      var part = game_of_only(plan, conflict.constraints.filter(kept => kept != dropped))
      expect part.can_win()
    }
  }
}

test "the same holds of what's left after a history" (seed: u32) {
  var rng = random.new(seed)
  for _ in 0..10 {
    plan = small_plan(edit rng)
    past = random_past(edit rng, plan, 3)
    conflict = minimal_conflict(Remainder.of(plan, past.now, past.entries())) else {
      expect game_of(plan).can_win_rest(past.times, past.now)
      continue
    }

    expect not game_of_only(plan, conflict.constraints).can_win_rest(past.times, past.now)
    for dropped in conflict.constraints {
      others = conflict.constraints.filter(kept => kept != dropped)
      expect game_of_only(plan, others).can_win_rest(past.times, past.now)
    }
  }
}

test "some conflicts do get smaller" {
  var rng = random.new(1), narrowed = 0
  for _ in 0..2000 {
    plan = small_plan(edit rng)
    _ = derive(plan.links, plan.gaps) catch first {
      narrowed += Int(minimal_conflict(Remainder.whole(plan)) != first)
    }
  }

  expect narrowed > 0
}
