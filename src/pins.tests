import random
import ../tests/helpers/dinner { bake, baked, dinner, gap_a }
import ../tests/helpers/drawn_histories { random_past }
import ../tests/helpers/drawn_plans { small_plan }
import ../tests/models/game { game_of, game_of_only }
import ./remainders { Remainder }

test "a deadline that has passed is a conflict by itself" {
  rest = Remainder.of(dinner(), 125, [(bake, 100), (baked, 122)])
  expect derive_after(rest.history, rest.links, rest.gaps()) fails Conflict { constraints: [gap_a] }
}

test "what's left has rules if the game can still be won, and else a conflict that can't be" (
  seed: u32,
) {
  var rng = random.new(seed)
  for _ in 0..20 {
    plan = small_plan(edit rng)
    past = random_past(edit rng, plan, 3)
    rest = Remainder.of(plan, past.now, past.entries())
    can_win = game_of(plan).can_win_rest(past.times, past.now)
    _ = derive_after(rest.history, rest.links, rest.gaps()) catch conflict {
      expect not can_win
      expect not game_of_only(plan, conflict.constraints).can_win_rest(past.times, past.now)
      continue
    }

    expect can_win
  }
}
