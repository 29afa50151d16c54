import random
import ../tests/helpers/drawn_plans { random_plan }
import ./plans { Plan }
import ./propagation { derive }
import ./rules { Rules }

test "the rules that are derived are sound" (seed: u32) {
  scale = each(3, 100)
  var rng = random.new(seed)
  for _ in 0..30 {
    plan = random_plan(edit rng, rng.between(2, 20), scale)
    rules = derive(plan.links, plan.gaps) catch _ { continue }
    claim is_sound(plan.links, plan.gaps, rules)
  }
}

type Damage =
  | no_wait
  | short_wait
  | no_deadline
  | late_deadline
  | no_delay
  | wrong_rank
  | extra_event

test "rules that have been damaged aren't sound" {
  var plan = Plan.new()
  bake = plan.add_event("bake")
  baked = plan.add_uncertain("baked", bake, 20, 30)
  sauce = plan.add_event("sauce")
  table = plan.add_event("table")
  plan.add_gap(sauce, baked, -2, 5)
  plan.add_gap(table, baked, min: 5)

  var rules = derive(plan.links, plan.gaps)
  claim is_sound(plan.links, plan.gaps, rules)
  match each(Damage.all) {
    :no_wait => rules[sauce].waits.clear()
    :short_wait => rules[sauce].waits[baked] -= 1
    :no_deadline => rules[sauce].deadlines.clear()
    :late_deadline => rules[table].deadlines[bake] += 1
    :no_delay => rules[baked].delays.clear()
    :wrong_rank => rules[sauce].rank = rules[bake].rank
    :extra_event => rules.push(Rules {})
  }

  claim not is_sound(plan.links, plan.gaps, rules)
}
