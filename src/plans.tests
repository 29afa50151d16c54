test "constraints are described in the user's words" {
  var plan = Plan.new()
  bake = plan.add_event("bake")
  baked = plan.add_uncertain("baked", bake, 20, 30)
  expect plan.describe(:link(baked)) == "baked happens 20 to 30 after bake"

  (min, max, words) = each(
    (some(1), some(5), "1 to 5"),
    (some(5), some(5), "exactly 5"),
    (some(-1), none, "at least -1"),
    (none, some(5), "at most 5"),
    (none, none, "any time before or"),
  )

  gap = plan.add_gap(bake, baked, min, max)
  expect plan.describe(:gap(gap)) == "baked must be {words} after bake"
}

test "bad input is refused, and changes nothing" {
  var plan = Plan.new()
  bake = plan.add_event("bake")
  before = copy plan

  expect plan.add_uncertain("baked", Event(1), 20, 30) fails :unknown_event
  expect plan.add_uncertain("baked", bake, 30, 20) fails :invalid_duration
  expect plan.add_uncertain("baked", bake, -1, 20) fails :invalid_duration
  expect plan.add_uncertain("baked", bake, 0, Int.max_value()) fails :too_long
  expect plan.add_gap(bake, Event(1)) fails :unknown_event
  expect plan.add_gap(Event(1), bake) fails :unknown_event
  expect plan.add_gap(bake, bake, Int.min_value(), Int.max_value()) fails :too_long
  expect plan == before
}

test "the bounds may add up to the limit, and no further" {
  var plan = Plan.new()
  bake = plan.add_event("bake")
  baked = plan.add_uncertain("baked", bake, 1, max_total - 2)
  plan.add_gap(bake, baked, min: -1)
  plan.add_gap(bake, baked, min: 0)
  expect plan.add_gap(bake, baked, max: 1) fails :too_long
}

test "a constraint with new bounds keeps its place, and is described by them" {
  var plan = Plan.new()
  bake = plan.add_event("bake")
  baked = plan.add_uncertain("baked", bake, 20, 30)
  (first, second) = (plan.add_gap(bake, baked, -5, 40), plan.add_gap(baked, bake, max: 0))

  plan.set_bounds(:link(baked), 25, 42)
  expect plan.describe(:link(baked)) == "baked happens 25 to 42 after bake"

  (min, max, words) = each(
    (some(1), some(5), "1 to 5"),
    (some(5), some(1), "5 to 1"),
    (none, some(50), "at most 50"),
    (none, none, "any time before or"),
  )

  plan.set_bounds(:gap(first), min, max)
  expect plan.describe(:gap(first)) == "baked must be {words} after bake"
  expect plan.describe(:gap(second)) == "bake must be at most 0 after baked"
  expect plan.gaps.size == 2
}

test "bad new bounds are refused, and change nothing" {
  var plan = Plan.new()
  bake = plan.add_event("bake")
  baked = plan.add_uncertain("baked", bake, 20, 30)
  gap = plan.add_gap(bake, baked, max: 40)
  before = copy plan

  expect plan.set_bounds(:link(each(bake, Event(2))), 20, 30) fails :unknown_constraint
  expect plan.set_bounds(:gap(GapId(1))) fails :unknown_constraint
  expect plan.set_bounds(:link(baked), 30, 20) fails :invalid_duration
  expect plan.set_bounds(:link(baked), -1, 20) fails :invalid_duration
  expect plan.set_bounds(:link(baked), min: 20) fails :invalid_duration
  expect plan.set_bounds(:link(baked), max: 30) fails :invalid_duration
  expect plan.set_bounds(:link(baked), 0, Int.max_value()) fails :too_long
  expect plan.set_bounds(:gap(gap), Int.min_value(), Int.max_value()) fails :too_long
  expect plan == before
}

test "bounds that are replaced no longer count toward the limit" {
  var plan = Plan.new()
  bake = plan.add_event("bake")
  baked = plan.add_uncertain("baked", bake, 0, 1 << 61)
  plan.set_bounds(:link(baked), 1, (1 << 61) - 1)
  expect plan.set_bounds(:link(baked), 1, 1 << 61) fails :too_long

  plan.set_bounds(:link(baked), 0, 0)
  gap = plan.add_gap(bake, baked, min: -(1 << 61))
  plan.set_bounds(:gap(gap), -1, (1 << 61) - 1)
  expect plan.set_bounds(:gap(gap), -1, 1 << 61) fails :too_long
  plan.set_bounds(:gap(gap))
  plan.add_gap(bake, baked, max: 1 << 61)
}
