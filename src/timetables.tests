import random
import ../contingent { check }
import ../tests/helpers/dinner
import ../tests/helpers/drawn_histories { Past, random_past }
import ../tests/helpers/drawn_plans { borderline_plans, small_plan }
import ../tests/helpers/plain_times { plain_times, plain_times_or_zero }
import ../tests/models/game { keeps_gaps, still_binds }
import ./plans { Plan }

test "a timetable leaves room for the longest duration and the shortest" {
  var plan = Plan.new()
  bake = plan.add_event("bake")
  baked = plan.add_uncertain("baked", bake, 20, 30)
  serve = plan.add_event("serve")
  plan.add_gap(baked, serve, 0, 10)
  expect find_timetable(Remainder.whole(plan))?.items == [some(0), none, some(30)]

  plan.add_gap(baked, serve, max: 9)
  expect find_timetable(Remainder.whole(plan)) is none
}

test "a link that leads to both ends of a gap doesn't count against it" {
  var plan = Plan.new()
  arrived = plan.add_uncertain("arrived", plan.add_event("leave"), 0, 1000)
  parked = plan.add_uncertain("parked", arrived, 1, 2)
  seated = plan.add_uncertain("seated", arrived, 5, 6)
  plan.add_gap(parked, seated, 3, 5)
  expect find_timetable(Remainder.whole(plan))?.items == [some(0), none, none, none]
}

test "after a history, a timetable has just the actions that are left, on the user's clock" {
  (plan, entries) = (dinner.dinner(), [(dinner.bake, 100)])
  expect find_timetable(Remainder.of(plan, 122, entries)) is none
  expect find_timetable(Remainder.of(plan, 123, entries))?.items
    == [none, none, some(125), some(128)]
}

// When an event happens in one scenario: this long after one of the user's events.
data Offset { root: Int, length: Int }

// Every combination of the durations that are still possible.
fn scenarios(plan: Plan, past: Past = Past {}) -> List<List<Offset>> {
  var all: List<List<Offset>> = [[]]
  for index, stated in plan.links.items {
    found = if past.time(index) is none { stated } else { none }
    var longer = List<List<Offset>>()
    for scenario in all {
      link = found else {
        longer.push(scenario + [Offset { root: index, length: 0 }])
        continue
      }

      start = scenario[Int(link.start)]
      for duration in link.min..=link.max {
        if past.time(Int(link.start)) is some(begun) and begun + duration < past.now { continue }
        longer.push(scenario + [Offset { ..start, length: start.length + duration }])
      }
    }

    all = longer
  }

  all
}

// For each event, the links on the way to it take their longest, and the rest their shortest. That
// puts it as far as it can be after every other event, so these have each gap's extremes.
fn extreme_scenarios(plan: Plan) -> List<List<Offset>> {
  List.filled_by(plan.names.size, last => {
    var late: List<Int> = [last]
    while plan.links.items[late[0]] is some(link) { late.insert(0, Int(link.start)) }

    var scenario = List<Offset>()
    for index, found in plan.links.items {
      link = found else {
        scenario.push(Offset { root: index, length: 0 })
        continue
      }

      start = scenario[Int(link.start)]
      duration = if late.has(index) { link.max } else { link.min }
      scenario.push(Offset { ..start, length: start.length + duration })
    }

    scenario
  })
}

// Puts the user's events off by whole steps until no gap is broken in any scenario, or it's clear
// that one always is.
fn plain_timetable(plan: Plan, all: [List<Offset>], step: Int = 1) -> List<Int>? {
  put_off(List.filled(plan.names.size, 0), plan.gaps, all, step)
}

fn put_off(take times: List<Int>, gaps: [Gap], all: [List<Offset>], step: Int) -> List<Int>? {
  for _ in 0..=times.size {
    before = copy times
    for scenario in all {
      for gap in gaps {
        (from, to) = (scenario[Int(gap.from)], scenario[Int(gap.to)])
        length = times[to.root] + to.length - times[from.root] - from.length
        if gap.min is some(min) and length < min { times[to.root] += (min - length).round_up(step) }
        if gap.max is some(max) and length > max {
          times[from.root] += (length - max).round_up(step)
        }
      }
    }

    if times == before { return times }
  }

  none
}

test "there's a timetable exactly when one works in every scenario, and it's the earliest" (
  seed: u32,
) {
  var rng = random.new(seed)
  for _ in 0..30 {
    plan = small_plan(edit rng)
    timetable = find_timetable(Remainder.whole(plan)) else {
      expect plain_timetable(plan, scenarios(plan)) is none
      continue
    }

    expect timetable.items.map(time => time is none)
      == plan.links.items.map(link => link is not none)
    times = plain_times_or_zero(timetable)
    expect plain_timetable(plan, scenarios(plan)) == times
    for scenario in scenarios(plan) {
      expect keeps_gaps(plan.gaps, scenario.map(offset => some(times[offset.root] + offset.length)))
    }
  }
}

test "the same holds after a history, which can't be put off" (seed: u32) {
  var rng = random.new(seed)
  for _ in 0..30 {
    plan = small_plan(edit rng)
    past = random_past(edit rng, plan, 3)
    timetable = find_timetable(Remainder.of(plan, past.now, past.entries()))
    expect timetable.map(found => plain_times(found)) == plain_timetable_after(plan, past)
  }
}

fn plain_timetable_after(plan: Plan, past: Past, step: Int = 1) -> List<Int?>? {
  gaps = plan.gaps.filter(gap => still_binds(gap, past.times))
  soonest = past.times.map(time => time else past.now.round_up(step))
  times = try put_off(soonest, gaps, scenarios(plan, past), step)
  var timetable = List<Int?>()
  for index, time in times {
    if past.time(index) is some(happened) and happened != time { return none }
    is_left = past.time(index) is none and plan.links.items[index] is none
    timetable.push(if is_left { time } else { none })
  }

  timetable
}

test "a larger plan stops being fixed just when no timetable works" (seed: u32) {
  var rng = random.new(seed)
  (fixed, tighter) = borderline_plans(edit rng, tried => check(tried) is :fixed(_, _))
  :fixed(timetable, _) = check(fixed) else panic("it was fixed")
  times = plain_times_or_zero(timetable)
  expect plain_timetable(fixed, extreme_scenarios(fixed)) == times
  expect plain_timetable(tighter, extreme_scenarios(tighter)) is none
}

test "a plan that only just isn't fixed is often reactive" {
  var rng = random.new(1), reactive = 0
  for _ in 0..20 {
    (_, plan) = borderline_plans(edit rng, tried => check(tried) is :fixed(_, _))
    reactive += Int(check(plan) is :reactive(_))
  }

  expect reactive >= 5
}

test "a round timetable is the earliest that works in every scenario, with or without a history" (
  seed: u32,
) {
  var rng = random.new(seed)
  for _ in 0..30 {
    (plan, step) = (small_plan(edit rng), rng.between(1, 6))
    for past in [Past { times: plan.names.map(_ => none) }, random_past(edit rng, plan, 3)] {
      timetable = find_timetable(Remainder.of(plan, past.now, past.entries()), step)
      expect timetable.map(found => plain_times(found)) == plain_timetable_after(plan, past, step)
    }
  }
}

test "the same holds of a larger plan, in which rounding one time often puts others off" {
  var rng = random.new(1), put_off_further = 0, lost = 0
  for _ in 0..20 {
    (plan, _) = borderline_plans(edit rng, tried => check(tried) is :fixed(_, _))
    ordinary = plain_timetable(plan, extreme_scenarios(plan)) else panic("it was fixed")
    for step in [2, 3, 5, 15, 1_000_000] {
      found =
        find_timetable(Remainder.whole(plan), step).map(timetable => plain_times_or_zero(timetable))
      expect found == plain_timetable(plan, extreme_scenarios(plan), step)
      if found is none {
        lost += 1
      } else if found != ordinary.map(time => time.round_up(step)) {
        put_off_further += 1
      }
    }
  }

  expect put_off_further >= 10 and lost >= 10
}
