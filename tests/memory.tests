// The memory that `check` needs is at most quadratic in the number of events.
import contingent { Event, Plan, check }
import random
import tasks

// Enough for the edges and rules of these plans, in which up to half of all pairs of events get
// one.
const bytes_per_pair = 100

// The test fails if the check goes over that.
fn is_fixed_within_memory(plan: Plan) -> Bool {
  limits = tasks.Limits { memory: bytes_per_pair * plan.names.size.pow(2) }
  tasks.isolated(limits: limits, () => check(plan) is :fixed(_, _))
}

// Adds `count` events that are each tied to `hub` by `count` routes. The looser a route's last gap
// is, the tighter the whole route, so a search that goes back from `hub` keeps finding better ones.
fn add_detours(edit plan: Plan, hub: Event, count: Size) {
  stops = List.filled_by(count, _ => plan.add_event("stop"))
  for index, stop in stops { plan.add_gap(stop, hub, max: index) }
  for _ in 0..count {
    far = plan.add_event("far")
    for index, stop in stops { plan.add_gap(far, stop, max: 10 * count - 2 * index) }
  }
}

test "links that share a start fit in quadratic memory" {
  var plan = Plan.new()
  (start, hub) = (plan.add_event("start"), plan.add_event("hub"))
  for _ in 0..100 {
    plan.add_gap(plan.add_uncertain("end", start, 0, 10_000), hub, min: 0)
  }

  add_detours(edit plan, hub, 100)
  expect is_fixed_within_memory(plan)
}

test "events that follow one another fit in quadratic memory" {
  var plan = Plan.new(), last = plan.add_event("start")
  hub = plan.add_event("hub")
  for _ in 0..100 {
    next = plan.add_event("next")
    plan.add_gap(last, hub, min: 10_000)
    plan.add_gap(last, next, min: 9_800)
    last = next
  }

  add_detours(edit plan, hub, 100)
  expect is_fixed_within_memory(plan)
}

// Adds events that are all tied to those before them. A long gap is looser than two short ones, so
// a search that goes back from an early one improves most of its edges at every step.
fn add_web(edit plan: Plan, edit rng: random.Rng, count: Size) -> List<Event> {
  web = List.filled_by(count, _ => plan.add_event("web"))
  for later in 0..count {
    for earlier in 0..later {
      plan.add_gap(web[later], web[earlier], max: (later - earlier).pow(2) + rng.below(2))
    }
  }

  web
}

test "memory stays quadratic, however many searches keep improving their edges" {
  var rng = random.new(each(0..12)), plan = Plan.new(), start = plan.add_event("start")
  web = add_web(edit plan, edit rng, rng.between(80, 160))
  (share_of_links, share_of_starts) = (rng.float(), rng.float())
  for _ in 0..rng.between(80, 160) {
    entry = web[rng.below(5)]
    if rng.chance(share_of_links) {
      plan.add_gap(plan.add_uncertain("end", start, rng.below(1000), 100_000), entry, min: 0)
    } else {
      plan.add_gap(start, entry, min: 100_000)
    }

    // This start's search is put aside for the next one's, at any stage of its work.
    if rng.chance(share_of_starts) {
      next = plan.add_event("start")
      plan.add_gap(start, next, min: 100_000 - rng.below(4 * web.size))
      start = next
    }
  }

  expect is_fixed_within_memory(plan)
}
