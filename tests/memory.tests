// The memory that `check` needs is at most quadratic in the number of events.
import contingent { Event, Plan, check }
import tasks

// Enough for the edges and rules of these plans, in which up to half of all pairs of events get
// one.
const bytes_per_pair = 100

// The test fails if the check goes over that.
fn is_fixed_within_memory(plan: Plan) -> Bool {
  limits = tasks.Limits { memory: bytes_per_pair * plan.names.size.pow(2) }
  tasks.isolated(limits: limits, () => check(plan) is :fixed(_, _))
}

// Adds `count` events that are each tied to `hub` by `count` routes. The looser a route's last gap
// is, the tighter the whole route, so a search that goes back from `hub` keeps finding better ones.
fn add_detours(edit plan: Plan, hub: Event, count: Size) {
  stops = List.filled_by(count, _ => plan.add_event("stop"))
  for index, stop in stops { plan.add_gap(stop, hub, max: index) }
  for _ in 0..count {
    far = plan.add_event("far")
    for index, stop in stops { plan.add_gap(far, stop, max: 10 * count - 2 * index) }
  }
}

test "links that share a start fit in quadratic memory" {
  var plan = Plan.new()
  (start, hub) = (plan.add_event("start"), plan.add_event("hub"))
  for _ in 0..100 {
    plan.add_gap(plan.add_uncertain("end", start, 0, 10_000), hub, min: 0)
  }

  add_detours(edit plan, hub, 100)
  expect is_fixed_within_memory(plan)
}

test "events that follow one another fit in quadratic memory" {
  var plan = Plan.new(), last = plan.add_event("start")
  hub = plan.add_event("hub")
  for _ in 0..100 {
    next = plan.add_event("next")
    plan.add_gap(last, hub, min: 10_000)
    plan.add_gap(last, next, min: 9_800)
    last = next
  }

  add_detours(edit plan, hub, 100)
  expect is_fixed_within_memory(plan)
}
