// The plan that the examples of round times and of starting afresh use.
import ../../src/plans { Event, GapId, Plan }

pub const start = Event(0)
pub const roasted = Event(1)
pub const carve = Event(2)
pub const serve = Event(3)

pub const gap_a = GapId(0)
pub const gap_b = GapId(1)
pub const gap_c = GapId(2)

pub fn roast() -> Plan {
  var plan = Plan.new()
  _ = plan.add_uncertain("roasted", plan.add_event("start"), 42, 53)
  plan.add_gap(roasted, plan.add_event("carve"), min: 8)
  plan.add_gap(carve, plan.add_event("serve"), min: 15)
  plan.add_gap(start, serve, max: 120)
  plan
}
