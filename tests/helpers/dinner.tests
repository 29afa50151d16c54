// The plan that the examples of running and of carrying on use.
import ../../src/plans { Constraint, Event, GapId, Plan }

pub const bake = Event(0)
pub const baked = Event(1)
pub const sauce = Event(2)
pub const serve = Event(3)

pub const baking: Constraint = :link(baked)
pub const gap_a: Constraint = :gap(GapId(0))
pub const gap_b: Constraint = :gap(GapId(1))
pub const gap_c: Constraint = :gap(GapId(2))

// Just the first three events, and gap A.
pub fn pie_and_sauce() -> Plan {
  var plan = Plan.new()
  _ = plan.add_uncertain("baked", plan.add_event("bake"), 20, 30)
  plan.add_gap(baked, plan.add_event("sauce"), -5, 2)
  plan
}

pub fn dinner() -> Plan {
  var plan = pie_and_sauce()
  plan.add_gap(sauce, plan.add_event("serve"), min: 3)
  plan.add_gap(bake, serve, max: 40)
  plan
}
