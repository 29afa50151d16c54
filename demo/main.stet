// Plans a dinner around a pie that takes 20 to 30 minutes to bake, with a sauce that can't stand
// for long. It tries three versions of the plan, which get the three verdicts.
import contingent { Event, Plan, Run, Strategy }

// The sauce is made at most `early` minutes before the pie is ready, and at most `late` after.
fn dinner(early: Int, late: Int) -> Plan {
  var plan = Plan.new()
  bake = plan.add_event("bake")
  baked = plan.add_uncertain("baked", bake, 20, 30)
  sauce = plan.add_event("sauce")
  serve = plan.add_event("serve")
  plan.add_gap(baked, sauce, -early, late)
  plan.add_gap(sauce, serve, min: 3)
  plan.add_gap(baked, serve, 5, 15)
  plan
}

fn report(plan: Plan) {
  match contingent.check(plan) {
    :fixed(timetable, _) => {
      Console.print("A fixed timetable works:")
      for event: Event, name in plan.names {
        if timetable[event] is some(time) { Console.print("  at {time}: {name}") }
      }
    }
    :reactive(strategy) => {
      for minutes in [22, 30] {
        Console.print("You have to react. If the pie takes {minutes} minutes:")
        cook(plan, strategy, minutes)
      }
    }
    :impossible(conflict) => {
      Console.print("These can't be guaranteed together:")
      for constraint in conflict.constraints { Console.print("  {plan.describe(constraint)}") }
    }
  }
}

// Does each action as soon as it's allowed, unless the oven's bell rings first. A real program
// would sleep until one or the other.
fn cook(plan: Plan, strategy: Strategy, baking_minutes: Int) {
  var run = Run.new(strategy)
  while not run.is_finished() {
    next = run.next()

    // Baking starts at 0, so the bell rings at `baking_minutes`.
    bells = next.awaited.map(window => (window.event, baking_minutes))
    actions = next.actions.map(window => (window.event, window.earliest))
    (event, time) = (bells + actions).min_by(step => step.1) else panic("a run is never stuck")
    run.record(event, time)
    Console.print("  at {time}: {plan.names[event]}")
  }
}

fn main() {
  report(dinner(early: 5, late: 5))
  report(dinner(early: 5, late: 2))
  report(dinner(early: 5, late: -1))
}
