// Gets the run out of a verdict.
import contingent { Outlook, Plan, Run, check }

// Checks the plan and starts a run, or returns none if the plan is impossible.
pub fn start_if_possible(plan: Plan) -> Run? {
  match check(plan) {
    :fixed(_, strategy) | :reactive(strategy) => Run.new(strategy)
    :impossible(_) => none
  }
}

pub fn start_run(plan: Plan) -> Run { start_if_possible(plan) else panic("it should be possible") }

// The run that carries on, or none if what's left is impossible.
pub fn run_in(verdict: Outlook) -> Run? {
  match verdict {
    :fixed(_, run) | :reactive(run) => run
    :impossible(_) => none
  }
}

// These two fail the test if the verdict is of another kind.
pub fn fixed_run_in(verdict: Outlook) -> Run {
  :fixed(_, run) = verdict else panic("it should be fixed")
  run
}

pub fn reactive_run_in(verdict: Outlook) -> Run {
  :reactive(run) = verdict else panic("it should be reactive")
  run
}
