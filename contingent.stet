// Checks whether timing constraints can be met whatever their uncertain durations turn out to be,
// and says when to act as events are observed.

pub module

import ./src/guarantees {
  is_conflict, is_conflict_after, is_minimal_conflict, is_minimal_conflict_after, is_possible,
  is_possible_after,
}
import ./src/harms
import ./src/histories
import ./src/narrowing
import ./src/outcomes
import ./src/pins
import ./src/plans
import ./src/propagation
import ./src/remainders { Remainder }
import ./src/rounding
import ./src/rules
import ./src/runs
import ./src/strategies { strategy_of }
import ./src/times
import ./src/timetables { is_best_round, is_rounded_up }

// What the user states.
pub type Plan = plans.Plan
pub type PlanError = plans.PlanError
pub type Event = plans.Event
pub type Gap = plans.Gap
pub type GapId = plans.GapId
pub type Link = plans.Link
pub type Span = plans.Span
pub type Constraint = plans.Constraint

// What `check` finds.
pub type Time = times.Time
pub type Timetable = timetables.Timetable
pub type Strategy = strategies.Strategy
pub type Scope = strategies.Scope
pub type Rules = rules.Rules
pub type Conflict = propagation.Conflict

// Carrying out a strategy.
pub type Run = runs.Run
pub type Next = runs.Next
pub type Window = runs.Window
pub type Refusal = runs.Refusal
pub type StartError = runs.StartError

// Carrying on when reality leaves the plan.
pub type Broken = histories.Broken
pub type HistoryError = histories.HistoryError

// Asking for round times.
pub type RoundingError = rounding.RoundingError

// None of this file's calls takes or returns these. Stet has a package export each type that an
// exported one mentions: a Run's claims mention Outcome, whose own mention History, which has a
// Present. Step stays so that a program which names it still builds.
pub type Outcome = outcomes.Outcome
pub type History = histories.History
pub type Present = histories.Present
pub type Step = rounding.Step

pub type Verdict =
  // The timetable works for all durations. The strategy does too, and leaves more choice.
  | fixed(Timetable, Strategy)
  // No timetable works for all durations, but reacting to what's observed does.
  | reactive(Strategy)
  // Nothing can guarantee the plan.
  | impossible(Conflict)

pub fn check(plan: Plan) -> Verdict {
  spec whole = Remainder.whole(plan)

  claim never panics
  claim terminates

  // The claims on a Run are about its strategy's gaps and links, which are the plan's own.
  claim if result is :fixed(_, strategy) | :reactive(strategy) {
    strategy.links == plan.links and strategy.gaps == plan.gaps
  }

  claim if result is :fixed(_, strategy) | :reactive(strategy) { Run.new(strategy) succeeds }

  claim if result is :fixed(timetable, _) { timetables.always_works(whole, timetable) }
  claim if result is :fixed(timetable, _) { timetables.is_soonest(whole, timetable, 1) }

  claim if result is :reactive(_) {
    every timetable: Timetable { not timetables.always_works(whole, timetable) }
  }

  // A plan is rejected exactly when nothing can guarantee it.
  claim (result is :impossible(_)) == not is_possible(plan.links, plan.gaps)

  // A rejection names the plan's own constraints, in order, and nothing can guarantee them.
  claim if result is :impossible(conflict) {
    is_conflict(plan.links, plan.gaps, conflict.constraints)
  }

  derived = propagation.derive(plan.links, plan.gaps) catch conflict {
    return :impossible(conflict)
  }

  strategy = strategy_of(:whole_plan, plan.links, plan.gaps, derived)
  if timetables.find_timetable(Remainder.whole(plan)) is some(timetable) {
    :fixed(timetable, strategy)
  } else {
    :reactive(strategy)
  }
}

// Returns a conflict that dropping any one of its constraints would resolve, or none if the plan
// can be guaranteed. The conflict from `check` may have more than it needs, but this searches again
// for each of its constraints, so it can be much slower.
pub fn minimal_conflict(plan: Plan) -> Conflict? {
  claim never panics
  claim terminates
  claim (result is none) == is_possible(plan.links, plan.gaps)
  claim if result is some(conflict) {
    is_minimal_conflict(plan.links, plan.gaps, conflict.constraints)
  }

  narrowing.minimal_conflict(Remainder.whole(plan))
}

// `broken` lists links and then gaps, as they were added. They don't count against the verdict.
pub data Recovery { broken: List<Broken>, verdict: Outlook }

// A Verdict on what's left of a plan. Its run stands at the present, with the history recorded.
pub type Outlook = fixed(Timetable, Run) | reactive(Run) | impossible(Conflict)

// Checks what's left of a plan, given the time of each event that has happened by `now`, in any
// order. The history is taken as true, even where a run would have refused it.
pub fn carry_on(plan: Plan, now: Int, history: [(Event, Int)]) -> Recovery fails HistoryError {
  claim never panics except [remainders.require_ids_for_pins]
  claim terminates

  // It's refused exactly when there's a reason to, and gives a true one.
  claim succeeds == histories.is_faultless(plan, now, history)
  claim if fails error { histories.is_fault(plan, now, history, error) }

  // The claims on `Remainder.of` say that it has this history, and just what that leaves of the
  // plan.
  claim if succeeds {
    Remainder.of(plan, now, history).history.has_broken_just(plan, result.broken)
  }

  claim if succeeds {
    is_verdict_on(Remainder.of(plan, now, history), result.verdict)
  }

  // These say what mustn't go wrong in the plan's own terms, in case a Remainder is ill defined.
  claim if succeeds and result.verdict is :fixed(_, run) | :reactive(run) {
    harms.breaks_no_other_gap(plan, run, result.broken) and harms.awaits_every_duration(plan, run)
  }

  // No run starts from the beginning with rules that are only for what's left.
  claim if succeeds and result.verdict is :fixed(_, run) | :reactive(run) {
    Run.new(run.strategy) fails :carried_on
  }

  claim if succeeds and result.verdict is :fixed(timetable, _) {
    harms.is_safe_to_follow(plan, Remainder.of(plan, now, history).history, timetable)
  }

  rest = Remainder.of(plan, now, history)
  broken = rest.history.broken(plan)
  verdict = check_rest(rest)
  proof if verdict is :fixed(_, run) | :reactive(run) { harms.run_is_safe(plan, rest, run, broken) }
  proof if verdict is :fixed(timetable, _) { harms.timetable_is_safe(plan, rest, timetable) }
  Recovery { broken, verdict }
}

spec fn is_verdict_on(rest: Remainder, verdict: Outlook) -> Bool {
  (verdict is not :impossible(_)) == is_possible_after(rest.history, rest.links, rest.gaps())
    and match verdict {
      :fixed(timetable, run) => carries_on(rest, run)
        and timetables.always_works(rest, timetable)
        and timetables.is_soonest(rest, timetable, 1)
      :reactive(run) => carries_on(rest, run)
        and every timetable: Timetable { not timetables.always_works(rest, timetable) }
      :impossible(conflict) =>
        is_conflict_after(rest.history, rest.links, rest.gaps(), conflict.constraints)
    }
}

// The claims on a Run are about its strategy's gaps and links, which are those that are left.
spec fn carries_on(rest: Remainder, run: Run) -> Bool {
  run.strategy.scope is :rest_of_plan
    and run.strategy.links == rest.links
    and run.strategy.gaps == rest.gaps()
    and run.times == rest.history.times
    and run.now == rest.history.now
}

fn check_rest(rest: Remainder) -> Outlook {
  proved require rest.history.times.items.size == rest.links.items.size
  claim never panics
  claim terminates
  claim is_verdict_on(rest, result)

  gaps = rest.gaps()
  derived = pins.derive_after(rest.history, rest.links, gaps) catch conflict {
    return :impossible(conflict)
  }

  strategy = strategy_of(:rest_of_plan, rest.links, gaps, derived)
  run = runs.resume(strategy, rest.history)
  if timetables.find_timetable(rest) is some(timetable) {
    :fixed(timetable, run)
  } else {
    :reactive(run)
  }
}

// This is to `carry_on` what `minimal_conflict` is to `check`.
pub fn minimal_conflict_after(plan: Plan, now: Int, history: [(Event, Int)]) -> Conflict?
    fails HistoryError {
  claim never panics except [remainders.require_ids_for_pins]
  claim terminates
  claim succeeds == histories.is_faultless(plan, now, history)
  claim if fails error { histories.is_fault(plan, now, history, error) }
  claim if succeeds {
    rest = Remainder.of(plan, now, history)
    match result {
      some(conflict) =>
        is_minimal_conflict_after(rest.history, rest.links, rest.gaps(), conflict.constraints)
      none => is_possible_after(rest.history, rest.links, rest.gaps())
    }
  }

  narrowing.minimal_conflict(Remainder.of(plan, now, history))
}

// Returns the earliest timetable that works for all durations and has only multiples of `step`. A
// time goes up by more than rounding alone would take it if a gap needs that.
pub fn round_timetable(plan: Plan, step: Int) -> Timetable fails RoundingError {
  spec whole = Remainder.whole(plan)

  claim never panics
  claim terminates

  // It's refused exactly when there's a reason to, and gives the first.
  claim (fails :invalid_step) == not 1 <= step <= 1 << 61
  claim (fails :no_timetable) == (1 <= step <= 1 << 61 and timetables.none_works(whole, step))

  claim if succeeds { is_best_round(whole, step, result) }

  valid_step = Step.of(step) else fail :invalid_step
  timetables.find_timetable(Remainder.whole(plan), valid_step) else fail :no_timetable
}

// This is to `carry_on` what `round_timetable` is to `check`. Multiples are still counted from 0.
pub fn round_timetable_after(plan: Plan, step: Int, now: Int, history: [(Event, Int)]) -> Timetable
    fails RoundingError | HistoryError {
  spec is_valid_step = 1 <= step <= 1 << 61

  claim never panics except [remainders.require_ids_for_pins]
  claim terminates

  // It's refused exactly when there's a reason to, and gives the first.
  claim (fails :invalid_step) == not is_valid_step
  claim (fails HistoryError) == (is_valid_step and not histories.is_faultless(plan, now, history))
  claim if fails HistoryError(error) { histories.is_fault(plan, now, history, error) }
  claim if is_valid_step and histories.is_faultless(plan, now, history) {
    (fails :no_timetable) == timetables.none_works(Remainder.of(plan, now, history), step)
  }

  claim if succeeds {
    is_best_round(Remainder.of(plan, now, history), step, result)
  }

  claim if succeeds {
    harms.is_safe_to_follow(plan, Remainder.of(plan, now, history).history, result)
  }

  valid_step = Step.of(step) else fail RoundingError.invalid_step
  rest = Remainder.of(plan, now, history)
  timetable = timetables.find_timetable(rest, valid_step) else fail RoundingError.no_timetable
  proof harms.timetable_is_safe(plan, rest, timetable)
  timetable
}

// No round time is earlier than in the ordinary timetable, which is what a step of 1 gives.
pub proof fn rounding_only_puts_off(plan: Plan, step: Int) {
  claim if check(plan) returns verdict {
    (if round_timetable(plan, step) returns round {
      verdict is :fixed(ordinary, _) and is_rounded_up(ordinary, step, round)
    }) and if step == 1 and verdict is :fixed(_, _) { round_timetable(plan, step) succeeds }
  }

  timetables.timetables_guarantee(Remainder.whole(plan))

  // The ordinary timetable is the soonest of all, and a round one is among those.
  timetables.soonest_is_rounded_up(Remainder.whole(plan), step)
}

// The same holds of what's left of a plan.
pub proof fn rounding_after_only_puts_off(
  plan: Plan,
  step: Int,
  now: Int,
  history: [(Event, Int)],
) {
  claim if carry_on(plan, now, history) returns found {
    (if round_timetable_after(plan, step, now, history) returns round {
      found.verdict is :fixed(ordinary, _) and is_rounded_up(ordinary, step, round)
    })
      and if step == 1 and found.verdict is :fixed(_, _) {
        not round_timetable_after(plan, step, now, history) fails
      }
  }

  if Remainder.of(plan, now, history) returns rest {
    timetables.timetables_guarantee(rest)
    timetables.soonest_is_rounded_up(rest, step)
  }
}
