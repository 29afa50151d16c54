// Checks whether timing constraints can be met whatever their uncertain durations turn out to be,
// and says when to act as events are observed.

pub module

import ./src/plans

pub type Span = plans.Span

pub type Plan = plans.Plan
pub type PlanError = plans.PlanError
pub type Event = plans.Event
pub type Gap = plans.Gap
pub type GapId = plans.GapId
pub type Link = plans.Link
pub type Constraint = plans.Constraint
