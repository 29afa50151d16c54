// What has really happened by the present time, and which constraints that broke.

import ./plans { Constraint, Event, GapId, Plan, max_total }
import ./runs { Time, Times }

// This leaves time for all of a plan's bounds before the last time that a run can record.
pub type Present = Int where 0 <= it <= max_total

// Why carrying on is refused. A link is known by its end.
pub type HistoryError =
  | invalid_present
  | unknown_event(Event)
  | listed_twice(Event)
  | invalid_time(Event)
  | end_without_start(Event)
  | end_before_start(Event)
  // The link is under way, but its latest end is before the present. It needs new bounds.
  | overdue(Event)

HistoryError is Shown {
  fn text(self) -> Text {
    match self {
      :invalid_present => "the present time has to be from 0 to 2^61"
      :unknown_event(event) => "event {Int(event)} isn't in this plan"
      :listed_twice(event) => "event {Int(event)} is listed twice"
      :invalid_time(event) => "the time of event {Int(event)} has to be from 0 to the present"
      :end_without_start(end) => "event {Int(end)} is listed without the start of its link"
      :end_before_start(end) => "event {Int(end)} is earlier than the start of its link"
      :overdue(end) => "event {Int(end)} is overdue, so its link needs new bounds"
    }
  }
}

// Each event that has no time yet happens at `now` or later.
pub type History {
  pub readonly times: Times,
  pub readonly now: Present,
  // The event that happened first and its time, or else none and `now`.
  pub readonly first: Event?,
  pub readonly origin: Present,
}

pub fn History.of(plan: Plan, now: Int, entries: [(Event, Int)]) -> History fails HistoryError {
  present = Present.of(now) else fail :invalid_present
  times = times_of(plan, present, entries)
  check_ended_links(plan, times)
  check_links_under_way(plan, times, present)
  History.new(times, present)
}

// It says nothing of any event, as suits a plan that hasn't begun.
pub fn History.blank() -> History {
  History { times: Times.new(), now: 0, first: none, origin: 0 }
}

fn History.new(take times: Times, now: Present) -> History {
  var first: Event? = none, origin: Present = now
  for index, found in times.items {
    if found is some(time) and (first is none or time < origin) {
      (first, origin) = (Event(index), time)
    }
  }

  History { times, now, first, origin }
}

fn times_of(plan: Plan, now: Present, entries: [(Event, Int)]) -> Times fails HistoryError {
  var times = Times.with_size(plan.names.size, none)
  for (event, time) in entries {
    if Int(event) >= times.items.size { fail :unknown_event(event) }
    if times[event] is not none { fail :listed_twice(event) }
    if not 0 <= time <= now { fail :invalid_time(event) }
    times[event] = time
  }

  times
}

fn check_ended_links(plan: Plan, times: Times) fails HistoryError {
  for end: Event, _ in plan.names {
    link = plan.links[end] else continue
    ended = times[end] else continue
    started = times[link.start] else fail :end_without_start(end)
    if ended < started { fail :end_before_start(end) }
  }
}

fn check_links_under_way(plan: Plan, times: Times, now: Present) fails HistoryError {
  for end: Event, _ in plan.names {
    link = plan.links[end] else continue
    started = times[link.start] else continue
    if times[end] is none and started + link.max < now { fail :overdue(end) }
  }
}

// A constraint whose events have both happened, `length` apart, which is outside its bounds.
pub data Broken { constraint: Constraint, length: Int }

// Lists links and then gaps, as they were added.
pub fn History.broken(self, plan: Plan) -> List<Broken> {
  var broken = List<Broken>()
  for end: Event, _ in plan.names {
    link = plan.links[end] else continue
    length = @between(link.start, end) else continue
    if not link.min <= length <= link.max { broken.push(Broken { constraint: :link(end), length }) }
  }

  for id: GapId, gap in plan.gaps {
    length = @between(gap.from, gap.to) else continue
    if not gap.allows(length) { broken.push(Broken { constraint: :gap(id), length }) }
  }

  broken
}

pub fn History.time(self, event: Event) -> Time? { try @times.get(event) }

// Returns none unless both have happened.
pub fn History.between(self, from: Event, to: Event) -> Int? { (try @time(to)) - (try @time(from)) }
