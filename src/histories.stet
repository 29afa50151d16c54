// What has really happened by the present time, and which constraints that broke.

import ./guarantees { comes_before }
import ./plans { Constraint, Event, GapId, Plan, max_total }
import ./times { Time, Times }

// This leaves time for all of a plan's bounds before the last time that a run can record.
pub type Present = Int where 0 <= it <= max_total

// Why carrying on is refused. A link is known by its end.
pub type HistoryError =
  | invalid_present
  | unknown_event(Event)
  | listed_twice(Event)
  | invalid_time(Event)
  | end_without_start(Event)
  | end_before_start(Event)
  // The link is under way, but its latest end is before the present. It needs new bounds.
  | overdue(Event)

HistoryError is Shown {
  fn text(self) -> Text {
    match self {
      :invalid_present => "the present time has to be from 0 to 2^61"
      :unknown_event(event) => "event {Int(event)} isn't in this plan"
      :listed_twice(event) => "event {Int(event)} is listed twice"
      :invalid_time(event) => "the time of event {Int(event)} has to be from 0 to the present"
      :end_without_start(end) => "event {Int(end)} is listed without the start of its link"
      :end_before_start(end) => "event {Int(end)} is earlier than the start of its link"
      :overdue(end) => "event {Int(end)} is overdue, so its link needs new bounds"
    }
  }
}

// Each event that has no time yet happens at `now` or later.
pub type History {
  pub readonly times: Times,
  pub readonly now: Present,
  // The event that happened first and its time, or else none and `now`.
  pub readonly first: Event?,
  pub readonly origin: Present,
}
  claim @times.items.size <= 1 << 32
  claim every event: Event {
    if @times.get(event) is some(some(time)) { @first is not none and @origin <= time <= @now }
  }
  claim if @first is some(event) {
    @times.get(event) is some(some(time)) and time == @origin
  } else {
    @origin == @now
  }

pub fn History.of(plan: Plan, now: Int, entries: [(Event, Int)]) -> History fails HistoryError {
  claim never panics
  claim terminates
  claim if fails error { is_fault(plan, now, entries, error) }
  claim if succeeds { is_faultless(plan, now, entries) }
  claim if succeeds {
    result.now == now and has_just(plan, result.times, entries) and result.suits(plan)
  }

  present = Present.of(now) else fail :invalid_present
  times = times_of(plan, present, entries)
  check_ended_links(plan, times)
  check_links_under_way(plan, times, present)
  History.new(times, present)
}

// The reason is true of what the user gave.
pub spec fn is_fault(plan: Plan, now: Int, entries: [(Event, Int)], error: HistoryError) -> Bool {
  match error {
    :invalid_present => not 0 <= now <= 1 << 61
    :unknown_event(event) => is_listed(entries, event) and Int(event) >= plan.names.size
    :listed_twice(event) => any j in 0..entries.size {
      any i in 0..j { entries[i].0 == event and entries[j].0 == event }
    }
    :invalid_time(event) => any entry in entries { entry.0 == event and not 0 <= entry.1 <= now }
    :end_without_start(end) => plan.links.get(end) is some(some(link))
      and is_listed(entries, end)
      and not is_listed(entries, link.start)
    :end_before_start(end) => plan.links.get(end) is some(some(link)) and any ended in entries {
      any started in entries {
        ended.0 == end and started.0 == link.start and ended.1 < started.1
      }
    }
    :overdue(end) => plan.links.get(end) is some(some(link))
      and not is_listed(entries, end)
      and any started in entries { started.0 == link.start and started.1 + link.max < now }
  }
}

pub spec fn is_faultless(plan: Plan, now: Int, entries: [(Event, Int)]) -> Bool {
  every error: HistoryError { not is_fault(plan, now, entries, error) }
}

spec fn is_listed(entries: [(Event, Int)], event: Event) -> Bool {
  any entry in entries { entry.0 == event }
}

// Each event that's listed has its time, and the plan's other events have none.
pub spec fn has_just(plan: Plan, times: Times, entries: [(Event, Int)]) -> Bool {
  times.items.size == plan.names.size
    and (every entry in entries { times.get(entry.0) is some(some(time)) and time == entry.1 })
    and every event: Event {
      if times.get(event) is some(some(_)) { is_listed(entries, event) }
    }
}

// Each link that has ended had started, and each that's under way can still end within its bounds.
pub spec fn History.suits(self, plan: Plan) -> Bool {
  every end: Event {
    if plan.links.get(end) is some(some(link)) {
      match @time(link.start) {
        some(started) => @time(end) is not none or @now <= started + link.max
        none => @time(end) is none
      }
    }
  }
}

// It says nothing of any event, as suits a plan that hasn't begun.
pub fn History.blank() -> History {
  History { times: Times.new(), now: 0, first: none, origin: 0 }
}

fn History.new(take times: Times, now: Present) -> History {
  proved require times.items.size <= 1 << 32
  proved require every time in times.items { (time else 0) <= now }
  claim identical(result.times, old times) and result.now == now

  var first: Event? = none, origin: Present = now
  for index, found in times.items {
    if found is some(time) and (first is none or time < origin) {
      (first, origin) = (Event(index), time)
    }
  }

  History { times, now, first, origin }
}

fn times_of(plan: Plan, now: Present, entries: [(Event, Int)]) -> Times fails HistoryError {
  claim if fails error { is_fault(plan, now, entries, error) }
  claim if succeeds { has_just(plan, result, entries) and has_no_repeats(entries) }
  claim if succeeds {
    every time in result.items { (time else 0) <= now }
  }

  var times = Times.with_size(plan.names.size, none)
  for done, (event, time) in entries {
    invariant has_just(plan, times, entries[..done]) and has_no_repeats(entries[..done])

    if Int(event) >= times.items.size { fail :unknown_event(event) }
    if times[event] is not none { fail :listed_twice(event) }
    if not 0 <= time <= now { fail :invalid_time(event) }
    times[event] = time
  }

  times
}

spec fn has_no_repeats(entries: [(Event, Int)]) -> Bool {
  every j in 0..entries.size {
    every i in 0..j { entries[i].0 != entries[j].0 }
  }
}

fn check_ended_links(plan: Plan, times: Times) fails HistoryError {
  for end: Event, _ in plan.names {
    link = plan.links[end] else continue
    ended = times[end] else continue
    started = times[link.start] else fail :end_without_start(end)
    if ended < started { fail :end_before_start(end) }
  }
}

fn check_links_under_way(plan: Plan, times: Times, now: Present) fails HistoryError {
  for end: Event, _ in plan.names {
    link = plan.links[end] else continue
    started = times[link.start] else continue
    if times[end] is none and started + link.max < now { fail :overdue(end) }
  }
}

// A constraint whose events have both happened, `length` apart, which is outside its bounds.
pub data Broken { constraint: Constraint, length: Int }

// Lists links and then gaps, as they were added.
pub fn History.broken(self, plan: Plan) -> List<Broken> {
  claim never panics
  claim @has_broken_just(plan, result)

  var broken = List<Broken>()
  for end: Event, _ in plan.names {
    link = plan.links[end] else continue
    length = @between(link.start, end) else continue
    if not link.min <= length <= link.max { broken.push(Broken { constraint: :link(end), length }) }
  }

  for id: GapId, gap in plan.gaps {
    length = @between(gap.from, gap.to) else continue
    if not gap.allows(length) { broken.push(Broken { constraint: :gap(id), length }) }
  }

  broken
}

// The list has each broken constraint with its length, and no others: links and then gaps, as
// added.
pub spec fn History.has_broken_just(self, plan: Plan, listed: [Broken]) -> Bool {
  (every broken: Broken { listed.has(broken) == @has_broken(plan, broken) })
    and every j in 0..listed.size {
      every i in 0..j { comes_before(listed[i].constraint, listed[j].constraint) }
    }
}

spec fn History.has_broken(self, plan: Plan, broken: Broken) -> Bool {
  length = broken.length
  match broken.constraint {
    :link(end) => plan.links.get(end) is some(some(link))
      and @are_apart(link.start, end, length)
      and (length < link.min or length > link.max)
    :gap(id) => plan.gaps.get(Int(id)) is some(gap)
      and @are_apart(gap.from, gap.to, length)
      and ((gap.min is some(min) and length < min) or (gap.max is some(max) and length > max))
  }
}

spec fn History.are_apart(self, from: Event, to: Event, length: Int) -> Bool {
  @times.get(from) is some(some(first))
    and @times.get(to) is some(some(second))
    and second - first == length
}

pub fn History.time(self, event: Event) -> Time? { try @times.get(event) }

// Returns none unless both have happened.
pub fn History.between(self, from: Event, to: Event) -> Int? { (try @time(to)) - (try @time(from)) }
