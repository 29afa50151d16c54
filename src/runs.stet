// Carries out a strategy. A run knows only the times that it has been told, so no instruction can
// depend on an event that hasn't been observed.

part latest, proofs/ends, proofs/latest, proofs/runs

import ./histories { History }
import ./outcomes { Outcome }
import ./pins { are_pinned }
import ./plans { Event, Gap, Links, Span, are_ordered, max_total }
import ./proofs/eager { keeps_bound }
import ./proofs/policies
import ./strategies {
  Strategy, ensures, ensures_wait, has_rule, is_closed, is_held_back_by, is_ranked,
}
import ./times { Time, Times, max_time }

// When an event may happen, with both ends included, unless something else is recorded first.
// `latest` is the last time at which any run could still have it, or none if nothing limits that.
pub data Window { event: Event, earliest: Int, latest: Int? }

// What may happen next. The user may do any of the actions within its window, and mustn't let one's
// window close. Each awaited event happens by itself within its window.
pub data Next { actions: List<Window>, awaited: List<Window> }

// The event's window has opened by this time, and no window has closed.
pub spec fn Next.allows(self, event: Event, time: Int) -> Bool {
  windows = @actions + @awaited
  (any window in windows { window.event == event and window.earliest <= time })
    and every window in windows { time <= (window.latest else time) }
}

pub type Refusal =
  | unknown_event
  | invalid_time
  | already_happened
  // The event has to wait for another one.
  | not_ready
  | too_early(Window)
  // This window, which may be another event's, closed before the time that was given.
  | overdue(Window)

Refusal is Shown {
  fn text(self) -> Text {
    match self {
      :unknown_event => "the event isn't in this plan"
      :invalid_time => "a time has to be from 0 to 2^62"
      :already_happened => "the event has already happened"
      :not_ready => "the event has to wait for another one"
      :too_early(window) => "the event can't happen before {window.earliest}"
      :overdue(window) => "event {Int(window.event)} had to happen before that"
    }
  }
}

pub type StartError = carried_on

StartError is Shown {
  fn text(self) -> Text {
    match self {
      :carried_on => "a carried-on run's strategy is only for that run, so check the plan again"
    }
  }
}

// Nothing more can happen before `now`. That starts as 0, or as the present in a run that was
// carried on, and `record` moves it to the time of each step.
pub type Run { pub readonly strategy: Strategy, pub readonly times: Times, pub readonly now: Time }
  // Every gap between two events that have happened was kept.
  claim every gap in @strategy.gaps { is_kept(gap, @times) }

  claim is_consistent(@strategy, @times, @now)

pub spec fn is_kept(gap: Gap, times: Times) -> Bool {
  if times.get(gap.from) is some(some(from)) and times.get(gap.to) is some(some(to)) {
    (if gap.min is some(min) { min <= to - from }) and if gap.max is some(max) { to - from <= max }
  }
}

// Starts a run from the beginning, with a strategy that `check` gave.
pub fn Run.new(take strategy: Strategy) -> Run fails StartError {
  claim succeeds == (old strategy.scope is :whole_plan)
  claim if succeeds { identical(result.strategy, old strategy) and result.now == 0 }
  claim if succeeds { result.times.items.all(time => time is none) }

  if strategy.scope is :rest_of_plan { fail :carried_on }
  times = Times.with_size(strategy.rules.items.size, none)
  Run { strategy, times, now: 0 }
}

// Starts a run at the present. It isn't a method, so that users of the package can't call it.
pub fn resume(take strategy: Strategy, history: History) -> Run {
  proved require can_resume(strategy, history)
  claim identical(result.strategy, old strategy)
  claim identical(result.times, history.times) and result.now == history.now

  proof history_is_consistent(strategy, history)
  Run { strategy, times: history.times, now: history.now }
}

// The events that have happened and their times, as `carry_on` takes them.
pub fn Run.history(self) -> List<(Event, Int)> {
  claim every entry: (Event, Int) {
    result.has(entry) == (@times.get(entry.0) is some(some(time)) and time == entry.1)
  }

  var entries = List<(Event, Int)>()
  for index, found in @times.items {
    if found is some(time) { entries.push((Event(index), time)) }
  }

  entries
}

pub fn Run.is_finished(self) -> Bool {
  claim result == every time in @times.items { time is not none }

  @times.items.all(time => time is not none)
}

// Ask again after each event that's recorded, since that may open, move or narrow any window.
pub fn Run.next(self) -> Next {
  claim never panics
  claim terminates

  // Something can always happen until the run is finished, and no window is empty.
  claim @is_finished() or any window in result.actions + result.awaited {
    result.allows(window.event, window.earliest)
  }

  claim every window in result.actions + result.awaited {
    @now <= window.earliest <= (window.latest else window.earliest)
  }

  // Nothing is asked for twice, so each step brings the run nearer to its end.
  claim every window in result.actions + result.awaited { @times.get(window.event) is some(none) }

  // The user is never told to make an uncertain event happen, and each link that's under way is
  // awaited for all that's left of its stated bounds.
  claim every window in result.actions { @strategy.links.get(window.event) is some(none) }
  claim every window in result.awaited { @is_stated(window) }
  claim every event: Event {
    if @is_under_way(event) {
      any window in result.awaited { window.event == event }
    }
  }

  // An action's window only offers times that it could have, and leaves out none that a run can
  // reach.
  claim every window in result.actions { @could_last(window) and @is_never_outlasted(window) }

  claim lists_windows(@strategy, @times, @now, result.actions + result.awaited)

  windows = @windows()
  next = Next {
    actions: windows.filter(window => @strategy.links[window.event] is none),
    awaited: windows.filter(window => @strategy.links[window.event] is not none),
  }

  proof something_can_happen(@strategy, @times, @now, next)
  prove every window in next.actions { @could_last(window) and @is_never_outlasted(window) } by {
    end_is_reached_and_kept(self, window)
  }

  next
}

// An event that's ready, and the time at which its window opens.
data Opening { event: Event, earliest: Int }

// The windows that a user gets, from `next` or in a refusal, in the order that their events were
// added. An action's ends when it's due through any chain of limits, which takes a search to find.
fn Run.windows(self) -> List<Window> {
  claim never panics
  claim terminates
  claim lists_windows(@strategy, @times, @now, result)
  claim every window in result { @strategy.links[window.event] is none or @is_stated(window) }

  var openings = List<Opening>(), actions = List<Event>()
  for index in 0..@times.items.size {
    invariant every event in actions { Int(event) < @times.items.size }
    invariant every opening in openings {
      is_ready(@strategy, @times, opening.event)
        and opens_at(@strategy, @times, @now, opening.event, opening.earliest)
        and if @strategy.links[opening.event] is some(link) {
          opening.earliest == max(@now, reached(@times, @now, link.start) + link.min)
        } else {
          actions.has(opening.event)
        }
    }

    invariant every event: Event {
      if Int(event) < index and is_ready(@strategy, @times, event) {
        any opening in openings { opening.event == event }
      }
    }

    event = Event(index)
    openings.push(Opening { event, earliest: @earliest(event) else continue })
    if @strategy.links[event] is none { actions.push(event) }
  }

  due = latest_times(@strategy, @times, actions)
  openings.map(opening => {
    Opening { event, earliest } = opening
    latest = if @strategy.links[event] is none { due.get(event) } else { @direct_deadline(event) }
    Window { event, earliest, latest }
  })
}

// For any time up to the window's end, some durations and times that keep every gap have its event
// then or later.
pub spec fn Run.could_last(self, window: Window) -> Bool {
  opaque

  every time: Time {
    if time <= (window.latest else time) {
      any outcome: Outcome {
        @could_lead_to(outcome) and outcome.time(window.event) >= time
      }
    }
  }
}

// What has happened has its time, and the rest is from now on, within the bounds of its links.
pub spec fn Run.could_lead_to(self, outcome: Outcome) -> Bool {
  (every gap in @strategy.gaps { outcome.keeps(gap) }) and every event: Event {
    match @times.get(event) {
      some(some(time)) => outcome.time(event) == time
      some(none) => outcome.time(event) >= @now
        and if @strategy.links.get(event) is some(some(link)) {
          link.min <= outcome.between(link.start, event) <= link.max
        }
      none => true
    }
  }
}

// However the run goes on, the event doesn't happen after its window's end.
pub spec fn Run.is_never_outlasted(self, window: Window) -> Bool {
  opaque

  every later: Run {
    if later.continues(self) and later.times.get(window.event) is some(some(time)) {
      time <= (window.latest else time)
    }
  }
}

// This is true of every run that `record` can make from the earlier one.
pub spec fn Run.continues(self, earlier: Run) -> Bool {
  identical(@strategy, earlier.strategy) and @now >= earlier.now and every event: Event {
    if earlier.times.get(event) is some(some(_)) { @times.get(event) == earlier.times.get(event) }
  }
}

// The event's link has started, and hasn't ended.
pub spec fn Run.is_under_way(self, event: Event) -> Bool {
  @strategy.links.get(event) is some(some(link))
    and is_done(@times, link.start)
    and not is_done(@times, event)
}

// The window is what's left of the bounds of a link that's under way.
pub spec fn Run.is_stated(self, window: Window) -> Bool {
  @strategy.links.get(window.event) is some(some(link))
    and @times.get(link.start) is some(some(start))
    and window.earliest == max(@now, start + link.min)
    and window.latest is some(latest)
    and latest == start + link.max
}

// Records that the user did an action or observed an uncertain event. Events have to be recorded in
// order of time.
pub fn Run.record(edit self, event: Event, at: Int) fails Refusal {
  claim never panics
  claim terminates

  // It accepts just what the instructions allow.
  claim succeeds == ((old self).next().allows(event, at) and at <= max_time)
  claim if fails { identical(self, old self) }
  claim if fails refusal {
    (old self).is_true_reason(refusal, (old self).next(), event, at)
  }

  claim if succeeds {
    identical(@strategy, old @strategy)
      and @now == at
      and @times.items == (old @times.items).with_item_at(Int(event), some(@now))
  }

  proof windows_are_listed(@strategy, @times, @now, @next())
  proof if Time.of(at) is some(valid) {
    allowed_means(@strategy, @times, @now, @next(), event, valid)
    direct_deadlines_suffice(@strategy, @times, @now, @windows(), valid)
  }

  if Int(event) >= @times.items.size { fail :unknown_event }
  time = Time.of(at) else fail :invalid_time
  if @times[event] is not none { fail :already_happened }
  earliest = @earliest(event) else fail :not_ready

  // A step is judged without the search for the windows' ends. Only a refusal needs those, to show.
  if time < earliest {
    fail :too_early(
      @windows().first_where(window => window.event == event) else panic("it's ready")
    )
  }

  if @is_overdue(time) {
    closed = @windows().first_where(window => (window.latest else time) < time)
    fail :overdue(closed else panic("a window ends by its event's direct deadline"))
  }

  spec before = @times
  proof time_may_pass(@strategy, @times, @now, time)
  @times[event] = time
  @now = time
  proof event_may_happen(@strategy, before, time, event, @times)
  proof gaps_are_kept(@strategy, @times, time)
}

// The refusal says something true of this step, and any window in it is one that `next` gives.
pub spec fn Run.is_true_reason(self, refusal: Refusal, next: Next, event: Event, at: Int) -> Bool {
  windows = next.actions + next.awaited
  match refusal {
    :unknown_event => @times.get(event) is none
    :invalid_time => not 0 <= at <= max_time
    :already_happened => @times.get(event) is some(some(_))
    :not_ready => @times.get(event) is some(none)
      and every window in windows { window.event != event }
    :too_early(window) => windows.has(window) and window.event == event and at < window.earliest
    :overdue(window) => windows.has(window) and window.latest is some(latest) and latest < at
  }
}

// Whether some window has closed by this time. Direct deadlines are enough to tell, although a
// window may end before its own event's. The chain of limits that ends it begins at an event that
// has happened, and so gives some other event a direct deadline that's no later.
fn Run.is_overdue(self, time: Time) -> Bool {
  claim result == not meets_all_direct_deadlines(@strategy, @times, time)

  for index in 0..@times.items.size {
    event = Event(index)
    if @earliest(event) is none { continue }
    if @direct_deadline(event) is some(deadline) and deadline < time { return true }
  }

  false
}

// When the event's window opens. Returns none if it isn't ready, because it has happened or has to
// wait for another one.
fn Run.earliest(self, event: Event) -> Int? {
  proved require Int(event) < @times.items.size
  claim (result is not none) == is_ready(@strategy, @times, event)
  claim if result is some(earliest) { opens_at(@strategy, @times, @now, event, earliest) }

  if @times[event] is not none { return none }
  if @strategy.links[event] is some(link) { return max(@now, (try @times[link.start]) + link.min) }

  rules = @strategy.rules[event]
  var earliest: Int = @now
  for other, delay in rules.delays { earliest = max(earliest, (try @times[other]) + delay) }
  for end, wait in rules.waits {
    if @times[end] is not none { continue }
    link = @strategy.links[end] else panic("a wait is for an uncertain event")
    earliest = max(earliest, (try @times[link.start]) + wait)
  }

  earliest
}

// A *direct deadline* is counted straight from an event that has happened. An uncertain event's is
// the latest end of its link, and ends its window. An action's is the first of its rules' deadlines
// from such events, and isn't for users, since a chain of limits may end its window sooner.
fn Run.direct_deadline(self, event: Event) -> Int? {
  proved require Int(event) < @times.items.size and is_ready(@strategy, @times, event)
  claim (result else 0) <= max_time + max_total
  claim every time: Int {
    (time <= (result else time)) == meets_direct_deadline(@strategy, @times, event, time)
  }

  claim if @strategy.links[event] is some(link) {
    result == reached(@times, @now, link.start) + link.max
  }

  if @strategy.links[event] is some(link) { return (try @times[link.start]) + link.max }

  var first: Int? = none
  for other, limit in @strategy.rules[event].deadlines {
    deadline = (@times[other] else continue) + limit
    first = min(first else deadline, deadline)
  }

  first
}
