// Why a run keeps its gaps and is never stuck. Each step keeps every rule, because a strategy's
// rules are sound: an event that's forced to happen never has anything left to wait for.
part of runs

spec fn is_done(times: Times, event: Event) -> Bool { times.get(event) is some(some(_)) }

// When an event happened, or else the soonest that it still could.
spec fn reached(times: Times, now: Int, event: Event) -> Int {
  if times.get(event) is some(some(time)) { time } else { now }
}

// So far, `to` is no more than `limit` after `from`.
spec fn holds(times: Times, now: Int, from: Event, to: Event, limit: Int) -> Bool {
  if is_done(times, from) { reached(times, now, to) <= reached(times, now, from) + limit }
}

spec fn wait_holds(
  links: Links,
  times: Times,
  now: Int,
  from: Event,
  end: Event,
  wait: Int,
) -> Bool {
  is_done(times, end)
    or (links.get(end) is some(some(link)) and holds(times, now, from, link.start, -wait))
}

spec fn obeys(strategy: Strategy, times: Times, now: Int, event: Event) -> Bool {
  own = strategy.rules.get(event) else return true
  reached(times, now, event) <= now
    and (every other, limit in own.deadlines { holds(times, now, other, event, limit) })
    and (every other, delay in own.delays { holds(times, now, event, other, -delay) })
    and (every end, wait in own.waits { wait_holds(strategy.links, times, now, event, end, wait) })
    and (every earlier: Event {
      if is_held_back_by(strategy.links, strategy.rules, event, earlier) {
        is_past(times, now, earlier, event)
      }
    })
    and if strategy.links.get(event) is some(some(link)) {
      holds(times, now, link.start, event, link.max)
    }
}

// If the event has happened, the earlier one had by then.
spec fn is_past(times: Times, now: Int, earlier: Event, event: Event) -> Bool {
  if is_done(times, event) {
    is_done(times, earlier) and holds(times, now, event, earlier, 0)
  }
}

// No rule has been broken, and no deadline has passed.
spec fn is_consistent(strategy: Strategy, times: Times, now: Int) -> Bool {
  times.items.size == strategy.rules.items.size
    and every event: Event { obeys(strategy, times, now, event) }
}

// The event hasn't happened, and all that it has to wait for has.
spec fn is_ready(strategy: Strategy, times: Times, event: Event) -> Bool {
  own = strategy.rules.get(event) else return false
  if is_done(times, event) { return false }
  if strategy.links.get(event) is some(some(link)) { return is_done(times, link.start) }
  (every other, _ in own.delays { is_done(times, other) }) and every end, _ in own.waits {
    is_done(times, end)
      or (strategy.links.get(end) is some(some(link)) and is_done(times, link.start))
  }
}

// For an event that's ready, this time isn't before its window.
spec fn is_late_enough(
  strategy: Strategy,
  times: Times,
  now: Int,
  event: Event,
  time: Int,
) -> Bool {
  own = strategy.rules.get(event) else return false
  if time < now { return false }
  if strategy.links.get(event) is some(some(link)) {
    return reached(times, now, link.start) + link.min <= time
  }

  (every other, delay in own.delays { reached(times, now, other) + delay <= time })
    and every end, wait in own.waits {
      is_done(times, end)
        or (strategy.links.get(end) is some(some(link))
          and reached(times, now, link.start) + wait <= time)
    }
}

// For an event that's ready, this time isn't after its direct deadline.
spec fn meets_direct_deadline(strategy: Strategy, times: Times, event: Event, time: Int) -> Bool {
  own = strategy.rules.get(event) else return false
  if strategy.links.get(event) is some(some(link)) {
    return holds(times, time, link.start, event, link.max)
  }

  every other, limit in own.deadlines { holds(times, time, other, event, limit) }
}

spec fn opens_at(strategy: Strategy, times: Times, now: Int, event: Event, earliest: Int) -> Bool {
  every time: Int {
    (earliest <= time) == is_late_enough(strategy, times, now, event, time)
  }
}

spec fn is_direct_deadline(strategy: Strategy, times: Times, event: Event, deadline: Int?) -> Bool {
  (deadline else 0) <= max_time + max_total and every time: Int {
    (time <= (deadline else time)) == meets_direct_deadline(strategy, times, event, time)
  }
}

// It's the window that a user gets. An action's ends when it's due through any chain of limits, and
// an uncertain event's at its direct deadline.
spec fn is_window(strategy: Strategy, times: Times, now: Int, window: Window) -> Bool {
  opens_at(strategy, times, now, window.event, window.earliest)
    and if strategy.links.get(window.event) is some(none) {
      is_latest(strategy, times, window.event, window.latest)
    } else {
      is_direct_deadline(strategy, times, window.event, window.latest)
    }
}

// It has the window of each event that's ready, and no others.
spec fn lists_windows(strategy: Strategy, times: Times, now: Int, windows: [Window]) -> Bool {
  (every window in windows {
    is_ready(strategy, times, window.event) and is_window(strategy, times, now, window)
  })
    and every event: Event {
      if is_ready(strategy, times, event) {
        any window in windows { window.event == event }
      }
    }
}

spec fn meets_all_direct_deadlines(strategy: Strategy, times: Times, time: Int) -> Bool {
  every event: Event {
    if is_ready(strategy, times, event) { meets_direct_deadline(strategy, times, event, time) }
  }
}

// What the claim on a Strategy says of one event.
proof fn event_has_sound_rules(strategy: Strategy, event: Event) {
  require Int(event) < strategy.rules.items.size
  claim strategy.links.items.size == strategy.rules.items.size
  claim is_ranked(strategy.links, strategy.rules, event)
  claim is_closed(strategy.links, strategy.rules, event)
}

// An event that isn't ready needs no direct deadline, since what it waits for has the same deadline
// or a sooner one.
proof fn meets_deadline(
  strategy: Strategy,
  times: Times,
  now: Int,
  time: Int,
  event: Event,
  from: Event,
  limit: Int,
) {
  require is_consistent(strategy, times, now),
    now <= time,
    meets_all_direct_deadlines(strategy, times, time)
  require Int(event) < strategy.rules.items.size, not is_done(times, event), is_done(times, from)
  require ensures(strategy.links, strategy.rules, from, event, limit)
  claim time <= reached(times, now, from) + limit
  decreases (strategy.rules[event].rank, strategy.rules[from].rank)

  event_has_sound_rules(strategy, event)
  event_has_sound_rules(strategy, from)
  prove obeys(strategy, times, now, from)
  if not has_rule(strategy.rules, from, event, limit) {
    prove every earlier: Event {
      if is_held_back_by(strategy.links, strategy.rules, from, earlier)
          and ensures(strategy.links, strategy.rules, earlier, event, 0) {
        time <= reached(times, now, from)
      }
    } by {
      meets_deadline(strategy, times, now, time, event, earlier, 0)
    }

    return
  }

  own = strategy.rules[event]
  deadline = own.deadlines[from]
  if strategy.links[event] is some(link) {
    prove ensures_wait(strategy.links, strategy.rules, from, event, link.max - deadline)
    if is_done(times, link.start) {
      wait_is_kept(strategy, times, now, from, event, link.max - deadline)
    } else {
      meets_deadline(strategy, times, now, time, link.start, from, limit)
    }
  } else if time > reached(times, now, from) + limit {
    prove every other, delay in own.delays { is_done(times, other) } by {
      if not is_done(times, other) {
        meets_deadline(strategy, times, now, time, other, from, limit)
      }
    }

    prove every end, wait in own.waits {
      is_done(times, end)
        or (strategy.links.get(end) is some(some(link)) and is_done(times, link.start))
    } by {
      prove ensures_wait(strategy.links, strategy.rules, from, end, wait - deadline)
      if strategy.links.get(end) is some(some(link))
          and not is_done(times, end)
          and not is_done(times, link.start) {
        meets_deadline(strategy, times, now, time, link.start, from, limit)
      }
    }
  }
}

proof fn bound_is_kept(
  strategy: Strategy,
  times: Times,
  now: Int,
  from: Event,
  to: Event,
  limit: Int,
) {
  require is_consistent(strategy, times, now)
  require Int(from) < times.items.size, Int(to) < times.items.size, -max_time <= limit <= max_time
  require ensures(strategy.links, strategy.rules, from, to, limit)
  claim holds(times, now, from, to, limit)
  decreases strategy.rules[from].rank

  prove every earlier: Event {
    if is_held_back_by(strategy.links, strategy.rules, from, earlier)
        and ensures(strategy.links, strategy.rules, earlier, to, 0) {
      holds(times, now, from, to, 0)
    }
  } by {
    bound_is_kept(strategy, times, now, earlier, to, 0)
  }
}

proof fn wait_is_kept(
  strategy: Strategy,
  times: Times,
  now: Int,
  from: Event,
  end: Event,
  wait: Int,
) {
  require is_consistent(strategy, times, now)
  require Int(from) < times.items.size, Int(end) < times.items.size, -max_time <= wait <= max_time
  require strategy.links.get(end) is some(some(_))
  require ensures_wait(strategy.links, strategy.rules, from, end, wait)
  claim wait_holds(strategy.links, times, now, from, end, wait)

  if strategy.links[end] is some(link)
      and ensures(strategy.links, strategy.rules, from, link.start, -wait) {
    bound_is_kept(strategy, times, now, from, link.start, -wait)
  }
}

// Time may pass for as long as no direct deadline does.
proof fn time_may_pass(strategy: Strategy, times: Times, now: Int, time: Int) {
  require is_consistent(strategy, times, now),
    now <= time,
    meets_all_direct_deadlines(strategy, times, time)
  claim is_consistent(strategy, times, time)

  prove every event: Event { obeys(strategy, times, time, event) } by {
    if Int(event) < strategy.rules.items.size {
      prove every from, limit in strategy.rules[event].deadlines {
        holds(times, time, from, event, limit)
      } by {
        if is_done(times, from) and not is_done(times, event) {
          meets_deadline(strategy, times, now, time, event, from, limit)
        }
      }
    }
  }
}

// An event may happen once it's ready and its window has opened.
proof fn event_may_happen(strategy: Strategy, times: Times, now: Int, event: Event, after: Times) {
  require is_consistent(strategy, times, now)
  require is_ready(strategy, times, event), is_late_enough(strategy, times, now, event, now)
  require after.items.size == times.items.size
  require every other: Event {
    is_done(after, other) == (other == event or is_done(times, other))
  }

  require every other: Event { reached(after, now, other) == reached(times, now, other) }
  claim is_consistent(strategy, after, now)

  event_has_sound_rules(strategy, event)
  own = strategy.rules[event]
  prove every other, delay in own.delays { holds(after, now, event, other, -delay) } by {
    if strategy.links[event] is some(link) {
      bound_is_kept(strategy, times, now, link.start, other, link.min - delay)
    }
  }

  prove every end, wait in own.waits {
    wait_holds(strategy.links, after, now, event, end, wait)
  } by {
    if strategy.links[event] is some(link) {
      wait_is_kept(strategy, times, now, link.start, end, wait - link.min)
    }
  }
}

spec fn can_resume(strategy: Strategy, history: History) -> Bool {
  are_ordered(strategy.links)
    and are_pinned(history, strategy.links, strategy.rules)
    and history.times.items.size == strategy.links.items.size
}

// Doing everything as early as pinned rules allow keeps them all, and begins with the history.
proof fn history_is_consistent(strategy: Strategy, history: History) {
  require can_resume(strategy, history)
  claim is_consistent(strategy, history.times, history.now)
  claim every gap in strategy.gaps { is_kept(gap, history.times) }

  (links, rules, times, now) = (strategy.links, strategy.rules, history.times, history.now)
  outcome = policies.eager_policy(links, rules).outcomes[0]
  policies.policy_is_eager(links, rules)
  pins.eager_agrees(history, links, rules, outcome)
  prove every event: Event { obeys(strategy, times, now, event) } by {
    if rules.get(event) is some(own) {
      prove every other, limit in own.deadlines { holds(times, now, other, event, limit) } by {
        keeps_bound(links, rules, outcome, other, event, limit)
      }

      prove every end, wait in own.waits { wait_holds(links, times, now, event, end, wait) } by {
        if is_done(times, event) and not is_done(times, end) {
          pins.wait_is_over(history, links, rules, outcome, event, end)
        }
      }
    }
  }

  gaps_are_kept(strategy, times, now)
}

proof fn gaps_are_kept(strategy: Strategy, times: Times, now: Int) {
  require is_consistent(strategy, times, now)
  claim every gap in strategy.gaps { is_kept(gap, times) } by {
    if gap.max is some(max) { bound_is_kept(strategy, times, now, gap.from, gap.to, max) }
    if gap.min is some(min) { bound_is_kept(strategy, times, now, gap.to, gap.from, -min) }
  }
}

// Why `record` needs only direct deadlines: a window has closed just if one of those has passed.
proof fn direct_deadlines_suffice(
  strategy: Strategy,
  times: Times,
  now: Time,
  windows: [Window],
  time: Time,
) {
  require is_consistent(strategy, times, now), lists_windows(strategy, times, now, windows)
  claim if now <= time {
    meets_all_direct_deadlines(strategy, times, time)
      == every window in windows { time <= (window.latest else time) }
  }

  prove every window in windows {
    (if time <= (window.latest else time) {
      meets_direct_deadline(strategy, times, window.event, time)
    })
      and if now <= time and meets_all_direct_deadlines(strategy, times, time) {
        time <= (window.latest else time)
      }
  } by {
    if strategy.links.get(window.event) is some(none) { end_is_right(strategy, times, now, window) }
  }
}

proof fn allowed_means(
  strategy: Strategy,
  times: Times,
  now: Time,
  next: Next,
  event: Event,
  time: Time,
) {
  require is_consistent(strategy, times, now)
  require lists_windows(strategy, times, now, next.actions + next.awaited)
  claim next.allows(event, time)
    == (is_ready(strategy, times, event)
      and is_late_enough(strategy, times, now, event, time)
      and meets_all_direct_deadlines(strategy, times, time))

  direct_deadlines_suffice(strategy, times, now, next.actions + next.awaited, time)
}

proof fn window_is_unique(strategy: Strategy, times: Times, now: Int, one: Window, other: Window) {
  require is_window(strategy, times, now, one), is_window(strategy, times, now, other)
  require one.event == other.event
  claim one == other

  prove is_late_enough(strategy, times, now, one.event, min(one.earliest, other.earliest))

  if strategy.links.get(one.event) is some(none) { return }
  if one.latest is some(latest) {
    prove not meets_direct_deadline(strategy, times, one.event, latest + 1)
  }

  if other.latest is some(latest) {
    prove not meets_direct_deadline(strategy, times, one.event, latest + 1)
  }
}

proof fn windows_are_listed(strategy: Strategy, times: Times, now: Int, next: Next) {
  spec windows = next.actions + next.awaited

  require lists_windows(strategy, times, now, windows)

  claim every window: Window {
    if is_ready(strategy, times, window.event) and is_window(strategy, times, now, window) {
      windows.has(window)
    }
  } by {
    if windows.first_where(listed => listed.event == window.event) is some(found) {
      window_is_unique(strategy, times, now, window, found)
    }
  }
}

// Following what an event waits for leads down the ranks to one that's ready.
proof fn something_is_ready(strategy: Strategy, times: Times, event: Event) {
  require Int(event) < strategy.rules.items.size, not is_done(times, event)
  claim any other: Event { is_ready(strategy, times, other) }
  decreases strategy.rules[event].rank

  own = strategy.rules[event]
  if strategy.links[event] is some(link) and not is_done(times, link.start) {
    something_is_ready(strategy, times, link.start)
  }

  if not any other: Event { is_ready(strategy, times, other) } {
    prove every other, _ in own.delays { is_done(times, other) } by {
      if not is_done(times, other) { something_is_ready(strategy, times, other) }
    }

    prove every end, _ in own.waits {
      strategy.links.get(end) is some(some(link)) and is_done(times, link.start)
    } by {
      if strategy.links[end] is some(link) and not is_done(times, link.start) {
        something_is_ready(strategy, times, link.start)
      }
    }
  }
}

proof fn window_is_not_empty(strategy: Strategy, times: Times, now: Time, window: Window) {
  require is_consistent(strategy, times, now)
  require is_ready(strategy, times, window.event), is_window(strategy, times, now, window)
  claim now <= window.earliest <= (window.latest else window.earliest)

  event = window.event
  if strategy.links[event] is some(link) {
    prove is_late_enough(strategy, times, now, event, reached(times, now, link.start) + link.max)
    prove meets_direct_deadline(strategy, times, event, window.earliest)
  } else {
    end_is_right(strategy, times, now, window)
  }
}

// The window that opens first does so before any closes.
proof fn something_can_happen(strategy: Strategy, times: Times, now: Time, next: Next) {
  require is_consistent(strategy, times, now)
  require lists_windows(strategy, times, now, next.actions + next.awaited)
  claim every window in next.actions + next.awaited {
    now <= window.earliest <= (window.latest else window.earliest)
  }

  claim (every time in times.items { time is not none })
    or any window in next.actions + next.awaited { next.allows(window.event, window.earliest) }

  windows = next.actions + next.awaited
  prove every window in windows {
    now <= window.earliest <= (window.latest else window.earliest)
  } by {
    window_is_not_empty(strategy, times, now, window)
  }

  if times.items.find_where(time => time is none) is some(index) {
    something_is_ready(strategy, times, Event(index))
    prove windows.size > 0
    first = first_to_open(windows)
    prove next.allows(first.event, first.earliest)
  }
}

spec fn first_to_open(windows: [Window]) -> Window {
  require windows.size > 0
  claim any window in windows { window == result }
  claim every window in windows { result.earliest <= window.earliest }

  if windows.size == 1 { return windows[0] }
  rest = first_to_open(windows[1..])
  if rest.earliest < windows[0].earliest { rest } else { windows[0] }
}
