// Why the time by which an action is due is the right end for its window. No run does it later, and
// with every event as late as it's due, all the gaps are kept.
part of runs

proof fn more_is_enough(
  strategy: Strategy,
  times: Times,
  event: Event,
  time: Int,
  hops: Int,
  later: Int,
  more: Int,
) {
  require is_due_within(strategy, times, event, time, hops), time <= later, hops <= more
  claim is_due_within(strategy, times, event, later, more)
  decreases max(hops, 0)

  if not is_done(times, event) {
    prove every limit: Limit {
      if is_due_within(strategy, times, limit.from, time - limit.length, hops - 1) {
        is_due_within(strategy, times, limit.from, later - limit.length, more - 1)
      }
    } by {
      more_is_enough(
        strategy,
        times,
        limit.from,
        time - limit.length,
        hops - 1,
        later - limit.length,
        more - 1,
      )
    }
  }
}

spec fn goes_on(strategy: Strategy, times: Times, later: Times, now: Int) -> Bool {
  is_consistent(strategy, later, now) and every event: Event {
    if is_done(times, event) { later.get(event) == times.get(event) }
  }
}

proof fn chain_is_kept(
  strategy: Strategy,
  times: Times,
  later: Times,
  now: Int,
  event: Event,
  time: Int,
  hops: Int,
) {
  require goes_on(strategy, times, later, now), is_due_within(strategy, times, event, time, hops)
  claim reached(later, now, event) <= time
  decreases max(hops, 0)

  if not is_done(times, event) {
    prove every limit: Limit {
      if limit.to == event
          and is_limit(strategy, limit)
          and is_due_within(strategy, times, limit.from, time - limit.length, hops - 1) {
        reached(later, now, event) <= time
      }
    } by {
      chain_is_kept(strategy, times, later, now, limit.from, time - limit.length, hops - 1)
    }
  }
}

// However a run goes on, it doesn't get past the time by which an event is due without that event.
proof fn due_is_kept(
  strategy: Strategy,
  times: Times,
  later: Times,
  now: Int,
  event: Event,
  time: Int,
) {
  require goes_on(strategy, times, later, now), is_due_by(strategy, times, event, time)
  claim reached(later, now, event) <= time

  prove every hops: Hops {
    if is_due_within(strategy, times, event, time, hops.count) {
      reached(later, now, event) <= time
    }
  } by {
    chain_is_kept(strategy, times, later, now, event, time, hops.count)
  }
}

// The link to `end` has ended, or else its start is due this long before the time.
spec fn is_start_due(
  strategy: Strategy,
  times: Times,
  end: Event,
  wait: Int,
  time: Int,
  hops: Int,
) -> Bool {
  strategy.links.get(end) is some(some(link))
    and (is_done(times, end) or is_due_within(strategy, times, link.start, time - wait, hops))
}

// What holds the event back is due in time for it, even if each link takes its longest.
spec fn is_way_clear(strategy: Strategy, times: Times, event: Event, time: Int, hops: Int) -> Bool {
  own = strategy.rules.get(event) else return false
  (every other, delay in own.delays { is_due_within(strategy, times, other, time - delay, hops) })
    and (every end, wait in own.waits { is_start_due(strategy, times, end, wait, time, hops) })
    and if strategy.links.get(event) is some(some(link)) {
      is_start_due(strategy, times, event, link.max, time, hops)
    }
}

// The next four go back along a chain together. Sound rules say of the event that a limit is from
// whatever holds back the one that it's on.
proof fn way_is_clear(
  strategy: Strategy,
  times: Times,
  now: Int,
  event: Event,
  time: Int,
  hops: Int,
) {
  require is_consistent(strategy, times, now), is_due_within(strategy, times, event, time, hops)
  require hops >= 0
  claim is_way_clear(strategy, times, event, time, hops)
  decreases (hops, 0, 0)

  if is_done(times, event) { return }

  prove every limit: Limit {
    if limit.to == event
        and is_limit(strategy, limit)
        and is_due_within(strategy, times, limit.from, time - limit.length, hops - 1) {
      is_way_clear(strategy, times, event, time, hops)
    }
  } by {
    event_has_sound_rules(strategy, event)
    own = strategy.rules[event]
    (from, due) = (limit.from, time - limit.length)
    prove every other, delay in own.delays {
      is_due_within(strategy, times, other, time - delay, hops)
    } by {
      bound_is_due(strategy, times, now, from, due, hops - 1, other, limit.length - delay)
    }

    prove every end, wait in own.waits { is_start_due(strategy, times, end, wait, time, hops) } by {
      wait_is_due(strategy, times, now, from, due, hops - 1, end, wait - limit.length)
    }

    if strategy.links[event] is some(link) {
      if own.deadlines.get(from) == limit.length {
        wait_is_due(strategy, times, now, from, due, hops - 1, event, link.max - limit.length)
      } else {
        more_is_enough(strategy, times, from, due, hops - 1, due, hops)
      }
    }
  }
}

proof fn earlier_is_due(
  strategy: Strategy,
  times: Times,
  now: Int,
  event: Event,
  time: Int,
  hops: Int,
  earlier: Event,
) {
  require is_consistent(strategy, times, now), is_due_within(strategy, times, event, time, hops)
  require hops >= 0, is_held_back_by(strategy.links, strategy.rules, event, earlier)
  claim is_due_within(strategy, times, earlier, time, hops)
  decreases (hops, 1, 0)

  chain_is_kept(strategy, times, times, now, event, time, hops)
  if is_done(times, earlier) { return }

  way_is_clear(strategy, times, now, event, time, hops)
  own = strategy.rules[event]
  if strategy.links[event] is some(link) {
    more_is_enough(strategy, times, earlier, time - link.max, hops, time, hops)
  } else if own.delays.get(earlier) is some(delay) {
    more_is_enough(strategy, times, earlier, time - delay, hops, time, hops)
  } else {
    prove every end, wait in own.waits {
      if strategy.links.get(end) is some(some(link)) and link.start == earlier {
        is_due_within(strategy, times, earlier, time, hops)
      }
    } by {
      more_is_enough(strategy, times, earlier, time - wait, hops, time, hops)
    }
  }
}

// The rules ensure this bound, or one that's at least as tight.
proof fn bound_is_due(
  strategy: Strategy,
  times: Times,
  now: Int,
  from: Event,
  time: Int,
  hops: Int,
  to: Event,
  limit: Int,
) {
  require is_consistent(strategy, times, now), is_due_within(strategy, times, from, time, hops)
  require hops >= 0, Int(from) < times.items.size, Int(to) < times.items.size
  require ensures(strategy.links, strategy.rules, from, to, limit)
  claim is_due_within(strategy, times, to, time + limit, hops + 1)
  decreases (hops, 2, strategy.rules[from].rank)

  if from == to and limit >= 0 {
    more_is_enough(strategy, times, to, time, hops, time + limit, hops + 1)
  } else if strategy.rules[to].deadlines.get(from) is some(length) and length <= limit {
    deadline = Limit { from, to, length }
    limit_is_in_range(strategy, deadline)
    chain_is_kept(strategy, times, times, now, from, time, hops)
    prove obeys(strategy, times, now, to)
    prove is_due_within(strategy, times, deadline.to, time + deadline.length, hops + 1)
    more_is_enough(strategy, times, to, time + length, hops + 1, time + limit, hops + 1)
  } else if strategy.rules[from].delays.get(to) is some(delay) and -delay <= limit {
    way_is_clear(strategy, times, now, from, time, hops)
    more_is_enough(strategy, times, to, time - delay, hops, time + limit, hops + 1)
  } else {
    prove every earlier: Event {
      if is_held_back_by(strategy.links, strategy.rules, from, earlier)
          and ensures(strategy.links, strategy.rules, earlier, to, 0) {
        is_due_within(strategy, times, to, time, hops + 1)
      }
    } by {
      earlier_is_due(strategy, times, now, from, time, hops, earlier)
      bound_is_due(strategy, times, now, earlier, time, hops, to, 0)
    }

    more_is_enough(strategy, times, to, time, hops + 1, time + limit, hops + 1)
  }
}

proof fn wait_is_due(
  strategy: Strategy,
  times: Times,
  now: Int,
  from: Event,
  time: Int,
  hops: Int,
  end: Event,
  wait: Int,
) {
  require is_consistent(strategy, times, now), is_due_within(strategy, times, from, time, hops)
  require hops >= 0, Int(from) < times.items.size
  require strategy.links.get(end) is some(some(link)) and wait <= link.max
  require ensures_wait(strategy.links, strategy.rules, from, end, wait)
  claim is_start_due(strategy, times, end, wait, time, hops + 1)
  decreases (hops, 3, 0)

  way_is_clear(strategy, times, now, from, time, hops)
  if strategy.links[end] is some(link) and not is_done(times, end) {
    if ensures(strategy.links, strategy.rules, from, link.start, -wait) {
      bound_is_due(strategy, times, now, from, time, hops, link.start, -wait)
    } else {
      longer = if from == end { link.max } else { strategy.rules[from].waits[end] }
      more_is_enough(strategy, times, link.start, time - longer, hops, time - wait, hops + 1)
    }
  }
}

// An action's window isn't empty, and ends by its direct deadline, but not before some event's has
// come.
proof fn end_is_right(strategy: Strategy, times: Times, now: Time, window: Window) {
  spec event = window.event

  require is_consistent(strategy, times, now), strategy.links.get(event) is some(none)
  require is_ready(strategy, times, event), is_window(strategy, times, now, window)

  claim window.earliest <= (window.latest else window.earliest)
  claim every time: Int {
    if time <= (window.latest else time) { meets_direct_deadline(strategy, times, event, time) }
  }

  claim every time: Time {
    if now <= time and meets_all_direct_deadlines(strategy, times, time) {
      time <= (window.latest else time)
    }
  } by {
    time_may_pass(strategy, times, now, time)
    if window.latest is some(latest) { due_is_kept(strategy, times, times, time, event, latest) }
  }

  prove every from, length in strategy.rules[event].deadlines {
    if is_done(times, from) {
      window.latest is some(latest) and latest <= reached(times, 0, from) + length
    }
  } by {
    limit_makes_due(strategy, times, Limit { from, to: event, length }, reached(times, 0, from))
  }

  if window.latest is some(latest) {
    due_is_kept(strategy, times, times, now, event, latest)
    prove every hops: Hops {
      if hops.count >= 0 and is_due_within(strategy, times, event, latest, hops.count) {
        is_late_enough(strategy, times, now, event, latest)
      }
    } by {
      way_is_clear(strategy, times, now, event, latest, hops.count)
    }
  }
}

// The first time by which the event is due, or else `last`.
spec fn due_time(strategy: Strategy, times: Times, event: Event, last: Int) -> Int {
  claim result <= last and (result == last or is_due_by(strategy, times, event, result))
  claim result <= 0 or not is_due_by(strategy, times, event, result - 1)
  decreases max(last, 0)

  if last <= 0 or not is_due_by(strategy, times, event, last - 1) { return last }
  due_time(strategy, times, event, last - 1)
}

// Each event happens when it's due, or else when it does in `far`.
spec fn put_off(strategy: Strategy, times: Times, far: Outcome) -> Outcome {
  opaque

  claim every event: Event {
    result.time(event) == due_time(strategy, times, event, far.time(event))
  }

  Outcome {
    times: range_list(0, 1 << 32)
      .map(index => due_time(strategy, times, Event(index), far.time(Event(index)))),
  }
}

proof fn put_off_is_by_then(
  strategy: Strategy,
  times: Times,
  now: Time,
  far: Outcome,
  event: Event,
  time: Int,
  hops: Int,
) {
  require is_consistent(strategy, times, now), hops >= 0
  require is_due_within(strategy, times, event, time, hops)
  claim put_off(strategy, times, far).time(event) <= time

  chain_is_kept(strategy, times, times, now, event, time, hops)
  before = put_off(strategy, times, far).time(event) - 1
  if time <= before {
    more_is_enough(strategy, times, event, time, hops, before, hops)
  }
}

proof fn put_off_keeps_bound(
  strategy: Strategy,
  times: Times,
  now: Time,
  far: Outcome,
  from: Event,
  to: Event,
  limit: Int,
) {
  require is_consistent(strategy, times, now), far.between(from, to) <= limit
  require Int(from) < times.items.size, Int(to) < times.items.size
  require ensures(strategy.links, strategy.rules, from, to, limit)
  claim put_off(strategy, times, far).between(from, to) <= limit

  time = put_off(strategy, times, far).time(from)
  prove every hops: Hops {
    if hops.count >= 0 and is_due_within(strategy, times, from, time, hops.count) {
      put_off(strategy, times, far).time(to) <= time + limit
    }
  } by {
    bound_is_due(strategy, times, now, from, time, hops.count, to, limit)
    put_off_is_by_then(strategy, times, now, far, to, time + limit, hops.count + 1)
  }
}

proof fn put_off_keeps_link(strategy: Strategy, times: Times, now: Time, far: Outcome, end: Event) {
  spec late = put_off(strategy, times, far)

  require is_consistent(strategy, times, now), far.fits(strategy.links), not is_done(times, end)

  claim if strategy.links.get(end) is some(some(link)) {
    link.min <= late.between(link.start, end) <= link.max
  }

  if strategy.links.get(end) is some(some(link)) {
    outcome = put_off(strategy, times, far)
    (started, ended) = (outcome.time(link.start), outcome.time(end))
    prove every hops: Hops {
      if hops.count >= 0 and is_due_within(strategy, times, link.start, started, hops.count) {
        ended <= started + link.max
      }
    } by {
      longest = Limit { from: link.start, to: end, length: link.max }
      put_off_is_by_then(strategy, times, now, far, end, started + longest.length, hops.count + 1)
    }

    prove every hops: Hops {
      if hops.count >= 0 and is_due_within(strategy, times, end, ended, hops.count) {
        started <= ended - link.max
      }
    } by {
      way_is_clear(strategy, times, now, end, ended, hops.count)
      put_off_is_by_then(strategy, times, now, far, link.start, ended - link.max, hops.count)
    }
  }
}

// An outcome that keeps the gaps, and is wholly after any window's end.
spec fn is_far(strategy: Strategy, far: Outcome) -> Bool {
  far.fits(strategy.links)
    and (every gap in strategy.gaps { far.keeps(gap) })
    and every event: Event { far.time(event) >= max_end }
}

spec fn far_outcome(strategy: Strategy) -> Outcome {
  opaque

  claim is_far(strategy, result)

  prompt = policies.eager_policy(strategy.links, strategy.rules).outcomes[0]
  proof policies.policy_is_eager(strategy.links, strategy.rules)
  proof eager.keeps_gaps(strategy.links, strategy.gaps, strategy.rules, prompt)
  prompt.later_by(max_end)
}

proof fn put_off_could_happen(run: Run, far: Outcome) {
  require is_far(run.strategy, far)
  claim run.could_lead_to(put_off(run.strategy, run.times, far))

  (strategy, times, now) = (run.strategy, run.times, run.now)
  late = put_off(strategy, times, far)
  prove every gap in strategy.gaps { late.keeps(gap) } by {
    if gap.max is some(max) {
      put_off_keeps_bound(strategy, times, now, far, gap.from, gap.to, max)
    }

    if gap.min is some(min) {
      put_off_keeps_bound(strategy, times, now, far, gap.to, gap.from, -min)
    }
  }

  prove every event: Event {
    late.time(event) >= reached(times, now, event)
      and if is_done(times, event) { late.time(event) <= reached(times, now, event) }
  } by {
    if is_due_by(strategy, times, event, late.time(event)) {
      due_is_kept(strategy, times, times, now, event, late.time(event))
    }
  }

  prove every end: Event {
    if not is_done(times, end) and strategy.links.get(end) is some(some(link)) {
      link.min <= late.between(link.start, end) <= link.max
    }
  } by {
    put_off_keeps_link(strategy, times, now, far, end)
  }
}

proof fn end_is_reached_and_kept(run: Run, window: Window) {
  require is_latest(run.strategy, run.times, window.event, window.latest)
  claim run.could_last(window) by { put_off_could_happen(run, far_outcome(run.strategy)) }

  claim run.is_never_outlasted(window) by {
    prove every later: Run {
      if later.continues(run) and window.latest is some(latest) {
        reached(later.times, later.now, window.event) <= latest
      }
    } by {
      due_is_kept(
        run.strategy,
        run.times,
        later.times,
        later.now,
        window.event,
        window.latest else 0,
      )
    }
  }
}
