// Why the search finds the first time by which each event is due. An event is due by a time if a
// chain of limits leads to it from one that has happened.
part of runs

spec fn is_limit(strategy: Strategy, limit: Limit) -> Bool {
  (strategy.rules.get(limit.to) is some(own) and own.deadlines.get(limit.from) == limit.length)
    or (strategy.links.get(limit.to) is some(some(link))
      and link.start == limit.from
      and link.max == limit.length)
}

// How many limits a chain may have.
spec data Hops { count: Int }

spec fn is_due_within(
  strategy: Strategy,
  times: Times,
  event: Event,
  time: Int,
  hops: Int,
) -> Bool {
  decreases max(hops, 0)

  if times.get(event) is some(some(happened)) { return happened <= time }
  hops > 0 and any limit: Limit {
    limit.to == event
      and is_limit(strategy, limit)
      and is_due_within(strategy, times, limit.from, time - limit.length, hops - 1)
  }
}

spec fn is_due_by(strategy: Strategy, times: Times, event: Event, time: Int) -> Bool {
  any hops: Hops {
    hops.count >= 0 and is_due_within(strategy, times, event, time, hops.count)
  }
}

// It's the first time by which the event is due.
spec fn is_latest(strategy: Strategy, times: Times, event: Event, latest: Int?) -> Bool {
  (if latest is some(time) { time <= max_end and is_due_by(strategy, times, event, time) })
    and every time: Int {
      if time <= max_end and is_due_by(strategy, times, event, time) {
        latest is some(found) and found <= time
      }
    }
}

spec fn lists(limits: Limits, limit: Limit) -> Bool {
  limits.get(limit.from) is some(listed) and listed.has(limit)
}

// Each is a true limit, on a listed event that hasn't happened.
spec fn are_limits(strategy: Strategy, times: Times, limits: Limits) -> Bool {
  every from, listed in limits {
    Int(from) < times.items.size and every limit in listed {
      limit.from == from
        and limit.length >= 0
        and is_limit(strategy, limit)
        and limits.has(limit.to)
        and not is_done(times, limit.to)
    }
  }
}

// Each limit on a listed event that hasn't happened is listed too, unless that event is pending.
spec fn are_followed(strategy: Strategy, times: Times, limits: Limits, pending: [Event]) -> Bool {
  every limit: Limit {
    if is_limit(strategy, limit) and limits.has(limit.to) and not is_done(times, limit.to) {
      pending.has(limit.to) or lists(limits, limit)
    }
  }
}

spec fn are_due(strategy: Strategy, times: Times, limits: Limits, latest: Map<Event, Int>) -> Bool {
  every event, time in latest {
    limits.has(event) and 0 <= time <= max_end and is_due_by(strategy, times, event, time)
  }
}

spec fn are_queued(latest: Map<Event, Int>, queue: [Due]) -> Bool {
  every due in queue { latest.get(due.event) is some(time) and time <= due.time }
}

spec fn has_history(times: Times, limits: Limits, latest: Map<Event, Int>) -> Bool {
  every event: Event {
    if limits.has(event) and times.get(event) is some(some(time)) { latest.get(event) == time }
  }
}

spec fn is_passed_on(latest: Map<Event, Int>, limit: Limit, time: Int) -> Bool {
  time + limit.length > max_end
    or (latest.get(limit.to) is some(found) and found <= time + limit.length)
}

// Each time has been passed on along its event's limits, unless it's still in the queue.
spec fn are_passed_on(limits: Limits, latest: Map<Event, Int>, queue: [Due]) -> Bool {
  every limit: Limit {
    if lists(limits, limit) and latest.get(limit.from) is some(time) {
      queue.has(Due { event: limit.from, time }) or is_passed_on(latest, limit, time)
    }
  }
}

// How much sooner the times could get. One that's missing counts as later than any Int.
spec fn slack_of(latest: Map<Event, Int>) -> Int {
  claim result >= 0

  ((1 << 32) - latest.size) * (1 << 64) + latest.values().sum(time => time + (1 << 63))
}

proof fn is_due_by_hops(strategy: Strategy, times: Times, event: Event, time: Int, hops: Hops) {
  require hops.count >= 0, is_due_within(strategy, times, event, time, hops.count)
  claim is_due_by(strategy, times, event, time)
}

proof fn done_is_due(strategy: Strategy, times: Times, event: Event) {
  require is_done(times, event)
  claim is_due_by(strategy, times, event, reached(times, 0, event))
}

proof fn limit_makes_due(strategy: Strategy, times: Times, limit: Limit, time: Int) {
  require is_limit(strategy, limit), not is_done(times, limit.to)
  require is_due_by(strategy, times, limit.from, time)
  claim is_due_by(strategy, times, limit.to, time + limit.length)

  prove every hops: Hops {
    if hops.count >= 0 and is_due_within(strategy, times, limit.from, time, hops.count) {
      is_due_by(strategy, times, limit.to, time + limit.length)
    }
  } by {
    is_due_by_hops(strategy, times, limit.to, time + limit.length, Hops { count: hops.count + 1 })
  }
}

proof fn limit_is_in_range(strategy: Strategy, limit: Limit) {
  require is_limit(strategy, limit)
  claim limit.length >= 0
  claim Int(limit.from) < strategy.rules.items.size and Int(limit.to) < strategy.rules.items.size
}

spec fn is_settled(
  strategy: Strategy,
  times: Times,
  limits: Limits,
  latest: Map<Event, Int>,
) -> Bool {
  are_followed(strategy, times, limits, [])
    and has_history(times, limits, latest)
    and are_passed_on(limits, latest, [])
}

proof fn chain_is_found(
  strategy: Strategy,
  times: Times,
  limits: Limits,
  latest: Map<Event, Int>,
  event: Event,
  time: Int,
  hops: Int,
) {
  require is_settled(strategy, times, limits, latest), limits.has(event)
  require time <= max_end, is_due_within(strategy, times, event, time, hops)
  claim latest.get(event) is some(found) and found <= time
  decreases max(hops, 0)

  if not is_done(times, event) {
    prove every limit: Limit {
      if limit.to == event
          and is_limit(strategy, limit)
          and is_due_within(strategy, times, limit.from, time - limit.length, hops - 1) {
        latest.get(event) is some(found) and found <= time
      }
    } by {
      chain_is_found(strategy, times, limits, latest, limit.from, time - limit.length, hops - 1)
    }
  }
}

proof fn nothing_is_due_sooner(
  strategy: Strategy,
  times: Times,
  limits: Limits,
  latest: Map<Event, Int>,
) {
  require is_settled(strategy, times, limits, latest), are_due(strategy, times, limits, latest)
  claim every event: Event {
    if limits.has(event) { is_latest(strategy, times, event, latest.get(event)) }
  } by {
    prove every time: Int {
      every hops: Hops {
        if time <= max_end and is_due_within(strategy, times, event, time, hops.count) {
          latest.get(event) is some(found) and found <= time
        }
      }
    } by {
      chain_is_found(strategy, times, limits, latest, event, time, hops.count)
    }
  }
}
