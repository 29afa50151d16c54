// Finds the last time at which actions can happen. An event that has yet to happen is due by some
// time itself, and so the deadlines and the links that are counted from it bind already. Delays and
// waits needn't be followed, since sound rules have them over by each deadline.
part of runs

// No chain of a plan's bounds leads further than this from a time that can be recorded.
const max_end = max_time + max_total

// A deadline, or the longest that a link can take: `to` is at most `length` after `from`.
data Limit { from: Event, to: Event, length: Span }

// Each is listed under the event that it's from.
type Limits = Map<Event, List<Limit>>

data Due { event: Event, time: Int }

// Each of these events that anything limits has its last time in the result. This is Dijkstra's
// search, from the events that have happened.
fn latest_times(strategy: Strategy, times: Times, events: [Event]) -> Map<Event, Int> {
  proved require times.items.size == strategy.rules.items.size
  proved require every event in events { Int(event) < times.items.size }
  claim never panics
  claim terminates
  claim every event in events { is_latest(strategy, times, event, result.get(event)) }

  limits = limits_behind(strategy, times, events)
  var latest = Map<Event, Int>(), queue = Heap<Due>()
  for event, _ in limits {
    invariant are_due(strategy, times, limits, latest) and are_queued(latest, queue.items())
    invariant every other: Event {
      latest.has(other) == (limits.has(other) and not _rest.has(other) and is_done(times, other))
        and if latest.get(other) is some(time) {
          time == reached(times, 0, other) and queue.items().has(Due { event: other, time })
        }
    }

    time = times[event] else continue
    proof done_is_due(strategy, times, event)
    latest[event] = time
    queue.push(Due { event, time }, is_sooner)
  }

  while queue.pop(is_sooner) is some(due) {
    invariant are_due(strategy, times, limits, latest) and are_queued(latest, queue.items())
    invariant has_history(times, limits, latest) and are_passed_on(limits, latest, queue.items())
    decreases slack_of(latest) + queue.size

    if latest[due.event] < due.time { continue }
    spec work = slack_of(latest) + queue.size
    for done, limit in limits[due.event] {
      invariant are_due(strategy, times, limits, latest) and are_queued(latest, queue.items())
      invariant has_history(times, limits, latest)
      invariant are_passed_on(limits, latest, queue.items() + [due])
      invariant every earlier in limits[due.event][..done] {
        is_passed_on(latest, earlier, due.time)
      }

      invariant slack_of(latest) + queue.size <= work

      if limit.length > max_end - due.time { continue }
      time = due.time + limit.length
      if latest.get(limit.to) is some(known) and known <= time { continue }
      proof limit_makes_due(strategy, times, limit, due.time)
      latest[limit.to] = time
      queue.push(Due { event: limit.to, time }, is_sooner)
    }
  }

  proof nothing_is_due_sooner(strategy, times, limits, latest)
  latest
}

fn is_sooner(a: Due, b: Due) -> Bool { a.time < b.time }

// Follows limits back from these events to those that have happened. That's usually a small part of
// a large plan.
fn limits_behind(strategy: Strategy, times: Times, events: [Event]) -> Limits {
  proved require times.items.size == strategy.rules.items.size
  proved require every event in events { Int(event) < times.items.size }
  claim never panics
  claim terminates
  claim every event in events { result.has(event) }
  claim are_limits(strategy, times, result) and are_followed(strategy, times, result, [])

  var limits = Limits(), pending = copy events
  for done, event in events {
    invariant every other: Event { limits.has(other) == events[..done].has(other) }
    invariant every _, listed in limits { listed.size == 0 }

    limits[event] = []
  }

  while pending.pop() is some(event) {
    invariant every other in events { limits.has(other) }
    invariant every other in pending { limits.has(other) }
    invariant are_limits(strategy, times, limits) and are_followed(strategy, times, limits, pending)
    decreases (1 << 32) - limits.size + pending.size

    if times[event] is not none { continue }
    own = limits_on(strategy, event)
    spec work = pending.size - limits.size
    for done, limit in own {
      invariant every other in events { limits.has(other) }
      invariant limits.has(event) and every other in pending { limits.has(other) }
      invariant are_limits(strategy, times, limits)
      invariant are_followed(strategy, times, limits, pending + [event])
      invariant every earlier in own[..done] { lists(limits, earlier) }
      invariant pending.size - limits.size == work

      if not limits.has(limit.from) { pending.push(limit.from) }
      limits.get_or_insert(limit.from, []).push(limit)
    }
  }

  limits
}

fn limits_on(strategy: Strategy, event: Event) -> List<Limit> {
  proved require Int(event) < strategy.rules.items.size
  claim never panics
  claim every limit: Limit {
    result.has(limit) == (limit.to == event and is_limit(strategy, limit))
  }

  var limits = List<Limit>()
  for from, length in strategy.rules[event].deadlines {
    limits.push(Limit { from, to: event, length })
  }

  if strategy.links[event] is some(link) {
    limits.push(Limit { from: link.start, to: event, length: link.max })
  }

  limits
}
