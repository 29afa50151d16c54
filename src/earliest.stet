// Finds the earliest times that keep some gaps, if nothing is uncertain. Each event starts at its
// soonest, and is put off whenever a gap needs that. This is Bellman and Ford's method, with the
// subtree disassembly of Tarjan, "Shortest Paths" (1981).

part proofs/earliest

import ./outcomes { Outcome }
import ./plans { Event, Gap, Span }
import ./times { Time, max_time }

// The times that an event may have, with both ends included.
pub data Range { soonest: Time, last: Time } where soonest <= last

pub type Ranges = SideTable<Event, Range>

pub spec fn is_solution(ranges: Ranges, gaps: [Gap], outcome: Outcome) -> Bool {
  is_within(ranges, outcome) and every gap in gaps { outcome.keeps(gap) }
}

pub spec fn is_within(ranges: Ranges, outcome: Outcome) -> Bool {
  ranges.items.size <= 1 << 32 and every index, range in ranges.items {
    range.soonest <= outcome.time(Event(index)) <= range.last
  }
}

pub spec fn outcome_of(times: SideTable<Event, Time>) -> Outcome { Outcome { times: times.items } }

// No event is later than it is in the outcome.
pub spec fn is_no_later(times: SideTable<Event, Time>, outcome: Outcome) -> Bool {
  every event: Event {
    if times.get(event) is some(time) { time <= outcome.time(event) }
  }
}

// One bound of a gap: `to` is at least `length` after `from`.
data Push { from: Event, to: Event, length: Span }

// `pushes` lists each under the event that it's from.
data Network { ranges: Ranges, pushes: SideTable<Event, List<Push>> }

data Status {
  // How many of the event's pushes have been applied from its present time.
  applied: Size = 0,
  is_queued: Bool = true,
  // It's sure to be put off again, so applying its pushes now would be wasted.
  is_stale: Bool = false,
}

data Search {
  times: SideTable<Event, Time>,
  statuses: SideTable<Event, Status>,
  queue: Deque<Event>,
}

// An event with more pushes than this goes to the back of the queue for the rest. Otherwise a long
// chain of events that each put it off would have them all applied again each time.
const pushes_per_turn = 16

type NoSolution {}

// Returns none if no times within the ranges keep the gaps. For n events and m gaps, this takes
// n + m memory, and time of about that order on most plans.
pub fn earliest_times(take ranges: Ranges, gaps: [Gap]) -> SideTable<Event, Time>? {
  proved require ranges.items.size <= 1 << 32
  proved require every gap in gaps {
    Int(gap.from) < ranges.items.size and Int(gap.to) < ranges.items.size
  }

  claim never panics
  claim terminates
  claim if result is some(times) {
    times.items.size == old ranges.items.size and is_solution(old ranges, gaps, outcome_of(times))
  }

  claim every outcome: Outcome {
    if is_solution(old ranges, gaps, outcome) {
      result is some(times) and is_no_later(times, outcome)
    }
  }

  solve(Network.of(ranges, gaps)) catch _ { none }
}

fn Network.of(take ranges: Ranges, gaps: [Gap]) -> Network {
  proved require ranges.items.size <= 1 << 32
  proved require every gap in gaps {
    Int(gap.from) < ranges.items.size and Int(gap.to) < ranges.items.size
  }

  claim never panics
  claim result.is_valid() and identical(result.ranges, old ranges)
  claim every outcome: Outcome {
    result.is_met_by(outcome) == gaps.all(gap => outcome.keeps(gap))
  }

  var network = Network { pushes: SideTable.filled(ranges.items, []), ranges }
  for done, Gap { from, to, min, max } in gaps {
    invariant every outcome: Outcome {
      network.is_met_by(outcome) == gaps[..done].all(gap => outcome.keeps(gap))
    }

    if min is some(length) { network.add(Push { from, to, length }) }
    if max is some(length) { network.add(Push { from: to, to: from, length: -length }) }
  }

  network
}

fn Network.add(edit self, push: Push) {
  proved require @is_valid() and @has(push.from) and @has(push.to)
  claim never panics
  claim @is_valid() and identical(@ranges, old @ranges)
  claim every other: Push { @lists(other) == (other == push or (old self).lists(other)) }

  @pushes[push.from].push(push)
}

fn solve(network: Network) -> SideTable<Event, Time> fails NoSolution {
  proved require network.is_valid()
  claim never panics
  claim terminates
  claim if fails { network.has_no_solution() }
  claim if succeeds {
    network.is_floor(result) and network.is_met_by(outcome_of(result))
  }

  ranges = network.ranges.items
  var search = Search {
    times: SideTable.filled_by(ranges, range => range.soonest),
    statuses: SideTable.filled(ranges, Status {}),
    queue: Deque.of(List.filled_by(ranges.size, index => Event(index))),
  }

  loop {
    decreases search.room()

    search.empty_queue(network)

    // No event is ever left stale, so this finds nothing. But that isn't proved.
    push = network.unmet(search.times) else return search.times
    search.apply(network, push)
  }
}

fn Network.unmet(self, times: SideTable<Event, Time>) -> Push? {
  proved require @is_valid() and times.items.size == @ranges.items.size
  claim never panics
  claim match result {
    some(push) => @lists(push) and times[push.to] < times[push.from] + push.length
    none => @is_met_by(outcome_of(times))
  }

  for pushes in @pushes.items {
    for push in pushes {
      if times[push.to] < times[push.from] + push.length { return push }
    }
  }

  none
}

fn Search.empty_queue(edit self, network: Network) fails NoSolution {
  proved require @is_of(network)
  claim never panics
  claim terminates
  claim if fails { network.has_no_solution() }
  claim if succeeds { @is_of(network) and @room() <= (old self).room() }

  while @queue.pop_front() is some(event) {
    invariant @is_of(network) and @room() <= (old self).room()
    decreases (@room(), @unapplied() + @queue.size)

    edit status = @statuses[event]
    status.is_queued = false
    if status.is_stale { continue }
    (pushes, first) = (network.pushes[event], status.applied)
    end = min(first + pushes_per_turn, pushes.size)
    status.applied = end
    if end < pushes.size { @enqueue(event) }

    spec before = self
    for push in pushes[first..end] {
      invariant @is_of(network) and (identical(self, before) or @room() < before.room())

      if @times[push.to] < @times[push.from] + push.length { @apply(network, push) }
    }
  }
}

fn Search.enqueue(edit self, event: Event) {
  if @statuses[event].is_queued { return }
  @statuses[event].is_queued = true
  @queue.push_back(event)
}

// Puts an event off as far as a push that it doesn't meet asks.
fn Search.apply(edit self, network: Network, push: Push) fails NoSolution {
  proved require @is_of(network) and network.lists(push)
  proved require @times[push.to] < @times[push.from] + push.length
  claim never panics
  claim terminates
  claim if fails { network.has_no_solution() }
  claim if succeeds { @is_of(network) and @room() < (old self).room() }

  time = @times[push.from] + push.length
  if time > network.ranges[push.to].last { fail NoSolution {} }
  @mark_stale(network, push)
  @times[push.to] = time
  @statuses[push.to].is_stale = false
  @enqueue(push.to)
}

// Marks the event that `cause` puts off, and all that will have to move with it since no push on
// the way has any slack. If that includes the event that `cause` is from, they'd go round for ever.
fn Search.mark_stale(edit self, network: Network, cause: Push) fails NoSolution {
  proved require @is_of(network) and network.lists(cause)
  proved require @times[cause.to] < @times[cause.from] + cause.length
  claim never panics
  claim terminates
  claim if fails { network.has_no_solution() }
  claim @is_of(network) and identical(@times, old @times)

  var pending: List<Event> = [cause.to]
  while pending.pop() is some(event) {
    invariant @is_of(network) and identical(@times, old @times)
    invariant every other in pending { network.drags(@times, cause.to, other) }
    decreases @applied() + pending.size

    if event == cause.from { fail NoSolution {} }
    @statuses[event].is_stale = true
    applied = replace(edit @statuses[event].applied, 0)
    spec waiting = pending.size
    for done, push in network.pushes[event][..applied] {
      invariant pending.size <= waiting + done

      prove network.lists(push)
      if @times[push.to] == @times[event] + push.length { pending.push(push.to) }
    }
  }
}
