// Why the search finds the earliest times. An event is only put off as far as every solution has
// it, and the search only stops when no push is left unmet.
part of earliest

spec fn Network.has(self, event: Event) -> Bool { Int(event) < @ranges.items.size }

spec fn Network.lists(self, push: Push) -> Bool {
  @pushes.get(push.from) is some(pushes) and pushes.has(push)
}

spec fn Network.is_valid(self) -> Bool {
  @pushes.items.size == @ranges.items.size <= 1 << 32 and every index, pushes in @pushes.items {
    every push in pushes { Int(push.from) == index and @has(push.to) }
  }
}

spec fn Network.is_met_by(self, outcome: Outcome) -> Bool {
  every pushes in @pushes.items {
    every push in pushes { outcome.between(push.from, push.to) >= push.length }
  }
}

spec fn Network.is_solved_by(self, outcome: Outcome) -> Bool {
  is_within(@ranges, outcome) and @is_met_by(outcome)
}

spec fn Network.has_no_solution(self) -> Bool {
  every outcome: Outcome { not @is_solved_by(outcome) }
}

// The times are within their ranges, and no solution has any event sooner.
spec fn Network.is_floor(self, times: SideTable<Event, Time>) -> Bool {
  times.items.size == @ranges.items.size
    and is_within(@ranges, outcome_of(times))
    and every outcome: Outcome {
      if @is_solved_by(outcome) { is_no_later(times, outcome) }
    }
}

// Every solution puts `other` off from these times by at least as much as it does `event`.
spec fn Network.drags(self, times: SideTable<Event, Time>, event: Event, other: Event) -> Bool {
  @has(other) and every outcome: Outcome {
    if @is_met_by(outcome) {
      outcome.between(event, other) >= outcome_of(times).between(event, other)
    }
  }
}

spec fn Search.is_of(self, network: Network) -> Bool {
  network.is_valid()
    and network.is_floor(@times)
    and @statuses.items.size == network.ranges.items.size
    and (every event in @queue.items() { network.has(event) })
    and every index, status in @statuses.items {
      status.applied <= network.pushes.items[index].size
    }
}

// How much further the events could be put off.
spec fn Search.room(self) -> Int {
  claim result >= 0

  @times.items.sum(time => max_time - time)
}

spec fn Search.applied(self) -> Int { @statuses.items.sum(status => status.applied) }

// How many more pushes could be applied without putting anything off.
spec fn Search.unapplied(self) -> Int {
  claim result >= 0

  @statuses.items.sum(status => (1 << 56) - status.applied)
}
