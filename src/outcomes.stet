// The ways that things could go, in terms of what the user stated. Only claims use these.

import ./histories { History }
import ./plans { Event, Gap, Links }

// One way that things could go: the time of every event.
pub spec data Outcome { times: List<Int> }

pub spec fn Outcome.time(self, event: Event) -> Int { @times.get(Int(event)) else 0 }

pub spec fn Outcome.between(self, from: Event, to: Event) -> Int { @time(to) - @time(from) }

pub spec fn Outcome.keeps(self, gap: Gap) -> Bool {
  length = @between(gap.from, gap.to)
  (if gap.min is some(min) { min <= length }) and if gap.max is some(max) { length <= max }
}

pub spec fn Outcome.fits(self, links: Links) -> Bool {
  every end: Event {
    if links.get(end) is some(some(link)) { link.min <= @between(link.start, end) <= link.max }
  }
}

// What has happened has its time, and every other event happens at the present or later.
pub spec fn Outcome.agrees_with(self, history: History) -> Bool {
  every event: Event {
    match history.times.get(event) {
      some(some(time)) => @time(event) == time
      some(none) => @time(event) >= history.now
      none => true
    }
  }
}

pub spec fn Outcome.later_by(self, amount: Int) -> Outcome {
  opaque

  claim every event: Event { result.time(event) == @time(event) + amount }

  Outcome { times: range_list(0, 1 << 32).map(index => @time(Event(index)) + amount) }
}
