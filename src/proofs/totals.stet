// Why a timetable's arithmetic fits. No bound of the plan is counted twice, either in moving a gap
// or in putting off an event, so no gap exceeds the plan's total, and no time needs to be more than
// that after the present.
part of timetables

// How many of the first links it takes to include this event's.
spec fn links_up_to(links: Links, event: Event) -> Int {
  if links.get(event) is some(some(_)) { Int(event) + 1 } else { 0 }
}

// The gap can only be moved along the first so many links.
spec fn links_left(links: Links, gap: Gap) -> Int {
  max(links_up_to(links, gap.from), links_up_to(links, gap.to))
}

// The gap could be moved along all of the links that are left.
spec fn has_room(links: Links, gap: Gap) -> Bool {
  left = links.items[..links_left(links, gap)].sum(link => longest_of(link))
  Int(gap.from) < links.items.size
    and Int(gap.to) < links.items.size
    and max(size_of(gap.min), size_of(gap.max)) + left <= max_total
}

proof fn sums_grow(links: Links, fewer: Int, count: Int) {
  require 0 <= fewer < count <= links.items.size
  claim links.items[..fewer].sum(link => longest_of(link)) + longest_of(links.items[count - 1])
    <= links.items[..count].sum(link => longest_of(link))
}

proof fn gaps_have_room(rest: Remainder) {
  claim every gap in rest.gaps() { has_room(rest.links, gap) }
}

// The user's event that this one's links lead back to.
spec fn root(links: Links, event: Event) -> Event {
  decreases Int(event)

  if links.get(event) is some(some(link)) and link.start < event {
    root(links, link.start)
  } else {
    event
  }
}

// The longest that the event can come after its root.
spec fn reach(links: Links, event: Event) -> Int {
  claim result >= 0
  decreases Int(event)

  if links.get(event) is some(some(link)) and link.start < event {
    reach(links, link.start) + link.max
  } else {
    0
  }
}

// Moving the gap has only made it ask for longer delays by the reach of its ends.
spec fn comes_from(links: Links, moved: Gap, gap: Gap) -> Bool {
  root(links, moved.from) == root(links, gap.from)
    and root(links, moved.to) == root(links, gap.to)
    and (if moved.min is some(min) {
      min + reach(links, moved.from) <= size_of(gap.min) + reach(links, gap.from)
    })
    and if moved.max is some(max) {
      -max + reach(links, moved.to) <= size_of(gap.max) + reach(links, gap.to)
    }
}

// Each bound belongs to one root, and this counts it if that has a time from `low` up to `high`.
spec fn share(links: Links, late: Outcome, low: Int, high: Int, event: Event, bound: Int) -> Int {
  if low <= late.time(root(links, event)) < high { bound } else { 0 }
}

spec fn share_of_links(links: Links, late: Outcome, low: Int, high: Int, count: Int) -> Int {
  require 0 <= count <= links.items.size <= 1 << 32
  claim 0 <= result <= links.items[..count].sum(link => longest_of(link))

  if count == 0 { return 0 }
  share_of_links(links, late, low, high, count - 1)
    + share(links, late, low, high, Event(count - 1), longest_of(links.items[count - 1]))
}

spec fn share_of_gap(links: Links, late: Outcome, low: Int, high: Int, gap: Gap) -> Int {
  share(links, late, low, high, gap.from, size_of(gap.min))
    + share(links, late, low, high, gap.to, size_of(gap.max))
}

spec fn share_of_plan(rest: Remainder, late: Outcome, low: Int, high: Int) -> Int {
  claim 0 <= result <= max_total

  share_of_links(rest.links, late, low, high, rest.links.items.size)
    + rest.gaps().sum(gap => share_of_gap(rest.links, late, low, high, gap))
}

proof fn link_shares_add_up(links: Links, late: Outcome, low: Int, high: Int, count: Int) {
  require 0 <= count <= links.items.size <= 1 << 32, 0 <= low <= high
  claim share_of_links(links, late, 0, low, count) + share_of_links(links, late, low, high, count)
    == share_of_links(links, late, 0, high, count)
}

proof fn shares_add_up(rest: Remainder, late: Outcome, low: Int, high: Int) {
  require 0 <= low <= high
  claim share_of_plan(rest, late, 0, low) + share_of_plan(rest, late, low, high)
    == share_of_plan(rest, late, 0, high)

  link_shares_add_up(rest.links, late, low, high, rest.links.items.size)
}

proof fn reach_is_shared(
  links: Links,
  late: Outcome,
  low: Int,
  high: Int,
  count: Int,
  event: Event,
) {
  require Int(event) < count <= links.items.size <= 1 << 32
  claim share(links, late, low, high, event, reach(links, event))
    <= share_of_links(links, late, low, high, count)
  decreases count

  if Int(event) < count - 1 {
    reach_is_shared(links, late, low, high, count - 1, event)
  } else if links[event] is some(link) and link.start < event {
    reach_is_shared(links, late, low, high, count - 1, link.start)
  }
}

spec fn is_from_plan(rest: Remainder, moved: Gap) -> Bool {
  has_no_links(rest.links, moved) and any gap in rest.gaps() { comes_from(rest.links, moved, gap) }
}

// The gap puts an event off for at least this long after the one that's given.
spec fn asks_delay(gap: Gap, after: Event, delay: Int) -> Bool {
  (gap.from == after and gap.min is some(min) and min >= delay)
    or (gap.to == after and gap.max is some(max) and -max >= delay)
}

proof fn delay_is_shared(rest: Remainder, late: Outcome, moved: Gap, after: Event, delay: Int) {
  spec low = late.time(after)

  require is_from_plan(rest, moved), asks_delay(moved, after, delay)
  require rest.links.get(after) is some(none)

  claim delay <= share_of_plan(rest, late, low, low + 1)

  if rest.gaps().first_where(gap => comes_from(rest.links, moved, gap)) is some(gap) {
    reach_is_shared(rest.links, late, low, low + 1, rest.links.items.size, gap.from)
    reach_is_shared(rest.links, late, low, low + 1, rest.links.items.size, gap.to)
  }
}

// The time on a clock that stops whenever the bounds of all earlier events have been used up.
spec fn squeezed(rest: Remainder, late: Outcome, time: Int) -> Int {
  claim min(time, rest.history.now) <= result
  claim result <= rest.history.now + share_of_plan(rest, late, 0, time)
  decreases max(time, 0)

  now = rest.history.now
  if time <= now { return time }
  min(squeezed(rest, late, time - 1) + 1, now + share_of_plan(rest, late, 0, time))
}

// That clock never goes back, or runs fast.
proof fn squeezing_keeps_order(rest: Remainder, late: Outcome, earlier: Int, later: Int) {
  require earlier <= later
  claim 0 <= squeezed(rest, late, later) - squeezed(rest, late, earlier) <= later - earlier
  decreases later - earlier

  if earlier < later {
    squeezing_keeps_order(rest, late, earlier, later - 1)
    if later > 0 { shares_add_up(rest, late, later - 1, later) }
  }
}

// And it doesn't stop during a delay.
proof fn squeezing_keeps_delay(rest: Remainder, late: Outcome, start: Int, delay: Int) {
  require start >= 0, 0 <= delay <= share_of_plan(rest, late, start, start + 1)
  claim squeezed(rest, late, start + delay) == squeezed(rest, late, start) + delay
  decreases delay

  if delay > 0 {
    squeezing_keeps_delay(rest, late, start, delay - 1)
    shares_add_up(rest, late, start + 1, start + delay)
  }
}

proof fn squeezing_keeps_bound(
  rest: Remainder,
  late: Outcome,
  moved: Gap,
  from: Event,
  to: Event,
  delay: Int,
) {
  spec start = late.time(from)
  spec end = late.time(to)

  require is_from_plan(rest, moved), asks_delay(moved, from, delay), end - start >= delay
  require rest.links.get(from) is some(none), start >= 0

  claim squeezed(rest, late, end) - squeezed(rest, late, start) >= delay

  squeezing_keeps_order(rest, late, start + delay, end)
  if delay > 0 {
    delay_is_shared(rest, late, moved, from, delay)
    squeezing_keeps_delay(rest, late, start, delay)
  } else {
    squeezing_keeps_order(rest, late, start + delay, start)
  }
}

spec fn squeezed_outcome(rest: Remainder, late: Outcome) -> Outcome {
  opaque

  claim every event: Event { result.time(event) == squeezed(rest, late, late.time(event)) }

  Outcome {
    times: range_list(0, 1 << 32).map(index => squeezed(rest, late, late.time(Event(index)))),
  }
}

// What has happened has its time, and the plan's other events are at the present or later.
spec fn starts_from_now(rest: Remainder, outcome: Outcome) -> Bool {
  every event: Event {
    if Int(event) < rest.links.items.size {
      match rest.history.time(event) {
        some(time) => outcome.time(event) == time
        none => outcome.time(event) >= rest.history.now
      }
    }
  }
}

// It keeps the gaps from the present on, though it may go past the end of the clock.
spec fn is_late_solution(rest: Remainder, moved: [Gap], late: Outcome) -> Bool {
  starts_from_now(rest, late) and every gap in moved { late.keeps(gap) }
}

proof fn clock_is_long_enough(rest: Remainder, moved: [Gap]) {
  require every gap in moved { is_from_plan(rest, gap) }
  claim every late: Outcome {
    if is_late_solution(rest, moved, late) {
      is_round_solution(rest.history, rest.links.items.size, 1, moved, squeezed_outcome(rest, late))
    }
  } by {
    prove every gap in moved { squeezed_outcome(rest, late).keeps(gap) } by {
      if gap.from != gap.to {
        if gap.min is some(min) {
          squeezing_keeps_bound(rest, late, gap, gap.from, gap.to, min)
        }

        if gap.max is some(max) {
          squeezing_keeps_bound(rest, late, gap, gap.to, gap.from, -max)
        }
      }
    }
  }
}
