// Why a timetable's arithmetic fits. No bound of the plan is counted twice, either in moving a gap
// or in putting off an event, so no gap exceeds the plan's total, and no time is more than that
// after the present.
part of timetables

// How many of the first links it takes to include this event's.
spec fn links_up_to(links: Links, event: Event) -> Int {
  if links.get(event) is some(some(_)) { Int(event) + 1 } else { 0 }
}

// The gap can only be moved along the first so many links.
spec fn links_left(links: Links, gap: Gap) -> Int {
  max(links_up_to(links, gap.from), links_up_to(links, gap.to))
}

// The gap could be moved along all of the links that are left.
spec fn has_room(links: Links, gap: Gap) -> Bool {
  left = links.items[..links_left(links, gap)].sum(link => longest_of(link))
  Int(gap.from) < links.items.size
    and Int(gap.to) < links.items.size
    and max(size_of(gap.min), size_of(gap.max)) + left <= max_total
}

proof fn sums_grow(links: Links, fewer: Int, count: Int) {
  require 0 <= fewer < count <= links.items.size
  claim links.items[..fewer].sum(link => longest_of(link)) + longest_of(links.items[count - 1])
    <= links.items[..count].sum(link => longest_of(link))
}

proof fn gaps_have_room(rest: Remainder) {
  claim every gap in rest.gaps() { has_room(rest.links, gap) }
}

// The user's event that this one's links lead back to.
spec fn root(links: Links, event: Event) -> Event {
  decreases Int(event)

  if links.get(event) is some(some(link)) and link.start < event {
    root(links, link.start)
  } else {
    event
  }
}

// The longest that the event can come after its root.
spec fn reach(links: Links, event: Event) -> Int {
  claim result >= 0
  decreases Int(event)

  if links.get(event) is some(some(link)) and link.start < event {
    reach(links, link.start) + link.max
  } else {
    0
  }
}

// Moving the gap has only made it ask for longer delays by the reach of its ends.
spec fn comes_from(links: Links, moved: Gap, gap: Gap) -> Bool {
  root(links, moved.from) == root(links, gap.from)
    and root(links, moved.to) == root(links, gap.to)
    and (if moved.min is some(min) {
      min + reach(links, moved.from) <= size_of(gap.min) + reach(links, gap.from)
    })
    and if moved.max is some(max) {
      -max + reach(links, moved.to) <= size_of(gap.max) + reach(links, gap.to)
    }
}

// Each bound belongs to one root, and this counts it if that has a rank from `low` up to `high`.
spec fn share(links: Links, rules: RuleBook, low: Int, high: Int, event: Event, bound: Int) -> Int {
  if rules.get(root(links, event)) is some(own) and low <= own.rank < high { bound } else { 0 }
}

spec fn share_of_links(links: Links, rules: RuleBook, low: Int, high: Int, count: Int) -> Int {
  require 0 <= count <= links.items.size <= 1 << 32
  claim 0 <= result <= links.items[..count].sum(link => longest_of(link))

  if count == 0 { return 0 }
  share_of_links(links, rules, low, high, count - 1)
    + share(links, rules, low, high, Event(count - 1), longest_of(links.items[count - 1]))
}

spec fn share_of_gap(links: Links, rules: RuleBook, low: Int, high: Int, gap: Gap) -> Int {
  share(links, rules, low, high, gap.from, size_of(gap.min))
    + share(links, rules, low, high, gap.to, size_of(gap.max))
}

spec fn share_of_plan(rest: Remainder, rules: RuleBook, low: Int, high: Int) -> Int {
  claim 0 <= result <= max_total

  share_of_links(rest.links, rules, low, high, rest.links.items.size)
    + rest.gaps().sum(gap => share_of_gap(rest.links, rules, low, high, gap))
}

proof fn link_shares_add_up(links: Links, rules: RuleBook, low: Int, high: Int, count: Int) {
  require 0 <= count <= links.items.size <= 1 << 32, 0 <= low <= high
  claim share_of_links(links, rules, 0, low, count) + share_of_links(links, rules, low, high, count)
    == share_of_links(links, rules, 0, high, count)
}

proof fn shares_add_up(rest: Remainder, rules: RuleBook, low: Int, high: Int) {
  require 0 <= low <= high
  claim share_of_plan(rest, rules, 0, low) + share_of_plan(rest, rules, low, high)
    == share_of_plan(rest, rules, 0, high)

  link_shares_add_up(rest.links, rules, low, high, rest.links.items.size)
}

proof fn reach_is_shared(
  links: Links,
  rules: RuleBook,
  low: Int,
  high: Int,
  count: Int,
  event: Event,
) {
  require Int(event) < count <= links.items.size <= 1 << 32
  claim share(links, rules, low, high, event, reach(links, event))
    <= share_of_links(links, rules, low, high, count)
  decreases count

  if Int(event) < count - 1 {
    reach_is_shared(links, rules, low, high, count - 1, event)
  } else if links[event] is some(link) and link.start < event {
    reach_is_shared(links, rules, low, high, count - 1, link.start)
  }
}

// Times from 0 to `last`, by which each event's delays are over.
spec fn is_ceiling(rules: RuleBook, last: Int, ceiling: Outcome) -> Bool {
  every event: Event {
    if rules.get(event) is some(own) {
      0 <= ceiling.time(event) <= last
        and every other, delay in own.delays { ceiling.between(other, event) >= delay }
    }
  }
}

// Each event comes after all the bounds that belong to events of a lower rank.
spec fn ceiling_of(rest: Remainder, rules: RuleBook) -> Outcome {
  claim every event: Event { rest.history.origin + result.time(event) <= max_time }

  Outcome {
    times: rules.items.map(
      own => share_of_plan(rest, rules, 0, own.rank) + share_of_past(rest, rules, own.rank)
    ),
  }
}

// The time that has passed belongs to the first event, and counts if that has a rank below `high`.
spec fn share_of_past(rest: Remainder, rules: RuleBook, high: Int) -> Int {
  claim 0 <= result <= rest.history.now - rest.history.origin

  first = rest.history.first else return 0
  if rules.get(first) is some(own) and own.rank < high {
    rest.history.now - rest.history.origin
  } else {
    0
  }
}

proof fn delay_is_shared(
  rest: Remainder,
  rules: RuleBook,
  moved: Gap,
  other: Event,
  delay: Int,
  high: Int,
) {
  require is_from_plan(rest, moved),
    asks_delay(moved, other, delay),
    rest.links.get(other) is some(none)
  require rules.get(other) is some(own) and own.rank < high
  claim delay <= share_of_plan(rest, rules, rules[other].rank, high)

  if rest.gaps().first_where(gap => comes_from(rest.links, moved, gap)) is some(gap) {
    low = rules[other].rank
    reach_is_shared(rest.links, rules, low, high, rest.links.items.size, gap.from)
    reach_is_shared(rest.links, rules, low, high, rest.links.items.size, gap.to)
  }
}

spec fn is_from_plan(rest: Remainder, moved: Gap) -> Bool {
  has_no_links(rest.links, moved) and any gap in rest.gaps() { comes_from(rest.links, moved, gap) }
}

proof fn total_is_enough(rest: Remainder, no_links: Links, gaps: [Gap], rules: RuleBook) {
  require every moved in gaps { is_from_plan(rest, moved) and covers(rules, moved) }
  require are_checked(no_links, rules), are_delays_asked_after(rest.history, gaps, rules)
  claim is_ceiling(rules, max_time - rest.history.origin, ceiling_of(rest, rules))

  prove every event: Event {
    if rules.get(event) is some(own) {
      every other, delay in own.delays { ceiling_of(rest, rules).between(other, event) >= delay }
    }
  } by {
    prove is_ranked(no_links, rules, event)
    prove every earlier, length in rules[event].delays {
      ceiling_of(rest, rules).between(earlier, event) >= length
    } by {
      prove is_ranked(no_links, rules, earlier)
      shares_add_up(rest, rules, rules[earlier].rank, rules[event].rank)
      if gaps.first_where(gap => asks_delay(gap, earlier, length)) is some(moved) {
        delay_is_shared(rest, rules, moved, earlier, length, rules[event].rank)
      }
    }
  }
}
