// Why doing each of the user's events as early as sound rules allow keeps every gap.

import ../outcomes { Outcome }
import ../plans { Event, Gap, Links }
import ../rules { RuleBook }
import ../strategies {
  covers, ensures, ensures_wait, has_rule, is_closed, is_held_back_by, is_ranked, is_sound, trails,
}

// When a wait for this uncertain event is over.
pub spec fn release(links: Links, outcome: Outcome, end: Event, wait: Int) -> Int {
  some(some(link)) = links.get(end) else return 0
  min(outcome.time(end), outcome.time(link.start) + wait)
}

// The event's delays and waits are over by the time that it happens.
pub spec fn has_waited(links: Links, rules: RuleBook, outcome: Outcome, event: Event) -> Bool {
  own = rules.get(event) else return true
  (every other, delay in own.delays { outcome.between(other, event) >= delay })
    and every end, wait in own.waits { outcome.time(event) >= release(links, outcome, end, wait) }
}

// That's true of each event below this rank.
spec fn have_waited(links: Links, rules: RuleBook, outcome: Outcome, rank: Int) -> Bool {
  every event: Event {
    if rules.get(event) is some(own) and own.rank < rank {
      has_waited(links, rules, outcome, event)
    }
  }
}

// The event happens at 0, or just as one of its delays or waits is over.
pub spec fn is_prompt(links: Links, rules: RuleBook, outcome: Outcome, event: Event) -> Bool {
  own = rules.get(event) else return true
  outcome.time(event) == 0
    or (any other, delay in own.delays { outcome.between(other, event) == delay })
    or any end, wait in own.waits { outcome.time(event) == release(links, outcome, end, wait) }
}

pub spec fn is_eager(links: Links, rules: RuleBook, outcome: Outcome) -> Bool {
  outcome.fits(links) and every event: Event {
    outcome.time(event) >= 0
      and if links.get(event) is some(none) {
        has_waited(links, rules, outcome, event) and is_prompt(links, rules, outcome, event)
      }
  }
}

// The part of `is_sound` that doesn't depend on the gaps.
pub spec fn are_ranked_and_closed(links: Links, rules: RuleBook) -> Bool {
  links.items.size == rules.items.size and every event: Event {
    if Int(event) < rules.items.size {
      is_ranked(links, rules, event) and is_closed(links, rules, event)
    }
  }
}

// An event meets a deadline, since whatever holds it back has that deadline too, or else holds back
// the event that it's counted from.
proof fn meets_deadline(
  links: Links,
  rules: RuleBook,
  outcome: Outcome,
  from: Event,
  event: Event,
  limit: Int,
) {
  require are_ranked_and_closed(links, rules),
    is_eager(links, rules, outcome),
    Int(from) < rules.items.size,
    Int(event) < rules.items.size
  require have_waited(links, rules, outcome, rules[from].rank + 1)
  require -(1 << 62) <= limit <= 1 << 62, ensures(links, rules, from, event, limit)
  claim outcome.between(from, event) <= limit
  decreases (rules[event].rank, rules[from].rank)

  prove is_ranked(links, rules, event) and is_closed(links, rules, event)
  prove is_ranked(links, rules, from) and has_waited(links, rules, outcome, from)

  own = rules[event]
  if not has_rule(rules, from, event, limit) {
    prove every earlier: Event {
      if is_held_back_by(links, rules, from, earlier) and ensures(links, rules, earlier, event, 0) {
        outcome.between(from, event) <= 0
      }
    } by {
      meets_deadline(links, rules, outcome, earlier, event, 0)
    }
  } else if own.deadlines.get(from) is some(deadline) {
    if links[event] is some(link) {
      if ensures(links, rules, from, link.start, deadline - link.max) {
        meets_deadline(links, rules, outcome, from, link.start, deadline - link.max)
      }
    } else {
      prove every other, delay in own.delays {
        outcome.between(from, other) <= deadline - delay
      } by {
        meets_deadline(links, rules, outcome, from, other, deadline - delay)
      }

      prove every end, wait in own.waits {
        release(links, outcome, end, wait) <= outcome.time(from) + deadline
      } by {
        prove ensures_wait(links, rules, from, end, wait - deadline)
        if links[end] is some(link) and ensures(links, rules, from, link.start, deadline - wait) {
          meets_deadline(links, rules, outcome, from, link.start, deadline - wait)
        }
      }
    }
  }
}

// An uncertain event has waited too, since its link's start has waited for it.
proof fn waits_long_enough(links: Links, rules: RuleBook, outcome: Outcome, event: Event) {
  require are_ranked_and_closed(links, rules),
    is_eager(links, rules, outcome),
    Int(event) < rules.items.size
  claim has_waited(links, rules, outcome, event)
  decreases rules[event].rank

  own = rules[event]
  if links[event] is some(link) {
    prove every other: Event {
      if rules.get(other) is some(lower) and lower.rank < own.rank {
        has_waited(links, rules, outcome, other)
      }
    } by {
      waits_long_enough(links, rules, outcome, other)
    }

    prove every other, delay in own.delays { outcome.between(other, event) >= delay } by {
      meets_deadline(links, rules, outcome, link.start, other, link.min - delay)
    }

    prove every end, wait in own.waits {
      outcome.time(event) >= release(links, outcome, end, wait)
    } by {
      if links[end] is some(awaited)
          and ensures(links, rules, link.start, awaited.start, link.min - wait) {
        meets_deadline(links, rules, outcome, link.start, awaited.start, link.min - wait)
      }
    }
  }
}

pub proof fn keeps_bound(
  links: Links,
  rules: RuleBook,
  outcome: Outcome,
  from: Event,
  to: Event,
  limit: Int,
) {
  require are_ranked_and_closed(links, rules), is_eager(links, rules, outcome)
  require Int(from) < rules.items.size, Int(to) < rules.items.size
  require -(1 << 62) <= limit <= 1 << 62, ensures(links, rules, from, to, limit)
  claim outcome.between(from, to) <= limit

  prove every event: Event {
    if Int(event) < rules.items.size { has_waited(links, rules, outcome, event) }
  } by {
    waits_long_enough(links, rules, outcome, event)
  }

  meets_deadline(links, rules, outcome, from, to, limit)
}

pub proof fn keeps_gaps(links: Links, gaps: [Gap], rules: RuleBook, outcome: Outcome) {
  require is_sound(links, gaps, rules), is_eager(links, rules, outcome)
  claim every gap in gaps { outcome.keeps(gap) } by {
    if gap.max is some(max) { keeps_bound(links, rules, outcome, gap.from, gap.to, max) }

    // A minimum is a deadline the other way.
    if gap.min is some(min) { keeps_bound(links, rules, outcome, gap.to, gap.from, -min) }
  }
}
