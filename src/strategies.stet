// Rules that are sound. What that means knows nothing of how they were derived, and is all that the
// proofs about a run rely on.

import ./plans { Event, Gap, Link, Links, are_ordered }
import ./rules { RuleBook }

// Rules for what's left of a plan have its history built in, so they only suit the run that's
// carried on from that.
pub type Scope = whole_plan | rest_of_plan

// How to carry out a plan, whatever its durations turn out to be.
pub type Strategy {
  pub readonly links: Links,
  pub readonly gaps: List<Gap>,
  pub readonly rules: RuleBook,
  pub readonly scope: Scope,
}
  claim are_ordered(@links) and is_sound(@links, @gaps, @rules)

// It isn't a method, so that users of the package can't give a strategy another scope.
pub fn strategy_of(scope: Scope, links: Links, gaps: [Gap], take rules: RuleBook) -> Strategy {
  proved require are_ordered(links) and is_sound(links, gaps, rules)
  claim result.scope == scope and result.links == links and result.gaps == gaps

  Strategy { links, gaps, rules, scope }
}

// Following the rules is sure to keep the gaps.
pub spec fn is_sound(links: Links, gaps: [Gap], rules: RuleBook) -> Bool {
  size = links.items.size
  rules.items.size == size <= 1 << 32
    and (every index in 0..size { is_ranked(links, rules, Event(index)) })
    and (every index in 0..size { is_closed(links, rules, Event(index)) })
    and gaps.all(gap => covers(links, rules, gap))
}

// The event's rules name events of the plan, and all that it waits for has a lower rank.
pub spec fn is_ranked(links: Links, rules: RuleBook, event: Event) -> Bool {
  own = rules[event]
  (every other, limit in own.deadlines { limit >= 0 and Int(other) < rules.items.size })
    and (every other, delay in own.delays { delay > 0 and is_below(rules, other, own.rank) })
    and (every end, wait in own.waits {
      links.get(end) is some(some(link))
        and 0 < wait <= link.max
        and is_below(rules, link.start, own.rank)
    })
    and if links[event] is some(link) { is_below(rules, link.start, own.rank) } else { true }
}

pub spec fn is_below(rules: RuleBook, event: Event, rank: Size) -> Bool {
  Int(event) < rules.items.size and rules[event].rank < rank
}

pub spec fn is_closed(links: Links, rules: RuleBook, event: Event) -> Bool {
  is_free_by_deadlines(links, rules, event)
    and if links[event] is some(link) { suits_nature(links, rules, event, link) } else { true }
}

// The event's delays and waits are over by each of its deadlines.
pub spec fn is_free_by_deadlines(links: Links, rules: RuleBook, event: Event) -> Bool {
  own = rules[event]
  (every other, delay in own.delays {
    every from, limit in own.deadlines { ensures(links, rules, from, other, limit - delay) }
  })
    and every end, wait in own.waits {
      every from, limit in own.deadlines { ensures_wait(links, rules, from, end, wait - limit) }
    }
}

// An uncertain event's delays and waits are over by the soonest that it can happen, and it meets
// its deadlines even if it takes as long as it can.
pub spec fn suits_nature(links: Links, rules: RuleBook, event: Event, link: Link) -> Bool {
  own = rules[event]
  (every other, delay in own.delays { ensures(links, rules, link.start, other, link.min - delay) })
    and (every end, wait in own.waits {
      ensures_wait(links, rules, link.start, end, wait - link.min)
    })
    and every from, limit in own.deadlines {
      ensures_wait(links, rules, from, event, link.max - limit)
    }
}

pub spec fn covers(links: Links, rules: RuleBook, gap: Gap) -> Bool {
  Int(gap.from) < rules.items.size
    and Int(gap.to) < rules.items.size
    and (if gap.max is some(max) { ensures(links, rules, gap.from, gap.to, max) } else { true })
    and if gap.min is some(min) { ensures(links, rules, gap.to, gap.from, -min) } else { true }
}

// The rules ensure that `to` is at most `limit` after `from`.
pub spec fn ensures(links: Links, rules: RuleBook, from: Event, to: Event, limit: Int) -> Bool {
  has_rule(rules, from, to, limit) or (limit >= 0 and trails(links, rules, from, to))
}

// A single rule ensures it.
pub spec fn has_rule(rules: RuleBook, from: Event, to: Event, limit: Int) -> Bool {
  (from == to and limit >= 0)
    or (rules[to].deadlines.get(from) is some(deadline) and deadline <= limit)
    or (rules[from].delays.get(to) is some(delay) and -delay <= limit)
}

// `from` can't happen until `to` has, or until an event that's no earlier than `to` has.
pub spec fn trails(links: Links, rules: RuleBook, from: Event, to: Event) -> Bool {
  decreases rules.get(from)?.rank else 0

  size = rules.items.size
  Int(to) < size <= 1 << 32 and any index in 0..size {
    earlier = Event(index)
    is_held_back_by(links, rules, from, earlier)
      and (has_rule(rules, earlier, to, 0) or trails(links, rules, earlier, to))
  }
}

// The event's link starts at `earlier`, or else it's an action with a delay or a wait from that.
pub spec fn is_held_back_by(links: Links, rules: RuleBook, event: Event, earlier: Event) -> Bool {
  own = rules.get(event) else return false
  is_below(rules, earlier, own.rank)
    and if links.get(event) is some(some(link)) {
      link.start == earlier
    } else {
      own.delays.has(earlier)
        or any end, _ in own.waits { links.get(end) is some(some(link)) and link.start == earlier }
    }
}

// The rules ensure that `from` waits for `end`, or until `wait` after the start of its link.
pub spec fn ensures_wait(
  links: Links,
  rules: RuleBook,
  from: Event,
  end: Event,
  wait: Int,
) -> Bool {
  from == end
    or (links[end] is some(link) and ensures(links, rules, from, link.start, -wait))
    or (rules[from].waits.get(end) is some(stated) and stated >= wait)
}
