// Why constraints that have sound rules can be guaranteed: doing everything as early as the rules
// allow is a policy that guarantees them. So `can_be_guaranteed` doesn't ask too much, as it would
// if it were false of every plan.

import ../guarantees { Policy, Selection }
import ../outcomes { Outcome }
import ../plans { Event, Gap, Link, Links, are_ordered }
import ../rules { RuleBook }
import ../strategies { is_ranked, is_sound }
import ./eager { are_ranked_and_closed, is_eager, keeps_gaps }

// How long the link to each event takes, or 0 if it has none.
pub spec data Durations { lengths: List<Int> }

pub spec fn Durations.to(self, end: Event) -> Int { @lengths.get(Int(end)) else 0 }

spec fn is_choice(link: Link?, length: Int) -> Bool {
  (link?.min else 0) <= length <= (link?.max else 0)
}

pub spec fn Durations.fit(self, links: [Link?]) -> Bool {
  @lengths.size == links.size and every index, link in links { is_choice(link, @lengths[index]) }
}

spec fn extensions(shorter: Durations, link: Link?) -> [Durations] {
  range_list(link?.min else 0, (link?.max else 0) + 1)
    .map(length => Durations { lengths: shorter.lengths + [length] })
}

pub spec fn all_durations(links: [Link?]) -> [Durations] {
  claim every durations in result { durations.fit(links) }
  claim result.size > 0

  last = links.last() else return [Durations { lengths: [] }]
  all_durations(links[..links.size - 1]).flat_map(shorter => extensions(shorter, last))
}

pub proof fn none_are_left_out(links: [Link?], durations: Durations) {
  require durations.fit(links)
  claim all_durations(links).has(durations)

  if links.last() is some(last) {
    shorter = Durations { lengths: durations.lengths[..links.size - 1] }
    none_are_left_out(links[..links.size - 1], shorter)
    prove extensions(shorter, last)[durations.lengths[links.size - 1] - (last?.min else 0)]
      == durations
  }
}

// A plan's rules, and one choice of its durations.
spec data Scenario { links: Links, rules: RuleBook, durations: Durations }

spec fn Scenario.is_valid(self) -> Bool {
  are_ordered(@links) and are_ranked_and_closed(@links, @rules) and @durations.fit(@links.items)
}

// When a wait is over. It doesn't ask when the link ends, since that may have a higher rank.
spec fn Scenario.release(self, outcome: Outcome, end: Event, wait: Int) -> Int {
  some(some(link)) = @links.get(end) else return 0
  outcome.time(link.start) + min(@durations.to(end), wait)
}

// This is when the event happens, given the times of those with a lower rank.
spec fn Scenario.is_due(self, outcome: Outcome, event: Event, time: Int) -> Bool {
  own = @rules.get(event) else return time == 0
  if @links.get(event) is some(some(link)) {
    return time == outcome.time(link.start) + @durations.to(event)
  }

  time >= 0
    and (every other, delay in own.delays { time >= outcome.time(other) + delay })
    and (every end, wait in own.waits { time >= @release(outcome, end, wait) })
    and (time == 0
      or (any other, delay in own.delays { time == outcome.time(other) + delay })
      or any end, wait in own.waits { time == @release(outcome, end, wait) })
}

spec fn Scenario.due_time(self, outcome: Outcome, event: Event) -> Int {
  opaque

  claim @is_due(outcome, event, result)

  own = @rules.get(event) else return 0
  if @links.get(event) is some(some(link)) {
    return outcome.time(link.start) + @durations.to(event)
  }

  var time = 0
  for other, delay in own.delays { time = max(time, outcome.time(other) + delay) }
  for end, wait in own.waits { time = max(time, @release(outcome, end, wait)) }
  time
}

spec fn Scenario.has_rank(self, event: Event, rank: Int) -> Bool {
  @rules.get(event) is some(own) and own.rank == rank
}

// Gives the events of this rank their times.
spec fn Scenario.settle(self, outcome: Outcome, rank: Int) -> Outcome {
  opaque

  require @rules.items.size <= 1 << 32
  claim every event: Event {
    result.time(event)
      == if Int(event) < @rules.items.size { @settled_time(outcome, rank, event) } else { 0 }
  }

  Outcome {
    times: range_list(0, @rules.items.size)
      .map(index => @settled_time(outcome, rank, Event(index))),
  }
}

spec fn Scenario.settled_time(self, outcome: Outcome, rank: Int, event: Event) -> Int {
  if @has_rank(event, rank) { @due_time(outcome, event) } else { outcome.time(event) }
}

// Each event below this rank has its time.
spec fn Scenario.is_settled(self, outcome: Outcome, rank: Int) -> Bool {
  every event: Event {
    outcome.time(event) >= 0
      and if not (@rules.get(event) is some(own) and own.rank >= rank) {
        @is_due(outcome, event, outcome.time(event))
      }
  }
}

proof fn one_more_rank(scenario: Scenario, outcome: Outcome, rank: Int) {
  require scenario.is_valid(), scenario.is_settled(outcome, rank)
  claim scenario.is_settled(scenario.settle(outcome, rank), rank + 1)

  next = scenario.settle(outcome, rank)
  prove every event: Event {
    if scenario.rules.get(event) is some(own) and own.rank <= rank {
      next.time(event) >= 0 and scenario.is_due(next, event, next.time(event))
    }
  } by {
    prove scenario.is_due(outcome, event, next.time(event))
  }
}

spec fn Scenario.outcome_below(self, rank: Int) -> Outcome {
  claim if @is_valid() { @is_settled(result, rank) }

  if rank <= 0 or not @is_valid() { return Outcome { times: [] } }
  proof one_more_rank(self, @outcome_below(rank - 1), rank - 1)
  @settle(@outcome_below(rank - 1), rank - 1)
}

// Every rank is a Size, and so is below this.
const all_ranks = 1 << 57

spec fn Scenario.outcome(self) -> Outcome {
  opaque

  claim if @is_valid() { @is_settled(result, all_ranks) }

  @outcome_below(all_ranks)
}

proof fn outcome_is_eager(scenario: Scenario) {
  require scenario.is_valid()
  claim every end: Event {
    if scenario.links.get(end) is some(some(link)) {
      scenario.outcome().between(link.start, end) == scenario.durations.to(end)
    }
  }

  claim is_eager(scenario.links, scenario.rules, scenario.outcome())
}

// The two only differ in how long the link to this event takes.
spec fn Scenario.differs_at(self, other: Scenario, end: Event) -> Bool {
  @is_valid()
    and other.is_valid()
    and identical(@links, other.links)
    and identical(@rules, other.rules)
    and every event: Event {
      event == end or @durations.to(event) == other.durations.to(event)
    }
}

// A link's duration makes no difference to an event that happens before it could be known, or that
// isn't ranked above its start.
proof fn has_no_foresight(
  first: Scenario,
  second: Scenario,
  end: Event,
  start: Event,
  event: Event,
) {
  require first.differs_at(second, end), Int(event) < first.rules.items.size
  require first.links.get(end) is some(some(link)) and link.start == start
  require first.rules[event].rank <= first.rules[start].rank
    or (first.outcome().time(event) < min(first.outcome().time(end), second.outcome().time(end)))
  claim first.outcome().time(event) == second.outcome().time(event)
  decreases first.rules[event].rank

  (outcome, other, own) = (first.outcome(), second.outcome(), first.rules[event])
  prove is_ranked(first.links, first.rules, event)
  prove first.is_due(outcome, event, outcome.time(event)),
    second.is_due(other, event, other.time(event))
  if first.links[event] is some(link) {
    has_no_foresight(first, second, end, start, link.start)
  } else {
    prove every earlier, _ in own.delays { outcome.time(earlier) == other.time(earlier) } by {
      has_no_foresight(first, second, end, start, earlier)
    }

    prove every awaited, wait in own.waits {
      first.release(outcome, awaited, wait) == second.release(other, awaited, wait)
    } by {
      if first.links[awaited] is some(link) {
        has_no_foresight(first, second, end, start, link.start)
      }
    }
  }
}

proof fn is_a_variation(named: Selection, first: Scenario, second: Scenario, end: Event) {
  require first.differs_at(second, end),
    named.has_links_of(first.links),
    named.link(end) is not none
  claim named.is_variation(first.outcome(), second.outcome(), end, second.durations.to(end))

  (outcome, other) = (first.outcome(), second.outcome())
  fork = min(outcome.time(end), other.time(end))

  // Each outcome has its scenario's durations.
  outcome_is_eager(first)
  outcome_is_eager(second)
  if named.link(end) is some(link) {
    has_no_foresight(first, second, end, link.start, link.start)
    prove every event: Event {
      if min(outcome.time(event), other.time(event)) < fork {
        other.time(event) == outcome.time(event)
      }
    } by {
      if Int(event) < first.rules.items.size {
        if outcome.time(event) < fork {
          has_no_foresight(first, second, end, link.start, event)
        } else {
          has_no_foresight(second, first, end, link.start, event)
        }
      }
    }
  }
}

pub spec fn eager_policy(links: Links, rules: RuleBook) -> Policy {
  claim result.outcomes.size > 0

  Policy {
    outcomes: all_durations(links.items)
      .map(durations => Scenario { links, rules, durations }.outcome()),
  }
}

pub proof fn policy_is_eager(links: Links, rules: RuleBook) {
  require are_ordered(links), are_ranked_and_closed(links, rules)
  claim every index, outcome in eager_policy(links, rules).outcomes {
    is_eager(links, rules, outcome)
  } by {
    outcome_is_eager(Scenario { links, rules, durations: all_durations(links.items)[index] })
  }
}

proof fn nature_is_free(named: Selection, scenario: Scenario) {
  spec policy = eager_policy(scenario.links, scenario.rules)

  require scenario.is_valid(), named.has_links_of(scenario.links)

  claim named.leaves_nature_free(policy, scenario.outcome())

  prove every end: Event {
    every duration: Int {
      if named.link(end) is some(link) and link.min <= duration <= link.max {
        named.can_vary(policy, scenario.outcome(), end, duration)
      }
    }
  } by {
    durations = Durations { lengths: scenario.durations.lengths.with_item_at(Int(end), duration) }
    other = Scenario { ..scenario, durations }
    none_are_left_out(scenario.links.items, durations)
    is_a_variation(named, scenario, other, end)
  }
}

pub proof fn rules_guarantee(named: Selection, links: Links, gaps: [Gap], rules: RuleBook) {
  require are_ordered(links), is_sound(links, gaps, rules), named.is_part_of(links, gaps)
  claim named.is_guaranteed_by(eager_policy(links, rules)) and named.can_be_guaranteed()

  policy = eager_policy(links, rules)
  prove every index, outcome in policy.outcomes {
    named.is_met_by(outcome) and named.leaves_nature_free(policy, outcome)
  } by {
    scenario = Scenario { links, rules, durations: all_durations(links.items)[index] }
    outcome_is_eager(scenario)
    keeps_gaps(links, gaps, rules, outcome)
    nature_is_free(named, scenario)
  }
}

pub spec fn later_by(policy: Policy, amount: Int) -> Policy {
  Policy { outcomes: policy.outcomes.map(outcome => outcome.later_by(amount)) }
}

// Constraints only compare times, so a policy can start at any time.
pub proof fn may_start_later(named: Selection, policy: Policy, amount: Int) {
  spec later = later_by(policy, amount)

  require named.is_guaranteed_by(policy)

  claim named.is_guaranteed_by(later)

  prove every index, moved in later.outcomes {
    named.is_met_by(moved) and named.leaves_nature_free(later, moved)
  } by {
    outcome = policy.outcomes[index]
    prove named.is_met_by(outcome) and named.leaves_nature_free(policy, outcome)
  }
}
