// Why pins can stand for a history. Whatever agrees with the history keeps its pins. And if all is
// done as early as pinned rules allow, the first event is at 0, so adding its real time to every
// event gives back the history.
part of pins

spec fn is_pin_of(history: History, event: Event, gap: Gap) -> Bool {
  history.first == gap.from and gap.to == event and match history.times.get(event) {
    some(some(time)) => gap.min == time - history.origin and gap.max == time - history.origin
    some(none) => gap.min == history.now - history.origin and gap.max is none
    none => false
  }
}

spec fn are_pins_of(history: History, pins: [Gap]) -> Bool {
  pins.size == history.times.items.size
    and every index, gap in pins { is_pin_of(history, Event(index), gap) }
}

// If the first event had to wait for anything, so would every event, as none comes before it. But
// nothing holds back an event of the lowest rank.
proof fn first_is_free(
  history: History,
  links: Links,
  rules: RuleBook,
  first: Event,
  event: Event,
) {
  require are_pinned(history, links, rules), history.first == first, Int(event) < rules.items.size
  claim every other: Event {
    not rules[first].delays.has(other) and not rules[first].waits.has(other)
  }

  decreases rules[event].rank

  own = rules[event]
  prove is_ranked(links, rules, event),
    is_ranked(links, rules, first),
    is_closed(links, rules, first)
  if links[event] is some(link) {
    first_is_free(history, links, rules, first, link.start)
  } else if own.delays.entry_list().first() is some(delay) {
    first_is_free(history, links, rules, first, delay.key)
  } else if own.waits.entry_list().first() is some(wait) and links[wait.key] is some(link) {
    first_is_free(history, links, rules, first, link.start)
  } else if event != first {
    // This event waits for nothing, yet its pin would pass on to it all that the first waited for.
    prove every other: Event { not rules[first].delays.has(other) }

    // That goes for a wait as well as for a delay.
    prove every end: Event { not rules[first].waits.has(end) } by {
      if rules[first].waits.get(end) is some(length) and links[end] is some(awaited) {
        prove is_ranked(links, rules, awaited.start), ensures_wait(links, rules, event, end, length)
      }
    }
  }
}

pub proof fn eager_agrees(history: History, links: Links, rules: RuleBook, outcome: Outcome) {
  require are_pinned(history, links, rules), is_eager(links, rules, outcome)
  claim outcome.later_by(history.origin).agrees_with(history)

  if history.first is some(first) {
    first_is_free(history, links, rules, first, first)
    prove every event: Event {
      if history.times.get(event) is some(found) {
        outcome.time(event) + history.origin >= (found else history.now)
          and if found is some(time) { outcome.time(event) + history.origin <= time }
      }
    } by {
      eager.keeps_bound(
        links,
        rules,
        outcome,
        event,
        first,
        history.origin - (history.time(event) else history.now),
      )
      if history.time(event) is some(at) {
        eager.keeps_bound(links, rules, outcome, first, event, at - history.origin)
      }
    }
  }
}

// An event that has happened had sat out all of its wait for one that hasn't.
pub proof fn wait_is_over(
  history: History,
  links: Links,
  rules: RuleBook,
  outcome: Outcome,
  event: Event,
  end: Event,
) {
  require are_pinned(history, links, rules), is_eager(links, rules, outcome)
  require history.time(event) is not none, history.time(end) is none, rules[event].waits.has(end)
  claim links.get(end) is some(some(link))
    and outcome.between(link.start, event) >= rules[event].waits[end]

  prove is_ranked(links, rules, event), is_closed(links, rules, event)

  if history.first is some(first)
      and links[end] is some(link)
      and history.time(event) is some(time) {
    first_is_free(history, links, rules, first, first)
    eager_agrees(history, links, rules, outcome)
    (wait, limit) = (rules[event].waits[end], rules[event].deadlines[first])
    eager.keeps_bound(links, rules, outcome, first, link.start, limit - wait)
  }
}

proof fn rules_are_pinned(
  history: History,
  links: Links,
  gaps: [Gap],
  pins: [Gap],
  all: [Gap],
  rules: RuleBook,
) {
  require can_pin(history, links, gaps),
    are_pins_of(history, pins),
    all == gaps + pins,
    is_sound(links, all, rules)
  claim is_sound(links, gaps, rules)
  claim are_pinned(history, links, rules)

  // Each pin is a gap that the rules cover.
  prove every event: Event {
    if Int(event) < pins.size {
      covers(links, rules, pins[Int(event)]) and is_pin_of(history, event, pins[Int(event)])
    }
  }
}

proof fn pinned_rules_guarantee(history: History, links: Links, gaps: [Gap], rules: RuleBook) {
  require are_ordered(links), is_sound(links, gaps, rules), are_pinned(history, links, rules)
  claim is_possible_after(history, links, gaps)

  prove every named: Selection {
    if named.is_part_of(links, gaps) { named.can_be_guaranteed_after(history) }
  } by {
    prompt = policies.eager_policy(links, rules)
    policies.policy_is_eager(links, rules)
    policies.rules_guarantee(named, links, gaps, rules)
    policies.may_start_later(named, prompt, history.origin)
    later = policies.later_by(prompt, history.origin)
    prove every index, outcome in later.outcomes { outcome.agrees_with(history) } by {
      eager_agrees(history, links, rules, prompt.outcomes[index])
    }
  }
}

// A policy that agrees with the history guarantees the pins along with the other constraints.
proof fn pins_are_given(history: History, pins: [Gap], pinned: Selection, named: Selection) {
  require are_pins_of(history, pins),
    identical(pinned.links, named.links),
    pinned.gaps == named.gaps + pins
  require every constraint: Constraint {
    named.constraints.has(constraint)
      == (pinned.constraints.has(constraint)
        and not (constraint is :gap(id) and Int(id) >= named.gaps.size))
  }

  claim if named.can_be_guaranteed_after(history) { pinned.can_be_guaranteed() }

  prove every end: Event { named.link(end) == pinned.link(end) }

  // An outcome that agrees with the history keeps each pin.
  prove every policy: Policy {
    if named.is_guaranteed_by(policy)
        and (every outcome in policy.outcomes { outcome.agrees_with(history) }) {
      pinned.is_guaranteed_by(policy)
    }
  } by {
    prove every outcome in policy.outcomes { pinned.is_met_by(outcome) }
  }
}
