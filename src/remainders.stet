// What's left of a plan after a history.

import ./histories { History, HistoryError, has_just, is_fault, is_faultless }
import ./pins { can_pin }
import ./plans { Event, Gap, Link, Links, Plan, is_well_formed, max_total, size_of }

// Each event and constraint has the id that it has in the plan.
pub type Remainder {
  pub readonly links: Links,
  // These are borrowed from the plan, since a copy could be much of what `check` needs in memory.
  pub readonly stated_gaps: [Gap],
  pub readonly history: History,
}
  claim is_well_formed(@links, @stated_gaps)
  claim can_pin(@history, @links, @stated_gaps)
  claim @links.items.sum(link => longest_of(link))
      + @stated_gaps.sum(gap => size_of(gap.min) + size_of(gap.max))
    <= max_total

pub spec fn longest_of(link: Link?) -> Int { link?.max else 0 }

pub fn Remainder.whole(plan: Plan) -> Remainder {
  claim identical(result.links, plan.links) and result.gaps() == plan.gaps
  claim result.history.times.items.size == 0 and result.history.now == 0

  Remainder { links: plan.links, stated_gaps: plan.gaps, history: History.blank() }
}

pub fn Remainder.of(plan: Plan, now: Int, entries: [(Event, Int)]) -> Remainder fails HistoryError {
  claim never panics except [require_ids_for_pins]
  claim terminates
  claim if fails error { is_fault(plan, now, entries, error) }
  claim if succeeds { is_faultless(plan, now, entries) }
  claim if succeeds {
    result.history.now == now and has_just(plan, result.history.times, entries)
  }

  claim if succeeds { result.is_left_of(plan) }

  history = History.of(plan, now, entries)
  require_ids_for_pins(plan)
  links = List.filled_by(plan.names.size, index => link_left(plan, history, Event(index)))
  Remainder { links: Links { items: links }, stated_gaps: plan.gaps, history }
}

// It has the plan's links that haven't ended, with the durations that they can still take, and the
// plan's gaps, which are waived if both of their events have happened.
pub spec fn Remainder.is_left_of(self, plan: Plan) -> Bool {
  @history.suits(plan)
    and @links.items.size == plan.links.items.size
    and (every end: Event {
      if plan.links.get(end) is some(stated) { @is_link_left(end, stated, @links[end]) }
    })
    and @gaps().size == plan.gaps.size
    and every index, gap in plan.gaps {
      is_past = @history.times.get(gap.from) is some(some(_))
        and @history.times.get(gap.to) is some(some(_))
      @gaps()[index] == if is_past { Gap { ..gap, min: none, max: none } } else { gap }
    }
}

spec fn Remainder.is_link_left(self, end: Event, stated: Link?, left: Link?) -> Bool {
  link = stated else return left is none
  if @history.times.get(end) is some(some(_)) { return left is none }
  elapsed = if @history.times.get(link.start) is some(some(started)) {
    @history.now - started
  } else {
    0
  }

  left is some(found)
    and found.start == link.start
    and found.min == max(link.min, elapsed)
    and found.max == link.max
}

fn require_ids_for_pins(plan: Plan) {
  if plan.gaps.size + plan.names.size > 1 << 32 {
    panic("the plan has more than 2^32 events and gaps")
  }
}

// A link that has ended is no longer uncertain, and one that's under way can't end before now.
fn link_left(plan: Plan, history: History, end: Event) -> Link? {
  link = try plan.links[end]
  if history.time(end) is not none { return none }
  started = history.time(link.start) else return link
  Link { ..link, min: max(link.min, history.now - started) }
}

// A gap no longer binds once both of its events have happened.
pub fn Remainder.gap_left(self, gap: Gap) -> Gap {
  if @history.between(gap.from, gap.to) is none { gap } else { Gap { ..gap, min: none, max: none } }
}

pub fn Remainder.gaps(self) -> List<Gap> { @stated_gaps.map(gap => @gap_left(gap)) }
