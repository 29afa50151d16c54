// What the user states: events, the gaps permitted between them, and the links whose length is out
// of their hands.

// The most that the sizes of all of a plan's bounds may add up to. Any chain of them can then be
// added to a time without leaving 64 bits.
pub const max_total = 1 << 61

pub type Event = index of Plan.names
pub type GapId = index of Plan.gaps

pub type Span = Int where -max_total <= it <= max_total

// `to` happens from `min` to `max` after `from`. A bound that's none doesn't apply.
pub data Gap { from: Event, to: Event, min: Span?, max: Span? }

pub fn Gap.allows(self, length: Int) -> Bool { (@min else length) <= length <= (@max else length) }

// An uncertain event happens by itself, from `min` to `max` after `start`.
pub data Link { start: Event, min: Span, max: Span } where 0 <= min <= max

// The link that leads to each event, or none if the user decides when it happens.
pub type Links = SideTable<Event, Link?>

// One thing that the user stated. A link is known by the uncertain event that it leads to.
pub type Constraint = gap(GapId) | link(Event)

pub type PlanError = unknown_event | invalid_duration | too_long | unknown_constraint

PlanError is Shown {
  fn text(self) -> Text {
    match self {
      :unknown_event => "the event isn't in this plan"
      :invalid_duration => "an uncertain duration needs 0 <= min <= max"
      :too_long => "the plan's bounds add up to more than 2^61"
      :unknown_constraint => "the constraint isn't in this plan"
    }
  }
}

pub type Plan {
  pub readonly names: List<Text>,
  pub readonly links: Links,
  pub readonly gaps: List<Gap>,
  total: Span,
}
  claim @links.items.size == @names.size
  claim is_well_formed(@links, @gaps)
  claim @total
    == @links.items.sum(link => link_total(link))
      + @gaps.sum(gap => size_of(gap.min) + size_of(gap.max))

pub spec fn link_total(link: Link?) -> Int {
  if link is some(Link { min, max, .. }) { min + max } else { 0 }
}

pub spec fn size_of(bound: Int?) -> Int { max(bound else 0, -(bound else 0)) }

// Each constraint has an id, and only names events that exist.
pub spec fn is_well_formed(links: Links, gaps: [Gap]) -> Bool {
  size = links.items.size
  are_ordered(links)
    and gaps.size <= 1 << 32
    and every gap in gaps { Int(gap.from) < size and Int(gap.to) < size }
}

// Each position is an Event, and each link's start was added before its end.
pub spec fn are_ordered(links: Links) -> Bool {
  links.items.size <= 1 << 32 and every end: Event {
    if links.get(end) is some(some(link)) { link.start < end }
  }
}

pub fn Plan.new() -> Plan {
  claim result.names.size == 0 and result.gaps.size == 0

  Plan { names: [], links: SideTable.new(), gaps: [], total: 0 }
}

// Adds an event whose time the user decides. Its name is only used in descriptions.
pub fn Plan.add_event(edit self, name: Str) -> Event {
  claim never panics except [Plan.next_event]
  claim Int(result) == old @names.size and @has_added_name(old self, name)
  claim @links.items == old @links.items + [none] and @gaps == old @gaps

  event = @next_event()
  @names.push(name)
  @links.push(none)
  event
}

// Adds an event that happens by itself, from `min` to `max` after `start`, which may be uncertain
// too.
pub fn Plan.add_uncertain(edit self, name: Str, start: Event, min: Int, max: Int) -> Event
    fails PlanError {
  claim never panics except [Plan.next_event]
  claim succeeds
    == (Int(start) < old @names.size and 0 <= min <= max and old @total + min + max <= 1 << 61)
  claim if fails { identical(self, old self) }
  claim if succeeds {
    Int(result) == old @names.size
      and @has_added_name(old self, name)
      and @links.items == old @links.items + [some(Link { start, min, max })]
      and @gaps == old @gaps
  }

  if not @has(start) { fail :unknown_event }
  if not 0 <= min <= max { fail :invalid_duration }
  event = @next_event()
  @total = total_with(@total, min, max)
  @names.push(name)
  @links.push(Link { start, min, max })
  event
}

pub spec fn Plan.has_added_name(self, before: Plan, name: Str) -> Bool {
  @names.last() is some(last) and last == name and @names[..@names.size - 1] == before.names
}

// Requires `to` to happen from `min` to `max` after `from`. Either bound may be negative or left
// out.
pub fn Plan.add_gap(
  edit self,
  from: Event,
  to: Event,
  min: Int? = none,
  max: Int? = none,
) -> ignorable GapId fails PlanError {
  claim never panics except [Plan.next_gap]
  claim succeeds
    == (Int(from) < old @names.size
      and Int(to) < old @names.size
      and old @total + size_of(min) + size_of(max) <= 1 << 61)
  claim if fails { identical(self, old self) }
  claim if succeeds {
    Int(result) == old @gaps.size
      and @gaps == old @gaps + [Gap { from, to, min, max }]
      and @links == old @links
      and @names == old @names
  }

  if not @has(from) or not @has(to) { fail :unknown_event }
  id = @next_gap()
  @total = total_with(@total, min else 0, max else 0)
  @gaps.push(Gap { from, to, min, max })
  id
}

// Replaces both bounds of a link or a gap. A link needs both, and a gap with neither is waived.
pub fn Plan.set_bounds(edit self, constraint: Constraint, min: Int? = none, max: Int? = none)
    fails PlanError {
  claim never panics
  claim succeeds == (old self).can_take(constraint, min, max)
  claim if fails { identical(self, old self) }
  claim if succeeds { @has_new_bounds(old self, constraint, min, max) }

  match constraint {
    :link(end) => {
      some(some(link)) = @links.get(end) else fail :unknown_constraint
      (some(shortest), some(longest)) = (min, max) else fail :invalid_duration
      if not 0 <= shortest <= longest { fail :invalid_duration }
      @total = total_with(@total - link.min - link.max, shortest, longest)
      @links[end] = Link { start: link.start, min: shortest, max: longest }
    }
    :gap(id) => {
      gap = @gaps.get(Int(id)) else fail :unknown_constraint
      others = @total - (gap.min else 0).abs() - (gap.max else 0).abs()
      @total = total_with(others, min else 0, max else 0)
      @gaps[id] = Gap { ..gap, min, max }
    }
  }
}

// The plan has the constraint, and could add these bounds if it didn't have the old ones.
pub spec fn Plan.can_take(self, constraint: Constraint, min: Int?, max: Int?) -> Bool {
  excess = @total + size_of(min) + size_of(max) - (1 << 61)
  match constraint {
    :link(end) => @links.get(end) is some(some(link))
      and min is some(shortest)
      and max is some(longest)
      and 0 <= shortest <= longest
      and excess <= link.min + link.max
    :gap(id) => @gaps.get(Int(id)) is some(gap) and excess <= size_of(gap.min) + size_of(gap.max)
  }
}

// The constraint has these bounds, and nothing else has changed.
pub spec fn Plan.has_new_bounds(
  self,
  before: Plan,
  constraint: Constraint,
  min: Int?,
  max: Int?,
) -> Bool {
  @names == before.names and match constraint {
    :link(end) => @links.get(end) is some(some(link))
      and before.links.get(end) is some(some(was))
      and link.start == was.start
      and min == link.min
      and max == link.max
      and @links.items == before.links.items.with_item_at(Int(end), some(link))
      and @gaps == before.gaps
    :gap(id) => @gaps.get(Int(id)) is some(gap)
      and before.gaps.get(Int(id)) is some(was)
      and gap.from == was.from
      and gap.to == was.to
      and gap.min == min
      and gap.max == max
      and @gaps == before.gaps.with_item_at(Int(id), gap)
      and @links == before.links
  }
}

// These two panic if all 2^32 ids are taken.
fn Plan.next_event(self) -> Event { Event(@names.size) }
fn Plan.next_gap(self) -> GapId { GapId(@gaps.size) }

fn total_with(total: Span, min: Int, max: Int) -> Span {
  Span.of(i128(total) + magnitude(min) + magnitude(max)) else fail PlanError.too_long
}

fn magnitude(bound: Int) -> i128 {
  if bound < 0 { -i128(bound) } else { bound }
}

fn Plan.has(self, event: Event) -> Bool { Int(event) < @names.size }

// Puts one of this plan's constraints into words, as in "serve must be 0 to 5 after baked". It
// panics if the plan has no such constraint.
pub fn Plan.describe(self, constraint: Constraint) -> Text {
  match constraint {
    :gap(id) => {
      gap = @gaps[id]
      "{@names[gap.to]} must be {range_text(gap.min, gap.max)} after {@names[gap.from]}"
    }
    :link(event) => {
      link = @links[event] else panic("the constraint is from another plan")
      "{@names[event]} happens {range_text(link.min, link.max)} after {@names[link.start]}"
    }
  }
}

fn range_text(min: Span?, max: Span?) -> Text {
  match (min, max) {
    (some(low), some(high)) => if low == high { "exactly {low}" } else { "{low} to {high}" }
    (some(low), none) => "at least {low}"
    (none, some(high)) => "at most {high}"
    (none, none) => "any time before or"
  }
}
