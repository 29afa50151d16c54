// Derives a plan's rules, or finds that it can't be guaranteed. This is the backward propagation of
// Morris, "Dynamic Controllability and Dispatchability Relationships" (2014).
//
// An edge from U to V with weight w says V - U <= w, so a negative one makes U come after V. Each
// event has one search, which extends the negative edges into it backward, over edges that aren't
// negative, until they stop being negative. Those last edges are what other searches extend over,
// so a search that reaches an event is put aside until that event's own search has finished. If
// that one is already waiting, some events all have to come after each other, which is impossible.

part successors, proofs/closure, proofs/conflicts, proofs/searches

import ./guarantees { Policy, Selection, is_conflict, is_in_order, is_possible, is_stated }
import ./outcomes { Outcome }
import ./plans { Constraint, Event, Gap, GapId, Links, are_ordered, is_well_formed, max_total }
import ./proofs/policies { rules_guarantee }
import ./rules { RuleBook, Rules }
import ./strategies {
  covers, ensures, ensures_wait, has_rule, is_below, is_closed, is_held_back_by, is_ranked,
  is_sound, trails,
}

// Constraints that can't be guaranteed together: the links and then the gaps, as they were added.
pub data Conflict { constraints: List<Constraint> }

// What an edge leads to. One to `:latest_start(e)` leads to the start of e's link, but only binds
// while e hasn't happened, and so may yet take as long as it can. Such an edge is a wait.
type Target = event(Event) | latest_start(Event)

data Ends { from: Event, target: Target }

// An edge was either stated, or made by putting a deadline or a link in front of another edge.
type Reason = stated(Constraint) | deadline_then(Ends) | link_then(Ends)

data Edge { weight: Int, reason: Reason, depth: ProofOnly<Depth> = proof_only(Depth { count: 0 }) }

// An edge that a search has yet to extend. It's stale if the edge has got lighter since.
data Lead { ends: Ends, weight: Int }

// `swept_size` is how many leads it had when it was last known to have no stale ones.
data Search { event: Event, leads: Heap<Lead>, swept_size: Size }

type Progress = unstarted | searching | finished

data Node {
  // The lightest edges to this event, and to the latest start of its link, by where they're from.
  edges: Map<Event, Edge> = Map(),
  waits: Map<Event, Edge> = Map(),
  // The edges to it that aren't negative or from its `successors`, listed once its search has
  // finished.
  deadlines: List<(Event, Int)> = [],
  successors: ProofOnly<Successors> = proof_only(Map()),
  // The uncertain events whose links start here.
  link_ends: List<Event> = [],
  progress: Progress = :unstarted,
  // These are set when its search finishes. The rank is how many searches have yet to finish then.
  rank: Size = 0,
  // This only saves time, as `is_worth_a_look` explains.
  first_awaited: Turn = 0,
}

type Graph {
  links: Links,
  gaps: ProofOnly<List<Gap>>,
  nodes: SideTable<Event, Node>,
  unfinished: Size,
}

// For n events, this takes n^3 log n time and n^2 memory at worst.
pub fn derive(links: Links, gaps: [Gap]) -> RuleBook fails Conflict {
  proved require is_well_formed(links, gaps)
  claim never panics
  claim terminates
  claim if succeeds { is_sound(links, gaps, result) }
  claim if succeeds { is_possible(links, gaps) }
  claim if fails conflict { is_conflict(links, gaps, conflict.constraints) }

  var graph = Graph.new(links, gaps)
  for index in 0..links.items.size {
    // No search is left under way.
    invariant graph.is_consistent([]) and identical(graph.links, links) and graph.gaps == gaps
    invariant every event: Event {
      if Int(event) < index { graph.progress(event) is :finished }
    }

    graph.search_from(Event(index))
  }

  spec searched = graph
  book = graph.into_rules()
  proof derived_rules_are_sound(searched, gaps, book)
  prove every named: Selection {
    if named.is_part_of(links, gaps) { named.can_be_guaranteed() }
  } by {
    rules_guarantee(named, links, gaps, book)
  }

  book
}

fn Graph.new(links: Links, gaps: [Gap]) -> Graph {
  proved require is_well_formed(links, gaps)
  claim never panics
  claim result.is_consistent([]) and identical(result.links, links) and result.gaps == gaps

  size = links.items.size
  var graph = Graph {
    links,
    gaps: proof_only(gaps),
    nodes: SideTable.with_size(size, Node {}),
    unfinished: size,
  }

  for index, gap in gaps {
    invariant graph.is_fresh(links, gaps)
    invariant every earlier in gaps[..index] { graph.has_gap(earlier) }

    reason = Reason.stated(:gap(GapId(index)))
    if gap.max is some(max) {
      graph.tighten(gap.from, :event(gap.to), Edge { weight: max, reason })
    }

    if gap.min is some(min) {
      graph.tighten(gap.to, :event(gap.from), Edge { weight: -min, reason })
    }
  }

  for index, found in links.items {
    invariant graph.is_fresh(links, gaps)
    invariant every gap in gaps { graph.has_gap(gap) }
    invariant every earlier: Event {
      if Int(earlier) < index { graph.has_link(earlier) }
    }

    link = found else continue
    end = Event(index)
    graph.tighten(end, :latest_start(end), Edge { weight: -link.max, reason: :stated(:link(end)) })
    spec before = graph
    graph.nodes[link.start].link_ends.push(end)

    // An importer doesn't get proofs/found/, so this has to be proved without `--thorough`.
    proof link_is_listed(before, graph, end, link.start)
  }

  graph
}

// Keeps an edge if it says something new, and returns whether it did.
fn Graph.tighten(edit self, from: Event, target: Target, edge: Edge) -> ignorable Bool {
  spec ends = Ends { from, target }

  proved require @is_intact() and is_in_range(@links, ends, edge.weight) and @explains(ends, edge)
  proved require @progress(owner(@links, target)) is not :finished
  claim never panics
  claim every other: Ends {
    @find(other) == if result and other == ends { some(edge) } else { (old self).find(other) }
  }

  claim result
    == not ((target == :event(from) and edge.weight >= 0) or (old self).bounds(ends, edge.weight))
  claim @keeps_nodes(old self)
  claim @is_intact()
  claim @slack() + Int(result) <= (old self).slack()

  if target == :event(from) and edge.weight >= 0 { return false }
  edit edges = @edges_to(target)
  if edges.get(from) is some(known) and known.weight <= edge.weight { return false }
  edges[from] = edge
  true
}

fn Graph.edges_to(self, target: Target) -> edit Map<Event, Edge> {
  match target {
    :event(event) => @nodes[event].edges
    :latest_start(end) => @nodes[end].waits
  }
}

fn Graph.edge(self, ends: Ends) -> Edge {
  proved require @find(ends) is not none
  claim never panics
  claim @find(ends) == result

  @edges_to(ends.target)[ends.from]
}

// Finishes this event's search and all that it needs. It keeps its own stack, since a plan may be
// one long chain.
fn Graph.search_from(edit self, root: Event) {
  proved require @is_consistent([]) and @has(root)
  claim never panics
  claim terminates
  claim @keeps_progress(old self)
  claim if succeeds { @is_consistent([]) and @progress(root) is :finished }
  claim if fails conflict { is_conflict(@links, @gaps, conflict.constraints) }

  if @nodes[root].progress is :finished { return }
  var stack: List<Search> = [@begin(root)]
  while stack.pop() is some(popped) {
    invariant @is_consistent(stack)
      and @keeps_progress(old self)
      and @progress(root) is not :unstarted
    decreases @unfinished + @unstarted()

    var search = popped
    spec (before, was) = (self, search)
    awaited = @advance(edit search)
    proof search_has_advanced(before, self, stack, was, search)
    needed = awaited else continue
    stack.push(search)
    prove @is_consistent(stack)

    // An importer doesn't get proofs/found/, so this spares it a long search.
    prove every waiting in stack { waiting.leads.size > 0 } by { all_are_waiting(self, stack) }
    if @nodes[needed].progress is :searching { fail @conflict_of(circle_from(stack, needed)) }
    spec advanced = self
    next = @begin(needed)
    proof search_has_begun(advanced, self, stack, next)
    stack.push(next)
  }
}

fn Graph.begin(edit self, event: Event) -> Search {
  proved require @is_intact() and @has(event) and @progress(event) is :unstarted
  claim never panics
  claim every ends: Ends { @find(ends) == (old self).find(ends) }
  claim @is_intact()
  claim @only_changes(old self, event)
  claim result.event == event and @is_under_way(result)
  claim if (old self).has_stated() { @is_caught_up(event, result.leads.items()) }
  claim @unfinished == old @unfinished and @unstarted() == (old self).unstarted() - 1

  @nodes[event].progress = :searching
  prove every ends: Ends { @find(ends) == (old self).find(ends) }
  prove @is_intact()
  var leads = List<Lead>()
  node = @nodes[event]
  for from, Edge { weight, .. } in node.edges {
    invariant every other: Event {
      if not _rest.has(other) and @find(plain(other, event)) is some(edge) and edge.weight < 0 {
        leads.has(Lead { ends: plain(other, event), weight: edge.weight })
      }
    }

    if weight < 0 {
      leads.push(Lead { ends: Ends { from, target: :event(event) }, weight })
    }
  }

  // A link is followed even if it takes no time, since a deadline on its end binds its start.
  for index, end in node.link_ends {
    invariant every ends: Ends {
      is_due = ends.target == :event(event)
        or (ends == longest(ends.from) and @link_ends(event)[..index].has(ends.from))
      if is_due and @find(ends) is some(edge) and is_lead(ends, edge.weight) {
        leads.has(Lead { ends, weight: edge.weight })
      }
    }

    invariant every lead in leads { @leads_to(lead, event) }

    ends = Ends { from: end, target: :latest_start(end) }
    leads.push(Lead { ends, weight: @edge(ends).weight })
  }

  Search { event, swept_size: leads.size, leads: Heap.of(leads, is_lighter) }
}

fn is_lighter(a: Lead, b: Lead) -> Bool { a.weight < b.weight }

// Takes a search as far as it can go. Returns the event whose search has to finish before it can go
// on, or none if it has finished.
fn Graph.advance(edit self, edit search: Search) -> Event? {
  proved require @is_intact() and @is_under_way(search) and @unfinished > 0
  proved require @is_caught_up(search.event, search.leads.items())
  claim never panics
  claim terminates
  claim @is_intact()
  claim search.event == old search.event and @only_changes(old self, search.event)
  claim @unstarted() == (old self).unstarted()
  claim @unfinished == old @unfinished - Int(result is none)
  claim @is_caught_up(search.event, search.leads.items())
  claim match result {
    some(needed) => @is_under_way(search)
      and search.is_waiting_for(needed)
      and @has(needed)
      and @progress(needed) is not :finished
    none => @progress(search.event) is :finished and search.leads.size == 0
  }

  while search.leads.peek() is some(lead) {
    invariant @is_intact() and @is_under_way(search) and search.event == old search.event
    invariant @keeps_nodes(old self) and @only_changes(old self, search.event)
    invariant @is_caught_up(search.event, search.leads.items())
    decreases @slack() + search.leads.size

    if @nodes[lead.ends.from].progress is not :finished { return lead.ends.from }
    prove @leads_to(lead, search.event)
    search.leads.pop(is_lighter)
    if @is_current(lead) { @extend(edit search, lead) }
    @sweep(edit search)
  }

  @finish(search.event)
  none
}

fn Graph.is_current(self, lead: Lead) -> Bool {
  @edges_to(lead.ends.target)[lead.ends.from].weight == lead.weight
}

// Drops a search's stale leads if its leads have doubled, which keeps them in proportion to its
// edges. An edge can get lighter once for each event, so they could otherwise fill cubic memory.
fn Graph.sweep(self, edit search: Search) {
  proved require @is_under_way(search) and @is_caught_up(search.event, search.leads.items())
  claim never panics
  claim search.event == old search.event and search.leads.size <= old search.leads.size
  claim @is_under_way(search) and @is_caught_up(search.event, search.leads.items())

  if search.leads.size <= 2 * search.swept_size { return }
  current = search.leads.unordered().filter(lead => @is_current(lead))
  search.swept_size = current.size
  search.leads = Heap.of(current, is_lighter)
}

fn Graph.finish(edit self, event: Event) {
  proved require @is_intact() and @progress(event) is :searching and @unfinished > 0
  claim never panics
  claim every ends: Ends { @find(ends) == (old self).find(ends) }
  claim @only_changes(old self, event)
  claim @progress(event) is :finished and @level(event) == @unfinished
  claim @unfinished == old @unfinished - 1 and @unstarted() == (old self).unstarted()
  claim @has_listed(event)
  claim if (old self).is_caught_up(event, []) { @is_caught_up(event, []) }
  claim @is_intact()

  first_awaited = @first_awaited_by(event)
  successors = @successors_of(event, first_awaited)
  @unfinished -= 1
  edit node = @nodes[event]
  for from, Edge { weight, .. } in node.edges {
    // Stating this spares the prover a long search.
    invariant every deadline in node.deadlines {
      node.edges.get(deadline.0) is some(edge)
        and edge.weight == deadline.1
        and edge.weight >= 0
        and not successors.has(deadline.0)
    }

    if weight >= 0 and not successors.has(from) { node.deadlines.push((from, weight)) }
  }

  node.successors = proof_only(successors)
  node.progress = :finished
  node.rank = @unfinished
  node.first_awaited = first_awaited
}

fn Graph.extend(edit self, edit search: Search, lead: Lead) {
  proved require @is_intact() and @is_under_way(search) and @leads_to(lead, search.event)
  proved require @progress(lead.ends.from) is :finished
  claim never panics
  claim @is_further(search, old self, old search)
  claim @is_extended(lead.ends, lead.weight)

  Ends { from: via, target } = lead.ends
  for index in 0..@nodes[via].deadlines.size {
    invariant @is_further(search, old self, old search)
    invariant every deadline in @nodes[via].deadlines[..index] {
      @implies(deadline.0, target, deadline.1 + lead.weight)
    }

    (from, limit) = @nodes[via].deadlines[index]
    edge = Edge {
      weight: limit + lead.weight,
      reason: :deadline_then(lead.ends),
      depth: proof_only(@depth_after(lead.ends)),
    }

    @offer(edit search, from, target, edge)
  }

  // An uncertain event may come as early as it can, though not while it's also taking its longest.
  if @links[via] is some(link) and target != :latest_start(via) {
    edge = Edge {
      weight: link.min + lead.weight,
      reason: :link_then(lead.ends),
      depth: proof_only(@depth_after(lead.ends)),
    }

    @offer(edit search, link.start, target, edge)
  }
}

fn Graph.offer(edit self, edit search: Search, from: Event, target: Target, edge: Edge) {
  proved require @is_intact() and @is_under_way(search) and owner(@links, target) == search.event
  proved require is_in_range(@links, Ends { from, target }, -1)
    and -max_total <= edge.weight <= max_total
  proved require @explains(Ends { from, target: kept_target(@links, target, edge.weight) }, edge)
  claim never panics
  claim @is_further(search, old self, old search)
  claim @implies(from, target, edge.weight)

  if edge.weight >= 0 {
    // Even if it came from a wait, it always binds, since a link's end can't be seen before its
    // start.
    @tighten(from, :event(search.event), edge)
  } else if @tighten(from, target, edge) {
    search.leads.push(Lead { ends: Ends { from, target }, weight: edge.weight }, is_lighter)
  }
}

// The edges on which the searches are waiting for each other, from this event's search on.
fn circle_from(stack: [Search], event: Event) -> List<Ends> {
  proved require any search in stack { search.event == event }
  proved require every search in stack { search.leads.size > 0 }
  claim never panics
  claim 0 < result.size <= stack.size and stack[stack.size - result.size].event == event
  claim every i, ends in result {
    ends == stack[stack.size - result.size + i].leads.items()[0].ends
  }

  first = stack.find_last_where(search => search.event == event) else panic("it's being searched")
  stack[first..].map(search => search.leads.peek()?.ends else panic("it was put aside at a lead"))
}

// Traces edges back to the constraints that they were made from.
fn Graph.conflict_of(self, take pending: List<Ends>) -> Conflict {
  proved require @is_intact() and @is_circle(pending)
  claim never panics
  claim terminates
  claim is_conflict(@links, @gaps, result.constraints)

  spec circle = pending
  var seen = Set<Ends>(), constraints = Set<Constraint>()
  while pending.pop() is some(ends) {
    invariant every next in pending { @find(next) is not none }
    invariant every first in circle { seen.has(first) or pending.has(first) }
    invariant every done in seen { @is_traced(done, constraints.keys(), seen, pending) }
    invariant every constraint in constraints { is_stated(@links, @gaps, constraint) }
    decreases ((1 << 32) - seen.size, pending.size)

    prove every done in seen { @is_traced(done, constraints.keys(), seen, pending + [ends]) }
    prove @find(ends) is some(edge) and @explains(ends, edge)
    spec (noted, visited, waiting) = (constraints.keys(), seen, pending + [ends])
    if not seen.add(ends) { continue }
    match @edge(ends).reason {
      :stated(constraint) => constraints.add(constraint)
      :deadline_then(rest) =>
        pending.extend([rest, Ends { from: ends.from, target: :event(rest.from) }])
      :link_then(rest) => {
        constraints.add(:link(rest.from))
        pending.push(rest)
      }
    }

    // An importer doesn't get proofs/found/, so these spare it a long search.
    prove every done in visited { @is_traced(done, constraints.keys(), seen, pending) } by {
      prove every constraint in noted { constraints.keys().has(constraint) }
      prove every other: Ends {
        if is_noted(other, visited, waiting) { is_noted(other, seen, pending) }
      }
    }

    prove @is_traced(ends, constraints.keys(), seen, pending)
  }

  listed = constraints.keys().sorted_by(listing_order)
  prove is_in_order(listed)
  proof circle_is_impossible(self, circle, listed, seen)
  Conflict { constraints: listed }
}

fn listing_order(constraint: Constraint) -> (Int, Int) {
  match constraint {
    :link(event) => (0, Int(event))
    :gap(id) => (1, Int(id))
  }
}

fn Graph.into_rules(take self) -> RuleBook {
  proved require @is_intact() and @is_finished()
  claim never panics
  claim @is_written(result, @nodes.items.size)

  spec graph = self
  var book: RuleBook = SideTable.filled_by(@nodes.items, node => Rules { rank: node.rank })
  for index, node in take @nodes.items {
    invariant graph.is_written(book, index)

    event = Event(index)
    prove graph.has_listed(event) and graph.progress(event) is :finished
    for done, (from, weight) in node.deadlines {
      invariant graph.is_written(book, index)
      invariant every earlier in node.deadlines[..done] { has_deadline(book, earlier.0, event) }

      prove graph.deadline(from, event) == weight and -max_total <= weight <= max_total
      book[event].deadlines[from] = weight
    }

    for from, Edge { weight, .. } in node.edges {
      invariant graph.is_written(book, index)
      invariant every other: Event {
        if graph.deadline(other, event) is not none { has_deadline(book, other, event) }
      }

      invariant every other: Event {
        if graph.delay(other, event) is not none {
          _rest.has(other) or has_delay(book, other, event)
        }
      }

      prove graph.bounds(plain(from, event), weight)
      if weight < 0 { book[from].delays[event] = -weight }
    }

    for from, Edge { weight, .. } in node.waits {
      invariant graph.is_written(book, index)
      invariant every other: Event {
        if graph.deadline(other, event) is not none { has_deadline(book, other, event) }
      }

      invariant every other: Event {
        if graph.delay(other, event) is not none { has_delay(book, other, event) }
      }

      invariant every other: Event {
        if graph.wait(other, event) is not none { _rest.has(other) or has_wait(book, other, event) }
      }

      prove graph.bounds(Ends { from, target: :latest_start(event) }, weight)
      if from != event { book[from].waits[event] = -weight }
    }
  }

  book
}
