// Why the rules that are derived are always sound, so that nothing has to test them at run time. A
// search only finishes once each of its leads has been extended in every way, and that's just what
// `is_closed` asks for.
part of propagation

// The graph has this edge or a lighter one, unless it says nothing.
spec fn Graph.implies(self, from: Event, target: Target, weight: Int) -> Bool {
  kept = kept_target(@links, target, weight)
  (kept == :event(from) and weight >= 0) or @bounds(Ends { from, target: kept }, weight)
}

// Every constraint has been put in the graph.
spec fn Graph.has_stated(self) -> Bool {
  (every gap in @gaps { @has_gap(gap) }) and every end: Event { @has_link(end) }
}

spec fn Graph.has_gap(self, gap: Gap) -> Bool {
  (if gap.max is some(max) { @implies(gap.from, :event(gap.to), max) })
    and if gap.min is some(min) { @implies(gap.to, :event(gap.from), -min) }
}

spec fn Graph.has_link(self, end: Event) -> Bool {
  if @links.get(end) is some(some(link)) {
    @bounds(longest(end), -link.max) and @link_ends(link.start).has(end)
  }
}

spec fn Graph.link_ends(self, start: Event) -> [Event] {
  if @nodes.get(start) is some(node) { node.link_ends } else { [] }
}

// Each deadline or link that leads to this edge has been put in front of it.
spec fn Graph.is_extended(self, ends: Ends, weight: Int) -> Bool {
  @level(ends.from) > @level(owner(@links, ends.target))
    and (every from: Event {
      if @deadline(from, ends.from) is some(limit) { @implies(from, ends.target, limit + weight) }
    })
    and if @links.get(ends.from) is some(some(link)) and ends != longest(ends.from) {
      @implies(link.start, ends.target, link.min + weight)
    }
}

// The event's search has extended all that it has to, apart from these leads.
spec fn Graph.is_caught_up(self, event: Event, leads: [Lead]) -> Bool {
  every ends: Ends {
    if owner(@links, ends.target) == event
        and @find(ends) is some(edge)
        and is_lead(ends, edge.weight) {
      leads.has(Lead { ends, weight: edge.weight }) or @is_extended(ends, edge.weight)
    }
  }
}

// The searches have done all that they have to, apart from the leads on the stack.
spec fn Graph.is_thorough(self, stack: [Search]) -> Bool {
  @has_stated()
    and (every search in stack { @is_caught_up(search.event, search.leads.items()) })
    and every event: Event {
      if @progress(event) is :finished { @is_caught_up(event, []) }
    }
}

// No lead has been dropped, and each edge that has become one has been added.
spec fn Graph.keeps_leads(self, leads: [Lead], before: Graph, earlier: [Lead]) -> Bool {
  (every lead in earlier { leads.has(lead) }) and every ends: Ends {
    if @find(ends) is some(edge) and is_lead(ends, edge.weight) {
      @find(ends) == before.find(ends) or leads.has(Lead { ends, weight: edge.weight })
    }
  }
}

// One search never undoes another's work.
proof fn work_is_kept(before: Graph, after: Graph, event: Event, other: Event, leads: [Lead]) {
  require after.only_changes(before, event), before.progress(event) is not :finished
  require other != event, before.is_caught_up(other, leads)
  claim after.is_caught_up(other, leads)
}

// What the rule book has to say about two events, given the edges from one to the other.
spec fn Graph.deadline(self, from: Event, to: Event) -> Int? {
  if @is_successor(from, to) { return none }
  if @find(plain(from, to)) is some(edge) and edge.weight >= 0 { edge.weight } else { none }
}

spec fn Graph.is_successor(self, from: Event, to: Event) -> Bool {
  @nodes.get(to) is some(node) and node.successors.has(from)
}

spec fn Graph.delay(self, from: Event, to: Event) -> Int? {
  if @find(plain(from, to)) is some(edge) and edge.weight < 0 { -edge.weight } else { none }
}

spec fn Graph.wait(self, from: Event, to: Event) -> Int? {
  if @find(Ends { from, target: :latest_start(to) }) is some(edge) and from != to {
    -edge.weight
  } else {
    none
  }
}

// The book has the graph's ranks, and no rule that isn't one of its edges.
spec fn Graph.is_source_of(self, book: RuleBook) -> Bool {
  book.items.size == @nodes.items.size and every event: Event {
    if book.get(event) is some(own) {
      own.rank == @nodes[event].rank
        and (every from, limit in own.deadlines { @deadline(from, event) == limit })
        and (every to, delay in own.delays { @delay(event, to) == delay })
        and every to, wait in own.waits { @wait(event, to) == wait }
    }
  }
}

// The book has a rule for each edge to this event.
spec fn Graph.is_written_to(self, book: RuleBook, to: Event) -> Bool {
  (every from: Event {
    if @deadline(from, to) is not none { has_deadline(book, from, to) }
  })
    and (every from: Event {
      if @delay(from, to) is not none { has_delay(book, from, to) }
    })
    and every from: Event {
      if @wait(from, to) is not none { has_wait(book, from, to) }
    }
}

spec fn has_deadline(book: RuleBook, from: Event, to: Event) -> Bool {
  book.get(to) is some(own) and own.deadlines.has(from)
}

spec fn has_delay(book: RuleBook, from: Event, to: Event) -> Bool {
  book.get(from) is some(own) and own.delays.has(to)
}

spec fn has_wait(book: RuleBook, from: Event, to: Event) -> Bool {
  book.get(from) is some(own) and own.waits.has(to)
}

spec fn Graph.is_written(self, book: RuleBook, count: Int) -> Bool {
  @is_source_of(book) and every to: Event {
    if Int(to) < count { @is_written_to(book, to) }
  }
}

spec fn Graph.is_finished(self) -> Bool {
  every event: Event {
    if @has(event) { @progress(event) is :finished }
  }
}

spec fn Graph.is_complete(self, book: RuleBook) -> Bool {
  @is_intact() and @is_thorough([]) and @is_written(book, @nodes.items.size) and @is_finished()
}

// What holds a successor back has a lower rank, and is a successor too or has a rule of its own.
proof fn successor_trails(graph: Graph, book: RuleBook, from: Event, to: Event) {
  require graph.is_complete(book), graph.is_successor(from, to)
  claim trails(graph.links, book, from, to)
  decreases book.get(from)?.rank else 0

  target = graph.nodes[to].successors[from]
  earlier = owner(graph.links, target)
  prove graph.are_successors(graph.nodes[to].successors, to)
  lead_is_closed(graph, book, Ends { from, target })
  prove is_held_back_by(graph.links, book, from, earlier)
  if graph.is_successor(earlier, to) { successor_trails(graph, book, earlier, to) }
  prove has_rule(book, earlier, to, 0) or trails(graph.links, book, earlier, to)
}

proof fn rule_is_written(graph: Graph, book: RuleBook, from: Event, target: Target, weight: Int) {
  require graph.is_complete(book), graph.implies(from, target, weight)
  require is_in_range(graph.links, Ends { from, target }, -1), -max_total <= weight <= max_total
  claim match target {
    :event(to) => ensures(graph.links, book, from, to, weight)
    :latest_start(end) => ensures_wait(graph.links, book, from, end, -weight)
  }

  if graph.is_successor(from, owner(graph.links, target)) {
    successor_trails(graph, book, from, owner(graph.links, target))
  }
}

// All that `is_sound` asks of one edge that makes an event wait.
proof fn lead_is_closed(graph: Graph, book: RuleBook, ends: Ends) {
  require graph.is_complete(book)
  claim if graph.find(ends) is some(edge) and is_lead(ends, edge.weight) {
    is_in_range(graph.links, ends, edge.weight)
      and graph.is_extended(ends, edge.weight)
      and is_below(book, owner(graph.links, ends.target), book[ends.from].rank)
  }

  // The edge's own search has finished with no leads left.
  if graph.find(ends) is not none {
    prove graph.is_caught_up(owner(graph.links, ends.target), [])
  }
}

// Extending an edge only makes it heavier, and each wait began as its link's longest duration.
proof fn wait_is_within_link(graph: Graph, from: Event, end: Event) {
  spec ends = Ends { from, target: :latest_start(end) }

  require graph.is_intact()

  claim if graph.find(ends) is some(edge) {
    graph.links.get(end) is some(some(link)) and -edge.weight <= link.max
  }

  decreases (max_total + (graph.find(ends)?.weight else 0), graph.depth_after(ends).count)

  if graph.find(Ends { from, target: :latest_start(end) }) is some(edge)
      and edge.reason is :deadline_then(rest) | :link_then(rest) {
    wait_is_within_link(graph, rest.from, end)
  }
}

proof fn event_is_ranked_and_closed(graph: Graph, book: RuleBook, event: Event) {
  require graph.is_complete(book), graph.has(event)
  claim is_ranked(graph.links, book, event)
  claim is_closed(graph.links, book, event)

  (links, own) = (graph.links, book[event])
  prove every from, limit in own.deadlines {
    graph.has(from) and limit >= 0 and graph.deadline(from, event) == limit
  }

  prove every other, delay in own.delays {
    delay > 0 and is_below(book, other, own.rank) and graph.is_extended(plain(event, other), -delay)
  } by {
    lead_is_closed(graph, book, plain(event, other))
  }

  prove every end, wait in own.waits {
    links.get(end) is some(some(link))
      and 0 < wait <= link.max
      and is_below(book, link.start, own.rank)
      and graph.is_extended(Ends { from: event, target: :latest_start(end) }, -wait)
  } by {
    lead_is_closed(graph, book, Ends { from: event, target: :latest_start(end) })
    wait_is_within_link(graph, event, end)
  }

  // Each deadline was put in front of each delay.
  prove every other, delay in own.delays {
    every from, limit in own.deadlines { ensures(links, book, from, other, limit - delay) }
  }

  // And in front of each wait.
  prove every end, wait in own.waits {
    every from, limit in own.deadlines { ensures_wait(links, book, from, end, wait - limit) }
  }

  if links[event] is some(link) {
    prove graph.has_link(event)
    lead_is_closed(graph, book, longest(event))

    // So was the link, in front of each delay.
    prove every other, delay in own.delays {
      ensures(links, book, link.start, other, link.min - delay)
    }

    // And in front of each wait.
    prove every end, wait in own.waits {
      ensures_wait(links, book, link.start, end, wait - link.min)
    }

    prove every from, limit in own.deadlines {
      ensures_wait(links, book, from, event, link.max - limit)
    } by {
      rule_is_written(
        graph,
        book,
        from,
        :latest_start(event),
        limit + (graph.find(longest(event))?.weight else 0),
      )
    }
  }
}

proof fn derived_rules_are_sound(graph: Graph, gaps: [Gap], book: RuleBook) {
  require graph.is_complete(book), graph.gaps == gaps, is_well_formed(graph.links, gaps)
  claim is_sound(graph.links, gaps, book)

  prove every index in 0..book.items.size {
    is_ranked(graph.links, book, Event(index)) and is_closed(graph.links, book, Event(index))
  } by {
    event_is_ranked_and_closed(graph, book, Event(index))
  }

  prove every gap in gaps { covers(graph.links, book, gap) } by {
    // A maximum is an edge from the start of the gap to its end.
    if gap.max is some(max) { rule_is_written(graph, book, gap.from, :event(gap.to), max) }

    // A minimum is an edge the other way.
    if gap.min is some(min) { rule_is_written(graph, book, gap.to, :event(gap.from), -min) }
  }
}
