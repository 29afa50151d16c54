// Why the searches never panic, and come to an end. All that they look up is there, and each step
// either uses up a lead or makes an edge lighter.
part of propagation

spec fn Graph.has(self, event: Event) -> Bool { Int(event) < @nodes.items.size }

spec fn Graph.find(self, ends: Ends) -> Edge? {
  match ends.target {
    :event(event) => (try @nodes.get(event)).edges.get(ends.from)
    :latest_start(end) => (try @nodes.get(end)).waits.get(ends.from)
  }
}

// There's an edge between these ends that's at least this light.
spec fn Graph.bounds(self, ends: Ends, weight: Int) -> Bool {
  @find(ends) is some(edge) and edge.weight <= weight
}

spec fn Graph.progress(self, event: Event) -> Progress {
  @nodes.get(event)?.progress else :unstarted
}

spec fn Graph.unstarted(self) -> Int { @nodes.items.count(node => node.progress is :unstarted) }

// The event that an edge leads to. Only that event's search changes the edge.
spec fn owner(links: Links, target: Target) -> Event {
  match target {
    :event(event) => event
    :latest_start(end) => if links.get(end) is some(some(link)) { link.start } else { end }
  }
}

// An edge that isn't negative is never kept as a wait.
spec fn kept_target(links: Links, target: Target, weight: Int) -> Target {
  if weight < 0 { target } else { :event(owner(links, target)) }
}

spec fn plain(from: Event, to: Event) -> Ends { Ends { from, target: :event(to) } }

// The edge that stands for a link's longest duration.
spec fn longest(end: Event) -> Ends { Ends { from: end, target: :latest_start(end) } }

// An edge that its owner's search has to extend.
spec fn is_lead(ends: Ends, weight: Int) -> Bool {
  weight < 0 or (weight == 0 and ends == longest(ends.from))
}

spec fn is_in_range(links: Links, ends: Ends, weight: Int) -> Bool {
  Int(ends.from) < links.items.size and -max_total <= weight <= max_total and match ends.target {
    :event(to) => Int(to) < links.items.size
    :latest_start(end) => links.get(end) is some(some(_)) and is_lead(ends, weight)
  }
}

// The other is the event itself, one of these successors, or can't be before the event.
spec fn Graph.is_no_earlier(self, found: Successors, other: Event, event: Event) -> Bool {
  other == event or found.has(other) or @bounds(plain(other, event), 0)
}

spec fn Graph.are_successors(self, found: Successors, event: Event) -> Bool {
  every from: Event {
    if found.get(from) is some(target) {
      @find(Ends { from, target }) is some(edge)
        and holds_back(@links, Ends { from, target }, edge.weight)
        and @is_no_earlier(found, owner(@links, target), event)
    }
  }
}

spec fn Graph.is_walked_by(self, walk: Walk, event: Event) -> Bool {
  walk.event == event
    and @has(event)
    and walk.looks >= 0
    and @are_successors(walk.found, event)
    and every other in walk.queue.items() {
      @has(other) and @is_no_earlier(walk.found, other, event)
    }
}

spec fn Walk.work(self) -> Int { @looks + @queue.size }

// The node's lists only have edges that are there, and a finished one has all of the deadlines that
// it needs.
spec fn Graph.has_listed(self, event: Event) -> Bool {
  node = @nodes.get(event) else return true
  (every deadline in node.deadlines {
    node.progress is :finished
      and @find(plain(deadline.0, event)) is some(edge)
      and edge.weight == deadline.1
      and edge.weight >= 0
      and not node.successors.has(deadline.0)
  })
    and (every from: Event {
      if node.progress is :finished
          and @find(plain(from, event)) is some(edge)
          and edge.weight >= 0 {
        node.successors.has(from) or node.deadlines.has((from, edge.weight))
      }
    })
    and every end in node.link_ends {
      @find(longest(end)) is not none and owner(@links, :latest_start(end)) == event
    }
}

spec fn Graph.is_intact(self) -> Bool {
  @nodes.items.size == @links.items.size
    and are_ordered(@links)
    and (every event: Event { @has_listed(event) })
    and (every event: Event {
      if @nodes.get(event) is some(node) { @are_successors(node.successors, event) }
    })
    and (every event: Event {
      if @progress(event) is :finished { @level(event) >= @unfinished }
    })
    and every ends: Ends {
      if @find(ends) is some(edge) {
        is_in_range(@links, ends, edge.weight) and @explains(ends, edge)
      }
    }
}

// The lead is an edge to this event, which may have got lighter since.
spec fn Graph.leads_to(self, lead: Lead, event: Event) -> Bool {
  owner(@links, lead.ends.target) == event
    and is_lead(lead.ends, lead.weight)
    and @bounds(lead.ends, lead.weight)
}

spec fn Graph.is_under_way(self, search: Search) -> Bool {
  @progress(search.event) is :searching
    and every lead in search.leads.items() { @leads_to(lead, search.event) }
}

spec fn Search.is_waiting_for(self, event: Event) -> Bool {
  @leads.items().first() is some(lead) and lead.ends.from == event
}

// The stack has each search that's under way, once, and each is waiting for the next.
spec fn Graph.is_stack(self, stack: [Search]) -> Bool {
  (every search in stack { @is_under_way(search) })
    and (every event: Event {
      if @progress(event) is :searching {
        any search in stack { search.event == event }
      }
    })
    and every j in 0..stack.size {
      every i in 0..j {
        stack[i].event != stack[j].event
          and if j == i + 1 { stack[i].is_waiting_for(stack[j].event) }
      }
    }
}

// All that holds between two turns of the searches on this stack.
spec fn Graph.is_consistent(self, stack: [Search]) -> Bool {
  @is_intact()
    and @is_stack(stack)
    and @is_thorough(stack)
    and @unfinished == @unstarted() + stack.size
}

// It's for this plan, and no search has begun.
spec fn Graph.is_fresh(self, links: Links, gaps: [Gap]) -> Bool {
  @is_intact()
    and identical(@links, links)
    and @gaps == gaps
    and @unfinished == @unstarted()
    and every event: Event { @progress(event) is :unstarted }
}

// It's for the same plan, and no search that had finished has started again.
spec fn Graph.keeps_progress(self, before: Graph) -> Bool {
  identical(@links, before.links) and @gaps == before.gaps and every event: Event {
    if before.progress(event) is :finished { @progress(event) is :finished }
  }
}

// The event's node is as it was, apart from its edges and waits.
spec fn Graph.keeps_node(self, before: Graph, event: Event) -> Bool {
  if @nodes.get(event) is some(node) and before.nodes.get(event) is some(was) {
    node.deadlines == was.deadlines
      and identical(node.successors, was.successors)
      and node.link_ends == was.link_ends
      and node.progress == was.progress
      and node.rank == was.rank
  }
}

spec fn Graph.keeps_nodes(self, before: Graph) -> Bool {
  identical(@links, before.links)
    and @gaps == before.gaps
    and @nodes.items.size == before.nodes.items.size
    and @unfinished == before.unfinished
    and @unstarted() == before.unstarted()
    and every event: Event { @keeps_node(before, event) }
}

// Only this event's node has changed, and the edges to it, which have only got lighter.
spec fn Graph.only_changes(self, before: Graph, event: Event) -> Bool {
  identical(@links, before.links)
    and @gaps == before.gaps
    and @nodes.items.size == before.nodes.items.size
    and @link_ends(event) == before.link_ends(event)
    and (every other: Event { other == event or @keeps_node(before, other) })
    and every ends: Ends {
      (owner(@links, ends.target) == event or @find(ends) == before.find(ends))
        and if before.find(ends) is some(was) { @bounds(ends, was.weight) }
    }
}

// How much lighter the edges could get. One that's missing counts as heavier than any Int.
spec fn Graph.slack(self) -> Int {
  claim result >= 0

  @nodes.items.sum(node => slack_of(node.edges) + slack_of(node.waits))
}

spec fn slack_of(edges: Map<Event, Edge>) -> Int {
  claim result >= 0

  ((1 << 32) - edges.size) * (1 << 64) + edges.values().sum(edge => edge.weight + (1 << 63))
}

// The search has added or lightened edges, and has no more work ahead of it than it had.
spec fn Graph.is_further(self, search: Search, before: Graph, was: Search) -> Bool {
  @is_intact()
    and @is_under_way(search)
    and search.event == was.event
    and @keeps_nodes(before)
    and @only_changes(before, search.event)
    and @keeps_leads(search.leads.items(), before, was.leads.items())
    and @slack() + search.leads.size <= before.slack() + was.leads.size
}

proof fn link_is_listed(before: Graph, after: Graph, end: Event, start: Event) {
  require before.is_fresh(after.links, after.gaps), after.unfinished == before.unfinished
  require before.find(longest(end)) is not none, owner(before.links, :latest_start(end)) == start
  require before.nodes.get(start) is some(was)
    and after.nodes.get(start) is some(node)
    and identical(after.nodes.items, before.nodes.items.with_item_at(Int(start), node))
    and identical(node, Node { ..was, link_ends: node.link_ends })
    and node.link_ends == was.link_ends + [end]
  claim every ends: Ends { after.find(ends) == before.find(ends) }
  claim every event: Event { after.progress(event) is :unstarted }
  claim every event: Event { after.has_listed(event) }
  claim every other: Event {
    if before.has_link(other) { after.has_link(other) }
  }

  claim after.is_fresh(before.links, before.gaps)
}

// The other searches aren't disturbed by this event's.
proof fn others_are_kept(before: Graph, after: Graph, event: Event, others: [Search]) {
  require before.is_intact(),
    after.only_changes(before, event),
    before.progress(event) is not :finished
  require before.is_thorough(others)
  require every search in others { search.event != event and before.is_under_way(search) }
  claim every other: Event {
    other == event or after.progress(other) == before.progress(other)
  }

  claim after.keeps_progress(before) and after.has_stated()
  claim every search in others { after.is_under_way(search) }
  claim every search in others { after.is_caught_up(search.event, search.leads.items()) } by {
    work_is_kept(before, after, event, search.event, search.leads.items())
  }

  claim every other: Event {
    if before.progress(other) is :finished { after.is_caught_up(other, []) }
  }
}

proof fn search_has_begun(before: Graph, after: Graph, stack: [Search], search: Search) {
  require before.is_consistent(stack), before.progress(search.event) is :unstarted
  require if stack.last() is some(waiting) { waiting.is_waiting_for(search.event) }
  require after.is_intact(), after.only_changes(before, search.event)
  require after.is_under_way(search), after.is_caught_up(search.event, search.leads.items())
  claim after.keeps_progress(before)
  claim after.is_stack(stack + [search])
  claim after.is_thorough(stack + [search])

  others_are_kept(before, after, search.event, stack)
}

proof fn search_has_advanced(
  before: Graph,
  after: Graph,
  stack: [Search],
  was: Search,
  search: Search,
) {
  spec is_finished = after.progress(search.event) is :finished
  spec left = if is_finished { stack } else { stack + [search] }

  require before.is_consistent(stack + [was]), search.event == was.event
  require after.is_intact(), after.only_changes(before, search.event)
  require after.is_caught_up(search.event, search.leads.items())
  require if is_finished { search.leads.size == 0 } else { after.is_under_way(search) }

  claim after.keeps_progress(before)
  claim after.is_stack(left)
  claim after.is_thorough(left)

  others_are_kept(before, after, search.event, stack)
}

// Each search but the last is waiting at a lead for the next one.
proof fn all_are_waiting(graph: Graph, stack: [Search]) {
  require graph.is_stack(stack), stack.last() is some(top) and top.leads.size > 0
  claim every index, search in stack { search.leads.size > 0 } by {
    if index + 1 < stack.size { prove search.is_waiting_for(stack[index + 1].event) }
  }
}
