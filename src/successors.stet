// Finds deadlines that are met anyway, such as that a task starts by the time that the next one
// does. The searches would pass those on from one event to the next, until most pairs had an edge.
part of propagation

// An event's successors can't happen until it has, or until one that's no earlier than it has. So a
// deadline that's counted from one of them says nothing. Each has the target of the edge that holds
// it back.
type Successors = Map<Event, Target>

// This keeps the cost of looking in proportion to the deadlines. Keeping one does no other harm
// than to cost time.
const looks_per_deadline = 64

// A breadth-first search for an event's successors. It ends when it has found all of the deadlines
// that are `wanted`, or has looked at as many edges as it may.
data Walk {
  event: Event,
  top_rank: Size,
  found: Successors,
  queue: Deque<Event>,
  wanted: Size,
  looks: Int,
}

fn Walk.is_over(self) -> Bool { @wanted == 0 or @looks <= 0 }

// Returns some of the event's successors, and nothing else.
fn Graph.successors_of(self, event: Event, top_rank: Size) -> Successors {
  proved require @is_intact() and @has(event)
  claim never panics
  claim terminates
  claim @are_successors(result, event)

  edges = @nodes[event].edges
  wanted = edges.count((from, _) => @is_worth_a_look(from, event, top_rank))
  if wanted == 0 { return Map() }

  looks = wanted * looks_per_deadline
  var walk = Walk { event, top_rank, found: Map(), queue: Deque.of([event]), wanted, looks }
  for from, Edge { weight, .. } in edges {
    invariant @is_walked_by(walk, event)

    if weight == 0 { walk.queue.push_back(from) }
  }

  while not walk.is_over() and walk.queue.pop_front() is some(earlier) {
    invariant @is_walked_by(walk, event)
    decreases walk.work()

    spec work = walk.work()
    for end in @nodes[earlier].link_ends {
      invariant @is_walked_by(walk, event) and walk.work() <= work
      invariant @is_no_earlier(walk.found, earlier, event)

      if walk.is_over() { break }
      @look_at(edit walk, :latest_start(end))
    }

    @look_at(edit walk, :event(earlier))
  }

  walk.found
}

// Adds the events that edges to this target hold back.
fn Graph.look_at(self, edit walk: Walk, target: Target) {
  proved require @is_intact() and @is_walked_by(walk, walk.event)
  proved require is_in_range(@links, Ends { from: walk.event, target }, -1)
  proved require @is_no_earlier(walk.found, owner(@links, target), walk.event)
  claim never panics
  claim @is_walked_by(walk, old walk.event) and walk.work() <= (old walk).work()
  claim every event: Event { walk.found.has(event) or not (old walk.found).has(event) }

  for from, Edge { weight, .. } in @edges_to(target) {
    invariant @is_walked_by(walk, old walk.event) and walk.work() <= (old walk).work()

    if walk.is_over() { return }
    if not @look_along(edit walk, Ends { from, target }, weight) { continue }

    // A link's end is added at once, as there may be many edges to look at before its start's turn.
    for end in @nodes[from].link_ends {
      invariant every event: Event { walk.found.has(event) or not (old walk.found).has(event) }
      invariant walk.found.has(from)

      if walk.is_over() { return }
      link = Ends { from: end, target: :latest_start(end) }
      @look_along(edit walk, link, @edge(link).weight)
    }
  }
}

// Returns whether the edge is from a new successor.
fn Graph.look_along(self, edit walk: Walk, ends: Ends, weight: Int) -> ignorable Bool {
  proved require @is_intact() and @is_walked_by(walk, walk.event) and not walk.is_over()
  proved require @find(ends)?.weight == weight
  proved require @is_no_earlier(walk.found, owner(@links, ends.target), walk.event)
  claim never panics
  claim @is_walked_by(walk, old walk.event) and walk.work() <= (old walk).work()
  claim every event: Event {
    walk.found.has(event) == ((old walk.found).has(event) or (result and event == ends.from))
  }

  walk.looks -= 1
  if not holds_back(@links, ends, weight) or walk.found.has(ends.from) { return false }
  walk.found[ends.from] = ends.target
  walk.queue.push_back(ends.from)
  if @is_worth_a_look(ends.from, walk.event, walk.top_rank) { walk.wanted -= 1 }
  true
}

// Only its link holds an uncertain event back, and any delay or wait does an action.
fn holds_back(links: Links, ends: Ends, weight: Int) -> Bool {
  ends.target == :latest_start(ends.from) or (weight < 0 and links.get(ends.from) is some(none))
}

// The event has a deadline from one that's likely to be a successor. Those have mostly finished
// their searches, and no sooner than the first that this one had to wait for. That leaves out the
// usual deadline from an earlier event.
fn Graph.is_worth_a_look(self, from: Event, event: Event, top_rank: Size) -> Bool {
  proved require @is_intact() and @has(event)
  claim never panics

  edges = @nodes[event].edges
  if not (edges.get(from) is some(edge) and edge.weight >= 0) { return false }
  prove @find(plain(from, event)) is not none
  (@nodes[from].progress is :finished and @nodes[from].rank <= top_rank)
    or (@links[from] is some(link) and edges.has(link.start))
}

// This is for the event whose search is about to finish.
fn Graph.top_rank_of(self, event: Event) -> Size {
  proved require @is_intact() and @has(event) and @unfinished > 0
  claim never panics

  var top_rank = @top_rank_behind(:event(event))
  for end in @nodes[event].link_ends {
    top_rank = max(top_rank, @top_rank_behind(:latest_start(end)))
  }

  top_rank
}

fn Graph.top_rank_behind(self, target: Target) -> Size {
  proved require @is_intact() and @unfinished > 0
  proved require target is :event(event) | :latest_start(event) and @has(event)
  claim never panics

  var top_rank: Size = @unfinished - 1
  for from, Edge { weight, .. } in @edges_to(target) {
    prove @find(Ends { from, target }) is not none
    if weight < 0 { top_rank = max(top_rank, @nodes[from].top_rank) }
  }

  top_rank
}
