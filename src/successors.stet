// Finds deadlines that are met anyway, such as that a task starts by the time that the next one
// does. The searches would pass those on from one event to the next, until most pairs had an edge.
//
// A right answer needs just one thing of this file, which is proved: each event that a walk finds
// is really a successor. That rests on where the walk starts, and on `holds_back`. Missing a
// successor only keeps a rule that isn't needed. So `looks_per_deadline`, and all from
// `is_worth_a_look` on, only save time, by guessing when a walk would cost more than it spares.
part of propagation

// An event's successors can't happen until it has, or until one that's no earlier than it has. So a
// deadline that's counted from one of them says nothing. Each has the target of the edge that holds
// it back.
type Successors = Map<Event, Target>

// This keeps a walk's cost in proportion to the deadlines that it may drop. Without it, each event
// of a long plan could walk through all that follow it, for a deadline that isn't a successor's.
const looks_per_deadline = 64

// A breadth-first search for an event's successors. It ends when it has found all of the `wanted`
// events that are worth a look, or has looked at as many edges as it may.
data Walk {
  event: Event,
  first_awaited: Turn,
  found: Successors,
  queue: Deque<Event>,
  wanted: Size,
  looks: Int,
}

fn Walk.is_over(self) -> Bool { @wanted == 0 or @looks <= 0 }

// Returns some of the event's successors, and nothing else.
fn Graph.successors_of(self, event: Event, first_awaited: Turn) -> Successors {
  proved require @is_intact() and @has(event)
  claim never panics
  claim terminates
  claim @are_successors(result, event)

  edges = @nodes[event].edges
  wanted = edges.count((from, _) => @is_worth_a_look(from, event, first_awaited))
  if wanted == 0 { return Map() }

  looks = wanted * looks_per_deadline
  var walk = Walk { event, first_awaited, found: Map(), queue: Deque.of([event]), wanted, looks }
  for from, Edge { weight, .. } in edges {
    invariant @is_walked_by(walk, event)

    // This one is no successor, as it may come at the same time. But all that it holds back are.
    if weight == 0 { walk.queue.push_back(from) }
  }

  while not walk.is_over() and walk.queue.pop_front() is some(earlier) {
    invariant @is_walked_by(walk, event)
    decreases walk.work()

    spec work = walk.work()
    for end in @nodes[earlier].link_ends {
      invariant @is_walked_by(walk, event) and walk.work() <= work
      invariant @is_no_earlier(walk.found, earlier, event)

      if walk.is_over() { break }
      @look_at(edit walk, :latest_start(end))
    }

    @look_at(edit walk, :event(earlier))
  }

  walk.found
}

// Adds the events that edges to this target hold back.
fn Graph.look_at(self, edit walk: Walk, target: Target) {
  proved require @is_intact() and @is_walked_by(walk, walk.event)
  proved require is_in_range(@links, Ends { from: walk.event, target }, -1)
  proved require @is_no_earlier(walk.found, owner(@links, target), walk.event)
  claim never panics
  claim @is_walked_by(walk, old walk.event) and walk.work() <= (old walk).work()
  claim every event: Event { walk.found.has(event) or not (old walk.found).has(event) }

  for from, Edge { weight, .. } in @edges_to(target) {
    invariant @is_walked_by(walk, old walk.event) and walk.work() <= (old walk).work()

    if walk.is_over() { return }
    if not @look_along(edit walk, Ends { from, target }, weight) { continue }

    // A link's end is added at once, as there may be many edges to look at before its start's turn.
    for end in @nodes[from].link_ends {
      invariant every event: Event { walk.found.has(event) or not (old walk.found).has(event) }
      invariant walk.found.has(from)

      if walk.is_over() { return }
      link = Ends { from: end, target: :latest_start(end) }
      @look_along(edit walk, link, @edge(link).weight)
    }
  }
}

// Returns whether the edge is from a new successor.
fn Graph.look_along(self, edit walk: Walk, ends: Ends, weight: Int) -> ignorable Bool {
  proved require @is_intact() and @is_walked_by(walk, walk.event) and not walk.is_over()
  proved require @find(ends)?.weight == weight
  proved require @is_no_earlier(walk.found, owner(@links, ends.target), walk.event)
  claim never panics
  claim @is_walked_by(walk, old walk.event) and walk.work() <= (old walk).work()
  claim every event: Event {
    walk.found.has(event) == ((old walk.found).has(event) or (result and event == ends.from))
  }

  walk.looks -= 1
  if not holds_back(@links, ends, weight) or walk.found.has(ends.from) { return false }
  walk.found[ends.from] = ends.target
  walk.queue.push_back(ends.from)
  if @is_worth_a_look(ends.from, walk.event, walk.first_awaited) { walk.wanted -= 1 }
  true
}

// Only its link holds an uncertain event back, and any delay or wait does an action.
fn holds_back(links: Links, ends: Ends, weight: Int) -> Bool {
  ends.target == :latest_start(ends.from) or (weight < 0 and links.get(ends.from) is some(none))
}

// The event has a deadline from one that's likely to be a successor. If it has none, there's no
// walk.
fn Graph.is_worth_a_look(self, from: Event, event: Event, first_awaited: Turn) -> Bool {
  proved require @is_intact() and @has(event)
  claim never panics

  edges = @nodes[event].edges
  if not (edges.get(from) is some(edge) and edge.weight >= 0) { return false }
  prove @find(plain(from, event)) is not none

  // A search waits for the searches of events that have to come later. So a successor's has usually
  // finished, and no sooner than the first that this one waited for.
  //
  // One that hasn't finished is usually an earlier event's. One that finished sooner is typically
  // the kickoff's, in a chain with a deadline from the kickoff and a gap left out, which is what
  // `minimal_conflict` tries over and over. Each event after the break would walk for the kickoff
  // in vain, and the whole would take four times as long.
  if @nodes[from].progress is :finished and @turn_of(from) >= first_awaited { return true }

  // But a gap with a minimum of 0 doesn't make a search wait. Take a chain in which each task both
  // starts and ends at least 0 after the last one ended. The next task's end is a successor of this
  // one's, though its search may not have begun. The sign of that is an edge from its link's start
  // too. Without this, most pairs of the chain's events would get a rule.
  @links[from] is some(link) and edges.has(link.start)
}

// A search's place in the order in which they finish, from 1 for the first.
type Turn = Int

// Ranks count down as searches finish, so that a later event gets a higher one.
fn Graph.turn_of(self, finished: Event) -> Turn { @nodes.items.size - @nodes[finished].rank }

// The first turn of all the searches that this event's waited for, directly or not, or else its
// own. Its search has to be about to finish.
fn Graph.first_awaited_by(self, event: Event) -> Turn {
  proved require @is_intact() and @has(event)
  claim never panics

  own_turn = @nodes.items.size - @unfinished + 1
  var first = @first_awaited_at(:event(event), own_turn)
  for end in @nodes[event].link_ends { first = @first_awaited_at(:latest_start(end), first) }
  first
}

// A search has waited for each event that has a negative edge to one of its targets.
fn Graph.first_awaited_at(self, target: Target, first_so_far: Turn) -> Turn {
  proved require @is_intact()
  proved require target is :event(event) | :latest_start(event) and @has(event)
  claim never panics

  var first = first_so_far
  for from, Edge { weight, .. } in @edges_to(target) {
    prove @find(Ends { from, target }) is not none
    if weight < 0 { first = min(first, @nodes[from].first_awaited) }
  }

  first
}
