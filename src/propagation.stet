// Derives a plan's rules, or finds that it can't be guaranteed. This is the backward propagation of
// Morris, "Dynamic Controllability and Dispatchability Relationships" (2014).
//
// An edge from U to V with weight w says V - U <= w, so a negative one makes U come after V. Each
// event has one search, which extends the negative edges into it backward, over edges that aren't
// negative, until they stop being negative. Those last edges are what other searches extend over,
// so a search that reaches an event is put aside until that event's own search has finished. If
// that one is already waiting, some events all have to come after each other, which is impossible.

import ./plans { Event, Gap, Links }
import ./rules { RuleBook, Rules }

// What an edge leads to. One to `:latest_start(e)` leads to the start of e's link, but only binds
// while e hasn't happened, and so may yet take as long as it can. Such an edge is a wait.
type Target = event(Event) | latest_start(Event)

// An edge that a search has yet to extend.
data Lead { from: Event, target: Target, weight: Int }

data Search { event: Event, leads: Heap<Lead> }

type Progress = unstarted | searching | finished

data Node {
  // The lightest edges to this event, and to the latest start of its link, by where they're from.
  edges: Map<Event, Int> = Map(),
  waits: Map<Event, Int> = Map(),
  // The edges to it that aren't negative, listed once its search has finished.
  deadlines: List<(Event, Int)> = [],
  // The uncertain events whose links start here.
  ends: List<Event> = [],
  progress: Progress = :unstarted,
  rank: Size = 0,
}

type Graph { links: Links, nodes: SideTable<Event, Node>, unfinished: Size }

// Returns none if the gaps can't be guaranteed. It takes time cubic in the number of events at
// worst.
pub fn derive(links: Links, gaps: [Gap]) -> RuleBook? {
  var graph = Graph.new(links, gaps)
  for index in 0..links.items.size {
    if not graph.search_from(Event(index)) { return none }
  }

  graph.into_rules()
}

fn Graph.new(links: Links, gaps: [Gap]) -> Graph {
  size = links.items.size
  var graph = Graph { links, nodes: SideTable.with_size(size, Node {}), unfinished: size }
  for gap in gaps {
    if gap.max is some(max) { graph.tighten(gap.from, :event(gap.to), max) }
    if gap.min is some(min) { graph.tighten(gap.to, :event(gap.from), -min) }
  }

  for index, found in links.items {
    link = found else continue
    end = Event(index)
    graph.nodes[link.start].ends.push(end)
    graph.tighten(end, :latest_start(end), -link.max)
  }

  graph
}

// Keeps an edge if it says something new, and returns whether it did.
fn Graph.tighten(edit self, from: Event, target: Target, weight: Int) -> ignorable Bool {
  if target == :event(from) and weight >= 0 { return false }
  edit edges = @edges_to(target)
  if edges.get(from) is some(known) and known <= weight { return false }
  edges[from] = weight
  true
}

fn Graph.edges_to(self, target: Target) -> edit Map<Event, Int> {
  match target {
    :event(event) => @nodes[event].edges
    :latest_start(end) => @nodes[end].waits
  }
}

// Finishes this event's search and all that it needs, or returns false if they wait for each other.
// It keeps its own stack, since a plan may be one long chain.
fn Graph.search_from(edit self, root: Event) -> Bool {
  if @nodes[root].progress is :finished { return true }
  var stack: List<Search> = [@begin(root)]
  while stack.pop() is some(popped) {
    var search = popped
    needed = @advance(edit search) else continue
    stack.push(search)
    if @nodes[needed].progress is :searching { return false }
    stack.push(@begin(needed))
  }

  true
}

fn Graph.begin(edit self, event: Event) -> Search {
  @nodes[event].progress = :searching
  var leads = List<Lead>()
  for from, weight in @nodes[event].edges {
    if weight < 0 { leads.push(Lead { from, target: :event(event), weight }) }
  }

  // A link is followed even if it takes no time, since a deadline on its end binds its start.
  for end in @nodes[event].ends {
    leads.push(Lead { from: end, target: :latest_start(end), weight: @nodes[end].waits[end] })
  }

  Search { event, leads: Heap.of(leads, is_lighter) }
}

fn is_lighter(a: Lead, b: Lead) -> Bool { a.weight < b.weight }

// Takes a search as far as it can go. Returns the event whose search has to finish before it can go
// on, or none if it has finished.
fn Graph.advance(edit self, edit search: Search) -> Event? {
  while search.leads.peek() is some(lead) {
    if @nodes[lead.from].progress is not :finished { return lead.from }
    search.leads.pop(is_lighter)
    is_current = @edges_to(lead.target)[lead.from] == lead.weight
    if is_current { @extend(edit search, lead) }
  }

  @unfinished -= 1
  edit node = @nodes[search.event]
  node.deadlines =
    node.edges.filter_map((from, weight) => if weight >= 0 { (from, weight) } else { none })
  node.progress = :finished
  node.rank = @unfinished
  none
}

fn Graph.extend(edit self, edit search: Search, lead: Lead) {
  for index in 0..@nodes[lead.from].deadlines.size {
    (from, weight) = @nodes[lead.from].deadlines[index]
    @offer(edit search, Lead { ..lead, from, weight: lead.weight + weight })
  }

  // An uncertain event may come as early as it can, though not while it's also taking its longest.
  if @links[lead.from] is some(link) and lead.target != :latest_start(lead.from) {
    @offer(edit search, Lead { ..lead, from: link.start, weight: lead.weight + link.min })
  }
}

fn Graph.offer(edit self, edit search: Search, lead: Lead) {
  if lead.weight >= 0 {
    // Even if it came from a wait, it binds now, since a link's end can't be seen before its start.
    @tighten(lead.from, :event(search.event), lead.weight)
  } else if @tighten(lead.from, lead.target, lead.weight) {
    search.leads.push(lead, is_lighter)
  }
}

fn Graph.into_rules(take self) -> RuleBook {
  var book: RuleBook = SideTable.filled_by(@nodes.items, node => Rules { rank: node.rank })
  var index = 0
  for node in take @nodes.items {
    event = Event(index)
    for (from, weight) in node.deadlines { book[event].deadlines[from] = weight }
    for from, weight in node.edges {
      if weight < 0 { book[from].delays[event] = -weight }
    }

    for from, weight in node.waits {
      if from != event { book[from].waits[event] = -weight }
    }

    index += 1
  }

  book
}
