// Why a conflict can't be guaranteed. A policy that guaranteed the constraints behind an edge would
// have to respect that edge, and nothing can respect a circle of events that each follow the next.
part of propagation

// How many edges one search put together to make an edge.
spec data Depth { count: Int }

// The edge follows from its reason, even if the edges that it was made from have got lighter since.
spec fn Graph.explains(self, ends: Ends, edge: Edge) -> Bool {
  edge.depth.count >= 0 and match edge.reason {
    :stated(:gap(id)) => @gaps.get(Int(id)) is some(gap) and states(gap, ends, edge.weight)
    :stated(:link(end)) =>
      ends == longest(end) and @links.get(end) is some(some(link)) and edge.weight == -link.max
    :deadline_then(rest) => @find(plain(ends.from, rest.from)) is some(first)
      and @continues(ends, edge, first.weight, rest)
    :link_then(rest) => @links.get(rest.from) is some(some(link))
      and link.start == ends.from
      and rest != longest(rest.from)
      and @continues(ends, edge, link.min, rest)
  }
}

spec fn states(gap: Gap, ends: Ends, weight: Int) -> Bool {
  (ends == plain(gap.from, gap.to) and gap.max is some(max) and weight == max)
    or (ends == plain(gap.to, gap.from) and gap.min is some(min) and weight == -min)
}

// The edge is a step of this length, and then `rest`. Reasons never go round in a circle, since the
// step belongs to a search that finished earlier, and `rest` is lighter or else less deep.
spec fn Graph.continues(self, ends: Ends, edge: Edge, length: Int, rest: Ends) -> Bool {
  tail = @find(rest) else return false
  is_lead(rest, tail.weight)
    and 0 <= length <= edge.weight - tail.weight
    and ends.target == kept_target(@links, rest.target, edge.weight)
    and @progress(owner(@links, rest.target)) is not :unstarted
    and @level(rest.from) > @level(owner(@links, rest.target))
    and (tail.weight < edge.weight or tail.depth.count < edge.depth.count)
}

// A search that finishes later has a lower level.
spec fn Graph.level(self, event: Event) -> Int {
  if @nodes.get(event) is some(node) and node.progress is :finished { node.rank } else { -1 }
}

spec fn Graph.depth_after(self, ends: Ends) -> Depth {
  Depth { count: if @find(ends) is some(edge) { edge.depth.count + 1 } else { 0 } }
}

// The edge's own constraint has been noted, and so have the edges that it was made from.
spec fn Graph.is_traced(
  self,
  ends: Ends,
  constraints: [Constraint],
  seen: Set<Ends>,
  pending: [Ends],
) -> Bool {
  edge = @find(ends) else return false
  match edge.reason {
    :stated(constraint) => constraints.has(constraint)
    :deadline_then(rest) =>
      is_noted(rest, seen, pending) and is_noted(plain(ends.from, rest.from), seen, pending)
    :link_then(rest) => is_noted(rest, seen, pending) and constraints.has(:link(rest.from))
  }
}

spec fn is_noted(ends: Ends, seen: Set<Ends>, pending: [Ends]) -> Bool {
  seen.has(ends) or pending.has(ends)
}

// Each edge puts an event after the one that the edge before it did, and the first after the last.
spec fn Graph.is_circle(self, edges: [Ends]) -> Bool {
  edges.size > 0
    and (every ends in edges { @find(ends) is some(edge) and is_lead(ends, edge.weight) })
    and (every i in 1..edges.size { owner(@links, edges[i].target) == edges[i - 1].from })
    and owner(@links, edges[0].target) == edges[edges.size - 1].from
}

// What an edge says of an outcome. A wait only says something if its link takes as long as it can.
spec fn respects(named: Selection, outcome: Outcome, ends: Ends, weight: Int) -> Bool {
  match ends.target {
    :event(to) => outcome.between(ends.from, to) <= weight
    :latest_start(end) => named.link(end) is some(link)
      and if outcome.between(link.start, end) == link.max {
        outcome.between(ends.from, link.start) <= weight
      }
  }
}

// How things would have gone if this link had taken `duration`.
spec fn varied(
  named: Selection,
  policy: Policy,
  outcome: Outcome,
  end: Event,
  duration: Int,
) -> Outcome {
  opaque

  require named.is_guaranteed_by(policy), policy.outcomes.has(outcome)
  require named.link(end) is some(link) and link.min <= duration <= link.max
  claim policy.outcomes.has(result) and named.is_variation(outcome, result, end, duration)

  prove named.can_vary(policy, outcome, end, duration) by {
    unfold named.leaves_nature_free(policy, outcome)
  }

  policy.outcomes.first_where(other => named.is_variation(outcome, other, end, duration))
    else outcome
}

// An outcome in which the links to the first `count` events take as long as they can.
spec fn slowest(named: Selection, policy: Policy, count: Int) -> Outcome {
  require named.is_guaranteed_by(policy), 0 <= count <= 1 << 32
  claim policy.outcomes.has(result)
  claim every end: Event {
    if Int(end) < count and named.link(end) is some(link) {
      result.between(link.start, end) == link.max
    }
  }

  if count == 0 { return policy.outcomes[0] }
  outcome = slowest(named, policy, count - 1)
  last = Event(count - 1)
  if named.link(last) is some(link) {
    varied(named, policy, outcome, last, link.max)
  } else {
    outcome
  }
}

// The policy guarantees constraints that all of these edges are traced back to.
spec fn Graph.binds(self, named: Selection, policy: Policy, traced: Set<Ends>) -> Bool {
  @is_intact()
    and identical(named.links, @links)
    and named.gaps == @gaps
    and named.is_guaranteed_by(policy)
    and every ends in traced { @is_traced(ends, named.constraints, traced, []) }
}

proof fn is_respected(
  graph: Graph,
  named: Selection,
  policy: Policy,
  traced: Set<Ends>,
  outcome: Outcome,
  ends: Ends,
) {
  require graph.binds(named, policy, traced), policy.outcomes.has(outcome), traced.has(ends)
  claim graph.find(ends) is some(edge) and respects(named, outcome, ends, edge.weight)
  decreases (
    (1 << 56) - graph.level(owner(graph.links, ends.target)),
    max_total + (graph.find(ends)?.weight else 0),
    graph.depth_after(ends).count,
  )

  prove graph.is_traced(ends, named.constraints, traced, []) and named.is_met_by(outcome)

  if graph.find(ends) is some(edge) {
    prove graph.explains(ends, edge)
    if edge.reason is :deadline_then(rest) | :link_then(rest) {
      // The edge holds as one to the target of `rest`, whether or not that's a wait.
      prove every any_outcome in policy.outcomes {
        respects(named, any_outcome, Ends { from: ends.from, target: rest.target }, edge.weight)
      } by {
        if edge.reason is :deadline_then(_) {
          is_respected(graph, named, policy, traced, any_outcome, plain(ends.from, rest.from))
          is_respected(graph, named, policy, traced, any_outcome, rest)
        } else if named.link(rest.from) is some(link) {
          // Had the link been at its shortest, the target would have come too soon to know it.
          soonest = varied(named, policy, any_outcome, rest.from, link.min)
          is_respected(graph, named, policy, traced, soonest, rest)
        }
      }

      // A wait that's over by its link's start binds before anyone knows how long that will take.
      if edge.weight >= 0 and rest.target is :latest_start(end) and named.link(end) is some(link) {
        latest = varied(named, policy, outcome, end, link.max)
        prove respects(named, latest, Ends { from: ends.from, target: rest.target }, edge.weight)
      }
    }
  }
}

// Only a link can take no time here, and it was added after its start.
spec fn is_after(outcome: Outcome, later: Event, earlier: Event) -> Bool {
  outcome.between(earlier, later) > 0 or (outcome.between(earlier, later) == 0 and later > earlier)
}

proof fn gets_later(links: Links, circle: [Ends], outcome: Outcome, index: Int) {
  require 0 <= index < circle.size
  require every ends in circle { is_after(outcome, ends.from, owner(links, ends.target)) }
  require every i in 1..circle.size { owner(links, circle[i].target) == circle[i - 1].from }
  claim is_after(outcome, circle[index].from, owner(links, circle[0].target))

  if index > 0 { gets_later(links, circle, outcome, index - 1) }
}

proof fn circle_is_impossible(
  graph: Graph,
  circle: [Ends],
  constraints: [Constraint],
  traced: Set<Ends>,
) {
  named = Selection { links: graph.links, gaps: graph.gaps, constraints }

  require graph.is_intact(), graph.is_circle(circle), every ends in circle { traced.has(ends) }
  require every ends in traced { graph.is_traced(ends, constraints, traced, []) }

  claim not named.can_be_guaranteed()

  prove every policy: Policy { not named.is_guaranteed_by(policy) } by {
    outcome = slowest(named, policy, graph.links.items.size)
    prove every ends in circle {
      is_after(outcome, ends.from, owner(graph.links, ends.target))
    } by {
      is_respected(graph, named, policy, traced, outcome, ends)
    }

    gets_later(graph.links, circle, outcome, circle.size - 1)
  }
}
