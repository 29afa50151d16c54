// A second way to decide whether a plan can be guaranteed, for plans that are too large for the
// game. It applies the rules of Morris and Muscettola, "Temporal Dynamic Controllability Revisited"
// (2005), to every three events until nothing changes. It shares no code with the package's search.
import ./game { Game }

// `limits[from][to]` is the most that `to` may come after `from`.
type Limits = List<List<Int?>>

pub fn is_controllable(game: Game) -> Bool {
  size = game.links.size
  var limits: Limits = List.filled(size, List<Int?>.filled(size, none))

  // `waits[from][end]` limits the start of `end`'s link, if that takes as long as it can.
  var waits = copy limits
  for gap in game.gaps {
    lower(edit limits[Int(gap.from)][Int(gap.to)], gap.max.map(max => Int(max)))
    lower(edit limits[Int(gap.to)][Int(gap.from)], gap.min.map(min => -min))
  }

  for end, found in game.links {
    link = found else continue
    lower(edit limits[Int(link.start)][end], link.max)
    lower(edit limits[end][Int(link.start)], -link.min)
    waits[end][end] = -link.max
  }

  while is_possible_at_longest(game, limits, waits) {
    before = (limits, waits)
    apply_rules(game, edit limits, edit waits)
    if (limits, waits) == before { return true }
  }

  false
}

fn apply_rules(game: Game, edit limits: Limits, edit waits: Limits) {
  size = game.links.size
  for via in 0..size {
    for from in 0..size {
      first = limits[from][via] else continue
      for to in 0..size {
        lower(edit limits[from][to], plus(limits[via][to], first))
        lower(edit waits[from][to], plus(waits[via][to], first))
      }
    }
  }

  for end, found in game.links {
    link = found else continue
    start = Int(link.start)
    for other in 0..size {
      // What has to come before an uncertain event has to come before its soonest time.
      if limits[end][other] is some(limit) and limit < 0 {
        lower(edit limits[start][other], link.min + limit)
      }

      if waits[end][other] is some(limit) and limit < 0 and other != end {
        lower(edit waits[start][other], link.min + limit)
      }

      // A wait that's over before the event can happen is never cut short.
      if waits[other][end] is some(limit) and limit >= -link.min {
        lower(edit limits[other][start], limit)
      }
    }
  }
}

// Whether the limits can be met if every link takes as long as it can.
fn is_possible_at_longest(game: Game, take limits: Limits, waits: Limits) -> Bool {
  size = game.links.size
  for end, found in game.links {
    link = found else continue
    for from in 0..size { lower(edit limits[from][Int(link.start)], waits[from][end]) }
  }

  for via in 0..size {
    for from in 0..size {
      first = limits[from][via] else continue
      for to in 0..size { lower(edit limits[from][to], plus(limits[via][to], first)) }
      if (limits[from][from] else 0) < 0 { return false }
    }
  }

  true
}

fn plus(limit: Int?, change: Int) -> Int? { (try limit) + change }

fn lower(edit limit: Int?, other: Int?) {
  if other is some(bound) { limit = min(limit else bound, bound) }
}
