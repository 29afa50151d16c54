// The spec as a game between the user and nature, which is solved by trying every move. It knows
// nothing of edges or waits, and reads only what the user stated.
//
// It's as kind to the user as the spec allows: at each time, they learn which uncertain events
// happen then and which don't, before they choose what to do.
import ../../src/plans { Constraint, Event, Gap, Link, Plan }

pub data Game { links: List<Link?>, gaps: List<Gap>, solved: Map<Position, Bool> = Map() }

// `ages` has how long ago each event happened. `not_now` has the uncertain events that are known
// not to happen at this time.
data Position { ages: List<Int?>, not_now: List<Int> = [] }

pub fn game_of(plan: Plan) -> Game { Game { links: plan.links.items, gaps: plan.gaps } }

// The game with only these constraints, in which the user decides when the other events happen.
pub fn game_of_only(plan: Plan, constraints: [Constraint]) -> Game {
  var game = Game { links: plan.links.items.map(_ => none), gaps: [] }
  for constraint in constraints {
    match constraint {
      :gap(id) => game.gaps.push(plan.gaps[id])
      :link(event) => game.links[Int(event)] = plan.links[event] else panic("there's no such link")
    }
  }

  game
}

// What's left of a plan at `now`, with one more event that stands for time 0.
pub fn rest_of(plan: Plan, times: [Int?], now: Int) -> Game {
  var game = game_of(plan)
  zero = Event(times.size)
  game.links.push(none)
  for index, time in times {
    game.gaps.push(Gap { from: zero, to: Event(index), min: time else now, max: time })
    if time is not none {
      game.links[index] = none
    } else if game.links[index] is some(link) and times[Int(link.start)] is some(begun) {
      game.links[index] = Link { ..link, min: max(link.min, now - begun) }
    }
  }

  game
}

// Whether nature could have let the run get to this time, with this event happening then.
pub fn nature_allows(plan: Plan, times: [Int?], event: Event, at: Int) -> Bool {
  if plan.links[event] is some(link)
      and not (times[Int(link.start)] is some(begun) and begun + link.min <= at) {
    return false
  }

  every index, found in plan.links.items {
    not (found is some(link)
      and times[index] is none
      and times[Int(link.start)] is some(begun)
      and begun + link.max < at)
  }
}

pub fn Game.can_win(edit self) -> Bool { @wins(Position { ages: @links.map(_ => none) }) }

// Whether the user can still be sure to win at `now`, when events have happened at these times.
pub fn Game.can_win_from(edit self, times: [Int?], now: Int) -> Bool {
  keeps_gaps(@gaps, times) and @wins(Position { ages: times.map(time => time.map(at => now - at)) })
}

// The same, but it's too late to care about a gap between two events that have happened.
pub fn Game.can_win_rest(take self, times: [Int?], now: Int) -> Bool {
  @gaps.retain(gap => still_binds(gap, times))
  @can_win_from(times, now)
}

pub fn still_binds(gap: Gap, times: [Int?]) -> Bool {
  times[Int(gap.from)] is none or times[Int(gap.to)] is none
}

// Whether each gap between two events that have happened was kept.
pub fn keeps_gaps(gaps: [Gap], times: [Int?]) -> Bool {
  gaps.all(gap => {
    from = times[Int(gap.from)] else return true
    to = times[Int(gap.to)] else return true
    fits(gap, to - from)
  })
}

fn fits(gap: Gap, length: Int) -> Bool { (gap.min else length) <= length <= (gap.max else length) }

fn Game.wins(edit self, position: Position) -> Bool {
  if @solved.get(position) is some(is_won) { return is_won }
  is_won = @solve(position)
  @solved[position] = is_won
  is_won
}

fn Game.solve(edit self, position: Position) -> Bool {
  if position.ages.all(age => age is not none) { return true }
  if @gaps.any(gap => is_missed(gap, position.ages)) { return false }

  // Nature goes first, and the user has to win whatever it chooses.
  for event in 0..@links.size {
    link = @links[event] else continue
    elapsed = position.ages[Int(link.start)] else continue
    if position.ages[event] is not none or position.not_now.has(event) { continue }
    if elapsed < link.min { continue }

    later = Position { ..position, not_now: position.not_now + [event] }
    return @wins_after(position, event) and (elapsed == link.max or @wins(later))
  }

  for event in 0..@links.size {
    is_choice = @links[event] is none and position.ages[event] is none
    if is_choice and @wins_after(position, event) { return true }
  }

  // Ages beyond every bound are all alike, so waiting ends up changing nothing.
  oldest = @longest_bound() + 1
  ages = position.ages.map(age => age.map(it => min(it + 1, oldest)))
  ages != position.ages and @wins(Position { ages })
}

fn Game.wins_after(edit self, position: Position, event: Int) -> Bool {
  var next = copy position
  next.ages[event] = 0
  times = next.ages.map(age => age.map(it => -it))
  new_gaps = @gaps.filter(gap => Int(gap.from) == event or Int(gap.to) == event)
  keeps_gaps(new_gaps, times) and @wins(next)
}

// Whether it's too late for the end of a gap that hasn't happened. This only shortens the search.
fn is_missed(gap: Gap, ages: [Int?]) -> Bool {
  match (ages[Int(gap.from)], ages[Int(gap.to)]) {
    (some(age), none) => gap.max is some(max) and age > max
    (none, some(age)) => gap.min is some(min) and -age < min
    else => false
  }
}

fn Game.longest_bound(self) -> Int {
  var longest = 0
  for link in @links { longest = max(longest, link?.max else 0) }
  for gap in @gaps {
    longest = max(longest, max((gap.min else 0).abs(), (gap.max else 0).abs()))
  }

  longest
}
