// Slides the disk along the edges of its room, where it touches the bounds.
//
// A site enters and leaves at p ± sqrt(q) halves along an edge, for a whole p and a whole q of at
// most D², where D is the diameter. The difference of two such places is an algebraic integer. If
// it's between 0 and 1, its three conjugates are under 4D + 1, and the product of all four is
// whole. So the places are over 1 / (4D + 1)³ apart, and a grid that fine has a center between any
// two. One site only enters just as another leaves at a whole number of halves, which is on the
// grid too. So the sweep works in steps of that grid, and is exact.

import big { Integer }
import ../position { Position }
import ../window { Length }
import ./best { Known }
import ./room { Range, Room }
import ./sites { Cover, Sites }

// An upright edge has the centers whose x is `at` and whose y is in `along`, all in halves.
pub type Edge { is_upright: Bool, at: i128, along: Range, diameter: Length }

// The steps start..end along an edge.
pub data Steps { start: Integer, end: Integer }

type Event { at: Integer, change: Cover, sign: Int }

pub fn edges(room: Room, diameter: Length) -> List<Edge> {
  Room { across, up } = room
  [
    Edge { is_upright: true, at: across.low, along: up, diameter },
    Edge { is_upright: true, at: across.high, along: up, diameter },
    Edge { is_upright: false, at: up.low, along: across, diameter },
    Edge { is_upright: false, at: up.high, along: across, diameter },
  ]
}

// Returns the best center on any edge, or none if none covers the required sites.
pub fn best_on_edges(sites: Sites, room: Room) -> Known? {
  bests = edges(room, sites.diameter).filter_map(edge => edge.best(sites))
  bests.max_by(best => best.total)
}

fn Edge.best(self, sites: Sites) -> Known? {
  whole = @all_steps()
  var events = List<Event>()
  for site in sites.all {
    if @covering(site.x, site.y) is some(Steps { start, end }) {
      events.push(Event { at: start, change: Cover.of(site), sign: 1 })
      events.push(Event { at: end, change: Cover.of(site), sign: -1 })
    } else if site.is_required {
      return none
    }
  }

  events.sort_with((a, b) => a.at.compare(b.at) < 0)
  events.push(Event { at: whole.end, change: Cover {}, sign: 0 })

  var cover = Cover {}, best: (i128, Steps)? = none, start = copy whole.start
  for event in events {
    if event.at != start {
      is_better = best is none or (best is some((total, _)) and cover.total > total)
      if is_better and cover.required_count == sites.required_count {
        best = (cover.total, Steps { start, end: event.at })
      }

      start = event.at
    }

    cover.add(event.change, event.sign)
  }

  (total, steps) = try best
  Known { center: @center_in(steps), total }
}

// A half has 2^bits steps, which is more than (4D + 1)³.
fn Edge.bits(self) -> Size { 3 * (Integer.from_int(@diameter).magnitude.bit_length() + 2) }

fn Edge.in_steps(self, halves: i128) -> Integer { Integer.from_i128(halves).shl(@bits()) }

fn Edge.all_steps(self) -> Steps {
  Steps { start: @in_steps(@along.low), end: @in_steps(@along.high).add_int(1) }
}

// Returns the steps of the edge from which the disk covers a spot, unless there are none.
pub fn Edge.covering(self, x: Int, y: Int) -> Steps? {
  (beside, along) = if @is_upright { (x, y) } else { (y, x) }
  gap = 2 * i128(beside) - @at
  if gap.abs() > @diameter { return none }

  slack = Integer.from_i128(i128(@diameter) * @diameter - gap * gap)
  reach = slack.magnitude.shl(2 * @bits()).sqrt().to_integer()
  middle = @in_steps(2 * i128(along))
  @all_steps().shared_with(Steps { start: middle.sub(reach), end: middle.add(reach).add_int(1) })
}

fn Steps.shared_with(self, other: Steps) -> Steps? {
  start = if @start.compare(other.start) >= 0 { @start } else { other.start }
  end = if @end.compare(other.end) <= 0 { @end } else { other.end }
  if start.compare(end) < 0 { Steps { start, end } } else { none }
}

// Returns a center near the middle of some steps, on whole numbers or the simplest fraction there.
fn Edge.center_in(self, steps: Steps) -> Position {
  var along = steps.start.add(steps.end).shr(1)
  for shift in reverse 1..=@bits() + 1 {
    rounded = along.add(Integer.from_int(1).shl(shift - 1)).shr(shift).shl(shift)
    if steps.start.compare(rounded) <= 0 and rounded.compare(steps.end) < 0 {
      along = rounded
      break
    }
  }

  (at, scale) = (@in_steps(@at), @in_steps(2))
  if @is_upright { Position(at, along, scale) } else { Position(along, at, scale) }
}
