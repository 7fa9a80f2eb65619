// Turns the disk once about a pivot on its border, and finds the best moment.
//
// Any placement that covers something can slide until a site is about to enter or leave, with no
// change to what it covers. So some turn finds the best total, as long as a pivot that's wanted is
// kept just inside the disk and a penalty just outside. With bounds, that leaves out some centers
// on the edges of the room, which edge.stet tries.

import ../window { Length }
import ./crossing { Crossing, compare, crossings, starts_covered }
import ./sites { Cover, Site, Sites }

// `between` is any moment strictly after one crossing and before the next. `at` is one at which
// several neighbors are on the border, which makes the disk's center rational.
pub type Phase = between(Crossing, Crossing) | at(Crossing)

pub data Spot { pivot: Site, phase: Phase, total: i128 }

// What the disk covers at one moment, and how many of the room's walls its center is past.
type Standing { cover: Cover = Cover {}, walls_passed: Int = 0 }

// What changes as a neighbor enters, and changes back as it leaves. It's packed more tightly than a
// `Standing`, since the events are most of a turn's memory.
type Change { weight: i128 = 0, is_required: Bool = false, walls_passed: i8 = 0 }

type Event { crossing: Crossing, change: Change }

fn Change.of(site: Site) -> Change {
  Change { weight: site.weight, is_required: site.is_required }
}

fn Standing.apply(edit self, change: Change, sign: Int = 1) {
  @cover.add(Cover { total: change.weight, required_count: Int(change.is_required) }, sign)
  @walls_passed += sign * change.walls_passed
}

// Returns the best spot in the pivot's turn, or none if the turn never covers every required site
// from inside the room.
pub fn best_spot(pivot: Site, sites: Sites) -> Spot? {
  require sites.diameter > 0

  (events, at_start) = events_of_turn(pivot, sites)
  var standing = copy at_start, best: Spot? = none, next = 0
  while next < events.size {
    now = events[next].crossing

    // At this moment, the neighbors that are entering and those that are leaving are all covered.
    var on_border = copy standing
    loop {
      event = events[next]
      standing.apply(event.change, -event.crossing.way.sign)
      if event.crossing.way == :enters { on_border.apply(event.change) }
      next += 1
      if next == events.size or compare(events[next].crossing, now, sites.diameter) != 0 { break }
    }

    if improves(standing, best, sites) {
      phase = Phase.between(now, events[next % events.size].crossing)
      best = Spot { pivot, phase, total: standing.cover.total }
    }

    // A lone crossing covers the same as the time before or after it, so it never wins here. A
    // penalty can't be kept outside at a single moment, since moving off it would lose a neighbor.
    if pivot.is_wanted() and improves(on_border, best, sites) {
      best = Spot { pivot, phase: :at(now), total: on_border.cover.total }
    }
  }

  best
}

fn improves(standing: Standing, best: Spot?, sites: Sites) -> Bool {
  if best is some(spot) and spot.total >= standing.cover.total { return false }
  standing.cover.required_count == sites.required_count and standing.walls_passed == 0
}

// Returns the events in order, and the standing before the first.
fn events_of_turn(pivot: Site, sites: Sites) -> (List<Event>, Standing) {
  diameter = sites.diameter
  var at_start = Standing {}
  if pivot.is_wanted() { at_start.apply(Change.of(pivot)) }

  // These two change nothing. They mark the start and the middle of the turn, so that the time
  // between two events always has two different ends, and never runs through the start.
  var events = [diameter, -diameter].map(x => Event {
    crossing: crossings(x, 0, diameter).0,
    change: Change {},
  })

  for site in sites.neighbors(pivot) {
    (enters, leaves) = crossings(site.x - pivot.x, site.y - pivot.y, diameter)
    change = Change.of(site)
    if starts_covered(enters, leaves) { at_start.apply(change) }
    events.push(Event { crossing: enters, change })
    events.push(Event { crossing: leaves, change })
  }

  if sites.room is some(room) {
    (x, y) = (2 * i128(pivot.x), 2 * i128(pivot.y))
    for (outward, gap) in [
      ((1, 0), room.across.high - x),
      ((-1, 0), x - room.across.low),
      ((0, 1), room.up.high - y),
      ((0, -1), y - room.up.low),
    ] {
      add_wall(edit events, edit at_start, outward, gap, diameter)
    }
  }

  events.sort_with((a, b) => compare(a.crossing, b.crossing, diameter) < 0)
  (events, at_start)
}

// Adds the moments at which the center crosses a side of the room, which is `gap` halves outward of
// the pivot.
//
// The center is on the side just when the pivot's mirror image in it is on the disk's border. So
// that image acts as a neighbor, whose entry takes the center either past the side or back inside.
fn add_wall(
  edit events: List<Event>,
  edit at_start: Standing,
  outward: (Int, Int),
  gap: i128,
  diameter: Length,
) {
  if gap <= 0 { at_start.walls_passed += 1 }
  if gap.abs() > diameter { return }

  // A pivot on the side is its own image, and then the center is inside for half of the turn.
  (x, y) = outward
  (enters, leaves) = if gap == 0 {
    (
      crossings(-y * diameter, x * diameter, diameter).0,
      crossings(y * diameter, -x * diameter, diameter).1,
    )
  } else {
    crossings(x * Int(gap), y * Int(gap), diameter)
  }

  change = Change { walls_passed: if gap <= 0 { -1 } else { 1 } }
  if starts_covered(enters, leaves) { at_start.apply(change) }
  events.push(Event { crossing: enters, change })
  events.push(Event { crossing: leaves, change })
}
