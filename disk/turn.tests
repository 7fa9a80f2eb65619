import random
import ../tests/disk_model
import ../tests/samples { at, bounds_for, scattered }
import ../limits { Bounds, Limits }
import ../window { Disk, Point }
import ./center { center_for }
import ./edge { best_on_edges }

// Turns a disk of diameter 10 about the origin.
fn turn(pivot_weight: Int, others: [Point]) -> Spot? {
  sites = Sites([Point { x: 0, y: 0, weight: pivot_weight }] + others, 10)
  pivot = sites.all.first_where(site => site.x == 0 and site.y == 0) else panic("it's a site")
  best_spot(pivot, sites)
}

test "a wanted pivot counts, and a penalty doesn't" {
  expect turn(3, [])?.total == 3
  expect turn(-3, [Point { x: 4, y: 0, weight: 5 }])?.total == 5
}

test "the best may last for a single moment" {
  // With the center at (5, 0), one of these is entering and the other is leaving.
  others = [Point { x: 9, y: 3 }, Point { x: 5, y: -5 }]
  expect turn(1, others) is some(Spot { phase: :at(_), total: 3, .. })
  expect turn(1, others[..1]) is some(Spot { phase: :between(_, _), total: 2, .. })
}

test "a penalty on the border counts at that moment" {
  others = [Point { x: 6, y: 8, weight: 5 }, Point { x: 8, y: 4, weight: -2 }]
  expect turn(1, others)?.total == 4
}

test "a neighbor that only touches can't be had without the penalty" {
  expect turn(-1, [Point { x: 6, y: 8, weight: 5 }])?.total == 0
}

test "a turn that never covers the required sites has no spot" {
  expect turn(1, [Point { x: 11, y: 0, is_required: true }]) is none
}

test "a turn keeps its center in the room, whichever side of a wall the pivot is on" {
  // The center has to have an x of at least min_x + 5, so it can't reach the prize.
  min_x = each(-6, -5, -4)
  bounds = Bounds { min_x, min_y: -50, max_x: 50, max_y: 50 }
  sites = Sites([at(0, 0), at(-7, 0, 100), at(8, 0, 2)], 10, bounds)
  pivot = sites.all.first_where(site => site.x == 0) else panic("it's a site")
  expect best_spot(pivot, sites)?.total == 3
}

test "the turns and the edges together agree with the model" (seed: u64) {
  var rng = random.new(seed)
  (count, diameter) = (rng.below(10), 1 + rng.below(10))
  points = scattered(edit rng, count, 12)
  bounds = bounds_for(edit rng, diameter, diameter, 8)
  if not bounds.can_hold(diameter, diameter) { return }

  sites = Sites(points, diameter, bounds)
  room = sites.room else panic("there are bounds")
  spots = sites.all.filter_map(pivot => best_spot(pivot, sites))
  var totals = spots.map(spot => spot.total)
  if best_on_edges(sites, room) is some(best) { totals.push(best.total) }
  expect totals.max() == disk_model.best_total(points, diameter, 40, Limits { bounds })

  if spots.max_by(spot => spot.total) is some(spot) {
    center = center_for(spot, points, diameter, room)
    expect room.has(center) and Disk { center, diameter }.tally(points).total == spot.total
  }
}
