import random
import ../limits { Bounds }
import ../tests/samples { at, bounds_for, scattered, stray }
import ../window { Disk }
import ./center { center_for }
import ./room { Room }
import ./turn { best_spot }

// A stand-in for a center that's already known. Only its total matters to a survey.
fn starting_at(total: i128?) -> Best {
  Best(total.map(known => Known { center: Position.at(0, 0), total: known }))
}

// Returns the best total that one survey and its leads give, if that beats a known one. A search
// seldom needs a close survey for a few points, and so the tests ask for each depth.
fn surveyed_total(sites: Sites, known_total: i128?, depth: Depth) -> i128? {
  var turns = Turns(sites), best = starting_at(known_total)
  survey(sites, depth, edit turns, edit best)
  _ = follow_leads(sites, edit turns, edit best, may_give_up: false)
  best.total
}

// The survey settles most small cases by itself, so this also makes the turns that it would skip.
fn expect_same_as_every_turn(points: [Point], diameter: Length) {
  if fit.refusal(points, diameter) is not none { return }

  sites = Sites(points, diameter)
  spots = sites.all.filter_map(pivot => best_spot(pivot, sites))
  var totals = spots.map(spot => spot.total)
  if sites.required_count == 0 { totals.push(0) }

  Known { center, total } = best_center(points, diameter)
  expect total == totals.max()
  expect Disk { center, diameter }.tally(points).total == totals.max()
  for depth in Depth.all {
    expect surveyed_total(sites, if sites.required_count == 0 { 0 } else { none }, depth) == total
  }

  // This panics unless the spot's total can be had.
  if spots.max_by(spot => spot.total) is some(spot) { _ = center_for(spot, points, diameter) }
}

test "the survey loses nothing that a turn would find" (seed: u64) {
  var rng = random.new(seed)
  side = 2 << rng.below(8)
  count = rng.below(60)
  expect_same_as_every_turn(scattered(edit rng, count, side), 1 + rng.below(2 * side))
}

test "nor does it when a far point makes its floats coarse" (seed: u64) {
  var rng = random.new(seed)
  far = Point { x: 1 << (35 + rng.below(28)), y: 0 }
  expect_same_as_every_turn(scattered(edit rng, 20, 12) + [far], 1 + rng.below(12))
}

test "nor when the disk is so large that its border is nearly straight" (seed: u64) {
  var rng = random.new(seed)
  expect_same_as_every_turn(scattered(edit rng, 10, 8), 1 << (6 + rng.below(57)))
}

test "nor when crowds face each other across the disk, and share its border" (seed: u64) {
  var rng = random.new(seed)
  scale = 10 << rng.below(55)
  spokes = [(3, 4), (-3, -4), (5, 0), (-5, 0)][rng.below(3)..]
  points = scattered(edit rng, 2 + rng.below(20), 1 + rng.below(8)).map(point => {
    (x, y) = spokes[rng.below(spokes.size)]
    Point { ..point, x: point.x + x * scale, y: point.y + y * scale, weight: point.weight + 2 }
  })

  expect_same_as_every_turn(points, 10 * scale + rng.below(3) - 1)
}

test "nor on a row with a pattern of weights, where the disk just gets or misses a point" (
  seed: u64,
) {
  var rng = random.new(seed)
  scale = 1 << rng.below(54)
  (x, y) = [(3, 4), (5, 0)][rng.below(2)]
  weights = List.filled_by(1 + rng.below(3), _ => rng.below(5) - 1)
  points = List.filled_by(30, i => at(x * scale * i, y * scale * i, weights[i % weights.size]))
  expect_same_as_every_turn(points, 5 * scale * (1 + rng.below(29)) + rng.below(3) - 1)
}

// A center that covers nothing in its own group might cover another group's penalty.
test "the survey only knows a center that covers something, and has at least its total" (
  seed: u64,
) {
  var rng = random.new(seed)
  points = scattered(edit rng, 12, 12).map(point => Point { ..point, weight: point.weight - 3 })
  diameter = 1 + rng.below(6)
  to_beat: i128? = if points.any(point => point.is_required) { none } else { each(0, -100) }
  sites = Sites(points, diameter)
  var turns = Turns(sites), best = starting_at(to_beat)
  survey(sites, each(Depth.all), edit turns, edit best)
  known = best.known else return
  if known.total == to_beat { return }
  there = Disk { center: known.center, diameter }.tally(points)
  expect not there.covered.is_empty() and there.total >= known.total
}

fn crowd(edit rng: random.Rng) -> List<Point> {
  List.filled_by(2_000, _ => Point { x: rng.below(10_000), y: rng.below(10_000) })
}

// The turns that a rough survey makes, and the most that it leaves to be made.
fn turns_left(points: [Point], diameter: Length) -> Size {
  sites = Sites(points, diameter)
  var turns = Turns(sites), best = starting_at(0)
  survey(sites, :rough, edit turns, edit best)
  made = List.filled_by(sites.all.size, site => turns.has_made(site)).count(is_made => is_made)
  made + turns.take_leads()
    .count(lead => best.is_beaten_by(lead.bound) and not turns.has_made(lead.site))
}

test "few turns are left to make in a crowd" {
  var rng = random.new(1)
  expect turns_left(crowd(edit rng), 1_000) < 50
}

test "few turns are left to make in a crowd with one stray point" {
  var rng = random.new(1)
  expect turns_left(crowd(edit rng) + [Point { x: Int.max_value(), y: 0 }], 1_000) < 50
}

// The other points are too few to win, and are far from the crowd in x, in y or in both.
test "points that are out of a crowd's reach leave few more turns to make" (seed: u64) {
  var rng = random.new(seed)
  points = crowd(edit rng)
  var others = List<Point>()
  for _ in 0..=rng.below(4) {
    far = stray(edit rng)
    (x, y) = [(far.x, 0), (0, far.y), (far.x, far.y)][rng.below(3)]
    if max(x.abs(), y.abs()) < 20_000 { continue }
    others.append(scattered(edit rng, 1 + rng.below(3), 100).map(point => {
      Point { x: x + point.x, y: y + point.y, weight: point.weight }
    }))
  }

  expect turns_left(points + others, 1_000) < turns_left(points, 1_000) + 50
}

// This is left out if the required points can't be covered from inside the bounds.
fn expect_same_in_bounds(points: [Point], diameter: Length, bounds: Bounds) {
  if not bounds.can_hold(diameter, diameter) or fit.refusal(points, diameter) is not none { return }

  sites = Sites(points, diameter, bounds)
  room = Room(bounds, diameter)
  var totals = sites.all.filter_map(pivot => best_spot(pivot, sites)?.total)
  on_edges = best_on_edges(sites, room)?.total
  if on_edges is some(best) { totals.push(best) }
  if totals.is_empty() { return }

  Known { center, total } = best_center(points, diameter, Limits { bounds })
  expect total == totals.max() and room.has(center)
  expect Disk { center, diameter }.tally(points).total == total
  if room.is_all_edge() { return }
  for depth in Depth.all { expect surveyed_total(sites, on_edges, depth) == total }
}

test "the survey loses nothing in bounds, even where penalties can't be dodged" (seed: u64) {
  var rng = random.new(seed)
  side = 2 << rng.below(8)
  (count, diameter, cost) = (rng.below(60), 1 + rng.below(side), each(0, 5))
  points =
    scattered(edit rng, count, side).map(point => Point { ..point, weight: point.weight - cost })
  expect_same_in_bounds(points, diameter, bounds_for(edit rng, diameter, diameter, side))
}

test "nor when its floats are too coarse to tell the walls apart" (seed: u64) {
  var rng = random.new(seed)
  diameter = 1 << (6 + rng.below(56))
  points = scattered(edit rng, 10, 8).map(point => Point { ..point, x: point.x + diameter / 2 })
  expect_same_in_bounds(points, diameter, bounds_for(edit rng, diameter, diameter, 8))
}

test "it finds a hole among penalties that's far from the bounds" {
  field = List.filled_by(225, i => at(i % 15, i / 15, -1))
  points = field.filter(point => (point.x - 7).abs() > 1 or (point.y - 6).abs() > 1)
  bounds = Bounds { min_x: 0, min_y: 0, max_x: 14, max_y: 14 }
  expect best_center(points, 3, Limits { bounds }).total == 0
}
