// Compares the disk with its model on hundreds and thousands of points, which is where the survey
// goes deep and a turn has many events.

import catchment { Length, Limits, Point, place_disk }
import random
import ./disk_model
import ./samples { at, bounds_for, inside, required, scattered }

fn expect_unbeaten(
  points: [Point],
  diameter: Length,
  limits: Limits = Limits {},
  model_bits: Size = 80,
) {
  total = place_disk(points, diameter, limits).total
  expect disk_model.better_total(points, diameter, model_bits, total, limits) is none
}

// Returns scattered points, of which up to three that are near the origin are required.
fn crowd(edit rng: random.Rng, count: Size, side: Int, diameter: Length) -> List<Point> {
  free = scattered(edit rng, count, side).map(point => Point { ..point, is_required: false })
  required_count = if rng.below(2) == 0 { 0 } else { 1 + rng.below(3) }
  spread = diameter * 7 / 10 + 1
  free + List.filled_by(required_count, _ => required(rng.below(spread), rng.below(spread), -2))
}

test "nothing beats it in a crowd" (seed: u64) {
  var rng = random.new(seed)
  side = 16 << rng.below(20)
  diameter = side / 8 + rng.below(side / 4)
  expect_unbeaten(crowd(edit rng, 150, side, diameter), diameter)
}

test "nothing beats it on a lattice, where borders are shared and totals tie" (seed: u64) {
  var rng = random.new(seed)
  weights = [1, 1, 2, -1, -3, 0]
  kinds = 2 + rng.below(5)
  points = List.filled_by(144, i => at(i % 12, i / 12, weights[rng.below(kinds)]))
  expect_unbeaten(points, 1 + rng.below(6))
}

test "nothing beats it when the disk is far wider than the crowd" (seed: u64) {
  var rng = random.new(seed)
  diameter = 10_000 << rng.below(8)
  expect_unbeaten(crowd(edit rng, 50, 1_000, 1_000), diameter, model_bits: 160)
}

// The 36 whole points on a circle of radius 65, and as many beside them, leave only slivers.
test "nothing beats it on a ring of gains and penalties, at any scale" (seed: u64) {
  var rng = random.new(seed)
  scale = 1 << rng.below(56)
  var points = List<Point>()
  for x in -65..=65 {
    y = (65 * 65 - x * x).isqrt()
    if x * x + y * y != 65 * 65 { continue }
    for side in [-1, 1] {
      if rng.below(3) != 0 { continue }
      weight = rng.below(10) - 4
      points.push(at(x * scale + rng.below(3) - 1, side * y * scale, weight))
    }
  }

  // This keeps the best center near the ring's own.
  expect_unbeaten(points + [at(0, 0, 20)], 130 * scale, model_bits: 400)
}

test "nothing beats it among thousands of points" {
  set_time_limit(120s)
  (count, diameter) = each((5_000, 50_000), (1_500, 200_000), (400, 700_000))
  var rng = random.new(u64(count))
  expect_unbeaten(crowd(edit rng, count, 1_000_000, diameter), diameter)
}

test "nothing in the bounds beats it in a crowd, even one that's mostly penalties" (seed: u64) {
  var rng = random.new(seed)
  side = 32 << rng.below(20)
  diameter = side / 8 + rng.below(side / 4)
  cost = 3 * rng.below(2)
  points = scattered(edit rng, 100, side).map(point => {
    Point { x: point.x, y: point.y, weight: point.weight - cost }
  })

  bounds = bounds_for(edit rng, diameter + 1, diameter + 1, side / 2)
  expect_unbeaten(points, diameter, Limits { bounds })
}

test "nothing in the bounds beats it on a lattice, whose points are on their edges" (seed: u64) {
  var rng = random.new(seed)
  weights = [-1, -1, 1, -3, 2, 0]
  kinds = 2 + rng.below(5)
  points = List.filled_by(81, i => at(i % 9, i / 9, weights[rng.below(kinds)]))
  limits = inside(0, rng.below(3), 8 - rng.below(3), 8)
  expect_unbeaten(points, 1 + rng.below(6), limits)
}
