import catchment { Bounds, Length, Limits, Point, Position, place_disk }
import random
import ./disk_verdicts { expect_best }
import ./samples { at, bounds_for, inside, required, scattered, whole }

test "a disk that fills its bounds can't dodge a penalty, or reach outside" {
  best = place_disk([at(2, 2, -3), at(9, 9, 10)], 4, inside(0, 0, 4, 4))
  expect best.window.center == Position.at(2, 2) and best.covered == [0] and best.total == -3
}

test "a disk in bounds can't reach their corner" {
  others = [at(2, 1, 2), at(10, 5)]
  best = place_disk([at(0, 0, 9)] + others, 10, inside(0, 0, 20, 10))
  expect best.window.center == Position.at(5, 5) and best.covered == [1, 2] and best.total == 3
  expect place_disk([required(0, 0, 9)] + others, 10, inside(0, 0, 20, 10)) fails :beyond_limits([
    0,
  ])
}

test "on whole numbers it can't stand halfway between two points" {
  points = [at(0, 0, 2), at(3, 4, 3)]
  expect place_disk(points, 5).total == 5

  best = place_disk(points, 5, whole)
  expect best.covered == [1] and best.total == 3
  expect place_disk([required(0, 0, 2), required(3, 4, 3)], 5, whole) fails :beyond_limits([0, 1])
}

test "an odd disk that fills its bounds has no room on whole numbers" {
  best = place_disk([], 5, inside(0, 0, 5, 5))
  expect best.window.center == Position.at(5, 5, 2) and best.total == 0
  expect place_disk([], 5, Limits { ..inside(0, 0, 5, 5), on_whole_numbers: true }) fails :no_room
}

test "only a disk on whole numbers has a limit on its size" {
  expect place_disk([], 1_000_000, whole).total == 0
  expect place_disk([], 1_000_001, whole) fails :disk_too_large

  (least, most) = (Int.min_value(), Int.max_value())
  expect place_disk([at(0, 0)], most, inside(least, least, most, most)).total == 1
}

test "a refusal leaves out a point that's not to blame" {
  points = [required(0, 8), required(5, 10), required(0, 12)]
  expect place_disk(points, 10).total == 3
  expect place_disk(points, 10, inside(0, 0, 20, 20)) fails :beyond_limits([0, 2])
}

test "the first reason that applies is given" {
  points = [required(0, 0), required(2_000_000, 0)]
  limits = Limits { ..inside(1, 1, 9, 9), on_whole_numbers: true }
  expect place_disk(points, 1_000_001, limits) fails :disk_too_large
  expect place_disk(points, 9, limits) fails :no_room
  expect place_disk(points, 8, limits) fails :too_far_apart(0, 1)
  expect place_disk(points[..1], 8, limits) fails :beyond_limits([0])
  expect place_disk([], 0, each(inside(1, 0, 0, 0), inside(0, 1, 0, 0))) fails :no_room
}

test "it agrees with the models on crowded points, anywhere in an Int's range" (seed: u64) {
  var rng = random.new(seed)
  (count, side, diameter) = (rng.below(12), 1 + rng.below(14), rng.below(12))
  cost = 3 * rng.below(3)
  (x, y) = [(0, 0), (Int.max_value() - 12, Int.min_value() + 12)][rng.below(2)]
  points = scattered(edit rng, count, side).map(point => {
    Point { ..point, x: x + point.x, y: y + point.y, weight: point.weight - cost }
  })

  Bounds { min_x, min_y, max_x, max_y } = bounds_for(edit rng, diameter, diameter, 8)
  bounded = inside(x + min_x, y + min_y, x + max_x, y + max_y)
  for limits in [bounded, whole, Limits { ..bounded, on_whole_numbers: true }] {
    expect_best(points, diameter, limits)
  }
}

test "it agrees with the model where floats can't tell a wall from a crossing" (seed: u64) {
  var rng = random.new(seed)
  scale = 1 << (20 + rng.below(39))
  on_border = [(5, 0), (4, 3), (3, 4), (0, 5), (-3, 4), (-5, 0), (-4, -3), (0, -5), (3, -4)]
  points = scattered(edit rng, 5, 3).map(point => {
    (x, y) = on_border[rng.below(on_border.size)]
    Point { ..point, x: x * scale + point.x, y: y * scale + point.y }
  })

  // Each side of the bounds all but touches that border, or else is well clear of it.
  gaps = List.filled_by(4, _ => (5 + rng.below(2)) * scale + rng.below(3))
  limits = inside(-gaps[0], -gaps[1], gaps[2], gaps[3])
  expect_best(points, 10 * scale + rng.below(2), limits, 400)
}

test "it agrees with the model on any numbers" (
  points: [Point; 4],
  diameter: Length,
  bounds: Bounds,
) {
  expect_best(points, diameter, Limits { bounds }, 400)

  free = points.map(point => Point { ..point, is_required: false })
  expect_best(free, diameter, Limits { bounds }, 400)
  expect_best(free, diameter, inside(Int.min_value(), -1, 0, Int.max_value()), 400)
  expect_best(points, diameter % 9, Limits { ..whole, bounds })
  expect_best(points, diameter % 9, whole)
}
