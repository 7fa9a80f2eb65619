import catchment { Length, Point, Position, place_disk }
import random
import ./disk_verdicts { expect_best }
import ./samples { at, cusp, required, scattered }

test "a lone point is put in the middle" {
  expect place_disk([at(3, -4)], each(0, 1, 2, 99)).window.center == Position.at(3, -4)
}

test "two points may be a whole diameter apart" {
  best = place_disk([at(0, 0), at(3, 4)], 5)
  expect best.window.center == Position.at(3, 4, 2) and best.covered == [0, 1]
  expect place_disk([at(0, 0), at(3, 4)], 4).total == 1
}

test "it finds the only center that covers three points" {
  // The circle through these has a diameter of 65, and its center is at (63/2, 8).
  points = [at(0, 0), at(63, 0), at(15, 36)]
  best = place_disk(points, 65)
  expect best.window.center == Position.at(63, 16, 2) and best.total == 3
  expect place_disk(points, 64).total == 2
}

test "a penalty on the border counts" {
  best = place_disk([at(-5, 0, 9), at(5, 0, 9), at(3, 4, -2)], 10)
  expect best.covered == [0, 1, 2] and best.total == 16
}

test "it finds a small gap in a ring of penalties" {
  ring = [at(5, 1, -9), at(-1, 5, -9), at(-5, -1, -9), at(1, -5, -9)]
  expect place_disk(ring + [at(0, 0)], 10).covered == [4]
}

test "it covers nothing if nothing is worth covering" {
  diameter = each(0, 1, 10)
  expect place_disk([], diameter).total == 0
  expect place_disk([at(0, 0, -1), at(2, 2, 4), at(2, 2, -5)], diameter).covered.is_empty()

  ring = [at(1, 0, -9), at(0, 1, -9), at(-1, 0, -9), at(0, -1, -9)]
  expect place_disk(ring + [at(0, 0)], 10).covered.is_empty()
}

test "it covers nothing if the only gain is deep in a field of penalties" {
  field = List.filled_by(225, i => at(i % 15, i / 15, -9))
  best = place_disk(field + [at(7, 7, 10)], each(4, 6, 20))
  expect best.covered.is_empty() and best.total == 0
}

test "a disk of no size covers the points at one spot" {
  expect place_disk([at(0, 0, 4), at(1, 0, 3), at(1, 0, 2)], 0).covered == [1, 2]
  expect place_disk([required(0, 0, -4), at(1, 0, 3)], 0).total == -4
}

test "a required point is kept even at a loss" {
  best = place_disk([at(50, 50, 100), required(0, 0, -7), at(6, 8, 3)], 10)
  expect best.covered == [1, 2] and best.total == -4
}

test "required points that don't fit are refused" {
  expect place_disk([required(0, 0), at(1, 1), required(3, 4)], 4) fails :too_far_apart(0, 2)

  points = [required(0, 0), required(63, 0), required(15, 36)]
  expect place_disk(points, 64) fails :too_spread_out(0, 1, 2)
  expect place_disk(points, 65).total == 3
}

test "the largest disk can part neighboring points" {
  most = Int.max_value()
  points = [at(most - 1, -1, -9), at(most - 1, 1, -9), at(most - 1, 0, most), at(0, 0, most)]
  expect place_disk(points + [at(most, 0, -1)], most).total == 2 * i128(most)
}

test "it finds a piece of the plane that's 2^-186 wide" {
  radius = each(10, 1 << 31, Int.max_value() / 2)
  expect place_disk(cusp(radius), 2 * radius).covered == [0, 1]
}

test "it agrees with the model on crowded points" (seed: u64) {
  var rng = random.new(seed)
  count = rng.below(12)
  side = 1 + rng.below(12)
  expect_best(scattered(edit rng, count, side), rng.below(12))
}

test "it agrees with the model on crowded points at the ends of an Int's range" (seed: u64) {
  var rng = random.new(seed)
  points = scattered(edit rng, 8, 12).map(point => {
    Point { ..point, x: Int.max_value() - 6 + point.x, y: Int.min_value() + 6 + point.y }
  })

  expect_best(points, rng.below(12))
}

test "it agrees with the model on clusters that are just in or out of each other's reach" (
  seed: u64,
) {
  var rng = random.new(seed)
  diameter = 1 + rng.below(6)
  step = diameter + 1 + rng.below(2)
  count = 1 + rng.below(10)
  points = scattered(edit rng, count, 2).map(point => {
    Point { ..point, x: point.x + step * rng.below(3), y: point.y + step * rng.below(3) }
  })

  expect_best(points, diameter)
}

// These are on the border of a disk of diameter 10, but for its center.
const on_one_border = [
  (5, 0),
  (4, 3),
  (3, 4),
  (0, 5),
  (-3, 4),
  (-4, 3),
  (-5, 0),
  (-4, -3),
  (-3, -4),
  (0, -5),
  (3, -4),
  (4, -3),
  (0, 0),
]

test "it agrees with the model on points that share a border" (seed: u64) {
  var rng = random.new(seed)
  points = scattered(edit rng, 8, 1).map(point => {
    (x, y) = on_one_border[rng.below(on_one_border.size)]
    Point { ..point, x, y }
  })

  expect_best(points, 10)
}

test "it agrees with the model where floats can't tell which side of a border a point is on" (
  seed: u64,
) {
  var rng = random.new(seed)
  scale = 1 << (20 + rng.below(40))
  points = scattered(edit rng, 6, 3).map(point => {
    (x, y) = on_one_border[rng.below(on_one_border.size)]
    Point { ..point, x: x * scale + point.x, y: y * scale + point.y }
  })

  expect_best(points, 10 * scale + rng.below(2), model_bits: 400)
}

test "it agrees with the model on any numbers" (points: [Point; 4], diameter: Length) {
  expect_best(points, diameter, model_bits: 400)
  expect_best(points.map(point => Point { ..point, is_required: false }), diameter, model_bits: 400)
}
