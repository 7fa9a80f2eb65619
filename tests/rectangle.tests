import catchment { Length, Point, Position, place_rectangle }
import random
import ./rectangle_verdicts { expect_best }
import ./samples { at, required, scattered }

test "points on all four borders are covered" {
  best = place_rectangle([at(0, 1), at(9, 9, 3), at(4, 1), at(2, 0), at(2, 3)], 4, 3)
  expect best.window.corner == Position.at(0, 0)
  expect best.covered == [0, 2, 3, 4] and best.total == 4
}

test "a lone point is put in the middle" {
  expect place_rectangle([at(10, 10)], 6, 4).window.corner == Position.at(7, 8)
}

test "the corner falls on a half to slip between penalties" {
  best = place_rectangle([at(0, 0, -9), at(1, 0, 5), at(2, 0, 5), at(3, 0, -9)], 2, 0)
  expect best.window.corner == Position.at(1, 0, 2)
  expect best.covered == [1, 2] and best.total == 10
}

test "it covers nothing if nothing is worth covering" {
  expect place_rectangle([], 3, 3).total == 0
  expect place_rectangle([at(0, 0, -1), at(2, 2, 4), at(2, 2, -5)], 3, 3).covered.is_empty()
}

test "a required point is kept even at a loss" {
  best = place_rectangle([at(50, 50, 100), required(0, 0, -7), at(2, 2, 3), at(-1, 0, 0)], 3, 3)
  expect best.covered.has(1) and best.total == -4
}

test "required points that don't fit are refused" {
  points = [required(0, 0), at(1, 1), required(5, 2)]
  expect place_rectangle(points, 4, 2) fails :too_wide(0, 2)
  expect place_rectangle(points, 5, 1) fails :too_tall(0, 2)
  expect place_rectangle(points, 5, 2).total == 3
}

test "the largest numbers don't overflow" {
  least = Int.min_value()
  most = Int.max_value()
  points = [at(least, least, most), at(-1, -1, most), at(0, 0, least), at(most, most, most)]
  expect place_rectangle(points, most, most).total == 2 * i128(most)
  expect_best(points, each(0, 1, most), each(0, most - 1, most))
}

test "it agrees with the model on crowded points" (seed: u64) {
  var rng = random.new(seed)
  count = rng.below(30)
  side = 1 + rng.below(14)
  expect_best(scattered(edit rng, count, side), rng.below(9), rng.below(9))
}

test "it agrees with the model on any numbers" (points: [Point; 5], width: Length, height: Length) {
  expect_best(points, width, height)
  expect_best(points.map(point => Point { ..point, is_required: false }), width, height)
}

test "without penalties the corner is on whole numbers" (seed: u64) {
  var rng = random.new(seed)
  count = rng.below(30)
  points =
    scattered(edit rng, count, 12).map(point => Point { ..point, weight: max(point.weight, 0) })
  best = place_rectangle(points, rng.below(12), rng.below(12)) catch _ { return }
  expect best.window.corner.to_ints() is not none
}
