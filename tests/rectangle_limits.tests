import catchment { Bounds, Length, Limits, Point, Position, place_rectangle }
import random
import ./rectangle_verdicts { expect_best }
import ./samples { at, bounds_for, inside, required, scattered, whole }

test "the best crop inside the picture isn't the best one pushed back in" {
  points = [at(1, 2, 5), at(3, 2, -4), at(8, 2, 3)]
  expect place_rectangle(points, 4, 4).total == 5

  best = place_rectangle(points, 4, 4, inside(0, 0, 10, 4))
  expect best.covered == [2] and best.total == 3
  expect best.window.corner.to_ints() is some((x, 0)) and 4 <= x <= 6
}

test "a rectangle that fills its bounds can't dodge a penalty, or reach outside" {
  points = [at(2, 2, -3), at(9, 9, 10)]
  best = place_rectangle(points, 4, 4, inside(0, 0, 4, 4))
  expect best.window.corner == Position.at(0, 0) and best.covered == [0] and best.total == -3
  expect place_rectangle(points, 5, 4, inside(0, 0, 4, 4)) fails :no_room
}

test "bounds alone still allow a corner on a half" {
  best = place_rectangle([at(0, 0, -5), at(1, 0, 3), at(2, 0, -4)], 1, 0, inside(0, 0, 2, 0))
  expect best.window.corner == Position.at(1, 0, 2)
}

test "on whole numbers it can't slip between penalties" {
  points = [at(0, 0, -5), required(1, 0, 3), at(2, 0, -4)]
  free = place_rectangle(points, 1, 1)
  expect free.covered == [1] and free.total == 3

  best = place_rectangle(points, 1, 1, whole)
  expect best.covered == [1, 2] and best.total == -1
}

test "both limits hold at the end of an Int's range" {
  (least, most) = (Int.min_value(), Int.max_value())
  points = [required(most, most), at(most - 10, most - 10, -2)]
  expect place_rectangle(points, 10, 10).total == 1

  limits = Limits { ..inside(least, least, most, most), on_whole_numbers: true }
  best = place_rectangle(points, 10, 10, limits)
  expect best.window.corner.to_ints() == (most - 10, most - 10)
  expect best.covered == [0, 1] and best.total == -1
}

test "README.md's crop reaches the picture's last column" {
  subjects = [at(840, 200, 3), at(1_919, 700, 5), at(100, 500, 4)]
  limits = Limits { ..inside(0, 0, 1_919, 1_079), on_whole_numbers: true }
  crop = place_rectangle(subjects, width: 1_079, height: 1_079, limits: limits)
  expect "{crop.window.corner} {crop.covered} {crop.total}" == "(840, 0) [0, 1] 8"
}

test "bounds that are inside out have no room, even for a rectangle of no size" {
  expect place_rectangle([], 0, 0, each(inside(1, 0, 0, 0), inside(0, 1, 0, 0))) fails :no_room
  expect place_rectangle([], 0, 0, inside(7, 8, 7, 8)).window.corner == Position.at(7, 8)
}

test "the first reason that applies is given" {
  points = [required(0, 0), required(9, 0)]
  expect place_rectangle(points, 8, 1, inside(0, 0, 7, 1)) fails :no_room
  expect place_rectangle(points, 8, 1, inside(0, 0, 8, 1)) fails :too_wide(0, 1)
  expect place_rectangle(points, 9, 1, inside(-1, 0, 8, 1)) fails :beyond_limits([1])
}

test "it agrees with the model on crowded points" (seed: u64) {
  var rng = random.new(seed)
  (count, side) = (rng.below(30), 1 + rng.below(14))
  (width, height) = (rng.below(9), rng.below(9))
  points = scattered(edit rng, count, side)
  bounds = bounds_for(edit rng, width, height, 8)
  for limits in [Limits { bounds }, whole, Limits { ..whole, bounds }] {
    expect_best(points, width, height, limits)
  }
}

test "it agrees with the model on any numbers" (
  points: [Point; 5],
  width: Length,
  height: Length,
  limits: Limits,
) {
  expect_best(points, width, height, limits)

  free = points.map(point => Point { ..point, is_required: false })
  expect_best(free, width, height, limits)

  bounds = Bounds { min_x: Int.min_value(), min_y: -1, max_x: 0, max_y: Int.max_value() }
  expect_best(free, width, height, Limits { ..limits, bounds })
}
