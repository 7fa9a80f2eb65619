import catchment { Length, Limits, Point, Position, place_rectangle }
import random
import ./rectangle_centering_model { covers, in_halves, model_aim, obedient_corners, squared_gap }
import ./samples { at, bounds_for, inside, required, scattered, whole }
import ./verdicts { expect_obeys }

// Returns the corner, the covered points and the total.
fn crop(points: [Point], width: Length, height: Length, limits: Limits = Limits {}) -> Text {
  best = place_rectangle(points, width, height, limits, centered: true)
  "{best.window.corner} {best.covered} {best.total}"
}

test "the middle is that of the subjects' box, whatever they weigh" {
  expect crop([at(2, 1, 3), at(6, 3), at(9, 20)], 10, 6) == "(-1, -1) [0, 1] 4"
}

test "the aim may be on a half, and a tie on whole numbers goes to the lesser" {
  points = [at(0, 0, 5), at(1, 0), at(3, 2)]
  expect crop(points, 4, 4) == "(-1/2, -1) [0, 1, 2] 7"
  expect crop(points, 4, 4, whole) == "(-1, -1) [0, 1, 2] 7"
}

test "bounds hold the aim inside the picture" {
  expect crop([at(100, 500)], 600, 400, inside(0, 0, 1_919, 1_079)) == "(0, 300) [0] 1"
}

test "with no subjects it stays, and refusals are the same" {
  picture = inside(0, 0, 1_919, 1_079)
  for points in [List<Point>(), [at(5, 5, 0), at(900, 500, -1)]] {
    expect place_rectangle(points, 600, 400, picture, centered: true)
      == place_rectangle(points, 600, 400, picture)
    expect crop(points, 1_920, 400, picture) fails :no_room
  }
}

test "a required point is a subject at any weight, and another with no weight isn't" {
  expect crop([required(0, 0, -2), at(4, 2, 3), at(6, 4, 0)], 10, 10) == "(-3, -4) [0, 1, 2] 1"
}

test "it goes to the aim if a gain there makes up for a penalty" {
  points = [at(0, 0, 5), at(4, 0, -2), at(4, 0, 2)]
  expect place_rectangle(points, 10, 0).covered == [0]
  expect crop(points, 10, 0) == "(-5, 0) [0, 1, 2] 5"
}

test "at its aim it may take in a penalty that it had dodged, for a gain somewhere else" {
  points = [at(7, 2, 2), at(7, 3, -1), at(3, 3)]
  expect place_rectangle(points, 8, 4).covered == [0]
  expect crop(points, 8, 4) == "(3, 0) [0, 1, 2] 2"
}

test "the aim is exact at the ends of an Int's range" {
  (least, most) = (Int.min_value(), Int.max_value())
  best = place_rectangle([at(least, most)], most, 3, centered: true)
  expect best.window.corner == Position.at(2 * i128(least) - most, 2 * i128(most) - 3, 2)
}

test "it stops just short of a penalty, and still centers along the other axis" {
  points = [at(0, 0, 5), at(2, 0, -1)]
  expect crop(points, 10, 10) == "(-17/2, -5) [0] 5"
  expect crop(points, 10, 10, whole) == "(-9, -5) [0] 5"
}

test "it goes around a penalty if that ends nearer" {
  points = [at(0, 0, 5), at(1, -4, -1)]
  expect place_rectangle(points, 10, 10).window.corner.to_ints() is some((-10, _))
  expect crop(points, 10, 10) == "(-5, -7/2) [0] 5"
}

test "it may have to stay as far from the aim as any corner can be" {
  most = Int.max_value()
  points = [at(0, 0, 5), at(-1, 0, -1), at(0, -1, -1)]
  expect crop(points, most, most, whole) == "(0, 0) [0] 5"
  expect crop(points, most, most) == "(-1/2, -1/2) [0] 5"
}

fn expect_centered(points: [Point], width: Length, height: Length, limits: Limits) {
  plain = place_rectangle(points, width, height, limits) catch reason {
    expect crop(points, width, height, limits) fails (reason)
    return
  }

  best = place_rectangle(points, width, height, limits, centered: true)
  subjects =
    plain.covered.map(i => points[i]).filter(point => point.is_required or point.weight > 0)
  if subjects.is_empty() {
    expect best == plain
    return
  }

  corners = obedient_corners(width, height, limits)
  aim = model_aim(subjects, width, height, corners)
  (start, end) = (in_halves(plain.window.corner), in_halves(best.window.corner))
  expect best.total == plain.total and corners.has(end)
  expect squared_gap(end, aim) <= squared_gap(start, aim)
  expect subjects.all(point => covers(end, width, height, point))

  if points.filter(point => covers(aim, width, height, point)).sum(point => point.weight)
      == plain.total {
    expect end == aim
    return
  }

  dodged = points.filter(point => point.weight < 0 and not covers(start, width, height, point))
  clear = corners.filter(
    corner => subjects.all(point => covers(corner, width, height, point))
      and not dodged.any(point => covers(corner, width, height, point))
  )
  expect clear.min_by(corner => squared_gap(corner, aim)) == end
}

test "it agrees with the model on crowded points" (seed: u64) {
  var rng = random.new(seed)
  (count, side) = (rng.below(30), 1 + rng.below(14))
  (width, height) = (rng.below(9), rng.below(9))
  cost = 2 * rng.below(3)
  points =
    scattered(edit rng, count, side).map(point => Point { ..point, weight: point.weight - cost })
  bounds = bounds_for(edit rng, width, height, 8)
  for limits in [Limits {}, Limits { bounds }, whole, Limits { ..whole, bounds }] {
    expect_centered(points, width, height, limits)
  }
}

test "it keeps the total and the limits on any numbers" (
  points: [Point; 5],
  width: Length,
  height: Length,
  limits: Limits,
) {
  free = points.map(point => Point { ..point, is_required: false })
  plain = place_rectangle(free, width, height, limits) catch _ { return }
  best = place_rectangle(free, width, height, limits, centered: true)
  expect best.total == plain.total
  expect_obeys(limits, best.window.corner, 0, (2 * i128(width), 2 * i128(height)))
}
