import catchment { Bounds, Disk, Length, Limits, Point, Position, place_disk }
import random
import ./disk_centering_model {
  covers, is_less, model_aim, model_middle, obedient_centers, squared_gap,
}
import ./samples { at, bounds_for, cusp, inside, required, scattered, whole }
import ./verdicts { expect_obeys }

// Returns the center, the covered points and the total.
fn light(points: [Point], diameter: Length, limits: Limits = Limits {}) -> Text {
  best = place_disk(points, diameter, limits, centered: true)
  "{best.window.center} {best.covered} {best.total}"
}

test "a lone performer is moved from the rim to the center" {
  stage = inside(0, 0, 1_000, 600)
  expect place_disk([at(500, 300)], 300, stage).window.center == Position.at(500, 150)

  limits = Limits { ..stage, on_whole_numbers: each(false, true) }
  expect light([at(500, 300)], 300, limits) == "(500, 300) [0] 1"
}

test "the middle is that of the subjects' smallest circle" {
  expect light([at(0, 0), at(8, 0), at(4, 8)], 20) == "(4, 3) [0, 1, 2] 3"
  expect light([at(0, 0), at(8, 0), at(4, 1)], 20) == "(4, 0) [0, 1, 2] 3"
}

test "the middle of three subjects may be a fraction, which whole numbers round" {
  points = [at(0, 0), at(7, 0), at(2, 6)]
  expect light(points, 10) == "(7/2, 13/6) [0, 1, 2] 3"
  expect light(points, 10, whole) == "(3, 2) [0, 1, 2] 3"
}

test "a required penalty is a subject, and a tie on whole numbers goes to the lesser" {
  points = [required(-3, 0, -1), at(0, 3, 2)]
  expect light(points, 20) == "(-3/2, 3/2) [0, 1] 1"
  expect light(points, 20, whole) == "(-2, 1) [0, 1] 1"
}

test "the aim is exact at the end of an Int's range" {
  most = Int.max_value()
  best = place_disk([at(most, most), at(most - 1, most - 4)], 10, centered: true)
  expect best.window.center == Position.at(2 * i128(most) - 1, 2 * i128(most) - 4, 2)
  expect best.covered == [0, 1] and best.total == 2
}

test "bounds hold the aim on the stage" {
  stage = inside(0, 0, 100, 100)
  expect light([at(2, 50), at(4, 51)], 21, stage) == "(21/2, 101/2) [0, 1] 2"
  expect light([at(98, 50), at(96, 51)], 21, Limits { ..stage, on_whole_numbers: true })
    == "(89, 50) [0, 1] 2"
}

test "with no subjects it stays, and refusals are the same" {
  stage = inside(0, 0, 1_000, 600)
  for points in [List<Point>(), [at(150, 150, 0), at(900, 500, -1)]] {
    expect place_disk(points, 300, stage, centered: true) == place_disk(points, 300, stage)
    expect light(points, 601, stage) fails :no_room
  }
}

test "an aim that misses a required point is no place to go, even if that point weighs nothing" {
  // The middle is (3, 11), and so the aim is (5, 11).
  points = [required(0, 10, 0), at(6, 12)]
  expect light(points, 10, inside(0, 0, 20, 20)) == "(5, 10) [0, 1] 1"
}

test "it goes to an aim that trades one subject for another" {
  points = [at(0, 10), at(6, 12, 5), at(10, 11)]
  stage = inside(0, 0, 10, 20)
  expect place_disk(points, 10, stage).covered == [0, 1]
  expect light(points, 10, stage) == "(5, 11) [1, 2] 6"
}

test "at its aim it may take in a penalty that it had dodged, for a gain somewhere else" {
  points = [at(7, 6, 3), at(0, 1, 3), at(4, 0, -1), at(7, 1)]
  plain = place_disk(points, 10)
  expect plain.covered == [0, 1] and plain.total == 6
  expect light(points, 10) == "(7/2, 7/2) [0, 1, 2, 3] 6"
}

test "it stops just short of a penalty, on the side that's nearest to the aim" {
  points = [at(0, 0, 5), at(0, -2, -1)]
  expect light(points, 10, whole) == "(-1, 3) [0] 5"

  // From (0, 3) the penalty would be on the border.
  expect light(points, 10) == "(-1/131072, 3) [0] 5"
}

test "README.md's spotlight just misses the stagehand" {
  pixels = Limits { ..inside(0, 0, 1_000, 600), on_whole_numbers: true }
  expect light([at(500, 300), at(600, 300, -1)], 300, pixels) == "(450, 299) [0] 1"
}

test "it slides along bounds that leave it only a line" {
  points = [at(50, 5, 5), at(53, 5, -1)]
  (x, y) = place_disk(points, 11, inside(0, 0, 100, 11), centered: true).window.center.to_floats()
  expect 47.522 < x < 47.523 and y == 5.5
}

test "an odd disk on whole numbers doesn't dodge a penalty by half a step out of its bounds" {
  limits = Limits { ..inside(0, 0, 100, 100), on_whole_numbers: true }
  best = place_disk([at(3, 50), at(11, 50, -1)], 11, limits, centered: true)
  expect best.window.center.to_ints() is some((6, 47 | 53))
}

test "it gets close to a penalty at any scale" {
  scale = each(1_000, 1 << 40, Int.max_value() / 10)
  best = place_disk([at(0, 0, 5), at(0, -2 * scale, -1)], 10 * scale, centered: true)
  (x, y) = best.window.center.to_floats()
  expect best.covered == [0] and x.hypot(y) < 3.0001 * F64(scale)
}

// The cusp is too small for the grid search, and the exact search doesn't look for so little gain.
test "it stays if it's blocked, and already within a millionth of its diameter of the aim" {
  points = cusp(1_000_000)
  plain = place_disk(points, 2_000_000)
  expect distance(plain.window.center, Position.at(0, 1, 2)) < 1.0
  expect place_disk(points, 2_000_000, centered: true) == plain
}

fn distance(center: Position, aim: Position) -> F64 {
  ((x, y), (aim_x, aim_y)) = (center.to_floats(), aim.to_floats())
  (x - aim_x).hypot(y - aim_y)
}

test "it slides along a wall to dodge a penalty" {
  (points, stage) = ([at(5, 15, 5), at(9, 16, -1)], inside(0, 0, 30, 30))
  expect light(points, 10, Limits { ..stage, on_whole_numbers: true }) == "(5, 12) [0] 5"

  best = place_disk(points, 10, stage, centered: true)
  expect best.covered == [0] and best.total == 5
  expect 2.0 < distance(best.window.center, Position.at(5, 15)) <= 2.00001
}

test "a wide disk gets to the tip of the thin crescent between a subject and a penalty" {
  points = [at(333_834, 1_243_436), at(694_261, 1_466_223, 2), at(694_261, 1_466_221, -1)]
  best = place_disk(points, 1_000_000, centered: true)
  expect best.covered == [0, 1] and best.total == 3
  expect distance(best.window.center, Position.at(1_028_095, 2_709_659, 2)) <= 338_633.0
}

test "a block of pixels doesn't keep it from moving past another" {
  gains = List.filled_by(10_000, i => at(i % 100, i / 100))
  penalties = List.filled_by(900, i => at(56 + i % 30, -77 + i / 30, -1))
  best = place_disk(gains + penalties, 4_000, centered: true)
  expect best.covered == List.filled_by(10_000, i => i) and best.total == 10_000
  expect distance(best.window.center, Position.at(99, 99, 2)) <= 1_903.0
}

fn expect_centered(points: [Point], diameter: Length, limits: Limits) {
  plain = place_disk(points, diameter, limits) catch reason {
    expect light(points, diameter, limits) fails (reason)
    return
  }

  best = place_disk(points, diameter, limits, centered: true)
  subjects =
    plain.covered.map(i => points[i]).filter(point => point.is_required or point.weight > 0)
  if subjects.is_empty() {
    expect best == plain
    return
  }

  aim = model_aim(model_middle(subjects), diameter, limits)
  left_over = squared_gap(best.window.center, aim)
  expect best.total == plain.total
  expect not is_less(squared_gap(plain.window.center, aim), left_over)
  expect_obeys(limits, best.window.center, diameter, (diameter, diameter))

  at_aim = Disk { center: aim, diameter }
  if at_aim.tally(points).total == plain.total
      and points.all(point => at_aim.covers(point) or not point.is_required) {
    expect best == at_aim.tally(points)
    return
  }

  dodged = points.filter(point => point.weight < 0 and not plain.window.covers(point))
  expect subjects.all(point => best.window.covers(point))
  expect not dodged.any(point => best.window.covers(point))
  for (x, y) in obedient_centers(diameter, limits) {
    if subjects.all(point => covers(x, y, diameter, point))
        and not dodged.any(point => covers(x, y, diameter, point)) {
      expect not is_less(squared_gap(Position.at(x, y, 4), aim), left_over)
    }
  }
}

test "it agrees with the model on crowded points" (seed: u64) {
  var rng = random.new(seed)
  (count, side, diameter) = (rng.below(14), 1 + rng.below(14), rng.below(12))
  cost = 2 * rng.below(3)
  points =
    scattered(edit rng, count, side).map(point => Point { ..point, weight: point.weight - cost })
  bounds = bounds_for(edit rng, diameter, diameter, 8)
  for limits in [Limits {}, Limits { bounds }, whole, Limits { ..whole, bounds }] {
    expect_centered(points, diameter, limits)
  }
}

test "it keeps its promises on crowded points that are enlarged to fill an Int's range" (
  seed: u64,
) {
  var rng = random.new(seed)
  scale = (Int.max_value() / 12) >> (rng.below(2) * rng.below(60))
  (count, diameter) = (rng.below(10), rng.below(13))
  points = scattered(edit rng, count, 14)
    .map(point => Point { ..point, x: point.x * scale + rng.below(2), y: point.y * scale })
  Bounds { min_x, min_y, max_x, max_y } = bounds_for(edit rng, diameter, diameter, 6)
  for limits in [Limits {}, inside(min_x * scale, min_y * scale, max_x * scale, max_y * scale)] {
    size = diameter * scale
    plain = place_disk(points, size, limits) catch _ { continue }
    best = place_disk(points, size, limits, centered: true)
    expect best.total == plain.total
    expect_obeys(limits, best.window.center, size, (size, size))
  }
}

test "it keeps the total and the limits on any numbers" (
  points: [Point; 4],
  diameter: Length,
  limits: Limits,
) {
  free = points.map(point => Point { ..point, is_required: false })
  size = if limits.on_whole_numbers { diameter % 1_000 } else { diameter }
  plain = place_disk(free, size, limits) catch _ { return }
  best = place_disk(free, size, limits, centered: true)
  expect best.total == plain.total
  expect_obeys(limits, best.window.center, size, (size, size))
}
