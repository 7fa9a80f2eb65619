import catchment { Length, Limits, Point, Position, place_disk }
import ./samples { at, inside, required, whole }

// Returns the center, the covered points and the total.
fn light(points: [Point], diameter: Length, limits: Limits = Limits {}) -> Text {
  best = place_disk(points, diameter, limits, centered: true)
  "{best.window.center} {best.covered} {best.total}"
}

test "a lone performer is moved from the rim to the center" {
  stage = inside(0, 0, 1_000, 600)
  expect place_disk([at(500, 300)], 300, stage).window.center == Position.at(500, 150)

  limits = Limits { ..stage, on_whole_numbers: each(false, true) }
  expect light([at(500, 300)], 300, limits) == "(500, 300) [0] 1"
}

test "the middle is that of the subjects' smallest circle" {
  expect light([at(0, 0), at(8, 0), at(4, 8)], 20) == "(4, 3) [0, 1, 2] 3"
  expect light([at(0, 0), at(8, 0), at(4, 1)], 20) == "(4, 0) [0, 1, 2] 3"
}

test "a required penalty is a subject, and a tie on whole numbers goes to the lesser" {
  points = [required(-3, 0, -1), at(0, 3, 2)]
  expect light(points, 20) == "(-3/2, 3/2) [0, 1] 1"
  expect light(points, 20, whole) == "(-2, 1) [0, 1] 1"
}

test "the aim is exact at the end of an Int's range" {
  most = Int.max_value()
  best = place_disk([at(most, most), at(most - 1, most - 4)], 10, centered: true)
  expect best.window.center == Position.at(2 * i128(most) - 1, 2 * i128(most) - 4, 2)
  expect best.covered == [0, 1] and best.total == 2
}

test "bounds hold the aim on the stage" {
  stage = inside(0, 0, 100, 100)
  expect light([at(2, 50), at(4, 51)], 21, stage) == "(21/2, 101/2) [0, 1] 2"
  expect light([at(98, 50), at(96, 51)], 21, Limits { ..stage, on_whole_numbers: true })
    == "(89, 50) [0, 1] 2"
}

test "with no subjects it stays, and refusals are the same" {
  stage = inside(0, 0, 1_000, 600)
  for points in [List<Point>(), [at(150, 150, 0), at(900, 500, -1)]] {
    expect place_disk(points, 300, stage, centered: true) == place_disk(points, 300, stage)
    expect light(points, 601, stage) fails :no_room
  }
}

test "an aim that misses a required point is no place to go, even if that point weighs nothing" {
  // The middle is (3, 11), and so the aim is (5, 11).
  points = [required(0, 10, 0), at(6, 12)]
  expect light(points, 10, inside(0, 0, 20, 20)) == "(5, 10) [0, 1] 1"
}
