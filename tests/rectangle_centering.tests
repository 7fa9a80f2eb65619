import catchment { Length, Limits, Point, Position, place_rectangle }
import ./samples { at, inside, required, whole }

// Returns the corner, the covered points and the total.
fn crop(points: [Point], width: Length, height: Length, limits: Limits = Limits {}) -> Text {
  best = place_rectangle(points, width, height, limits, centered: true)
  "{best.window.corner} {best.covered} {best.total}"
}

test "the middle is that of the subjects' box, whatever they weigh" {
  expect crop([at(2, 1, 3), at(6, 3), at(9, 20)], 10, 6) == "(-1, -1) [0, 1] 4"
}

test "the aim may be on a half, and a tie on whole numbers goes to the lesser" {
  points = [at(0, 0, 5), at(1, 0), at(3, 2)]
  expect crop(points, 4, 4) == "(-1/2, -1) [0, 1, 2] 7"
  expect crop(points, 4, 4, whole) == "(-1, -1) [0, 1, 2] 7"
}

test "bounds hold the aim inside the picture" {
  expect crop([at(100, 500)], 600, 400, inside(0, 0, 1_919, 1_079)) == "(0, 300) [0] 1"
}

test "with no subjects it stays, and refusals are the same" {
  picture = inside(0, 0, 1_919, 1_079)
  for points in [List<Point>(), [at(5, 5, 0), at(900, 500, -1)]] {
    expect place_rectangle(points, 600, 400, picture, centered: true)
      == place_rectangle(points, 600, 400, picture)
    expect crop(points, 1_920, 400, picture) fails :no_room
  }
}

test "a required point is a subject at any weight, and another with no weight isn't" {
  expect crop([required(0, 0, -2), at(4, 2, 3), at(6, 4, 0)], 10, 10) == "(-3, -4) [0, 1, 2] 1"
}

test "it goes to the aim if a gain there makes up for a penalty" {
  points = [at(0, 0, 5), at(4, 0, -2), at(4, 0, 2)]
  expect place_rectangle(points, 10, 0).covered == [0]
  expect crop(points, 10, 0) == "(-5, 0) [0, 1, 2] 5"
}

test "the aim is exact at the ends of an Int's range" {
  (least, most) = (Int.min_value(), Int.max_value())
  best = place_rectangle([at(least, most)], most, 3, centered: true)
  expect best.window.corner == Position.at(2 * i128(least) - most, 2 * i128(most) - 3, 2)
}

test "it never gives up weight to reach the aim" {
  expect place_rectangle([at(0, 0, 5), at(2, 0, -1)], 10, 0, centered: true).covered == [0]
}
