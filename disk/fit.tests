import ../tests/samples { required }

test "two required points may be a whole diameter apart" {
  points = [required(0, 0), Point { x: 99, y: 99 }, required(3, 4)]
  expect refusal(points, 5) is none
  expect refusal(points, 4) == :too_far_apart(0, 2)
}

test "three required points may not fit though each pair does" {
  points = [required(0, 50), required(40, -30), required(-40, -30)]
  expect refusal(points, 100) is none
  expect refusal(points, 99) == :too_spread_out(0, 1, 2)
}

test "an obtuse or flat triangle needs only its longest side" {
  expect refusal([required(5, each(0, 1, 5)), required(0, 0), required(10, 0)], 10) is none
}

test "points at one spot fit in a disk of no size" {
  expect refusal([required(7, 7), required(7, 7)], 0) is none
  expect refusal([], 0) is none
}

test "points may be farther apart than any Int" {
  points = [required(Int.min_value(), Int.min_value()), required(Int.max_value(), Int.max_value())]
  expect refusal(points, Int.max_value()) == :too_far_apart(0, 1)
}

test "a refusal reads as a sentence" {
  pair = Refusal.too_far_apart(0, 2)
  expect "{pair}" == "required points 0 and 2 span more than the disk's diameter"
  expect "{Refusal.too_spread_out(0, 1, 2)}" == "required points 0, 1 and 2 need a larger disk"
}

type Coordinate = Int where 0 <= it <= 12

// By Helly's theorem, the points fit if every three of them do.
test "it refuses just when some three points don't fit" (spots: [(Coordinate, Coordinate); 6]) {
  points = spots.map(((x, y)) => required(x, y))
  for diameter in 0..18 {
    all_fit = points.all(a => points.all(b => points.all(c => three_fit(a, b, c, diameter))))
    expect (refusal(points, diameter) is none) == all_fit
  }
}

// The claims would allow a third point to be named beside two that already don't fit.
test "three points are only blamed if each two of them fit" (spots: [(Coordinate, Coordinate); 6]) {
  points = spots.map(((x, y)) => required(x, y))
  for diameter in 0..18 {
    :too_spread_out(a, b, c) = refusal(points, diameter) else continue
    for (p, q) in [(a, b), (b, c), (c, a)] {
      expect three_fit(points[p], points[q], points[q], diameter)
    }
  }
}

// The circle through a triangle's corners has the diameter abc / (2 * area).
fn three_fit(a: Point, b: Point, c: Point, diameter: Int) -> Bool {
  sides = [(a, b), (b, c), (c, a)].map(((p, q)) => (p.x - q.x).pow(2) + (p.y - q.y).pow(2)).sorted()
  if sides[0] + sides[1] <= sides[2] { return sides[2] <= diameter.pow(2) }
  twice_area = (b.x - a.x) * (c.y - a.y) - (b.y - a.y) * (c.x - a.x)
  sides[0] * sides[1] * sides[2] <= (diameter * twice_area).pow(2)
}
