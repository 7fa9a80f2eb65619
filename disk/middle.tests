fn spots(pairs: [(Int, Int)]) -> List<Point> { pairs.map(((x, y)) => Point { x, y }) }

test "the circle rests on one, two or three points" {
  expect middle_of(spots([(7, -2), (7, -2)])) == Position.at(7, -2)
  expect middle_of(spots([(4, 1), (0, 0), (9, 0)])) == Position.at(9, 0, 2)
  expect middle_of(spots([(0, 0), (8, 0), (4, 8), (5, 5)])) == Position.at(4, 3)
}

test "many points may share the border, at any scale" {
  scale = each(1, 1_800_000_000_000_000_000)
  ring = [(5, 0), (4, 3), (3, 4), (0, 5), (-3, 4), (-4, -3), (3, -4)]
  expect middle_of(spots(ring.map(((x, y)) => (x * scale, y * scale)))) == Position.at(0, 0)
}

// There's only one smallest circle, but each order grows it differently.
test "the order of the points doesn't matter" (points: [Point; 6]) {
  expect middle_of(points) == middle_of(points.reversed())
}
