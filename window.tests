test "a rectangle covers its border, and nothing beyond" {
  rectangle = Rectangle { corner: Position.at(1, 2), width: 3, height: 1 }
  for x in -1..7 {
    for y in -1..7 {
      expect rectangle.covers(Point { x, y }) == (1 <= x <= 4 and 2 <= y <= 3)
    }
  }
}

test "a rectangle on a half covers one column fewer" {
  rectangle = Rectangle { corner: Position.at(1, 0, 2), width: 2, height: 0 }
  expect rectangle.tally(List.filled_by(4, x => Point { x, y: 0 })).covered == [1, 2]
}

test "a disk covers its border, and nothing beyond, at any scale" {
  scale = each(1, 1_000, 900_000_000_000_000_000)
  disk = Disk { center: Position.at(0, 0), diameter: 10 * scale }
  expect disk.covers(Point { x: -3 * scale, y: 4 * scale })
  expect not disk.covers(Point { x: 5 * scale, y: 1 })
}

test "a window may stand beyond the range of an Int" {
  least = Int.min_value()
  position = Position.at(i128(least) - 5, 0)
  points = [Point { x: least, y: 0 }, Point { x: least + 1, y: 0 }]
  expect Rectangle { corner: position, width: 5, height: 0 }.tally(points).covered == [0]
  expect Disk { center: position, diameter: 10 }.tally(points).covered == [0]
}

test "a total may be larger than any weight can be" {
  heavy = Point { x: 0, y: 0, weight: Int.max_value() }
  points = [heavy, Point { x: 9, y: 9 }, heavy, Point { x: 1, y: 0, weight: -3 }]
  placement = Disk { center: Position.at(0, 0), diameter: 2 }.tally(points)
  expect placement.covered == [0, 2, 3]
  expect placement.total == 2 * i128(Int.max_value()) - 3
}
