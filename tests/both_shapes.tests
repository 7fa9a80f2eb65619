// Cases that put the rectangle and the disk on the same points.

import catchment { Disk, Limits, Placement, Position, Rectangle, place_disk, place_rectangle }
import ./samples { at, inside, required }

fn crop_text(crop: Placement<Rectangle>) -> Text {
  "{crop.window.corner} {crop.covered} {crop.total}"
}

fn light_text(light: Placement<Disk>) -> Text {
  "{light.window.center} {light.covered} {light.total}"
}

test "README.md's first example keeps the required point, and dodges the penalty" {
  points = [required(0, 0), at(3, 4, 5), at(4, 1, -2), at(20, 20, 9)]
  expect crop_text(place_rectangle(points, 4, 4)) == "(-1, 0) [0, 1] 6"
  expect light_text(place_disk(points, 5)) == "(3/2, 2) [0, 1] 6"
}

test "bounds that are a single spot hold a window of no size there, even at a loss" {
  points = [at(3, 3, -2), at(3, 3), at(4, 3, 9)]
  limits = Limits { ..inside(3, 3, 3, 3), on_whole_numbers: each(false, true) }
  centered = each(false, true)
  expect crop_text(place_rectangle(points, 0, 0, limits, centered)) == "(3, 3) [0, 1] -1"
  expect light_text(place_disk(points, 0, limits, centered)) == "(3, 3) [0, 1] -1"
}

test "a total may be less than any Int" {
  (least, most) = (Int.min_value(), Int.max_value())
  points = [required(0, 0, least), required(0, 0, least), at(6, 8, most)]
  expect crop_text(place_rectangle(points, 6, 8)) == "(0, 0) [0, 1, 2] -9223372036854775809"
  expect light_text(place_disk(points, 10)) == "(3, 4) [0, 1, 2] -9223372036854775809"
}

test "a caller's own window is tallied even if it misses a required point" {
  points = [required(0, 0), at(5, 0, -2), at(6, 0, 4), at(9, 9)]
  disk = Disk { center: Position.at(11, 0, 2), diameter: 1 }
  expect light_text(disk.tally(points)) == "(11/2, 0) [1, 2] 2"

  rectangle = Rectangle { corner: Position.at(11, -1, 2), width: 4, height: 9 }
  expect crop_text(rectangle.tally(points)) == "(11/2, -1/2) [2] 4"
}
