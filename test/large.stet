// Runs large inputs whose answers are known through the built package.

import catchment { Point, place_disk, place_rectangle }
import ./helpers { confirm, crowd, square }

const side = 1_000_000
const weights = (-10, 10)

fn main() {
  // Only one rectangle and one disk reach all four prizes, each of which outweighs the crowd.
  var points = crowd(1_000_000, square(side), weights)
  for (x, y) in [(-500, 0), (500, 0), (0, -500), (0, 500)] {
    points.push(Point { x: 1_234 + x, y: 5_678 + y, weight: 1 << 40 })
  }

  confirm(
    "a rectangle",
    place_rectangle(points, 1_000, 1_000).window.corner.to_ints() == (734, 5_178),
  )
  confirm("a disk", place_disk(points, 1_000).window.center.to_ints() == (1_234, 5_678))

  // A disk covers whatever the square inside it does, and no more than the square around it.
  gains = crowd(200_000, square(side), weights)
    .map(point => Point { ..point, weight: point.weight.abs() })
  inner = place_rectangle(gains, 21_213, 21_213).total
  outer = place_rectangle(gains, 30_000, 30_000).total
  confirm("a crowded disk", inner <= place_disk(gains, 30_000).total <= outer)

  everyone =
    crowd(1_000_000, square(side), weights).map(point => Point { ..point, is_required: true })
  confirm("a full rectangle", place_rectangle(everyone, side, side).covered.size == everyone.size)
  confirm("a full disk", place_disk(everyone, 1_414_214).covered.size == everyone.size)
}
