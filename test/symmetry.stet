// Mirroring, turning, enlarging or moving the points can't change the best total, though it changes
// every square of the disk's survey and every one of its turns. This checks that on crowds that are
// too large for the model.

import catchment { Point, place_disk }
import ./helpers { confirm, crowd, square }

fn confirm_unchanged(what: Str, points: [Point], diameter: Int) {
  total = place_disk(points, diameter).total
  mirrored = points.reversed().map(point => Point { ..point, x: point.y, y: point.x })

  // This turns by the angle of a 3-4-5 triangle, and makes everything five times as large.
  turned = points.map(point => Point {
    ..point,
    x: 3 * point.x - 4 * point.y,
    y: 4 * point.x + 3 * point.y,
  })

  // Floats can't hold these coordinates.
  scale = 1_000_000_000_039
  enlarged =
    points.map(point => Point { ..point, x: Int.min_value() + scale * point.x, y: scale * point.y })

  for (how, moved, times) in [
    ("mirrored", mirrored, 1),
    ("turned", turned, 5),
    ("enlarged", enlarged, scale),
  ] {
    other = place_disk(moved, times * diameter).total
    confirm("{what} that's {how}: {other}, and not {total}", other == total)
  }
}

fn main() {
  field = square(1_000_000)
  mixed = (-3, 3)
  confirm_unchanged("a sparse crowd", crowd(200_000, field, mixed, seed: 200_000), 10_000)
  confirm_unchanged("a dense crowd", crowd(30_000, field, mixed, seed: 30_000), 300_000)
  confirm_unchanged("a crowd of gains", crowd(50_000, field, (1, 3), seed: 50_000), 100_000)
  confirm_unchanged("a full lattice", crowd(50_000, square(150), mixed, seed: 50_000), 20)

  pinned = crowd(100_000, field, mixed, seed: 100_000) + [
    Point { x: 400_000, y: 500_000, is_required: true },
    Point { x: 480_000, y: 550_000, is_required: true },
  ]
  confirm_unchanged("a crowd with required points", pinned, 100_000)
}
