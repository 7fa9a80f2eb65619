// Centers windows on 100,000 points through the built package.

import catchment { Bounds, Limits, Point, Position, place_disk, place_rectangle }
import math { tau }
import random
import ./helpers { confirm, crowd, square }

const count = 100_000

// Four points are exactly this far from the origin, and the others are all but.
fn ring(radius: Int) -> List<Point> {
  var rng = random.new(1)
  var points = List.filled_by(count, _ => {
    (angle, reach) = (rng.float() * tau, F64(radius) * (1.0 - 1e-12))
    Point { x: toward_zero(angle.cos() * reach), y: toward_zero(angle.sin() * reach) }
  })

  for (x, y) in [(-radius, 0), (radius, 0), (0, -radius), (0, radius)] {
    points.push(Point { x, y })
  }

  points
}

fn toward_zero(number: F64) -> Int { number.trunc().to_int() else panic("it fits") }

fn is_near(position: Position, distance: Int, slack: F64) -> Bool {
  (x, y) = position.to_floats()
  x.hypot(y) <= F64(distance) * (1.0 + slack)
}

fn confirm_ring(radius: Int) {
  size = 20 * radius
  points = ring(radius)
  confirm(
    "a crop of a ring",
    place_rectangle(points, size, size, centered: true).window.corner.to_ints()
      == (-size / 2, -size / 2),
  )
  confirm(
    "a disk on a ring",
    place_disk(points, size, centered: true).window.center.to_ints() == (0, 0),
  )

  blocked = points + [Point { x: 0, y: 4 * radius, weight: -1 }]
  crop = place_rectangle(blocked, size, size, centered: true)
  confirm("a crop beside a penalty", crop.window.corner == Position.at(-size, -32 * radius - 1, 2))

  light = place_disk(blocked, size, centered: true)
  confirm(
    "a disk beside a penalty",
    light.total == points.size and is_near(light.window.center, 6 * radius, 1e-4),
  )
}

// The penalties are all close to the border at once, so the grid search runs out of work.
fn confirm_swarm(limits: Limits) {
  swarm = crowd(count, square(30, x: 100)).map(point => Point { ..point, weight: -1 })
  light = place_disk([Point { x: 0, y: 0 }] + swarm, 1_000, limits, centered: true)
  confirm("a disk beside a swarm", light.covered == [0] and is_near(light.window.center, 400, 1e-5))
}

// The disk has to stay in the thin crescent between a subject and a penalty. A fence of more
// penalties blocks that a little at a time, but for a gap at 250°. That's too many to close in on,
// so the disk is left where the grid search put it.
fn confirm_fence(limits: Limits) {
  diameter = 1_000_000
  var points: List<Point> = [
    Point { x: 0, y: 0, is_required: true },
    Point { x: -400_000, y: -200_000, is_required: true },
    Point { x: 0, y: 2, weight: -1 },
  ]

  for i in 0..count {
    degrees = 178.0 + 94.0 * F64(i) / F64(count)
    if 250.0 < degrees < 252.0 { continue }
    (angle, reach) = (degrees.to_radians(), F64(diameter - 4))
    points.push(Point {
      x: toward_zero(angle.cos() * reach),
      y: toward_zero(angle.sin() * reach),
      weight: -1,
    })
  }

  light = place_disk(points, diameter, limits, centered: true)
  confirm("a disk behind a fence", light.covered == [0, 1])
}

fn main() {
  for radius in [50, 50_000, 1 << 57] { confirm_ring(radius) }

  stage = Bounds { min_x: -2_000, min_y: -2_000, max_x: 2_000, max_y: 2_000 }
  for limits in [Limits {}, Limits { bounds: stage, on_whole_numbers: true }] {
    confirm_swarm(limits)
  }

  for on_whole_numbers in [false, true] { confirm_fence(Limits { on_whole_numbers }) }
}
