// A disk takes seconds at most on crowds that face each other, and on rows.

import big { Integer }
import catchment { Bounds, Limits, Point, place_disk }
import math { tau }
import random
import tasks
import ./helpers { confirm, report, scattered, square }

// Each call here takes two seconds or less.
const time_limit = 10s

fn total_in_time(what: Str, points: [Point], diameter: Int, limits: Limits = Limits {}) -> i128 {
  allowed = tasks.Limits { cpu: :total(time_limit) }
  tasks.isolated(
    allowed,
    f: () => place_disk(points, diameter, limits).total,
  ) catch tasks.StopReport(_) {
    report("a disk {diameter} across on {what}: none within {time_limit}")
  }
}

fn confirm_total(what: Str, points: [Point], diameter: Int, wanted: i128) {
  total = total_in_time(what, points, diameter)
  confirm("a disk {diameter} across on {what}: {total}, and not {wanted}", total == wanted)
}

fn block(side: Size, x: Int, y: Int) -> List<Point> {
  List.filled_by(side * side, i => Point { x: x + i % side, y: y + i / side })
}

fn row(count: Size, x: Int, y: Int) -> List<Point> {
  List.filled_by(count, i => Point { x: x * i, y: y * i })
}

// The row has any direction and spacing, and the disk just misses one more point, or just gets it.
fn confirm_any_row(edit rng: random.Rng) {
  reach = 2 << rng.below(45)
  (x, y) = (1 + rng.below(reach), rng.below(reach) * (rng.below(3) - 1))
  steps = 2_000 + rng.below(10_000)
  squared = Integer.from_i128(i128(x) * x + i128(y) * y).mul_int(steps * steps)
  too_short = squared.sub_int(1).magnitude.sqrt().to_integer().to_int() else panic("it fits")

  points = row(20_000, x, y)
  confirm_total("a row in steps of ({x}, {y})", points, too_short, steps)
  confirm_total("a row in steps of ({x}, {y})", points, too_short + 1, steps + 1)
}

// Two to four crowds stand around a disk that's from 100 to 1,000,000,000 times as wide as they
// are. They're blocks of pixels or are scattered, and face each other along an axis or at any
// angle.
fn confirm_any_crowds(edit rng: random.Rng) {
  (count, is_solid) = ([2, 2, 2, 3, 4][rng.below(5)], rng.below(2) == 0)
  side = if is_solid { (20_000 / count).isqrt() } else { 1_000 }
  diameter = side * 10.pow(2 + rng.below(8))
  turn = if rng.below(2) == 0 { 0.0 } else { rng.float() }
  var points = List<Point>()
  for k in 0..count {
    angle = tau * (turn + F64(k) / F64(count))
    (x, y) = (rounded(angle.cos() * F64(diameter / 2)), rounded(angle.sin() * F64(diameter / 2)))
    points += if is_solid {
      block(side, x, y)
    } else {
      scattered(edit rng, 20_000 / count, square(side, x, y))
    }
  }

  // Mirroring the points, and bounds that are out of reach, change every square and turn.
  what = "{count} crowds {side} wide, turned by {turn}"
  total = total_in_time(what, points, diameter)
  far = 2 * diameter
  limits = Limits { bounds: Bounds { min_x: -far, min_y: -far, max_x: far, max_y: far } }
  mirrored = points.map(point => Point { x: point.y, y: point.x })
  confirm(
    "a disk {diameter} across on {what}",
    total >= points.size / count and total == total_in_time(what, mirrored, diameter, limits),
  )
}

fn rounded(number: F64) -> Int { number.round().to_int() else panic("it fits") }

fn main() {
  var rng = random.new(1)
  for _ in 0..12 { confirm_any_row(edit rng) }
  for _ in 0..20 { confirm_any_crowds(edit rng) }

  crowds = scattered(edit rng, 50_000, square(1_000))
    + scattered(edit rng, 50_000, square(1_000, x: 1_000_000))
  confirm("two large crowds", total_in_time("two large crowds", crowds, 1_000_000) > 50_000)

  for (diameter, total) in [(99_998, 10_000), (99_999, 10_000), (100_000, 10_001)] {
    for count in [20_000, 100_000] { confirm_total("a row", row(count, 10, 0), diameter, total) }
  }

  confirm_total("a diagonal", row(20_000, 1, 1), 10_001, 7_072)

  blocks = block(100, 0, 0) + block(100, 100_000, 0)
  confirm_total("two blocks", blocks, 100_000, 10_000)
  confirm_total("two blocks", blocks, 100_200, 20_000)
}
