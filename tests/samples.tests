// Points and limits for the tests.

import catchment { Bounds, Limits, Point }
import random

pub fn at(x: Int, y: Int, weight: Int = 1) -> Point { Point { x, y, weight } }

pub fn required(x: Int, y: Int, weight: Int = 1) -> Point {
  Point { x, y, weight, is_required: true }
}

// Returns points in a square around the origin, with weights from -4 to 5. The first few may be
// required. A small square gives many ties.
pub fn scattered(edit rng: random.Rng, count: Size, side: Int) -> List<Point> {
  required_count = if rng.below(2) == 0 { 0 } else { rng.below(5) }
  List.filled_by(count, i => Point {
    x: rng.below(side) - side / 2,
    y: rng.below(side) - side / 2,
    weight: rng.below(10) - 4,
    is_required: i < required_count,
  })
}

// Returns a point that's anywhere from millions to quintillions away from the origin.
pub fn stray(edit rng: random.Rng) -> Point {
  reach = Int.max_value() >> rng.below(40)
  at(rng.below(reach) - reach / 2, rng.below(reach) - reach / 2)
}

// Points whose best centers, for a disk of this radius, lie in a piece about 1 / radius³ wide. The
// required two keep the center just above the origin, where the first two penalties leave a cusp,
// and the third cuts that short.
pub fn cusp(radius: Int) -> List<Point> {
  [
    required(0, radius),
    required(0, 1 - radius),
    at(-radius, 0, -1),
    at(radius, 0, -1),
    at(1, radius, -1),
  ]
}

// Points for which one turn picks a piece about 1 / radius⁴ wide. The first penalty leaves the gain
// a thin crescent, and the second cuts off all but the tip of one end.
pub fn crescent(radius: Int) -> List<Point> {
  [at(-1, -radius, 3), at(1, -radius, -3), at(-radius, 0, -1)]
}

pub const whole = Limits { on_whole_numbers: true }

pub fn inside(min_x: Int, min_y: Int, max_x: Int, max_y: Int) -> Limits {
  Limits { bounds: Bounds { min_x, min_y, max_x, max_y } }
}

// Returns bounds near the origin for a window of this size. They leave it up to `play` to move in,
// and often nothing, or too little to fit.
pub fn bounds_for(edit rng: random.Rng, width: Int, height: Int, play: Int) -> Bounds {
  (min_x, max_x) = ends_for(edit rng, width, play)
  (min_y, max_y) = ends_for(edit rng, height, play)
  Bounds { min_x, min_y, max_x, max_y }
}

fn ends_for(edit rng: random.Rng, length: Int, play: Int) -> (Int, Int) {
  span = length
    + if rng.below(4) == 0 { [-1, 0, 0, 0, 1, 1][rng.below(6)] } else { rng.below(play + 1) }
  low = rng.below(5) - 2 - span / 2
  (low, low + span)
}
