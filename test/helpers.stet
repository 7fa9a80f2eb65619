// What the scripts in this folder share. It has no `main`, and so isn't run as one.

import catchment { Bounds, Point }
import random

pub fn confirm(what: Str, holds: Bool) {
  if not holds { report(what) }
}

// Ends the script as a failure.
pub fn report(what: Str) -> never { panic("wrong answer for {what}") }

// The pixels of a square whose least corner is (x, y).
pub fn square(side: Int, x: Int = 0, y: Int = 0) -> Bounds {
  Bounds { min_x: x, min_y: y, max_x: x + side - 1, max_y: y + side - 1 }
}

// Scatters points evenly over an area. They weigh 1, unless a least and a greatest weight are
// given.
pub fn scattered(
  edit rng: random.Rng,
  count: Size,
  area: Bounds,
  weights: (Int, Int)? = none,
) -> List<Point> {
  List.filled_by(count, _ => Point {
    x: between(edit rng, area.min_x, area.max_x),
    y: between(edit rng, area.min_y, area.max_y),
    weight: if weights is some((least, greatest)) { between(edit rng, least, greatest) } else { 1 },
  })
}

// The same, from a seed of its own.
pub fn crowd(count: Size, area: Bounds, weights: (Int, Int)? = none, seed: u64 = 1) -> List<Point> {
  var rng = random.new(seed)
  scattered(edit rng, count, area, weights)
}

fn between(edit rng: random.Rng, least: Int, greatest: Int) -> Int {
  least + rng.below(greatest - least + 1)
}
