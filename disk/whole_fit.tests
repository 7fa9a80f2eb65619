import math { tau }
import random
import ../tests/samples { at, bounds_for, required }
import ../tests/whole_disk_model
import ./fit

test "two points a whole diameter apart need a whole center between them" {
  expect blamed([required(0, 0), at(1, 1), required(3, 4)], 5, none) == [0, 2]
  expect blamed([required(0, 0), at(1, 1), required(6, 8)], 10, none) is none
}

test "it may take four points to rule out every whole center" {
  // Each three of these are covered from one corner of the square in their middle.
  points = [required(-1, -1), required(2, -1), required(-1, 2), required(2, 2)]
  expect blamed(points + [required(0, 1)], 5, none) == [0, 1, 2, 3]
}

test "the bounds can leave one point to blame" {
  stage = Bounds { min_x: 0, min_y: 0, max_x: 20, max_y: 20 }
  expect blamed([required(2, 9), required(0, 9)], 5, stage) == [1]
  expect blamed([required(2, 9), required(0, 9)], 6, stage) is none
}

test "a few points are picked out of a wide ring" {
  // The ring's center is at (1/2, 1/2), and its points are symmetric about that.
  ring = List
    .filled_by(2_000, i => {
      angle = tau * F64(i) / 8_000.0
      x = (499_999.0 * angle.cos()).to_int_clamped(0, 499_999)
      y = ((1_000_000.pow(2) - (2 * x + 1).pow(2)).isqrt() - 1) / 2
      [required(x + 1, y + 1), required(-x, y + 1), required(x + 1, -y), required(-x, -y)]
    })
    .flat_map(four => four)

  expect fit.refusal(ring, 1_000_000) is none
  expect blamed(ring, 1_000_000, none) is some(named) and 2 <= named.size <= 4
}

test "it blames just the points that the model can't cover" (seed: u64) {
  var rng = random.new(seed)
  diameter = rng.below(14)
  bounds: Bounds? = if rng.below(2) == 0 {
    none
  } else {
    bounds_for(edit rng, diameter, diameter, 6)
  }

  // These fit in a disk whose center is on quarters.
  (x, y) = (rng.below(8), rng.below(8))
  points = List
    .filled_by(rng.below(80), _ => required(rng.below(17) - 8, rng.below(17) - 8))
    .filter(point => (4 * point.x - x).pow(2) + (4 * point.y - y).pow(2) <= 4 * diameter.pow(2))
  if not can_cover([], diameter, bounds) { return }

  named = blamed(points, diameter, bounds) else {
    expect can_cover(points, diameter, bounds)
    return
  }

  expect named.is_sorted() and not can_cover(named.map(i => points[i]), diameter, bounds)
  for spared in named {
    expect can_cover(named.filter(i => i != spared).map(i => points[i]), diameter, bounds)
  }
}

fn can_cover(points: [Point], diameter: Int, bounds: Bounds?) -> Bool {
  whole_disk_model.best_total(points, diameter, bounds) is not none
}
