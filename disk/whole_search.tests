import random
import ../limits { Bounds }
import ../tests/samples { at, bounds_for, scattered, stray }
import ../tests/whole_disk_model
import ../window { Disk, Point }

fn expect_best(points: [Point], diameter: Int, bounds: Bounds? = none) {
  wanted = whole_disk_model.best_total(points, diameter, bounds)

  // The model only copes with small disks, whose blocks would otherwise seldom be split.
  for small in [1, 3, small_side] {
    best = best_whole_center(Sites(points, diameter, bounds), small)
    expect best?.total == wanted
    if best is some(Known { center, total }) {
      expect Disk { center, diameter }.tally(points).total == total
    }
  }
}

test "it agrees with the model, in bounds or not" (seed: u64) {
  var rng = random.new(seed)
  (count, side, diameter) = (rng.below(20), 1 + rng.below(16), rng.below(12))
  cost = each(0, 5)
  points =
    scattered(edit rng, count, side).map(point => Point { ..point, weight: point.weight - cost })
  expect_best(points, diameter)
  expect_best(points, diameter, bounds_for(edit rng, diameter, diameter, 8))
}

test "it agrees with the model when there are strays" (seed: u64) {
  var rng = random.new(seed)
  points = scattered(edit rng, 8, 8) + [stray(edit rng), at(Int.min_value(), Int.max_value(), 2)]
  expect_best(points, rng.below(9))
}

// To cover just the gain, the center has to be at (-x, -x), where 2x² <= radius² < 2x² + 2.
test "a wide disk finds the one center that parts neighboring points, if there is one" {
  points = [at(0, 0, 5), at(1, 0, -9), at(0, 1, -9), at(-1, 1, -9), at(1, -1, -9)]
  expect best_whole_center(Sites(points, 2 * 114_243))
    == Known { center: Position.at(-80_782, -80_782), total: 5 }
  expect best_whole_center(Sites(points, 1_000_000))?.total == 0
}
