import random
import ../limits { Bounds }
import ../tests/disk_model
import ../tests/samples { at, inside, required, scattered }
import ../window { Disk, Point }

// The bounds are just as tall as the disk, so its room is all edge. Its center has y = 0.
fn slide(points: [Point], radius: Int, min_x: Int, max_x: Int) -> Known? {
  bounds = Bounds { min_x, min_y: -radius, max_x, max_y: radius }
  room = Room(bounds, 2 * radius)
  best = try best_on_edges(Sites(points, 2 * radius), room)
  expect room.has(best.center)
  expect Disk { center: best.center, diameter: 2 * radius }.tally(points).total == best.total
  best
}

test "one site may enter just as another leaves" {
  expect slide([at(-4, 3), at(3, 4)], 5, -20, 20) == Known { center: Position.at(0, 0), total: 2 }
}

test "a site at the edge of the bounds is only touched" {
  expect slide([at(7, 5)], 5, -20, 20)?.center == Position.at(7, 0)
}

test "the center is as simple as it can be" {
  expect slide([at(7, 1)], 5, -20, 20)?.center == Position.at(7, 0)
  expect slide([at(0, 5, -1), at(1, 5, -1)], 5, -5, 6)?.center == Position.at(1, 0, 2)
}

test "there is no best if a required site is out of reach" {
  expect slide([required(-20, 1)], 5, -20, 20) is none
  expect slide([required(-5, 1), required(5, 1)], 5, -20, 20) is none
}

// The gain leaves about 1 / (2 * radius) after the penalty does.
test "it finds a gap between two crossings that's far too small for floats" {
  radius = each(10, 1 << 31, Int.max_value() / 2)
  points = [at(0, 1, -1), at(0, 0, 1)]
  expect slide(points, radius, -radius, 2 * radius)?.total == 1
}

// Here the gap is 1.7e-11, which a grid of 1 / (4D + 1)² would step over.
test "it finds a gap that's far smaller than the diameter suggests" {
  expect slide([at(544, 2_024, -1), at(0, 289, 1)], 3_971, -3_971, 10_000)?.total == 1
}

test "it agrees with the model" (seed: u64) {
  var rng = random.new(seed)
  (count, radius) = (rng.below(10), rng.below(7))
  points = scattered(edit rng, count, 12)
  (min_x, max_x) = (-radius - rng.below(5), radius + rng.below(5))
  wanted = disk_model.best_total(points, 2 * radius, 40, inside(min_x, -radius, max_x, radius))
  expect slide(points, radius, min_x, max_x)?.total == wanted
}
