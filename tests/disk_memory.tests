// A disk needs memory in proportion to its points, wherever they are.

import catchment { Length, Point, place_disk }
import random
import tasks
import ./samples { at }

const crowd_size = 10_000
const bytes_per_point = 500

fn crowd(edit rng: random.Rng, side: Int) -> List<Point> {
  List.filled_by(crowd_size, _ => at(rng.below(side), rng.below(side), 1 + rng.below(9)))
}

// The test fails if the call goes over its limit.
fn total_in_little_memory(points: [Point], diameter: Length) -> i128 {
  limits = tasks.Limits { memory: bytes_per_point * points.size }
  tasks.isolated(limits, f: () => place_disk(points, diameter).total)
}

test "a stray point doesn't multiply the memory that a crowd needs" {
  var rng = random.new(1)
  points = crowd(edit rng, 1_000_000)
  total = total_in_little_memory(points, 10_000)
  expect total_in_little_memory(points + [at(1_000_000_000_000, 0)], 10_000) == total
}
