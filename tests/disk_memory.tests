// A disk needs memory in proportion to its points, wherever they are.

import catchment { Length, Limits, Point, place_disk }
import random
import tasks
import ./samples { at, inside, required, stray, whole }

const crowd_size = 2_000
const bytes_per_point = 500

fn crowd(edit rng: random.Rng, side: Int) -> List<Point> {
  List.filled_by(crowd_size, _ => at(rng.below(side), rng.below(side), 1 + rng.below(9)))
}

// The test fails if the call goes over its limit.
fn total_in_little_memory(points: [Point], diameter: Length, asked: Limits = Limits {}) -> i128 {
  limits = tasks.Limits { memory: bytes_per_point * points.size }
  tasks.isolated(limits, f: () => place_disk(points, diameter, asked).total)
}

test "a stray point doesn't multiply the memory that a crowd needs" {
  var rng = random.new(1)
  points = crowd(edit rng, 1_000_000)
  total = total_in_little_memory(points, 10_000)
  expect total_in_little_memory(points + [at(1_000_000_000_000, 0)], 10_000) == total
}

// Each of these keeps a whole crowd in doubt through many of the survey's splits.
type Layout = strays | trail | wide_disk

fn laid_out(edit rng: random.Rng, layout: Layout, diameter: Length) -> List<Point> {
  match layout {
    :strays =>
      crowd(edit rng, 100 * diameter) + List.filled_by(1 + rng.below(9), _ => stray(edit rng))
    :trail => crowd(edit rng, 10 * diameter) + List.filled_by(500, i => at(-diameter * i, 0))
    :wide_disk => crowd(edit rng, diameter / 50) + [required(-diameter + diameter / 100, 0)]
  }
}

test "a crowd needs little memory, however small a part of the field it fills" (seed: u64) {
  set_time_limit(120s)
  var rng = random.new(seed)
  diameter = 10_000 << rng.below(20)
  expect total_in_little_memory(laid_out(edit rng, each(Layout.all), diameter), diameter) > 0
}

test "limits don't multiply the memory that a crowd with a stray point needs" {
  var rng = random.new(1)
  points = crowd(edit rng, 10_000) + [at(Int.max_value(), 0)]
  limits = each(whole, inside(0, 0, Int.max_value(), 10_000), inside(0, 0, 10_000, 1_001))
  expect total_in_little_memory(points, 1_000, limits) > 0
}
