import random
import ../window { Disk, Point }

// A survey whose first square has this half.
fn survey_for(sites: Sites, half: i128, origin: (i128, i128) = (0, 0)) -> Survey {
  margin = F64(half) * relative_margin
  Survey { sites, depth: :rough, origin, radius: F64(sites.diameter) / 2.0, margin }
}

// Returns the position that's this many of the smallest possible halves from the origin.
fn exactly(x: i128, y: i128) -> Position { Position.at(x, y, 1 << max_splits) }

test "the middle of the smallest square isn't rounded, wherever it is" (x: Int, y: Int) {
  whole = i128(1) << max_splits
  steps = each(1, whole / 2 + 1, whole - 1)
  offset = F64(steps) / F64(whole)
  sites = Sites([], 1)
  middle = survey_for(sites, 1, (x, y)).position(offset, -offset)
  expect middle == exactly(x * whole + steps, y * whole - steps)
}

test "splitting stops just when a square is within the margin" {
  expect 0.5.powi(max_splits) <= relative_margin < 0.5.powi(max_splits - 1)
}

// Each site is within a few roundings of the border of the disk at one corner of a square.
test "a site is only called covered or missed if it exactly is" (seed: u64) {
  var rng = random.new(seed)
  diameter = 1 + rng.below(1 << (1 + rng.below(61)))
  first_half = power_of_two_from(i128(diameter) << rng.below(3))
  sites = Sites([], diameter)
  surveying = survey_for(sites, first_half)

  // The square is in the first quadrant, and the site is above it and to its right.
  half = F64(first_half) * 0.5.powi(3 + rng.below(max_splits - 2))
  (x, y) = (half * F64(1 + 2 * rng.below(2)), half * F64(1 + 2 * rng.below(2)))
  for side in [-1.0, 1.0] {
    (corner_x, corner_y) = (x + side * half, y + side * half)
    disk = Disk { center: surveying.position(corner_x, corner_y), diameter }
    for _ in 0..20 {
      angle = rng.float() * 1.5
      point = Point {
        x: nudged(edit rng, corner_x + surveying.radius * angle.cos()),
        y: nudged(edit rng, corner_y + surveying.radius * angle.sin()),
      }

      mark = Mark { x: F64(point.x), y: F64(point.y), weight: 1, is_required: false, site: 0 }
      (is_covered, is_in_doubt) = surveying.reach(mark, x, y, half)
      expect is_in_doubt or is_covered == disk.covers(point)
    }
  }
}

fn nudged(edit rng: random.Rng, number: F64) -> Int {
  whole = number.round().to_int() else panic("a diameter is at most 2^61")
  whole + rng.below(3 + (whole >> 50)) - 1 - (whole >> 51)
}
