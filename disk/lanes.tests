import random
import ../position { Position }
import ../tests/samples { at, required }
import ../window { Disk, Point }
import ./sites { Site }

fn marks_of(sites: Sites) -> List<Mark> {
  List.filled_by(sites.all.size, site => {
    Site { x, y, weight, is_required, .. } = sites.all[site]
    Mark { x: F64(x), y: F64(y), weight, is_required, site }
  })
}

// The area has the survey's least margin.
fn bound(points: [Point], diameter: Int, x: Int = 0, y: Int = 0, half: Int = 10) -> i128? {
  sites = Sites(points, diameter)
  area = Area { x: F64(x), y: F64(y), leeway: F64(half) + F64(diameter) * 5e-14 }
  best_lane(marks_of(sites), area, sites)?.total
}

test "two gains share a lane just when one disk can cover both, at any size" {
  radius = each(1_000, 1 << 40, Int.max_value() / 2)
  expect bound([at(-radius, 0), at(radius, 0)], 2 * radius) == 2
  expect bound([at(-radius, 0), at(radius, 1)], 2 * radius) == 1
  expect bound([required(-radius, 0), required(radius, 1)], 2 * radius) is none
}

test "two gains that touch elsewhere share no lane" {
  expect bound([at(-1_000, 0), at(1_000, 0)], 2_000, y: 11) == 1
}

test "a gain can't be had without a penalty that's in front of it, or a required one" {
  expect bound([at(1_002, 0, 5), at(1_000, 0, -2)], 2_000) == 3
  expect bound([at(1_000, 0, 5), at(1_002, 0, -2)], 2_000) == 5
  expect bound([at(1_000, 0, 5), required(1_002, 0, -2)], 2_000) == 3
}

test "circles are side by side if they face each other, and not if they cross" {
  area = Area { x: 0.0, y: 0.0, leeway: 10.0 }
  for (other, is_beside) in [(at(-1_000, 9), true), (at(1_003, 9), true), (at(0, 1_000), false)] {
    marks = marks_of(Sites([at(1_000, 0), other], 2_000))
    expect are_side_by_side(marks, area, 1_000.0) == is_beside
  }
}

// Offsets that are 5 long. The first two face each other.
const spokes = [(3, 4), (-3, -4), (5, 0), (-5, 0), (0, 5), (-4, 3)]

// The points are on or just off the border of a disk at the origin, which is in the area.
test "no center in the area beats the best lane" (seed: u64) {
  var rng = random.new(seed)
  scale = 50 << rng.below(54)
  (diameter, kinds, stray) = (10 * scale, 1 + rng.below(spokes.size), 1 << rng.below(5))
  points = List.filled_by(1 + rng.below(8), _ => {
    (x, y) = spokes[rng.below(kinds)]
    Point {
      x: x * scale + rng.below(stray) - stray / 2,
      y: y * scale + rng.below(stray) - stray / 2,
      weight: [-3, -1, 1, 2][rng.below(4)],
      is_required: rng.below(8) == 0,
    }
  })

  if Sites(points, diameter).all.is_empty() { return }

  half = 1 + rng.below(6)
  (x, y) = (rng.below(2 * half + 1) - half, rng.below(2 * half + 1) - half)
  most = bound(points, diameter, x, y, half)
  for across in 2 * (x - half)..=2 * (x + half) {
    for up in 2 * (y - half)..=2 * (y + half) {
      disk = Disk { center: Position.at(across, up, 2), diameter }
      if points.any(point => point.is_required and not disk.covers(point)) { continue }
      expect most is some(total) and disk.tally(points).total <= total
    }
  }
}
